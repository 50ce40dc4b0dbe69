# Notes

## Open questions
There are none.

## Rules that always hold
1. Only the coordinator can take anyone past three required notices in a week, even when two
   leaders post at once. The coordinator can only do it by granting an exception, and never by accident:
   an exception covers only the people who were shown as full when it was granted.
2. A notice counts once for a person, however many of its teams they're on.
3. Once a notice has gone out to someone, it counts toward their week for good.
4. No notice is posted in a week that has ended, and a notice counts in the week that it goes out.
5. A notice that has gone out is never rewritten, so what I acknowledged is what it still says,
   even if the server's clock is put back.
6. Only I can acknowledge my notices, once they've gone out, and nobody can undo that.
7. Only someone who leads all of a notice's teams, or the coordinator, can post, change or withdraw it.
8. Only the coordinator answers a request for an exception.
9. Only the coordinator sets up teams, chooses their leaders and sets the temple's clock.
10. Nobody but the coordinator can put me on a team that I'm not asking to join. If I'm asking, its
    leaders can too.
11. A required notice goes to everyone who is on its teams when it's posted, but its author, or to
    nobody. Nobody outside its teams is given it, and nobody is let off it while it's still for them.
12. Besides the coordinator, only the leaders of a team that I'm asking to join are shown my email
    address. Nobody else can ask in my name.
13. Setting the clock never changes which week it is at that moment.

| Who | May see | May do |
|-|-|-|
| A visitor | Only the sign-in form | Create an account |
| Anyone with an account | The teams' names and descriptions | Ask to join a team |
| A volunteer | The notices that have gone out to them or to their teams, and who is on those teams | Acknowledge their own notices, and leave a team |
| A team's leader | The name and email address of anyone who is asking to join their team, for as long as the request waits. How many required notices each of their volunteers has in a week, but not what other teams' notices say. Their team's scheduled notices, and which of their volunteers have acknowledged each | Accept or turn down those who ask, and take volunteers off their team. Post, schedule, change and withdraw its notices, and ask for an exception |
| The coordinator | Everything, including email addresses | All that a leader may, for every team. Add anyone to a team, grant or decline an exception, set up teams, and invite or disable people |

The reason for an exception, and the answer, are only for the coordinator and those who lead all of
the notice's teams.

## Other rules that people will notice
- A week is Monday to Sunday on the temple's clock, and not any seven days in a row. So someone can get three notices on a Sunday and three more the next day.
- A leader can't write to a team that they don't lead. A notice for several teams comes from someone who leads them all, or from the coordinator.
- The first coordinator can appoint others, as cover. Each has the same powers.
- One full person holds up a required notice for everyone.
- A notice's author isn't asked to acknowledge it, and it isn't one of their three.
- There's no quota on notices that take nobody's room, such as optional ones.
- A notice can be scheduled up to 26 weeks ahead. It takes its room at once, and appears on its Monday at midnight.
- If a team is closed, or a leader stops leading it, it's dropped from the notice that they're writing.
- An unacknowledged notice stays on the board in later weeks, but counts only in its own.
- A request for an exception takes no room while it waits, and goes out in the week that it's granted. It can't be made while everyone has room.
- An exception uses up one of the three for those who had room, since it's still a required notice.
- If who would go past three changes while the coordinator is deciding, they have to look again.
- Changing a notice posts it afresh, in the name of whoever changed it, so everyone on its teams needs room again.
- Withdrawing a notice gives its room back only if it hadn't gone out.
- A withdrawn notice that had gone out shows volunteers only its title. One that hadn't is deleted. If it was changed while the leader was deciding, they have to look again.
- A leader can only accept someone who is asking to join that team at that moment. Otherwise the whole call is refused, with "They aren't asking to join this team." Someone who has left, been taken off or been turned down has to ask again. Accepting someone who is already on the team changes nothing.
- Anyone can choose and change their own name, and two people may share one. So a request to join shows its sender's email address under their name, and the Teams screen says so before they ask.
- The coordinator's Accept adds someone even if they've just taken their request back, since the coordinator can add anyone.
- Someone who joins a team is given its scheduled notices as far as they have room. The rest, and all that have gone out already, are theirs to read but not to acknowledge.
- A newcomer is given those only as they join, and not if room appears later. The notice's leader is shown their name, and saving it again gives it to them.
- Someone who leaves a team is let off its scheduled notices, and keeps those that had gone out to them.
- Disabling an account takes the person off their teams. Enabling it doesn't put them back.
- A team can't be closed while it has a notice that hasn't gone out. Two open teams can't share a name.
- The temple's clock is on UTC until the coordinator sets it. A zone in which it's already a later week than the temple's is refused, even the first time, with "It's already Monday there. Choose it again once this week has ended at the temple." Any other takes effect at once, so this week then ends at that zone's midnight.
- The server's own clock is trusted. If its date is ahead when a zone is chosen, the temple stays in that week until it really ends.
- Each required notice is emailed once to each person who has to acknowledge it, and a scheduled one at 7 on its Monday morning. The coordinator is emailed each request, and its author the answer. An email has a link, and never the notice's words. It isn't sent if by then the link has nothing for its reader, as when they've already acknowledged the notice.
