# Notes

## Open questions
- While I have a request open to change it, it may be declined and then asked for again by someone
  else, who has been shown the decline. Should my next press still be stopped? The decline and its
  note are gone by then, so there's nothing to show me or to erase, and for now it goes ahead.

## Rules that always hold
1. Only the coordinator can take anyone past three required notices in a week, even when two
   leaders post at once. The coordinator can only do it by granting an exception, and never by accident:
   an exception covers only the people who were shown as full when it was granted.
2. A notice counts once for a person, however many of its teams they're on.
3. Once a notice has gone out to someone, it counts toward their week for good. A staggered notice
   does once their own week has come.
4. No notice is posted in a week that has ended, and a notice counts in the week that it goes out.
   A staggered notice counts in each person's own week instead, and in no other.
5. A notice that has gone out is never rewritten, so what I acknowledged is what it still says,
   even if the server's clock is put back.
6. Only I can acknowledge my notices, once they've gone out, and nobody can undo that. I can't
   acknowledge a staggered notice, and I'm never asked to, before my own week.
7. Only someone who leads all of a notice's teams, or the coordinator, can post, change or withdraw it.
8. Only the coordinator answers a request for an exception.
9. Only the coordinator sets up teams, chooses their leaders and sets the temple's clock.
10. Nobody but the coordinator can put me on a team that I'm not asking to join. If I'm asking, its
    leaders can too.
11. A required notice goes to everyone who is on its teams when it's posted, but its author, or to
    nobody. Nobody outside its teams is given it, and nobody is let off it while it's still for them.
    Withdrawing a staggered notice lets off those whose week hasn't come.
12. Besides the coordinator, only the leaders of a team that I'm asking to join are shown my email
    address. Nobody else can ask in my name.
13. Setting the clock never changes which week it is at that moment.
14. A staggered notice never takes me past three in any week, even when two leaders post at once. I'm
    given it once, in the first week in which I then have room: *my own week*.
15. I'm reminded of a notice once at most, even when two leaders press at once.
16. A reminder isn't a notice, and changes nobody's count.
17. Saving a change never erases a decline that I haven't been shown.
18. Turning down a request never takes anyone off a team.
19. An email about a notice or an exception is handed to the mail relay twice at most, even across
    restarts, and only while it's still needed. A try that the relay certainly didn't take isn't counted.

| Who | May see | May do |
|-|-|-|
| A visitor | Only the sign-in form | Create an account |
| Anyone with an account | The teams' names and descriptions | Ask to join a team |
| A volunteer | The notices that have gone out to them or to their teams, and who is on those teams. Their own week for a staggered notice, but nobody else's | Acknowledge their own notices, and leave a team |
| A team's leader | The name and email address of anyone who is asking to join their team, for as long as the request waits. How many required notices each of their volunteers has in a week, but not what other teams' notices say. Their team's scheduled notices, which of their volunteers have acknowledged each or been reminded of it, and the week of each who is still to be asked | Accept or turn down those who ask, and take volunteers off their team. Post, schedule, change and withdraw its notices, and ask for an exception. Remind those on their list who haven't acknowledged one |
| The coordinator | Everything, including email addresses | All that a leader may, for every team. Add anyone to a team, grant or decline an exception, set up teams, and invite or disable people |

The reason for an exception, and the answer, are only for the coordinator and those who lead all of
the notice's teams.

## Other rules that people will notice
- A week is Monday to Sunday on the temple's clock, and not any seven days in a row. So someone can get three notices on a Sunday and three more the next day.
- A leader can't write to a team that they don't lead. A notice for several teams comes from someone who leads them all, or from the coordinator.
- The first coordinator can appoint others, as cover. Each has the same powers.
- One full person holds up a required notice for everyone, unless it's staggered.
- A notice's author isn't asked to acknowledge it, and it isn't one of their three.
- There's no quota on notices that take nobody's room, such as optional ones.
- A notice can be scheduled up to 26 weeks ahead. It takes its room at once, and appears on its Monday at midnight.
- If a team is closed, or a leader stops leading it, it's dropped from the notice that they're writing.
- An unacknowledged notice stays on the board in later weeks, but counts only in its own.
- A request for an exception takes no room while it waits, and goes out in the week that it's granted. It can't be made while everyone has room.
- An exception uses up one of the three for those who had room, since it's still a required notice.
- If who would go past three changes while the coordinator is deciding, they have to look again.
- Changing a notice posts it afresh, in the name of whoever changed it, so everyone on its teams needs room again.
- The Change form shows a request's decline, with its note. If that came after the form was opened, the next press to reach the server saves nothing, whichever kind is chosen, and keeps what was typed. Pressing again goes ahead, unless there's a newer decline.
- Withdrawing a notice gives its room back only if it hadn't gone out, or to those whose own week for a staggered notice hasn't come.
- A withdrawn notice that had gone out shows volunteers only its title. One that hadn't is deleted. If it was changed while the leader was deciding, they have to look again.
- A leader can only accept someone who is asking to join that team at that moment. Otherwise the whole call is refused, with "They aren't asking to join this team." Someone who has left, been taken off or been turned down has to ask again. Accepting someone who is already on the team changes nothing.
- Turn down only ends a request that's waiting, whoever presses it. If the person is on the team by then, it's refused with "They're already on this team." If they're neither asking nor on it, it changes nothing.
- Anyone can choose and change their own name, and two people may share one. So a request to join shows its sender's email address under their name, and the Teams screen says so before they ask. The coordinator's "Add people by name" shows each person's address too, in full.
- The coordinator's Accept adds someone even if they've just taken their request back, since the coordinator can add anyone.
- Someone who joins a team is given its scheduled notices as far as they have room. The rest, and all that have gone out already, are theirs to read but not to acknowledge.
- A newcomer is given those only as they join, and not if room appears later. The notice's leader is shown their name, and saving it again gives it to them.
- Someone who leaves a team is let off its scheduled notices, and keeps those that had gone out to them.
- Disabling an account takes the person off their teams. Enabling it doesn't put them back.
- A team can't be closed while it has a notice that hasn't gone out, or while anyone is still to be asked for one of its notices, even someone who is only on another of that notice's teams. Two open teams can't share a name.
- The temple's clock is on UTC until the coordinator sets it. A zone in which it's already a later week than the temple's is refused, even the first time, with "It's already Monday there. Choose it again once this week has ended at the temple." Any other takes effect at once, so this week then ends at that zone's midnight.
- The server's own clock is trusted. If its date is ahead when a zone is chosen, the temple stays in that week until it really ends.
- Each required notice is emailed once to each person who has to acknowledge it, and a scheduled one at 7 on its Monday morning. The coordinator is emailed each request, and its author the answer. An email has a link, and never the notice's words. It isn't sent if the link has nothing for its reader by the time that the mail relay is ready to take it, as when they've already acknowledged the notice.
- If the relay may have taken such an email but didn't say so, it's handed over once more, so it can arrive twice, or be lost. It waits for up to three days while the relay is down. A request that's made again has a new email, and so does its answer.

## Staggered notices
- A staggered notice is a required one that goes out in the week that's chosen, even if everyone is full. Each person's own week is their first with room, from the notice's week up to 26 weeks from this one. It takes one of that week's three at once.
- If anyone has no such week, nothing is posted. The refusal names one or two people, and gives more as in "Anu and 4 others". The form shows them all, and can't be sent.
- The form shows who would be asked later, and in which week. The weeks are settled at the moment of posting, with no second look, and don't move if room appears earlier.
- Until my week comes, a notice that has gone out is on my current board to read, apart from those to acknowledge, marked as in "You'll be asked to acknowledge this in the week of 8 Mar." At midnight on my Monday it's mine to acknowledge, and my one email goes at 7. From then on it belongs to that week on my board.
- Its leaders see the week of each person who is still to be asked, in place of "Not yet". Progress counts them apart, as in "1 of 1, and 1 to be asked later", or just "2 to be asked later" if nobody has been asked yet.
- Until it goes out, it can be changed, also to or from another kind, which works out everyone's week again. After that its words are fixed, even if nobody has been asked yet.
- Once it's withdrawn, those whose week hadn't come are never asked or emailed. They see its title, as withdrawn, under the week that it went out. Its leaders then see only those who were asked.
- Someone who leaves before their week is let off, unless they're on another of its teams.
- Someone who joins before it goes out is given their own week, or just reads it if they have none. They get the team's ordinary scheduled notices first, and then the staggered ones, by earliest week and then by when each was last posted or changed. Someone who joins afterwards just reads it, even if they had a week before they left.

## Reminders
- A required notice that has gone out and isn't withdrawn has a Remind button beside its list, for whoever can see that list. That includes urgent and staggered notices, and those from earlier weeks. Any other try is refused.
- It reminds those on the presser's own list who haven't acknowledged the notice. So the leader of just one of its teams reaches only their own people, and only someone who could withdraw it reaches those who have left.
- It skips the presser, anyone whose account is disabled or gone, anyone whose own week hasn't come, and anyone who has been reminded of that notice by anybody. Being skipped doesn't use up someone's reminder, so they can be reminded once their week has come.
- The page answers "Reminded 1 person.", "Reminded 2 people." or "There's nobody to remind."
- The email goes at once, even before 7 on a Monday. Its subject is "A reminder", and it says "Meera is waiting for you to acknowledge a notice:", with a link to the board and none of the notice's words. It isn't sent if the notice has been acknowledged or withdrawn, or the account disabled, by the time that the mail relay is ready to take it.
- The email waits for up to three days while the mail relay is down. If the relay may already have taken it, as when the server stops at that moment, it isn't sent again. Someone counts as reminded from the press, whatever becomes of the email.
- A reminded person's line reads as in "Not yet, reminded 3 Mar" in place of "Not yet", so not once they've acknowledged the notice or it's withdrawn. That's the day of the press, by the temple's clock as it's now set. Their board doesn't show it.
- On a phone, the list keeps a day or a week's dates on one line.
