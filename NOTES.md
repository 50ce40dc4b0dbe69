# Notes

## Open questions
There are none.

## Rules that always hold
src/rules.stet goes through these by number, and has each one's check or says where it is.

1. **The limit.** Only the coordinator can take anyone past three required notices in a week, even
   when two leaders post at once. They can only do it by granting an exception, which covers only the
   people who were shown as full when it was granted. A notice counts once for a person, however many
   of its teams they're on.
2. **Weeks.** No notice is posted in a week that has ended. A required notice counts in just one of my
   weeks, *my week* for it, and counts for good once that has come. That's the week in which it goes
   out, or for a staggered notice, the first from then on in which I have room when I'm given it.
3. **Who is asked.** A required notice goes to everyone who is on its teams when it's posted, but its
   author, or to nobody. Nobody outside its teams is given it, and nobody is let off it while it's
   still for them. Withdrawing a staggered notice lets off those whose week hasn't come.
4. **Posting.** Only someone who leads all of a notice's teams, or the coordinator, can post, change
   or withdraw it. A notice that has gone out is never rewritten, so what I acknowledged is what it
   still says, even if the server's clock is put back.
5. **Exceptions.** Only the coordinator answers a request for an exception. Saving a change never
   erases a decline that I haven't been shown.
6. **Acknowledging.** Only I can acknowledge my notices, and nobody can undo that. I can't acknowledge
   one, and I'm never asked to, before my week for it.
7. **Reminders.** I'm reminded of a notice once at most, even when two leaders press at once. A
   reminder isn't a notice, and changes nobody's count.
8. **People and teams.** Only the coordinator sets up teams, chooses their leaders, names someone else,
   or puts me on a team that I'm not asking to join. If I'm asking, its leaders can put me on it too.
   Nobody else can ask in my name, and turning down a request never takes anyone off a team.
9. **The clock.** Only the coordinator sets the temple's clock, and setting it never changes which
   week it is at that moment.
10. **Privacy.** Nobody sees more than the table below gives them. So besides the coordinator, only
    the leaders of a team that I'm asking to join are shown my email address. The reason for an
    exception, and the answer, are only for the coordinator and those who lead all of the notice's teams.
11. **Email.** An email about a notice or an exception is handed to the mail relay twice at most, and
    a reminder once, even across restarts. A try that the relay certainly didn't take isn't counted.
    None is handed over unless it's still needed when the relay is ready to take it.

| Who | May see | May do |
|-|-|-|
| A visitor | Only the sign-in form | Create an account |
| Anyone with an account | The teams' names and descriptions | Choose their own name, and ask to join a team |
| A volunteer | The notices that have gone out to them or to their teams, and who is on those teams. Their own week for a staggered notice, but nobody else's | Acknowledge their own notices, and leave a team |
| A team's leader | The name and email address of anyone who is asking to join their team, for as long as the request waits. How many required notices each of their volunteers has in a week, but not what other teams' notices say. Their team's scheduled notices, which of their volunteers have acknowledged each or been reminded of it, and the week of each who is still to be asked | Accept or turn down those who ask, and take volunteers off their team. Post, schedule, change and withdraw its notices, and ask for an exception. Remind those on their list who haven't acknowledged one |
| The coordinator | Everything, including email addresses | All that a leader may, for every team. Add anyone to a team, grant or decline an exception, set up teams, invite or disable people, and appoint other coordinators, who have the same powers |

## Other rules that people will notice

### Posting
- A week is Monday to Sunday on the temple's clock, so someone can get three notices on a Sunday and three more the next day.
- A notice can be scheduled up to 26 weeks ahead. It takes its room at once, and appears on its Monday at midnight.
- A notice isn't one of its author's three. There's no quota on notices that take nobody's room, such as optional ones.
- If a team is closed, or a leader stops leading it, it's dropped from the notice that they're writing.
- An unacknowledged notice stays on the board in later weeks.
- Changing a notice posts it afresh, in the name of whoever changed it, so everyone on its teams needs room again. It can be changed to any kind.
- Withdrawing a notice that hasn't gone out deletes it, and gives its room back. One that has gone out then shows volunteers only its title. If it was changed while the leader was deciding, they have to look again.

### Exceptions
- A request can't be made while everyone has room. It takes no room while it waits, and goes out in the week that it's granted, when it uses up one of the three for those who had room.
- If who would go past three changes while the coordinator is deciding, they have to look again.
- The Change form shows a request's decline, with its note. If that came after the form was opened, the next press to reach the server saves nothing, whichever kind is chosen, and keeps what was typed. Pressing again goes ahead, unless there's a newer decline. If the request has been asked for again by then, the first press goes ahead.

### Staggered notices
- A staggered notice goes out in the week that's chosen, even if everyone is full. Each person's own week is at most 26 weeks from this one, and takes one of that week's three at once.
- If anyone has no such week, nothing is posted. The refusal names one or two people, and gives more as in "Anu and 4 others". The form shows them all, and can't be sent.
- The form shows who would be asked later, and in which week. The weeks are settled at the moment of posting, with no second look, and don't move if room appears earlier.
- Until my week comes, a notice that has gone out is on my current board to read, apart from those to acknowledge, marked as in "You'll be asked to acknowledge this in the week of 8 Mar." From midnight on my Monday it's mine to acknowledge, and belongs to that week on my board.
- Its leaders see the week of each person who is still to be asked, in place of "Not yet". Progress counts them apart, as in "1 of 1, and 1 to be asked later", or just "2 to be asked later" if nobody has been asked yet.
- Once it's withdrawn, those whose week hadn't come see its title, as withdrawn, under the week that it went out. Its leaders then see only those who were asked.

### Reminders
- A required notice of any kind that has gone out and isn't withdrawn has a Remind button beside its list, for whoever can see that list. Any other try is refused.
- It reminds those on the presser's own list who haven't acknowledged the notice. So the leader of just one of its teams reaches only their own people, and only someone who could withdraw it reaches those who have left.
- It skips the presser, anyone whose account is disabled or gone, anyone whose own week hasn't come, and anyone who has been reminded of that notice. Being skipped doesn't use up someone's reminder.
- The page answers "Reminded 1 person.", "Reminded 2 people." or "There's nobody to remind."
- Someone counts as reminded from the press, whatever becomes of the email. While the notice is waiting for them, their line reads as in "Not yet, reminded 3 Mar", by the temple's clock as it's now set. On a phone, the list keeps a day or a week's dates on one line.

### Teams
- A leader's Accept is refused as a whole, with "They aren't asking to join this team.", unless each person is asking at that moment or is already on the team. So someone who has left, been taken off or been turned down has to ask again. The coordinator's Accept adds them anyway.
- Turn down is refused with "They're already on this team." if they are by then. If they're neither asking nor on it, it changes nothing.
- Two people may share a name. So a request to join shows its sender's email address, and the Teams screen says so before they ask. The coordinator's "Add people by name" shows each address too, in full.
- Someone who joins a team is given its scheduled notices as far as they have room: the ordinary ones first, and then the staggered ones, by earliest week and then by when each was last posted or changed. The rest, and all that have gone out already, are only theirs to read, even if they had a week for one before they left.
- A newcomer isn't given a notice if room appears later. Its leader is shown their name, and saving it again gives it to them.
- Someone who leaves a team is let off the notices for which their week hasn't come, unless those are also for another of their teams.
- Disabling an account takes the person off their teams. Enabling it doesn't put them back.
- A team can't be closed while it has a notice that hasn't gone out, or while anyone is still to be asked for one of its notices, even someone who is only on another of that notice's teams. Two open teams can't share a name.

### The clock
- A zone in which it's already a later week is refused with "It's already Monday there. Choose it again once this week has ended at the temple." Any other takes effect at once, so this week then ends at that zone's midnight.
- If the server's date is ahead when a zone is chosen, the temple stays in that week until it really ends.

### Email
- Each person who has to acknowledge a notice is emailed once: at once if their week for it has already come, and otherwise at 7 on that week's Monday morning.
- The coordinators are emailed each request that isn't their own, and its author the answer. A request that's made again has a new email, and so does its answer.
- A reminder goes at once, even before 7 on a Monday. Its subject is "A reminder", and it says "Meera is waiting for you to acknowledge a notice:", with a link to the board.
- An email never has a notice's words. It's needed only while its link has something for its reader, so not once the notice is acknowledged or withdrawn, or their account is disabled.
