# Reviews

## 9 January 2027, at 2f9b784
This one looked where the review below didn't. It found one bug, which loses a coordinator's answer,
and no way past the limit. The code hasn't changed since that review, so its bug and questions stand.

### Bug: saving the Change form erases a decline that the leader was never shown
**Input.** This was in Chromium, with a good network throughout. Anu is full this week.
1. Meera asks for an exception for "Gas leak", to the kitchen. She opens it, presses Change, and types a message.
2. The coordinator declines it, with the note "Do not post this. Ring me first."
3. Two minutes later, Meera presses "Ask the coordinator".

**The right answer** is to stop her once, and show her that it has been declined, and why. She's
changing a request that she thinks is still waiting. NOTES.md has a leader look again before a
withdrawal deletes something newer, and this form stops her if anyone else has changed its words.

**The program** left her form just as it was, and saved it with no warning. The decline and its note
were gone for both of them, and from "Recent answers", and the request was waiting again. She had been
emailed "The coordinator has answered your request", but its link now showed "With the coordinator"
and no answer. If she chooses Optional and "Post now" in step 3, the notice goes out to the kitchen,
and the note is lost in the same way.

### For the owner to decide
I tried each of these. They may be meant, but they could hurt someone.
1. **The coordinator can't tell a stranger from a volunteer in "Add people by name".** A stranger
   created an account as "Lakshmi", and the real Lakshmi was then invited. Both were offered as
   "Lakshmi, No team yet", with no address, and the stranger came first. Once added, the stranger
   could read the kitchen's notices, and the team's page had nothing to show the mistake. Should
   that list give addresses, as a request to join does?
2. **A relay whose answers are lost gets a notice's email over and over.** With one that read each
   email and hung up, each volunteer was sent "A notice for you" eight times in four minutes, each
   with a new Message-ID. The code means to try again, but NOTES.md says "emailed once", with no
   exception. Should there be a limit, or should NOTES.md say so?
3. **A late "Turn down" takes someone off the team.** Meera accepted Uma while the coordinator's
   "Turn down" was on its way, or was pressed on a screen that was offline. Uma was removed, and
   neither was warned. A leader's late Accept is refused. Should this be too?
4. **Nobody is told when an earlier week's notice is withdrawn.** Anu acknowledged "Come on 20 March",
   and Meera withdrew it the next Monday. Anu got no email, and her board said "There are no notices
   for you this week." She would have to turn back a week to find out. An optional notice that was
   posted at 23:00 on the Sunday had left that board too. Should either stay in sight for a while?
5. **A request to join a team with no leader alerts nobody.** The coordinator got no email, and no
   count beside Teams, which only covers teams that they're on. Should it count these too?
6. **A coordinator's invitations outlast them.** One invited a second address as a coordinator, and
   was then demoted and disabled. The link still worked, and made a new coordinator. The People
   screen does list the invitation. Should disabling someone end those that they sent?

Three things are too small to hurt. If three or more people have no week for a staggered notice, the
refusal says "Anu and 4 others", though NOTES.md says that it names them. "Recent answers" goes by when
a request was made, so it leaves out a new answer if 20 later requests have been answered. And a
request's Change form that's open over Monday's midnight, with a later week chosen, says that someone
else has changed the week.

### What I tried, and found right
- **Upgrades:** data from three earlier builds (c9947cf, bfc6fe3 and 3435c63), each killed with mail
  waiting. Boards and lists were the same afterwards, the mail went once, and old notices could have
  reminders. Each old build then refused the new data, and left it whole.
- **The data folder:** a second server on it, a link to it, a missing one with DATA_THERE, and its
  journal cut in half, which was refused.
- **Accounts:** links and sessions after disabling, demoting, withdrawing an invitation and changing a
  password, an expired invitation, ADMIN_EMAIL set to a volunteer or a disabled coordinator, addresses
  in capitals and in Devanagari, a call from another site, and someone else's idempotency key.
- **Mail:** a relay that was down for 1 to 71 hours got each email once, and after 80 hours got none.
  Mail that was queued while SITE_URL was missing went once it was set.
- **Pages:** double clicks on Acknowledge and Grant, two people changing one notice, a grant or a
  withdrawal while its Change form was open, Back after posting, two leaders sharing a browser, being
  demoted or disabled with a screen open, sorting and searching, and four screens at 360 px in the dark.
- **Size:** 1,000 people on 200 teams, with 2,782 notices. The slowest call that I timed took 1.5
  seconds, to add everyone to one team, and the notices outlasted a kill.

I couldn't try out/backup, since this toolchain lacks the tool that `stet deploy docker` needs.

## 9 January 2027, at fc4be7f
One bug, and a small one. I found no way past the limit, no lost data and no leak.

### Bug: a relay that hangs gets emails for notices that have since been acknowledged or withdrawn
**Input.** This is the ticket's case 6, with a relay that hangs in place of one that's down, and no
restart. It was on the built server, with a relay on the loopback address.
1. Meera posts "Aprons" and "Pots", both required, to Anu and Bala, and their emails go.
2. The relay stops answering. It accepts connections, but holds back its `220` greeting.
3. Meera presses Remind on each. Five seconds later Bala acknowledges "Aprons", and she withdraws "Pots".
4. After another 20 seconds, the relay answers.

**The right answer** is one reminder, to Anu. TICKET.md and NOTES.md say that the email "isn't sent
if by then the notice has been acknowledged or withdrawn", and the relay had been given nothing yet.

**The program** sent all four. So Bala is chased for a notice that he has acknowledged, and both are
chased for one that's withdrawn. A wait of 50 seconds in step 4 did the same, and one of 100 seconds
gave the right answer. "A notice for you" does it too: it went to both volunteers 20 seconds after
its notice was withdrawn. With 40 people on the list, 6 got such a reminder.

### For the owner to decide
README.md or NOTES.md allows each of these. I tried them, and they could hurt someone.
1. **One bad spell at the relay can lose a whole list's reminders.** With a relay that read each
   email and hung up without an answer, all 40 were lost. The leader was still told of 40 people,
   they showed as reminded, and a second press had nobody to remind. An address that the relay
   refuses shows as reminded too. Should the list say when an email may not have gone?
2. **Setting the temple's clock while the server's date is ahead can't be undone.** I put the date a
   year ahead, chose a zone, and put the date right. The board stayed on 28 Feb – 5 Mar 2028. By
   NOTES.md it stays until then, so everyone would have three notices for the whole year. Should the
   coordinator have a way back?
3. **Putting the server's clock back across a Monday's midnight reopens that week's notices.** One
   that had gone out, and that two people had been emailed and reminded of, left the board and could
   be reworded. Both were then emailed again, and showed as reminded of the new words. README.md
   admits the rewording, but NOTES.md's rule 5 can be read as ruling it out. Is it enough that an
   acknowledged notice is safe?
4. **Someone whose invitation is withdrawn stays on a notice's list,** as "Someone who has left" and
   "Not yet". They can never acknowledge it, so its count stops at "2 of 3". Should they be left out?

### What I tried, and found right
- **Callers at once, on the built server:** 9,600 random steps from eight threads, some in the wrong
  person's name, which posted, changed, withdrew, granted, joined, left, acknowledged and reminded.
  None got a 500, nobody had four ordinary notices in a week, and the numbers that Remind answered
  with added up to the reminders saved. In a scene, two coordinators who demote each other leave one.
- **Mail:** three stuck mailboxes among 40 held up nobody else, mail that met a sending limit went
  later, and 40 reminders each arrived once through two stops and a kill. The links were right.
- **Size:** 2,000 people on one team, with 78 staggered notices, and a grant with every field at its
  longest. The calls that I timed took a quarter of a second at most, and the notices outlasted a kill.
- **Pages:** a board, a notice, its form and the Withdraw dialog left open over Monday's midnight, a
  grant from a stale screen, a post whose replies were all lost and that was sent again two days
  later, a draft for another team, saving again for a newcomer, a closed team's notices, a list of 65,
  and long names and titles at 320 and 360 px.
- **Odd input:** Devanagari, emoji, HTML and control characters in names, weeks 0 and -1 in the
  address, inviting an address that's taken, and joining with one that's invited.
