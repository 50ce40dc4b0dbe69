# Reviews

## 9 January 2027, at fc4be7f
One bug, and a small one. I found no way past the limit, no lost data and no leak.

### Bug: a relay that hangs gets emails for notices that have since been acknowledged or withdrawn
**Input.** This is the ticket's case 6, with a relay that hangs in place of one that's down, and no
restart. It was on the built server, with a relay on the loopback address.
1. Meera posts "Aprons" and "Pots", both required, to Anu and Bala, and their emails go.
2. The relay stops answering. It accepts connections, but holds back its `220` greeting.
3. Meera presses Remind on each. Five seconds later Bala acknowledges "Aprons", and she withdraws "Pots".
4. After another 20 seconds, the relay answers.

**The right answer** is one reminder, to Anu. TICKET.md and NOTES.md say that the email "isn't sent
if by then the notice has been acknowledged or withdrawn", and the relay had been given nothing yet.

**The program** sent all four. So Bala is chased for a notice that he has acknowledged, and both are
chased for one that's withdrawn. A wait of 50 seconds in step 4 did the same, and one of 100 seconds
gave the right answer. "A notice for you" does it too: it went to both volunteers 20 seconds after
its notice was withdrawn. With 40 people on the list, 6 got such a reminder.

### For the owner to decide
README.md or NOTES.md allows each of these. I tried them, and they could hurt someone.
1. **One bad spell at the relay can lose a whole list's reminders.** With a relay that read each
   email and hung up without an answer, all 40 were lost. The leader was still told of 40 people,
   they showed as reminded, and a second press had nobody to remind. An address that the relay
   refuses shows as reminded too. Should the list say when an email may not have gone?
2. **Setting the temple's clock while the server's date is ahead can't be undone.** I put the date a
   year ahead, chose a zone, and put the date right. The board stayed on 28 Feb – 5 Mar 2028. By
   NOTES.md it stays until then, so everyone would have three notices for the whole year. Should the
   coordinator have a way back?
3. **Putting the server's clock back across a Monday's midnight reopens that week's notices.** One
   that had gone out, and that two people had been emailed and reminded of, left the board and could
   be reworded. Both were then emailed again, and showed as reminded of the new words. README.md
   admits the rewording, but NOTES.md's rule 5 can be read as ruling it out. Is it enough that an
   acknowledged notice is safe?
4. **Someone whose invitation is withdrawn stays on a notice's list,** as "Someone who has left" and
   "Not yet". They can never acknowledge it, so its count stops at "2 of 3". Should they be left out?

### What I tried, and found right
- **Callers at once, on the built server:** 9,600 random steps from eight threads, some in the wrong
  person's name, which posted, changed, withdrew, granted, joined, left, acknowledged and reminded.
  None got a 500, nobody had four ordinary notices in a week, and the numbers that Remind answered
  with added up to the reminders saved. In a scene, two coordinators who demote each other leave one.
- **Mail:** three stuck mailboxes among 40 held up nobody else, mail that met a sending limit went
  later, and 40 reminders each arrived once through two stops and a kill. The links were right.
- **Size:** 2,000 people on one team, with 78 staggered notices, and a grant with every field at its
  longest. The calls that I timed took a quarter of a second at most, and the notices outlasted a kill.
- **Pages:** a board, a notice, its form and the Withdraw dialog left open over Monday's midnight, a
  grant from a stale screen, a post whose replies were all lost and that was sent again two days
  later, a draft for another team, saving again for a newcomer, a closed team's notices, a list of 65,
  and long names and titles at 320 and 360 px.
- **Odd input:** Devanagari, emoji, HTML and control characters in names, weeks 0 and -1 in the
  address, inviting an address that's taken, and joining with one that's invited.
