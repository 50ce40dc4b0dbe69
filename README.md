# Three Notices a Week

A notice board for a temple's volunteers. Team leaders post notices that volunteers have to
acknowledge, but nobody gets more than three in a week, however many teams they serve on. Before
posting, a leader sees who is already full and the first week when everyone has room. They can
schedule the notice then, make it optional, or ask the coordinator for an urgent exception. Or they
can *stagger* it: everyone can read it, and each is asked in their own first week with room.
Once a notice is out, a leader can *remind* those who haven't acknowledged it, once each, by email.

SPEC.md is the brief. NOTES.md has the rules, and who may see and do what.

## Starting it
It's a web page and its server, written in Stet. You need Node 22.15 or later.

    ADMIN_EMAIL=you@example.com ADMIN_PASSWORD=a-long-password stet run --watch

Open http://127.0.0.1:8081, and sign in with those two, as the coordinator. Set the temple's clock,
add a team, invite some people, and make one of them its leader. `stet run` prints each email in
place of sending it. The server starts with no settings too, but then has no coordinator.

    stet prove --thorough             # the proofs
    stet test --thorough --scripts    # the tests, which need Python 3 and Chromium

Start reading at src/rules.stet, then src/access.stet, src/room.stet and src/duties.stet. A *duty* is
one person's obligation to acknowledge one notice, and is what the limit counts. It holds the week
that it counts in, which for a staggered notice is that person's own. The screens are in site/src/.

## Setting the clock
The clock can't be set to a zone in which it's already a later week than the temple's. That goes for
the first setting too, and until then the temple is on UTC. So a temple in India that's set up early
on a Monday has to wait until 05:30 there, when UTC's week ends.

## Email
An email can arrive twice, or be lost. If the mail relay may have taken one about a notice or an
exception, but didn't say so, nobody can know whether it arrived. It's then handed over once more at
most, even across restarts, and a reminder isn't handed over again at all. Tries that the relay
certainly didn't take don't count, so mail waits out an outage of up to three days.

## What's proved
The proofs are about what the server saves and answers. Every email, and all that the page draws, is
only tested.

**These hold for every mutation and job,** including any that's added later (src/rules.stet). They're
also checked on every change as the server runs, and changes are saved one at a time, so two leaders
can't both take someone's last place.

- Nobody is given a fourth required notice in a week, except by the coordinator, in the very change
  that grants a waiting request for that notice. src/harm.stet proves it again from the volunteer's
  side, by the notices and not by the count.
- A notice counts once for each person. (That's by construction: a duty's key is the notice and the person.)
- Only a required notice counts. It counts in the week that it goes out, or if it's staggered, in that
  week or a later one. A new release also checks that of all the saved rows before it starts.
- A staggered notice is a required one, so the limit covers it. I'm given it in my first week with
  room, from the notice's week on, and at most 26 weeks ahead. Once the notice has gone out, my week
  never moves. Before then, it only moves if the notice is changed, or I leave and join again.
- A notice counts for good once my week for it has come. No notice of any kind is posted in a week
  that has ended, and nobody is given one that had already gone out.
- A required notice that's posted, changed or granted is given to everyone on its teams but its
  author. Nobody else is ever given it, and nobody is let off it while it's still for them.
  Withdrawing a staggered notice lets off just those whose week hasn't come.
- Someone who joins a team is given its scheduled notices as far as they have room, and a staggered
  one if they have room in any week that it could take. Someone who leaves is let off those whose week
  hasn't come, unless they're for another of their teams.
- Once a notice has gone out, or anyone has acknowledged it, the only change to it is to withdraw it.
- Only I can acknowledge my notices, only once my week for them has come, and nobody can undo that.
- At most one reminder of a notice is ever saved for me, and who sent it and when never change.
- A reminder is only saved while the notice is waiting for me: my week for it has come, I haven't
  acknowledged it, and it isn't withdrawn. It's from someone else, in their own name: the coordinator,
  a leader of all its teams, or a leader of one of them that I'm on.
- Reminding someone changes nobody's count.
- Only the coordinator, or a leader of all its teams, posts or changes a notice. It's in the name of
  whoever worded it.
- Only the coordinator grants or declines a request, and one that's granted goes out that week.
- Only the coordinator can put me on a team that I'm not asking to join. If I'm asking, only its
  leaders and the coordinator can. Nobody can ask to join in my name, even the coordinator.
- Only the coordinator sets up teams, appoints leaders and sets the clock. Setting the clock never
  changes which week it is at that moment.
- Only the coordinator changes someone else's name.

**These are proved of one query or mutation each.** Where one lists people or notices, it's proved
which are on the list. The names and words that are sent with them are only tested.

- Before posting, a leader is shown just the people who are full in each week, with their true
  counts, leaving out the notice that's being changed. The week that's offered is the first in which
  nobody is full (src/outlook.stet).
- A new notice is accepted if its week can be scheduled, its teams are open, the caller may write to
  them, and there's room. A required one needs room for everyone that week, a staggered one needs room
  for each person in some week that it could take, and an optional one needs none (src/posting.stet).
- A new notice is saved with the words, teams, kind and week that were sent. For a changed notice,
  that's only tested.
- A change to a declined request is only saved if it names that decline, by the time at which the
  request was made (src/revising.stet). That the form only names one that it has shown is only tested.
- Granting a request takes nobody past three who wasn't listed as full on the request that the
  coordinator's page sent back. It gives out just that notice, as it's then saved
  (src/exceptions.stet). That a grant is refused if the request has been reworded since the
  coordinator read it is only tested.
- My board asks me to acknowledge just the notices that are waiting for me. This week's board lists
  apart the staggered ones that have gone out before my own week, each with that week. A board's count
  is the one that the limit uses for its week (src/board.stet). That it opens on this week is only tested.
- Remind is accepted just for a required notice that has gone out and isn't withdrawn, and just from
  the coordinator or a leader of one of its teams. It saves a reminder for everyone who may be reminded
  by them, as above, and whose account is there and enabled, and for nobody else (src/reminding.stet).
  The number that it answers with is only tested.
- Turning down a request ends that request, if it's waiting. It takes nobody off a team, and changes
  nobody's notices (src/roster.stet). That the button does this, and when it's refused, is only tested.
- A team isn't closed while anyone is still to be asked for one of its staggered notices
  (src/teams.stet).
- A team's page shows who is asking to join it, with their own email addresses, to just its leaders
  and the coordinator (`page` in src/teams.stet). That `page` is given the real user and data, and
  that no other reply shows a leader an address, is only tested.

**These are proved of the only two functions that can open** a notice's words, or the reason and
answer for an exception (src/access.stet). Every caller is proved to pass a notice as it's saved. That
it passes the real user, time and data, and sends what it has read to nobody else, is only tested.

- A notice's words open only for the coordinator, people on its teams and people who were given it.
  Before it has gone out, they open only for the coordinator and its teams' leaders.
- A request that's waiting or declined, and the reason and answer for any request, open only for the
  coordinator and leaders of all its teams.

**Where the proofs stop.** The helpers that the claims share with the code each have a claim of their
own: the counts, which week it is, the last that can be scheduled, whether a notice has gone out or
someone's week has come, and who is on a team, is asking to join it, leads it or is a coordinator.
The proofs take the word of the store, of the sign-in library on
who is calling, their role and each account's address, and of the time zone library. They say nothing
of a call that panics. They trust the server's clock: if that were put back across a Monday's midnight,
the new week's notices would count as scheduled again, and those that nobody had acknowledged could be
changed or deleted. Someone whose own week had just begun could be let off a staggered notice too. An
acknowledgment is kept whatever the clock says, even by someone who then leaves the team.

## What's only tested
- That changing, withdrawing, acknowledging, joining and leaving are accepted when they should be, and
  that withdrawing a scheduled notice gives its room back. src/duties.tests compares generated weeks
  with a plain model.
- The order in which a newcomer is given scheduled notices, with the staggered ones last.
- The weeks that a staggered notice's form shows, which the page works out from who is full in each
  week, and the weeks and counts that its leaders see afterwards. src/staggering.tests has most of the
  owner's cases.
- That a request for an exception is accepted just when someone is full, and that only the
  coordinator writes the note on an answer, gives roles and disables accounts.
- That no reply gives away hidden words, a withdrawn message, an email address, or someone's count,
  own week, acknowledgments, reminders or teams. src/access.tests plays scenes twice, with a different
  secret, and compares all that outsiders are sent.
- That each rule refuses a change that breaks it (src/rules.tests), and that no time zone's change of
  clocks before 2040 brings back a week.
- That a time zone is accepted unless it's already a later week there.
- That a scheduled notice is emailed at 7 in any time zone, that a staggered one is emailed once to
  each person, in their own week, and that an email is only handed to the relay while its link has
  something for its reader, even if the relay hangs first.
- That such an email is handed over twice at most, through lost answers, crashes and a full disk, and
  that outages and refusals don't count (src/letters.tests).
- That "Add people by name" is only for the coordinator, and shows each person's own address in full
  on a phone.
- That a reminder's email goes at once, says what it should, and isn't sent twice through a crash, a
  full disk or a lost answer from the relay. The price is that one can be lost, if the server or the
  relay fails just as it's handed over. src/reminding.tests has these, the owner's cases, the day that
  the list shows, and that the list fits a phone.
- The rest of the board and the email, everything on the page, stale screens, lost replies, crashes and restarts.
- Races for someone's last place, in a few simulated orders, and twelve leaders posting at once to 300
  volunteers on the built server (test/busy_temple.py). The same goes for leaders who press Remind at once.

## Stet's parts
The page uses Stet's look, data_table, combobox, dialog, drafts, menus, toasts, avatar, relative_time and
icons. A notice's teams are checkboxes and not a MultiSelect, since a leader has only a few and
should see them all. The short lists of who is full, or would be asked later, aren't data tables,
since each line is just a name and its lamps or its week.

## Putting it online
Stet's pages are experimental. Run `stet accept` whenever the saved types change, and commit saved/.
A release from before staggered notices, reminders or the count of each email's tries refuses data
that has them, so take a backup first if you may want to go back.

For a hosting service, run `stet release --verify --target x86_64-linux-gnu` and then `stet deploy docker`, which adds a Dockerfile and out/backup. Ship everything in out/, and give it these settings. `stet doc DEPLOY BACKUPS` has the rest.
- HOST=0.0.0.0 serves other machines, and PORT is 8080 by default. HOSTS lists the names that people call it by, separated by commas, such as notices.example.com or a router's nas.lan or nas.fritz.box. The server refuses any other, apart from an address or a local name such as localhost.
- STET_BEHIND_PROXY=https says that a proxy in front of it handles TLS. With no proxy, as on a local network, set it to `none`. Passwords and cookies then travel unencrypted.
- DATA is the folder that it saves in, which has to be on a disk that lasts. After the first start, set DATA_THERE=1, so that it won't start empty if that disk is missing. Back it up with `out/backup --from FOLDER --to NEW_FOLDER`, and never with cp.
- ADMIN_EMAIL and ADMIN_PASSWORD add the coordinator. Use an address that's yours, since its mail can reset the password. If no coordinator can sign in, a new address adds another.
- SMTP is the mail relay's HOST:PORT, and SMTP_LOGIN is user:password@HOST if it needs a login. MAIL_FROM is the sender's address, and SITE_URL is where a mail's links lead. Without them nobody can join or be invited.

Anyone can create an account, under any name, though it shows them only the teams' names until a
leader accepts them. The leader sees their email address first, and has to notice if it only looks
like someone else's. To allow only invitations, change share/joining.stet. A coordinator can demote or
disable any other.
