# Three Notices a Week

This is a notice board for a temple's volunteers, who often serve on several teams. Team leaders post
notices that volunteers have to acknowledge, but nobody gets more than three of those in a week,
however many teams they're on.

Before posting, a leader sees who is already full, and the first week when everyone has room. One
full person holds up a required notice. The leader can then schedule it for that week, make it
optional, or ask the coordinator for an urgent exception. They can also *stagger* it, so that everyone
can read it at once, and each person is asked in their own first week with room. Once a notice is out,
a leader can remind those who haven't acknowledged it.

## Try it
The program is a web page and its server, written in Stet. You need `stet`, and Node 22.15 or later.
Start an empty server from this folder:

    ADMIN_EMAIL=you@example.com ADMIN_PASSWORD=a-long-password stet run

It saves everything in data/, and prints each email in place of sending it. Once it prints `ready 8080`:

1. Open http://127.0.0.1:8080, and sign in with that address and password. You're the coordinator.
2. Go to **People**, and press **Invite someone**. Enter `Anu` and `anu@example.com`, and press **Invite**.
3. The server prints her invitation, with a link that begins `http://127.0.0.1:8080/reset#`. Open that
   link in a private window, enter `another-long-password`, and press **Set password**. Press
   **Sign in with it**, and sign in as `anu@example.com`. Her board is empty.
4. In the first window, go to **Teams**, and press **New team**. Name it `Kitchen`, and press **Add team**.
   Type `Anu` in **Add people by name**, choose her, and press **Add to team**.
5. Go to **Notices**, and press **New notice**. Give it the title `Aprons`, and press **Post now**. Do
   the same for `Pots` and `Knives`.
6. Start a fourth, called `Rota`. The form says "1 of 1 is already full this week" and names Anu, and
   **Post now** can't be pressed.
7. Press **Use that week**. The button changes to **Schedule for** and next week's dates. Press it, and
   the notice's page says that it goes out next Monday.
8. Anu's window now says "3 of 3 required notices this week", and has the first three for her to
   acknowledge. She won't see `Rota` until Monday.

In a real temple, the coordinator also sets the temple's clock, and chooses **Make a leader** beside
someone on each team's page. That person then posts to the team in the same way.

## Limits of email and the clock
An email can arrive twice, or be lost. If the mail relay may have taken one but didn't say so, nobody
can know whether it arrived. One about a notice or an exception is then handed over once more, and a
reminder isn't. Tries that the relay certainly didn't take don't count, so mail waits out an outage of
up to three days, and is then given up. The notice is on the board either way.

The temple is on UTC until the coordinator sets its clock. That can't be set to a zone in which it's
already a later week, even the first time. So a temple in India that's set up early on a Monday has to
wait until 05:30 there, when UTC's week ends.

The server's own clock is trusted. If that were put back across a Monday's midnight, the new week's
notices would count as scheduled again, and those that nobody had acknowledged could be changed or
deleted. Someone whose own week had just begun could be let off a staggered notice too. An
acknowledgment is kept whatever the clock says.

## What's proved, and what's only tested
    stet prove --thorough             # the proofs
    stet test --thorough --scripts    # the tests, which need Python 3 and Chromium

**The limit is proved.** No change that the server can make gives anyone a fourth required notice in a
week, except the coordinator's granting a waiting request for that notice. Changes are saved one at a
time, so this holds when two leaders post at once. A person can't be given one notice twice, since
it's saved under the notice and the person, with no team.

**What rules 2 to 9 of NOTES.md say about saved data is proved in the same way,** of every change,
including any that's added later. They cover which week a notice counts in, who is given it, and who
may post, grant or decline, acknowledge, remind, join a team and set the clock. The server also checks
them each time that it saves.

Three parts of the rules are proved only of the call that they're about. A grant takes nobody past
three who wasn't listed as full on the request that the page sent back. A change to a declined request
is only saved if it names that decline. Turning down a request takes nobody off a team. That the page
sends back what it showed, and that each button makes the right call, is only tested.

**The main answers are proved too.** Before posting, a leader is sent just the people who are full in
each week, with their true counts, and the first week in which nobody is. A new notice that its author
may post, and for which there's room, is accepted and saved as it was written. A board asks its reader
to acknowledge just the notices that are waiting for them, and its count is the one that the limit
uses. Remind saves a reminder for everyone whom it should, and for nobody else. These proofs say who
or what is on each list. The names and words that go with them are only tested.

**Privacy is partly proved.** Only two functions can open a notice's words, or an exception's reason
and answer. They're proved to open the words only for the coordinator, the people on its teams and
those who were given it, and before it goes out, only for the coordinator and its teams' leaders. They
open the reason and the answer only for the coordinator and leaders of all its teams. A team's page is
proved to list those who are asking to join, with their addresses, only for its leaders and the
coordinator. That these are told the real user, and that no reply gives away anything else, is only tested.

**Everything else is only tested.** That includes every email, with its timing and its limit on tries,
and all that the page draws, such as the weeks on a staggered notice's form. It includes that changing,
withdrawing, acknowledging, joining, leaving, asking for an exception and choosing a time zone are
accepted when they should be, the order in which a newcomer is given notices, and that only the
coordinator writes an answer's note, gives roles and disables accounts. Reading an earlier release's
waiting emails is only tested too. The tests compare generated weeks with a plain model, simulate
crashes and lost replies, and have twelve leaders post at once to 300 volunteers on the built server.

**Where the proofs stop.** They take the word of the store, of the time zone library, of the server's
clock, and of the sign-in library on who is calling, their role and each account's address. They say
nothing of a call that panics.

## Reading the code
SPEC.md is the brief, NOTES.md has the rules, and AGENTS.md says how to work here. Start at
src/rules.stet, and then read src/access.stet, src/room.stet and src/duties.stet. A *duty* is one
person's obligation to acknowledge one notice, and is what the limit counts. The screens are in site/src/.

The page uses Stet's look, data_table, combobox, dialog, drafts, menus, toasts, avatar, relative_time and
icons. A notice's teams are checkboxes and not a MultiSelect, since a leader has only a few and
should see them all. The short lists of who is full, or would be asked later, aren't data tables,
since each line is just a name and its lamps or its week.

## Putting it online
Stet's pages are experimental. Run `stet accept` whenever the saved types change, and commit saved/.
A new release opens an earlier one's data, with its waiting emails. An earlier release may refuse that
data afterwards, so take a backup first if you may want to go back.

For a hosting service, run `stet release --verify --target x86_64-linux-gnu` and then `stet deploy docker`, which adds a Dockerfile and out/backup. Ship everything in out/, and give it these settings. `stet doc DEPLOY BACKUPS` has the rest.
- HOST=0.0.0.0 serves other machines, and PORT is 8080 by default. HOSTS lists the names that people call it by, separated by commas, such as notices.example.com or a router's nas.lan or nas.fritz.box. The server refuses any other, apart from an address or a local name such as localhost.
- STET_BEHIND_PROXY=https says that a proxy in front of it handles TLS. With no proxy, as on a local network, set it to `none`. Passwords and cookies then travel unencrypted.
- DATA is the folder that it saves in, which has to be on a disk that lasts. After the first start, set DATA_THERE=1, so that it won't start empty if that disk is missing. Back it up with `out/backup --from FOLDER --to NEW_FOLDER`, and never with cp.
- ADMIN_EMAIL and ADMIN_PASSWORD add the coordinator. Use an address that's yours, since its mail can reset the password. If no coordinator can sign in, a new address adds another.
- SMTP is the mail relay's HOST:PORT, and SMTP_LOGIN is user:password@HOST if it needs a login. MAIL_FROM is the sender's address, and SITE_URL is where a mail's links lead. Without them nobody can join or be invited.

Anyone can create an account, under any name, though it shows them only the teams' names until a
leader accepts them. The leader sees their email address first, and has to notice if it only looks
like someone else's. To allow only invitations, change share/joining.stet. A coordinator can demote or
disable any other.
