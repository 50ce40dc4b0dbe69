# Three Notices a Week

A notice board for a temple's volunteers. Team leaders post notices that volunteers have to
acknowledge, but nobody gets more than three in a week, however many teams they serve on. Before
posting, a leader sees who is already full and the first week when everyone has room. They can
schedule the notice then, make it optional, or ask the coordinator for an urgent exception.

SPEC.md is the brief. NOTES.md has the open questions, the rules, and who may see and do what.

## Starting it
It's a web page and its server, written in Stet. You need Node 22.15 or later.

    ADMIN_EMAIL=you@example.com ADMIN_PASSWORD=a-long-password stet run --watch

Open http://127.0.0.1:8081, and sign in with those two, as the coordinator. Set the temple's clock,
add a team, invite some people, and make one of them its leader. `stet run` prints each email in
place of sending it. The server starts with no settings too, but then has no coordinator.

    stet prove --thorough             # the proofs
    stet test --thorough --scripts    # the tests, whose scripts need Python 3 and Chromium

Start reading at src/rules.stet, then src/access.stet, src/room.stet and src/duties.stet. A *duty* is
one person's obligation to acknowledge one notice, and is what the limit counts. The screens are in
site/src/.

## What's proved
These hold for every mutation and job. They're also checked on every change as the server runs, and
changes are saved one at a time, so two leaders can't both take someone's last place.

- Nobody is given a fourth required notice in a week, except by the coordinator, for a notice whose
  exception was granted.
- A notice counts once for each person. (That's by construction: a duty's key is the notice and the person.)
- A notice that has gone out to someone counts for good. Nobody is given one in a week that has
  ended, or in any week but the notice's own.
- A notice that has gone out can be withdrawn, and can't otherwise be changed.
- Only I can acknowledge my notices, and once they've gone out nobody can undo that.
- Only the coordinator, or a leader of all its teams, posts or changes a notice.
- Only the coordinator answers requests, sets up teams, appoints leaders and sets the clock. Only
  they or a team's leader can put someone on it.

These are proved of the functions that decide. That each query and mutation passes them the right
things is only tested.

- A notice is for everyone on its teams but its author, and a required one that's accepted is given to them all.
- The first week with room is the earliest one in which each of those people has fewer than three
  others. Leaving out the notice that's being changed is only tested.
- A notice's words open only for the coordinator, people on its teams and people who were given
  it, and before it has gone out, only for the coordinator and its teams' leaders. The reason for an
  exception opens only for the coordinator and leaders of all its teams. No other code can open either.

The proofs take the store's and the sign-in library's word. They share a few small helpers with the
code, which are only tested: which week it is, whether a notice has gone out, and who is on a team,
leads it or is a coordinator.

## What's only tested
- That a notice is accepted whenever everyone has room, and what joining, leaving and withdrawing do
  to someone's week. src/duties.tests compares generated weeks with a plain model.
- Who sees rosters, counts and acknowledgments, and that no reply gives away hidden words (src/access.tests).
- Everything on the page, the email, stale screens, lost replies, crashes and restarts.
- Twelve leaders posting at once to 300 volunteers, on the built server (test/busy_temple.py).

## Stet's parts
The page uses Stet's look, data_table, combobox, dialog, menus, toasts, avatar, relative_time and
icons. A notice's teams are checkboxes and not a MultiSelect, since a leader has only a few and
should see them all. The short lists of who is full aren't data tables, since each line is just a
name and its lamps.

## Putting it online
Stet's pages are experimental. Run `stet accept` whenever the saved types change, and commit saved/.

For a hosting service, run `stet release --verify --target x86_64-linux-gnu` and then `stet deploy docker`, which adds a Dockerfile and out/backup. Ship everything in out/, and give it these settings. `stet doc DEPLOY BACKUPS` has the rest.
- HOST=0.0.0.0 serves other machines, and PORT is 8080 by default. HOSTS lists the names that people call it by, separated by commas, such as notices.example.com or a router's nas.lan or nas.fritz.box. The server refuses any other, apart from an address or a local name such as localhost.
- STET_BEHIND_PROXY=https says that a proxy in front of it handles TLS. With no proxy, as on a local network, set it to `none`. Passwords and cookies then travel unencrypted.
- DATA is the folder that it saves in, which has to be on a disk that lasts. After the first start, set DATA_THERE=1, so that it won't start empty if that disk is missing. Back it up with `out/backup --from FOLDER --to NEW_FOLDER`, and never with cp.
- ADMIN_EMAIL and ADMIN_PASSWORD add the coordinator. Use an address that's yours, since its mail can reset the password. If no coordinator can sign in, a new address adds another.
- SMTP is the mail relay's HOST:PORT, and SMTP_LOGIN is user:password@HOST if it needs a login. MAIL_FROM is the sender's address, and SITE_URL is where a mail's links lead. Without them nobody can join or be invited.

Anyone can create an account, under any name, though it shows them only the teams' names until a
leader accepts them. To allow only invitations, change share/joining.stet. A coordinator can demote or
disable any other.
