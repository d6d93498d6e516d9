# The Agenda Writes Itself

An action list that builds each meeting's agenda from the open items whose people are in the room.

Anyone can start a team, and becomes its chair. Members join by its link and keep action items. The chair ticks who is attending and enters the length, and everyone watches the agenda follow, with what's left out and why. The chair then starts the meeting, records each item as finished or continuing, and closes it. Whatever was left out moves up the queue. NOTES.md has the rules, and the questions that are open.

    stet run --watch    # serves it at http://127.0.0.1:8081, and prints the code that you need to join
    stet test           # checks the code and runs its tests
    stet prove          # proves its claims
    stet accept         # records the stored types, after they change
    stet release        # writes a release of the server, with the page in it, to out/

The tests and `stet run --watch` need Node 22.15 or later. A built server starts with no settings, but nobody can join until it can send mail (see below). To try one out, set SMTP=log, and it prints the mail.

## What's proved, and what's only tested

| Rule | How we know |
|-|-|
| An agenda never takes longer than its meeting, or has an item whose people aren't all present | Proved for building, rearranging and ending an agenda, and no Meeting can be made that breaks it. That goes by the meeting's copy of each item. It's proved that an item can't change while it's on a started agenda, but making the copy is only tested |
| The most passed over go first, and no item loses its place to empty time or to one that was passed over less | Proved for `agenda.build`. Breaking ties is only tested, and so is the order after a change during a meeting |
| Each item is on the agenda or is left out, with the true reason | Proved for the items that `agenda.build` is given. Finding the open ones is only tested, as is leaving out those that weren't reached |
| Only the chair can plan, run or close a meeting | Proved for every mutation |
| Closing adds exactly one to each item that the record leaves out, a meeting gets only one record, and nothing else changes a count or a record | Proved for every mutation |
| An item is finished only by closing a meeting that recorded it so | Proved for every mutation. That closing does finish it is only tested |
| Only its owner, its author or the chair can change an item, and nobody can delete one | Proved for every mutation |
| Only the chair can change a team, except that a member can leave and the deputy can take the chair | Proved for every mutation. What those two exceptions do to the team is only tested |
| Nobody outside a team sees its people, items or meetings | Items and meetings are private rows, and it's proved that only a member gets the key to them. That no reply gives a team away is only tested |

That each person can do what they're allowed to is only tested, and nothing about the page is proved. The tests include stale screens, races, lost replies, crashes and disk faults.

## Reading the code
- src/agenda.stet builds an agenda. src/team.stet, item.stet and meeting.stet are what's saved.
- src/state.stet has the tables and lists the rules, which are spelled out in rules.stet. src/access.stet says who may see and do what.
- The files that src/routes.stet names export what the screens in site/src/ call.
- The .tests files mostly play scenes, with the team in src/cast.tests.
- Accounts are the starter's. People join with a mailed code. At /people, the site's staff invite and disable them, and admins give those roles and can demote or disable each other.

The page uses Stet's look, data table, dialogs, toasts, tabs, menus, tooltips, MultiSelect, avatars and icons. It leaves out extra/sortable, since an agenda's order is worked out and not dragged, and shortcuts, since no screen has more than a few commands. An agenda is a numbered list and not a data table, since it mustn't be sorted.

## Putting it online
Stet's pages are experimental, and `stet doc KNOWN.pages` lists their known bugs.

For a hosting service, run `stet release --verify --target x86_64-linux-gnu` and then `stet deploy docker`, which adds a Dockerfile and out/backup. Ship everything in out/, and give it these settings. `stet doc DEPLOY BACKUPS` has the rest.
- HOST=0.0.0.0 serves other machines, and PORT is 8080 by default. HOSTS lists the names that people call it by, separated by commas, such as notes.example.com or a router's nas.lan or nas.fritz.box. The server refuses any other, apart from an address or a local name such as localhost.
- STET_BEHIND_PROXY=https says that a proxy in front of it handles TLS. With no proxy, as on a local network, set it to `none`. Passwords and cookies then travel unencrypted.
- DATA is the folder that it saves in, which has to be on a disk that lasts. After the first start, set DATA_THERE=1, so that it won't start empty if that disk is missing. Back it up with `out/backup --from FOLDER --to NEW_FOLDER`, and never with cp.
- ADMIN_EMAIL and ADMIN_PASSWORD add an admin. Use an address that's yours, since its mail can reset the password. If no admin can sign in, a new address adds another.
- SMTP is the mail relay's HOST:PORT, and SMTP_LOGIN is user:password@HOST if it needs a login. MAIL_FROM is the sender's address, and SITE_URL is where a mail's links lead.
