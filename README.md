# The Agenda Writes Itself

An action list that builds each meeting's agenda from the open items whose people are in the room.

Anyone can start a team, and becomes its chair. Members join by its link and keep action items. The chair ticks who is attending and enters the length, and everyone watches the agenda follow, with what's left out and why. The chair then starts the meeting, records each item as finished or continuing, and closes it. An item that runs short or long can be given other minutes for that meeting, and the agenda follows. Whatever was left out moves up the queue, and whatever was discussed starts its count again. An item can be put off until a date, and a continuing one can be given a next step, which takes effect at the close. NOTES.md has the rules.

    stet run --watch    # serves it at http://127.0.0.1:8081, and prints the code that you need to join
    stet test           # checks the code and runs its tests
    stet prove          # proves its claims
    stet accept         # records the stored types, after they change
    stet release        # writes a release of the server, with the page in it, to out/
    slow/release.py     # follows "Putting it online" in a clean clone, which the gate doesn't

The tests and `stet run --watch` need Node 22.15 or later, and some tests need Chromium. A built server starts with no settings, but nobody can join until it can send mail (see below). To try one out, set SMTP=log, and it prints the mail.

## What's proved, and what's only tested

The proofs are about the server. Nothing is proved about the page, the copied text or a printout.

### The rules
The numbers are those in NOTES.md. Unless a row says otherwise, its proof covers every call that changes data, including any that's added later.

| Rule | What's proved | What's only tested |
|-|-|-|
| 1 | An agenda fits its meeting, counting any minutes that the chair has given | |
| 2 | An item with no outcome is on the agenda, or gets an outcome, only while everyone it needs is ticked and in the team. It's never on the agenda of a meeting dated before its "Not before" date. Each item on the agenda is open, and the agenda goes by its saved details and count | Who is shown as present, left early or absent |
| 3 | An item never loses its place or its time to one that was passed over less often, unless that one has an outcome | Breaking ties, and keeping the items with an outcome at the top |
| 4 | A meeting lists each item that was open at its start exactly once: on the agenda, left out or put off. An item is put off only if the meeting is dated before its "Not before" date, and it's then never left out for an absence or a lack of time. The reason for leaving an item out was true when the agenda was last built | Marking an item that has changed since then, and the order of those put off |
| 5 | Only the chair can plan, run, cancel or close a meeting, and they can give minutes only while it's under way. A ticked member who leaves the team during it is unticked, which may move the agenda. All else that the chair entered stays, including other members' ticks | |
| 6 | Closing adds one to the count of each item that was left out or not reached, and clears the count of each that has an outcome. A put-off item keeps its count. Nothing else changes a count, and a second close changes nothing | Skipping a put-off item in the totals and in its history |
| 7 | Closing finishes the items recorded as finished, and nothing else finishes one. A continuing item stays open, and only it can have a next step. Closing gives an item the next step in its record, and edits no other details. Canceling edits none | Checking a next step's values, and working out which of them are changes |
| 8 | Closing leaves one record, which never changes. It has the meeting as the chair left it, except that agenda items with no outcome are left out as not reached | |
| 9 | Only an item's owner, whoever added it or the chair can change it, and not while it's on a started agenda. Nobody can delete it | Saving an item as it was typed, and refusing a "Not before" date after its due date |
| 10 | Apart from its founder, nobody joins a team unless they asked and its chair let them in. Only members can read its items, meetings and records. An outsider gets the same refusal from each call that src/privacy.stet lists, whether or not the team exists. That's every call that names a team, but for the two behind its link, so add any new one there | That no other reply gives a team away |
| 11 | Only the chair can change a team, with two exceptions. A member can leave, and then stops being the deputy. The deputy can swap places with the chair | That the chair's own changes do what they asked |
| 12 | A meeting begins with no given minutes, and giving some changes no item. Closing changes an item's minutes only to those of its next step | Starting a next step's form from the item's own minutes, and giving no "Changed" mark for given ones |
| 13 | | A form saves just the people that it shows, and adds only the chosen owner unasked |
| 14 | | A printout gives just the recorded outcomes. test/printout.py checks in Chromium that a team's screens are legible with no backgrounds |
| 15 | | Ticking someone moves no row, and namesakes are in one order everywhere |

Two things are checked at each change and not proved: that the chair is a member of the team, and who may set a person's name.

### Also proved, of the calls that exist today
- **What the chair enters is what's saved.** If a date, length, tick, outcome, note, next step or number of minutes is accepted, it's saved as entered. The rest of what they entered stays, except that finishing an item or taking its outcome back discards its next step.
- **Entering a next step changes no item, and doesn't move the agenda.** One that changes nothing isn't kept, though telling whether it does is only tested.
- **Minutes are accepted only for an item that's on the agenda or left out for lack of time.** Entering the item's own minutes, as they're saved at that moment, removes the given ones.
- **The preview before the start keeps rules 1 to 4.**
- **The page is sent the meeting's own agenda,** with its order, given and planned minutes, total, outcomes, next steps, reasons and put-off dates. Picking the right meeting is only tested. So are the titles, people, notes and start times, and the totals in the list of past meetings.
- **The app's own checks never refuse some requests.** The chair can always plan a meeting if none is open, tick a member, untick anyone, and record or take back an outcome for an item on a started agenda. Any other member can always leave the team.

### Where the proofs stop
- That any other valid request is accepted is only tested. That includes starting, closing and giving minutes.
- Refusing to close or cancel from a screen that's out of date is only tested, whether it's the agenda, an outcome, a next step or the minutes that changed.
- An item that's left out or put off can be edited, withdrawn or reopened during the meeting. Until the agenda is built again, its list, reason and planned minutes are those of the item as it was.
- Some proofs start from an empty server, so they don't cover one on which an earlier release left a meeting under way. They're those of rules 3 and 4, that only members are ticked, that the agenda's items are open and match the saved ones, that a close clears or keeps the right counts, and that an outcome is always accepted.
- The proofs trust Stet's store and sign-in.
- No proof covers time or memory, or what an outsider could learn from how long a reply takes. test/growing_team.py checks that a meeting's calls don't slow down much faster than its team grows, up to 100 people and 15,000 items.

The tests include long runs against a plain model, stale screens, races, lost replies, crashes and disk faults. slow/release.py makes a release and starts it. Its steps for the Dockerfile and a backup haven't yet been run, since they take a full copy of Stet.

## Reading the code
- src/agenda.stet builds an agenda. src/team.stet, item.stet, meeting.stet and meeting_parts.stet are what's saved.
- src/state.stet has the tables and lists the rules, which are spelled out in rules.stet and integrity.stet. Those in rules.stet are also checked at each change, and those in integrity.stet never run. src/access.stet says who may see and do what.
- src/meeting_spec.stet, closing_spec.stet, revision_spec.stet, entering.stet and privacy.stet are only for proofs.
- The files that src/routes.stet names export what the screens in site/src/ call.
- The .tests files mostly play scenes, with the team in src/cast.tests. The *_rules.tests files break each rule on purpose, and meeting.tests has the model.
- Accounts are the starter's. People join with a mailed code. At /people, the site's staff invite and disable them, and admins give those roles and can demote or disable each other.

The page uses Stet's look, data table, dialogs, toasts, tabs, menus, tooltips, MultiSelect, avatars and icons. It leaves out extra/sortable, since an agenda's order is worked out and not dragged, and shortcuts, since no screen has more than a few commands. An agenda is a numbered list and not a data table, since it mustn't be sorted.

## Putting it online
Stet's pages are experimental, and `stet doc KNOWN.pages` lists their known bugs.

Anyone can sign up, and nothing limits what an account stores, since a server is for people who trust each other. So if strangers can reach the server, set `anyone_may_join` to false in share/joining.stet.

A meeting can't close if its items and its record come to more than 64 MiB, which is the most that one change may save. That takes a little over 7,000 open items with the longest titles and notes, each needing one person: 7,000 close, and 7,400 are refused with 413. The chair can still cancel the meeting, and withdraw items before the next.

This release opens the data of earlier ones, but take a backup first. They won't start on data that has a "Not before" date, a next step, given minutes or someone who left early.

For a hosting service, run `stet release --verify --target x86_64-linux-gnu` and then `stet deploy docker`, which adds a Dockerfile and out/backup. That takes a full copy of Stet: one without stet-service-files and stet-backup says so and writes neither, and one without stet-theorem makes the release but can't verify it. Ship everything in out/, and give it these settings. In a full copy, `stet doc DEPLOY BACKUPS` has the rest.
- HOST=0.0.0.0 serves other machines, and PORT is 8080 by default. HOSTS lists the names that people call it by, separated by commas, such as notes.example.com or a router's nas.lan or nas.fritz.box. The server refuses any other, apart from an address or a local name such as localhost.
- STET_BEHIND_PROXY=https says that a proxy in front of it handles TLS. With no proxy, as on a local network, set it to `none`. Passwords and cookies then travel unencrypted.
- DATA is the folder that it saves in, which has to be on a disk that lasts. After the first start, set DATA_THERE=1, so that it won't start empty if that disk is missing. Back it up with `out/backup --from FOLDER --to NEW_FOLDER`, and never with cp.
- ADMIN_EMAIL and ADMIN_PASSWORD add an admin. Use an address that's yours, since its mail can reset the password. If no admin can sign in, a new address adds another.
- SMTP is the mail relay's HOST:PORT, and SMTP_LOGIN is user:password@HOST if it needs a login. MAIL_FROM is the sender's address, and SITE_URL is where a mail's links lead.
