# The Agenda Writes Itself

An action list that builds each meeting's agenda from the open items whose people are in the room.

Anyone can start a team, and becomes its chair. Members join by its link and keep action items. The chair ticks who is attending and enters the length, and everyone watches the agenda follow, with what's left out and why. The chair then starts the meeting, records each item as finished or continuing, and closes it. An item that runs short or long can be given other minutes for that meeting, and the agenda follows. Whatever was left out moves up the queue, and whatever was discussed starts its count again. An item can be put off until a date, and a continuing one can be given a next step, which takes effect at the close. NOTES.md has the rules.

    stet run --watch    # serves it at http://127.0.0.1:8081, and prints the code that you need to join
    stet test           # checks the code and runs its tests
    stet prove          # proves its claims
    stet accept         # records the stored types, after they change
    stet release        # writes a release of the server, with the page in it, to out/

The tests and `stet run --watch` need Node 22.15 or later. A built server starts with no settings, but nobody can join until it can send mail (see below). To try one out, set SMTP=log, and it prints the mail.

## What's proved, and what's only tested

The numbers are those of the rules in NOTES.md. Unless a row names what it covers, its proof is for every mutation, including any that's added later.

| Rule | What's proved | Where the proof stops |
|-|-|-|
| 1, 2 | An agenda fits its meeting, counting any minutes that the chair has given, and an item with no outcome is on it, or gets an outcome, only while everyone it needs is ticked and in the team. Nor is it on the agenda of a meeting that's dated before its "Not before" date. Each item on it is open, with the planned minutes, people, dates and count that are saved for it | Who shows as present, left early or absent is only tested |
| 3 | Only an item with an outcome is ever ahead of one that was passed over more, or takes the time that it needed | Breaking ties is only tested |
| 4 | A meeting starts with each open item exactly once, on the agenda, left out or put off, and never loses or gains one. An item is put off only if the meeting is dated before its date, and such an item is never left out for an absence or a lack of time. An absence, a lack of time or a withdrawal is only given as the reason when it's true | A left-out or put-off item can be edited, withdrawn or reopened, so its reason is true of the item as it was when the agenda was last built. Marking it as changed, and the order of those put off, are only tested |
| 5 | Only the chair can plan, run or close a meeting. The one exception is a ticked member who leaves the team during it. They're unticked, and the date, length, outcomes, notes, next steps, given minutes and other members' ticks stay as they were | |
| 6 | Closing adds exactly one to each item that the meeting left out or didn't reach, and clears the count of each that has an outcome. Nothing else changes a count, and an item that's listed as put off keeps its own. A second close changes nothing | That the totals on the screens and an item's history skip a put-off item is only tested |
| 7 | Closing finishes each item that was recorded as finished, and nothing else finishes one. A continuing item stays open. Closing gives an item the five values of the next step in its record, and edits no other details of any item. Canceling edits none. Only a continuing item has a next step | A next step's checks, which of its values are shown as changes, and the refusal to close or cancel after it has changed are only tested |
| 8 | Closing leaves one record, which never changes. It has the meeting's date, length, people, outcomes, notes, next steps, given minutes and items. Those put off stay so, and those on the agenda with no outcome are left out as not reached | |
| 9 | Only its owner, its author or the chair can change an item, and nobody can delete one. Its author is whoever added it | That an item is saved as it was typed, and is refused if it's put off beyond its due date, is only tested |
| 10 | Nobody but its founder joins a team unless they asked and its chair let them in. Items, meetings and records are private to their team, and only a member gets the key. An outsider gets the same refusal from each call that names the team, whatever it holds, apart from the two behind its link | The refusals cover the calls that src/privacy.stet lists, so add each new one there. That no other reply gives a team away is only tested, and how long a reply takes isn't checked |
| 11 | Only the chair can change a team, with two exceptions. A member who leaves takes out only themselves, and stops being the deputy. A deputy who takes the chair only swaps places with the old one | That the chair is a member is checked at run time. That the chair's own changes do what they asked is only tested |
| 12, 13 | A meeting begins with no given minutes. They change only once it has started, only by its chair, and only in a change that touches no item. With row 7, closing or canceling never passes them to an item | That a next step's form starts from the item's own minutes, that given minutes earn no "Changed" mark, and the refusal to close or cancel after they have changed are only tested |

It's also proved that today's mutations save the date, length, ticks, outcomes, notes and next steps just as the chair enters them, that the preview before the start keeps rules 1 to 4, and that a meeting's view has its items, order, given and planned minutes, total, outcomes, next steps, reasons and put-off dates. So is that entering a next step changes no item and nothing else about the meeting, and that finishing the item or taking its outcome back discards it. One that changes nothing isn't kept, and telling whether it does is only tested. That a query picks the right meeting to show, with the right titles, people and notes, is only tested, and nothing about the page is proved, such as its refusal to start or close with an unsaved length. Who may set a person's name is checked at run time.

It's proved that minutes are saved as the chair enters them, and only for an item that's on the agenda or left out for lack of time, and that the item's own remove them. Giving them keeps the date, length, members' ticks, outcomes, notes, next steps and other items' minutes. Changing the date, length, ticks, outcomes, notes or next steps keeps the given minutes. Each item's start time, and the total in the list of past meetings, are only tested.

It's proved that the app's own checks always let the chair plan a meeting if none is open, tick any member, untick anyone, and record an outcome for an item on a started agenda, and always let any other member leave the team. That other valid requests are accepted is only tested. The tests include long runs against a plain model, stale screens, races, lost replies, crashes and disk faults. No proof covers time or memory. test/long_list.py checks that a meeting's calls don't slow down much faster than its team grows, up to 100 people and 15,000 items.

The proofs trust Stet's store and sign-in. The rules in src/rules.stet are also checked at each change. Those in src/integrity.stet never run. They give rows 3 and 4, and the put-off item's count in row 6, and that an agenda's items are open and match the saved ones, and that only members are ticked during a meeting. They're proved of an empty server and of each change from there, so they don't cover one on which an earlier release left a meeting under way. Nor does the proof that an outcome is accepted.

## Reading the code
- src/agenda.stet builds an agenda. src/team.stet, item.stet and meeting.stet are what's saved.
- src/state.stet has the tables and lists the rules, which are spelled out in rules.stet and integrity.stet. src/access.stet says who may see and do what.
- src/meeting_spec.stet, closing_spec.stet, revision_spec.stet, entering.stet and privacy.stet are only for proofs.
- The files that src/routes.stet names export what the screens in site/src/ call.
- The .tests files mostly play scenes, with the team in src/cast.tests. state.tests and rules.tests break each rule on purpose, and meeting.tests has the model.
- Accounts are the starter's. People join with a mailed code. At /people, the site's staff invite and disable them, and admins give those roles and can demote or disable each other.

The page uses Stet's look, data table, dialogs, toasts, tabs, menus, tooltips, MultiSelect, avatars and icons. It leaves out extra/sortable, since an agenda's order is worked out and not dragged, and shortcuts, since no screen has more than a few commands. An agenda is a numbered list and not a data table, since it mustn't be sorted.

## Putting it online
Stet's pages are experimental, and `stet doc KNOWN.pages` lists their known bugs.

Anyone can sign up, and nothing limits what an account stores (see NOTES.md). So if strangers can reach the server, set `anyone_may_join` to false in share/joining.stet.

A meeting can't close if its items and its record come to more than 64 MiB, which is the most that one change may save. That takes a little over 7,000 open items with the longest titles and notes, each needing one person: 7,000 close, and 7,400 are refused with 413. The chair can still cancel the meeting, and withdraw items before the next.

This release opens the data of earlier ones, but take a backup first. They won't start on data that has a "Not before" date, a next step, given minutes or someone who left early.

For a hosting service, run `stet release --verify --target x86_64-linux-gnu` and then `stet deploy docker`, which adds a Dockerfile and out/backup. Ship everything in out/, and give it these settings. `stet doc DEPLOY BACKUPS` has the rest.
- HOST=0.0.0.0 serves other machines, and PORT is 8080 by default. HOSTS lists the names that people call it by, separated by commas, such as notes.example.com or a router's nas.lan or nas.fritz.box. The server refuses any other, apart from an address or a local name such as localhost.
- STET_BEHIND_PROXY=https says that a proxy in front of it handles TLS. With no proxy, as on a local network, set it to `none`. Passwords and cookies then travel unencrypted.
- DATA is the folder that it saves in, which has to be on a disk that lasts. After the first start, set DATA_THERE=1, so that it won't start empty if that disk is missing. Back it up with `out/backup --from FOLDER --to NEW_FOLDER`, and never with cp.
- ADMIN_EMAIL and ADMIN_PASSWORD add an admin. Use an address that's yours, since its mail can reset the password. If no admin can sign in, a new address adds another.
- SMTP is the mail relay's HOST:PORT, and SMTP_LOGIN is user:password@HOST if it needs a login. MAIL_FROM is the sender's address, and SITE_URL is where a mail's links lead.
