# The Agenda Writes Itself

This is a web app for a team that meets regularly and has more to discuss than it has time for. Members keep a list of action items, each with an owner, a due date, the people needed to discuss it and the minutes that it takes. The chair ticks who is in the room and enters the meeting's length, and the app builds an agenda that fits. It also lists what it left out, and why. Whoever starts a team is its chair, and can name a deputy, who may take the chair at any time.

Each item has a *count* of how often it has been passed over since it was last discussed, and the highest counts go first. So whatever one meeting leaves out moves up the queue for the next.

During a meeting, the chair records each item's *outcome*, which is finished or continuing, and can write a note on it. If an item runs short or long, the chair can *give* it other minutes for that meeting, and the agenda follows. A continuing item can have a *next step*, such as a new owner or due date, which takes effect when the meeting closes. The chair can close it before every item has an outcome, and the rest are then left out as not reached. An item with a "Not before" date is *put off* by any meeting that's dated earlier.

## Holding a first meeting

You need Stet, and Node 22.15 or later. Start the server from this folder, and wait until it prints "Open http://127.0.0.1:8081". It keeps its data in data/.

    stet run --watch

1. Open http://127.0.0.1:8081 and press **Create an account**. Enter the email `ann@example.com`, the name `ann` and the password `a-long-password`, and press **Join**. The server prints its mail in the terminal and sends none. Enter the code from there, and press **Join** again.
2. Enter the team name `Festival`, and press **Start the team**. Ann is now its chair.
3. Go to **Team**, and copy the team's link. Open it in a private window, create an account in the same way for `bo@example.com` with the name `bo`, and press **Ask to join**. Back in ann's window, press **Let in**.
4. Go to **Meeting**, and use **New item** to add these three in order. Leave the other fields alone. The form puts the owner under "People needed" by itself.

   | Title | Owner | Minutes needed |
   |-|-|-|
   | Tents | ann | 20 |
   | Budget | bo | 10 |
   | Posters | ann | 15 |

5. Enter the date March 1, 2027 and a length of 30 minutes, and press **Plan the meeting**. Only ann is ticked, so the agenda has only Tents. Press **Share** and then **Copy as text** to put it on your clipboard:

   ```
   Monday, March 1, 2027 (30 min)
   Present: ann
   Absent: bo

   1. Tents (ann, 20 min)

   Left out:
   - Budget (Absent: bo)
   - Posters (Not enough time)
   ```

6. Tick bo under "In the room", and Budget joins the agenda. Press **Start meeting**, then **Finished** on Tents and **Continuing** on Budget.
7. Press **Close meeting** and then **Close it**. You now see the meeting's record, which stays under **History**. Copied as text, it reads:

   ```
   Monday, March 1, 2027 (30 min)
   Present: ann and bo

   1. Tents (ann, 20 min)
      Finished
   2. Budget (bo, 10 min)
      Continuing

   Left out:
   - Posters (Not enough time)
   ```

Posters has now been passed over once, so it will be first on the next agenda.

## Known limits
- If a left-out item has been edited, its minutes form gives its old own minutes until the agenda is built again.
- Pressing Escape, or clicking outside a form, discards what was typed.
- People with the same name can't be told apart, and nobody can change their name on any screen. A disabled account looks like any other member.
- In the copied text, a note such as "Finished" can pass for an outcome.
- The question that the chair is asked at the close can give an old number of items passed over.
- When two people both change who is needed, the second is asked whose choice to keep, but isn't shown the other person's.
- A meeting can't close if its items and its record come to more than 64 MiB, which is the most that one change may save. With the longest titles and notes, and one person needed for each, 7,000 open items close and 7,400 are refused. The chair can still cancel the meeting, and withdraw items before the next.

## What's proved, and what's only tested

A proof covers every input, and a test covers only those that it tries. The proofs are about the server. Nothing is proved about the page, the copied text or a printout. Each number in brackets is that of the matching rule in NOTES.md.

### Proved of every change
These cover every call that changes data, including any that's added later.

- **An agenda fits its meeting,** counting any minutes that the chair has given. [1]
- **An item is discussed only with its people.** An item with no outcome is on the agenda, or gets an outcome, only while everyone it needs is ticked and in the team. It's never on the agenda of a meeting dated before its "Not before" date. Each item on the agenda is open, and the agenda goes by its saved details and count. Who is shown as present, left early or absent is only tested. [2]
- **The items that have waited most go first.** An item never loses its place or its time to one that was passed over less often, unless that one has an outcome. Breaking ties, and keeping the items with an outcome at the top, are only tested. [3]
- **No item is lost.** A meeting lists each item that was open at its start exactly once: on the agenda, left out or put off. An item is put off only if the meeting is dated before its "Not before" date, and it's then never left out for an absence or a lack of time. The reason for leaving an item out was true when the agenda was last built. Marking an item that has changed since then, and the order of those put off, are only tested. [4]
- **Only the chair can plan, run, cancel or close a meeting,** and they can give minutes only while it's under way. A ticked member who leaves the team during it is unticked, which may move the agenda. All else that the chair entered stays, including other members' ticks. [5]
- **Only closing changes a count, and a second close changes nothing.** Closing adds one to the count of each item that was left out or not reached, and clears the count of each that has an outcome. A put-off item keeps its count. Skipping such an item in the totals and in its history is only tested. [6]
- **Closing does what was recorded.** It finishes the items recorded as finished, and nothing else finishes one. A continuing item stays open, and only it can have a next step. Closing gives an item the next step in its record and edits no other details, and canceling edits none. Checking a next step's values, and working out which of them are changes, are only tested. [7]
- **Closing leaves one record, which never changes.** It has the meeting as the chair left it, except that agenda items with no outcome are left out as not reached. [8]
- **Only an item's owner, whoever added it or the chair can change it,** and not while it's on a started agenda. Nobody can delete it. Saving an item as it was typed, and refusing a "Not before" date after its due date, are only tested. [9]
- **A team is private.** Apart from its founder, nobody joins unless they asked and its chair let them in. Only members can read its items, meetings and records. [10]
- **Only the chair can change a team, with two exceptions.** A member can leave, and then stops being the deputy if they were. The deputy can swap places with the chair. That the chair's own changes do what they asked is only tested. [11]
- **Given minutes stay in their meeting.** A meeting begins with none, and giving some changes no item. Closing changes an item's minutes only to those of its next step. That a next step's form starts from the item's own minutes, and that given ones don't mark the item as changed, are only tested. [12]

### Proved of the calls that exist today
- **What the chair enters is what's saved.** If a date, length, tick, outcome, note, next step or number of minutes is accepted, it's saved as entered. The rest of what they entered stays, except that finishing an item or taking its outcome back discards its next step, and that a started meeting keeps nobody ticked who has left the team.
- **Entering a next step changes no item, and doesn't move the agenda.** One that changes nothing isn't kept, though telling whether it does is only tested.
- **Minutes are accepted only for an item that's on the agenda or left out for lack of time.** Entering the item's own minutes, as they're saved at that moment, removes the given ones.
- **The agenda that's shown before the start is as sound as a started one.** It fits the meeting, has only items whose people are ticked, puts those that have waited most first, and loses no item. [1 to 4]
- **The page is sent the meeting's own agenda,** with its order, given and planned minutes, total, outcomes, next steps, reasons and put-off dates. Picking the right meeting is only tested. So are the titles, people, notes and start times, and the totals in the list of past meetings.
- **An outsider gets the same refusal whether or not a team exists.** That's proved of the calls that src/privacy.stet lists, which are all that name a team apart from the two behind its link. That no other reply gives a team away is only tested. [10]
- **The app's own checks never refuse some requests.** The chair can always plan a meeting if none is open, tick a member, untick anyone, and record or take back an outcome for an item on a started agenda. Any other member can always leave the team.

### Only tested
- A form saves just the needed people that it shows, and adds only the chosen owner unasked. [13]
- A printout gives just the recorded outcomes, and is legible with no backgrounds. It has been tried only in Chromium. [14]
- Ticking someone moves no row, and people with the same name are in one order everywhere. [15]
- Any other valid request is accepted. That includes starting, closing and giving minutes.
- Closing or canceling is refused from a screen that's behind on the agenda, an outcome, a next step or the minutes.
- A meeting's calls don't slow down much faster than its team grows, up to 100 people and 15,000 items.

The tests include long runs against a plain model, stale screens, races, lost replies, crashes and disk faults. Two more rules are checked at each change and not proved: the chair is a member of the team, and only staff can set someone else's name.

### Where the proofs stop
- An item that's left out or put off can be edited, withdrawn or reopened during the meeting. Until the agenda is built again, its list, reason and planned minutes are those of the item as it was.
- Some proofs start from an empty server, so they don't cover one on which an earlier release left a meeting under way. They're the proofs that the items that have waited most go first, that no item is lost, that only members are ticked, that the agenda's items are open and match the saved ones, that a close clears or keeps the right counts, and that an outcome is always accepted.
- The proofs trust Stet's store and sign-in.
- No proof covers time or memory, or what an outsider could learn from how long a reply takes.

## Putting it online

**No Dockerfile or backup has been made yet,** since the copy of Stet that this was written with can't make them. A release has been made and started, and it keeps its data through a restart. Before you rely on backups, run slow/release.py with a full copy of Stet. It makes the Dockerfile, takes a backup and starts a server on it, and it exits with 3 if your copy lacks the tools.

Stet's web pages are experimental, and this one has been tried only in Chromium.

1. Decide who may join. Anyone can create an account and start a team, and nothing limits what an account stores, since a server is for people who trust each other. So if strangers can reach yours, set `anyone_may_join` to false in share/joining.stet, and invite people at /people.
2. Make a release. This proves the claims, runs the tests and writes the server to out/, with the page in it. A copy of Stet without stet-theorem makes the release, but says that it isn't verified.

       stet release --verify --target x86_64-linux-gnu

3. Run `stet deploy docker`, which adds a Dockerfile for a hosting service and the tool out/backup. A copy of Stet without stet-service-files and stet-backup says so and writes neither. The server runs without them, but you then have no way to back it up.
4. Copy everything in out/ to the host, and start out/main with the settings below in its environment. For example, behind a proxy on the same machine that handles TLS:

       HOSTS=agenda.example.com STET_BEHIND_PROXY=https DATA=agenda-data \
         ADMIN_EMAIL=you@example.com ADMIN_PASSWORD=a-long-password \
         SMTP=localhost:25 MAIL_FROM=agenda@example.com SITE_URL=https://agenda.example.com \
         out/main

5. Back up the data with `out/backup --from FOLDER --to NEW_FOLDER`, and never with cp. To restore it, start the server with DATA set to the new folder.

| Setting | What it does |
|-|-|
| HOST and PORT | The server listens on 127.0.0.1 and port 8080 by default. Set HOST to 0.0.0.0 to serve other machines. |
| HOSTS | This lists the names that people call the server by, separated by commas. It refuses any other, apart from an address or a local name such as localhost. |
| STET_BEHIND_PROXY | Set this to `https` if a proxy in front handles TLS. With no proxy, as on a local network, set it to `none`. Passwords and cookies then travel unencrypted. |
| DATA and DATA_THERE | DATA is the folder that the server saves in, which has to be on a disk that lasts. After the first start, set DATA_THERE to 1, so that it won't start empty if that disk is missing. |
| ADMIN_EMAIL and ADMIN_PASSWORD | These add an admin. Use an address that's yours, since its mail can reset the password. If no admin can sign in, a new address adds another. |
| SMTP and SMTP_LOGIN | SMTP is the mail relay's HOST:PORT, and SMTP_LOGIN is user:password@HOST if it needs a login. Nobody can join a released server until it can send mail. To try one out, set SMTP to `log`, and it prints the mail. |
| MAIL_FROM and SITE_URL | These are the sender's address, and the address that a mail's links lead to. |

At /people, the site's staff invite people and disable their accounts. Admins also give those roles, and can demote or disable each other.

This release opens the data of earlier ones, but take a backup before you upgrade. Once the data has a "Not before" date, a next step, given minutes or someone who left early, a release from before that feature won't start on it.

## Working on the code

    stet test           # checks the code and runs its tests, some of which need Chromium
    stet test --scripts # also runs the scripts in test/ against a built server
    stet prove          # proves its claims
    stet accept         # records the stored types, after they change
    slow/release.py     # makes a release in a clean clone, and starts it

- src/agenda.stet builds an agenda. src/team.stet, item.stet, meeting.stet and meeting_parts.stet have what's saved.
- src/state.stet has the tables and lists the rules, which are spelled out in rules.stet and integrity.stet. Those in rules.stet are also checked at each change, and those in integrity.stet never run. src/access.stet says who may see and do what.
- src/meeting_spec.stet, closing_spec.stet, revision_spec.stet, entering.stet and privacy.stet are only for proofs.
- The files that src/routes.stet names export what the screens in site/src/ call.
- Most .tests files play scenes, with the team in src/cast.tests. The *_rules.tests files break each rule on purpose, meeting.tests has the plain model, and first_meeting.tests plays the example above.

The page uses Stet's look, data table, dialogs, toasts, tabs, menus, tooltips, MultiSelect, avatars and icons. It leaves out extra/sortable, since an agenda's order is worked out and not dragged, and shortcuts, since no screen has more than a few commands. An agenda is a numbered list and not a data table, since it mustn't be sorted.
