# Reviews

## January 8, 2027, at 3d03b84

I found two bugs, both on the page. I found none in what the server saves, or in who may see or change it.

### Bugs
**1. The chair's printout of a meeting that's under way reads as the opposite outcomes.**
- **Input:** Start a 30-minute meeting with three 10-minute items. Record the first as finished and the second as continuing. Print the chair's screen without background graphics, which is the browser's default. I used Chromium's print to PDF.
- **Right answer:** The paper says that the first is finished and the second is continuing, as the screen does. "Print" is in the Share menu, so it's meant to be handed round.
- **What it did:** Each item has both words. The chosen one is pale gray with no icon, and the other is black with its icon. So the finished item reads "Continuing", and the continuing one reads "✓ Finished".
- A closed meeting's record prints correctly. A scene's picture with `set_printing` doesn't show the bug, since it keeps the backgrounds.

**2. The minutes form misstates the own minutes of a left-out item that has been edited.**
- **Input:** Tents takes 20 minutes and Budget 15. A 30-minute meeting starts with Tents alone. Ann gives Budget 25. Bo edits Budget to take 5. Ann opens "Minutes for Budget" on a freshly loaded screen, and enters the figure that it calls the item's own, to remove her change.
- **Right answer:** The form doesn't say that Budget keeps 15, since it keeps 5. Entering the figure that it gives as the item's own removes the change (TICKET.md), and Budget then fits.
- **What it did:** It said "The item keeps its own 15 min." Entering 15 saved that as given minutes, so Budget showed "15 min, planned 5" and stayed left out. With no minutes given before, pressing Save on the untouched form does the same. The row has the "Changed" mark, but nothing on it or in the form gives the 5.

### For the owner to decide
NOTES.md allows each of these, or is silent, but they could hurt someone.
- **The item being discussed can be pushed off by saying that it's running long.** A 30-minute meeting has Tents (20, finished) and Posters (10), with Budget (15) left out. Ann gives Posters 15, and it's left out. She makes the meeting 35 minutes, and Budget gets the time. Posters can't be given an outcome, and a close now counts it as passed over. Recording the outcome first avoids this, but the form doesn't say so.
- **Given minutes outlast the owner's edit.** Budget is given 25, and its owner then cuts it to 5 so that it will fit. After "Update the agenda" it still takes 25, and is left out.
- **A put-off item that's withdrawn may or may not count as passed over.** Its count stays 0 if the chair just closes, and becomes 1 if they first change another item's minutes.
- **A note can pass for an outcome in the copied text.** On an item with no outcome, a note with the lines "Finished" and "Next step: Owned by cy" is copied exactly as that outcome and next step would be.
- **The question at the close can give an old number.** While it said "2 passed over", a left-out item was put off and the agenda was updated from elsewhere. The close was accepted, and passed over 1.

### What I tried
- **The built server against a model of my own,** written from NOTES.md: 150 random runs, with about 28,000 changes and 154 kills. They mixed given minutes with edits, withdrawals, ticks, dates, leaving, next steps, canceling and closing twice. Every agenda, count and refusal agreed.
- **Strangers and races:** giving minutes as a member, an outsider, a visitor and another team's chair, eight changes to one item at once, and 200 races between new minutes and two closes.
- **An upgrade** from the previous release, with a record and a meeting under way. Both were unchanged.
- **The page:** odd numbers, years 1 to 20270, markup and 120-letter titles, double clicks, lost and late replies, stale screens, a close or a handover while a form is open, time zones at UTC+14 and UTC−11, a 320-pixel phone and printing.
- **Size:** 7,000 of the longest items closed in 0.8 s. In Chromium, giving minutes took about 1 s with 1,000 open items, and 6 s with 5,000.

I read the code for accounts, but tried only joining.

## January 8, 2027, second review, at 9632bb0

I looked where the first review didn't, and found four bugs: the app can't be released, and three controls save or show the wrong people. I found none in accounts or in the saved data. The first review's bugs haven't been mended yet.

### Bugs
**1. The app can't be put online as README.md says.**
- **Input:** In a clean clone, run `stet release --verify --target x86_64-linux-gnu`, or plain `stet release`.
- **Right answer:** A release in out/, which `stet deploy docker` then gives a Dockerfile and out/backup (README.md, "Putting it online").
- **What it did:** "FAILED: 8 errors. Nothing was built." All are `unproved`, in src/meeting.stet, at lines 108, 189 (two), 214, 240, 255, 268 and 295. `stet deploy docker` and `stet deploy backup` then refuse, since there's no release. So there's also no out/backup, which is the only way to back up that README.md allows.
- `stet prove --thorough` and `stet build` pass on the same code, and the gate makes no release. It's older than the last ticket: a79d9bf fails in the same way.

**2. A name that's typed under "People needed" is dropped without warning.**
- **Input:** Ann opens "New item" and enters the title Budget. She types "Cy" in "People needed", presses Tab or just goes on, and presses "Add the item". She then plans a meeting with only herself ticked.
- **Right answer:** The item needs Cy, or the form says that Cy hasn't been chosen. Budget mustn't be on an agenda without the people that it was entered with (SPEC.md).
- **What it did:** The field went on showing Ann and Cy, even after she left it, above "It goes on an agenda only when all of them are present". The page said "The item has been added", but it needed only Ann, and was on the agenda with Cy absent. Pressing Enter on the name, or clicking it in the list, does add it.

**3. Choosing an owner with the arrow keys makes everyone on the way needed.**
- **Input:** The team is Ann, Bo and Cy. Ann edits an item of hers that needs nobody. She tabs to "Owner", presses Down twice to reach Cy, and saves. Ann and Cy are ticked for a meeting. I used Chromium on Linux.
- **Right answer:** The item needs only Cy, since the form suggests the owner (NOTES.md), and it's on the agenda.
- **What it did:** It needed Bo and Cy, and was left out for Bo's absence. On a new item in a team of four, reaching the last name made all four needed. The extra names do show further down the form, but nobody chose them.

**4. Two members with the same name swap rows when one is ticked.**
- **Input:** Two members are both called Sam. Tents needs the first, and Posters the second. Neither is ticked. The chair clicks the lower Sam's box, and then clicks it again.
- **Right answer:** The first click ticks the box that was clicked, and the second unticks it.
- **What it did:** After the first click, the upper box was ticked and the lower was empty, as if the wrong Sam had been ticked. The second click then ticked the other Sam too, and both items were on the agenda.

### For the owner to decide
- **Members with the same name can't be told apart** in the room, on an item's form or on the team's screen, where the chair removes people. No screen lets anyone change their name.
- **A click outside a form, or Escape, discards what was typed,** with no question, and reopening it doesn't bring that back. I lost a meeting's note both ways, and a new item by Escape. A reload does quote the text.
- **Picking an owner and changing back leaves that person needed.** In a next step, changing the owner from Ann to Bo and back saved "Needs Ann and Bo".
- **Disabling a chair who has no deputy freezes the team,** as NOTES.md warns. If a meeting is under way, nobody can end it, and the items on its agenda can't be edited. The only way out is to enable that account again.
- **A deputy can take the team for good.** Bo took the chair and removed Ann, who then couldn't read even its records.
- **A disabled account looks like any other member,** and can be needed for an item or made the chair.
- **When two people both change who is needed,** the second is asked to "Keep mine" or "Use theirs" about "Needed ids", without being shown theirs.

### What I tried
All of it was on the built server, with the page in Chromium.
- **Accounts:** inviting a taken address, staff against an invited admin, joining while invited or disabled, reset links that were used or outdated, changing a password, and disabling someone whose screen is open. A form kept its typing through a new sign-in.
- **Mail,** through a relay of my own: refused addresses among good ones, odd addresses, and an outage with a kill during it.
- **Forms:** the keyboard, half a date, two people editing one item, an edit that's open across a close, an owner who leaves meanwhile, and closing while outcomes are still being saved.
- **Screens:** the item list's search, filter, sorting and pages, Back after a removal or a sign-out, eight tabs, dark mode, forced colors, four other browser languages, a member's printout, and copying over plain HTTP.
- **Data:** a journal cut short, a missing folder, a linked one, and two servers on one folder. None lost anything silently.
- **Ten years of weekly meetings,** with 20 people and 200 items. Every count was right, and a restart took 0.3 s. Twenty open screens saw an outcome within a second, even after a kill.

I couldn't try a release or a backup, because of bug 1. I didn't try a build with `anyone_may_join` set to false.
