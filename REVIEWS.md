# Reviews

## January 8, 2027, at 3d03b84

I found two bugs, both on the page. I found none in what the server saves, or in who may see or change it.

### Bugs
**1. The chair's printout of a meeting that's under way reads as the opposite outcomes.**
- **Input:** Start a 30-minute meeting with three 10-minute items. Record the first as finished and the second as continuing. Print the chair's screen without background graphics, which is the browser's default. I used Chromium's print to PDF.
- **Right answer:** The paper says that the first is finished and the second is continuing, as the screen does. "Print" is in the Share menu, so it's meant to be handed round.
- **What it did:** Each item has both words. The chosen one is pale gray with no icon, and the other is black with its icon. So the finished item reads "Continuing", and the continuing one reads "✓ Finished".
- A closed meeting's record prints correctly. A scene's picture with `set_printing` doesn't show the bug, since it keeps the backgrounds.

**2. The minutes form misstates the own minutes of a left-out item that has been edited.**
- **Input:** Tents takes 20 minutes and Budget 15. A 30-minute meeting starts with Tents alone. Ann gives Budget 25. Bo edits Budget to take 5. Ann opens "Minutes for Budget" on a freshly loaded screen, and enters the figure that it calls the item's own, to remove her change.
- **Right answer:** The form doesn't say that Budget keeps 15, since it keeps 5. Entering the figure that it gives as the item's own removes the change (TICKET.md), and Budget then fits.
- **What it did:** It said "The item keeps its own 15 min." Entering 15 saved that as given minutes, so Budget showed "15 min, planned 5" and stayed left out. With no minutes given before, pressing Save on the untouched form does the same. The row has the "Changed" mark, but nothing on it or in the form gives the 5.

### For the owner to decide
NOTES.md allows each of these, or is silent, but they could hurt someone.
- **The item being discussed can be pushed off by saying that it's running long.** A 30-minute meeting has Tents (20, finished) and Posters (10), with Budget (15) left out. Ann gives Posters 15, and it's left out. She makes the meeting 35 minutes, and Budget gets the time. Posters can't be given an outcome, and a close now counts it as passed over. Recording the outcome first avoids this, but the form doesn't say so.
- **Given minutes outlast the owner's edit.** Budget is given 25, and its owner then cuts it to 5 so that it will fit. After "Update the agenda" it still takes 25, and is left out.
- **A put-off item that's withdrawn may or may not count as passed over.** Its count stays 0 if the chair just closes, and becomes 1 if they first change another item's minutes.
- **A note can pass for an outcome in the copied text.** On an item with no outcome, a note with the lines "Finished" and "Next step: Owned by cy" is copied exactly as that outcome and next step would be.
- **The question at the close can give an old number.** While it said "2 passed over", a left-out item was put off and the agenda was updated from elsewhere. The close was accepted, and passed over 1.

### What I tried
- **The built server against a model of my own,** written from NOTES.md: 150 random runs, with about 28,000 changes and 154 kills. They mixed given minutes with edits, withdrawals, ticks, dates, leaving, next steps, canceling and closing twice. Every agenda, count and refusal agreed.
- **Strangers and races:** giving minutes as a member, an outsider, a visitor and another team's chair, eight changes to one item at once, and 200 races between new minutes and two closes.
- **An upgrade** from the previous release, with a record and a meeting under way. Both were unchanged.
- **The page:** odd numbers, years 1 to 20270, markup and 120-letter titles, double clicks, lost and late replies, stale screens, a close or a handover while a form is open, time zones at UTC+14 and UTC−11, a 320-pixel phone and printing.
- **Size:** 7,000 of the longest items closed in 0.8 s. In Chromium, giving minutes took about 1 s with 1,000 open items, and 6 s with 5,000.

I read the code for accounts, but tried only joining.
