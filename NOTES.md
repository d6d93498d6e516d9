# Notes

## Rules that always hold
1. An agenda never takes longer than its meeting, counting any minutes that the chair has given.
2. An item with no outcome is on an agenda, and can be given an outcome, only while everyone it needs is ticked and in the team, and the meeting isn't dated before its "Not before" date.
3. An agenda starts with the items that were passed over most often. Only what has already been discussed can stay ahead of them.
4. Every item that is open when a meeting starts is listed exactly once: on the agenda, left out with the true reason, or put off.
5. Only the chair can plan, run, cancel or close a meeting. Running it includes entering next steps and giving minutes, which they can do only while it's under way. Leaving the team is the only way in which anyone else can change a started agenda.
6. An item's count is how often it has been passed over since it was last discussed. Closing a meeting adds one for each item that's left out, whether for an absence, a lack of time, a withdrawal during the meeting or not being reached. It clears the count of each item with an outcome, finished or continuing. An item that it lists as put off keeps its count. Nothing else changes a count, not even reopening, canceling or an upgrade, and a second close changes nothing.
7. An item is finished only when the chair closes a meeting that recorded it as finished. Closing changes an item's details only to the next step in its record.
8. The record of a closed meeting never changes, and has an outcome for each item on its agenda. It has each item, and its count, as the agenda went by them.
9. Only its owner, whoever added it or the chair can edit, withdraw or reopen an item, and not while it's on a started agenda. Nobody can delete one.
10. Nobody outside a team sees its people, items or meetings, and only the chair lets someone in.
11. A team has one chair, who is a member of it. Unless they hand it over, only the deputy can take their place.
12. Minutes that are given in a meeting never change the item itself, or reach another meeting.
13. A form saves exactly the needed people that it shows, and adds nobody unasked but the owner who is chosen now.
14. A printout gives the outcomes that were recorded, and no others.
15. People are listed by name, in one order in the room, on the team's screen, on the forms and in records. Ticking someone never moves a row, and namesakes keep their order even if one of them leaves and rejoins.

## Other rules that you would notice

### Teams
- With a team's link, anyone who is signed in can see its name and ask to join. The chair sees the email address of someone who is asking.
- The chair removes people, renames the team, names a deputy and hands over the chair. They can't leave without handing over, and a team can't be deleted.
- Being the site's staff or admin gives someone nothing in any team, and they can't appoint a chair. So a team whose chair has gone for good without naming a deputy can't hold meetings.
- When someone leaves, the items and next steps that name them keep them, and show that they have left. Closing still gives an item such a next step. Whoever next edits either has to replace them.
- A planned meeting drops someone who leaves the team, but has their tick again if they rejoin before it starts.
- Someone who is removed or leaves during a meeting is unticked at once, and stays so if they rejoin. If they weren't ticked, the agenda doesn't move.
- If an earlier release left a meeting under way with such a person ticked, they're unticked when its agenda is next built. Until then, their items can't be given an outcome.

### Items and their forms
- A member can add an item for anyone in the team.
- An item's owner needn't be needed. An item that needs nobody can be discussed by whoever is there.
- An item, a meeting and the minutes that the chair gives are each from 1 to 480 minutes. A date may be in the past, and an item is overdue by the reader's own calendar.
- The owner whom a form suggests as needed can be taken off. Choosing another takes off whoever was there only as that suggestion, even the writer of a new item. Anyone who was picked by hand, or whom the item or next step already needed, stays until they're taken off by hand. Going back to the owner that an edit or a next step's form began with suggests nobody.
- An item or a next step can't be saved while "People needed" holds text that hasn't been picked. The form says so at that field, and keeps what was typed. Spaces alone don't count.
- An item's form stays open whatever happens to the meeting. If the item can't be changed just then, saving it says why.

### Building an agenda
- A team has one meeting open at a time. A new one has only the chair ticked, and can't start with nobody ticked.
- Until a meeting starts, its agenda follows every change to the items. After that, new items wait for the next one.
- Among items that were passed over equally often, the one that is due first goes first, and then the oldest.
- A short item may fill a gap ahead of a longer one that has waited more, but only if that one doesn't fit in the time that's left at its turn.
- If the chair changes who is present, the date, the length or an item's minutes during a meeting, or takes an outcome back, the items that have an outcome stay at the top, and the rest of the agenda is built again. A length or minutes that would take those items past the meeting's end are refused.
- An item that's withdrawn during a meeting is listed as left out for that reason once the agenda is built again, whatever its "Not before" date.
- The meeting's screen marks a left-out or put-off item "Changed since the agenda was built" while its people, own minutes, due date or "Not before" date, or whether it's withdrawn, differ from what the agenda went by. Of an item that it lists as withdrawn, the agenda went by nothing else. Closing and giving minutes go by the list that the item is in, whatever the mark, which isn't in the record or the copied text.

### Running and ending a meeting
- An item that has an outcome stays on the agenda if its people are unticked, and its outcome, note and next step can still be changed. If the outcome is taken back, it's left out for the absence.
- Someone who isn't ticked, but is needed by an item with an outcome, shows as "Left early" on the meeting's screen, in its record and in the copied text. Any other unticked member is absent. Only those who are ticked count in the number present.
- A printed meeting or record gives each person as "Present", "Left early" or "Absent", whoever prints it. Nothing on any printout depends on a background color.
- While the date or length on the chair's screen has an unsaved change, starting and closing from that screen are refused, and what was typed stays. Canceling still works.
- Closing or canceling is refused if the started agenda, the minutes of an item on it, an outcome or a next step has changed since the chair's screen showed it. A change to anything else, such as a note or the minutes of an item that stays left out, doesn't stop it.
- A canceled meeting leaves no record, and its outcomes, notes, next steps and given minutes are lost.

### Putting an item off
- The meeting's date decides whether an item is put off, never today's. From its "Not before" date on, the item competes as usual.
- Put-off items have a list of their own below those left out, on the meeting's screen, in its record and in the copied text. The earliest date goes first, and then the oldest item. One that was given a note while it was on the agenda keeps it there.
- A put-off item is in no total of items left out, passed over or needing someone, and that meeting isn't in its history. It's in the totals of open items, which belong to no meeting.

### The next step
- An item that's recorded as continuing may have a next step: its owner, due date, needed people, minutes and "Not before" date from the close on. It's checked as an item's form is, and its people needn't be in the room. The chair can change or remove it until the close.
- One that changes nothing is no next step, so it's accepted even if the item names someone who has left the team. The order of the needed people is no change.
- The meeting's screen, its record, the copied text and the item's history give just what the next step changes.

### Giving an item minutes
- The agenda, its times and the meeting's totals go by the given minutes, so an item with no outcome that no longer fits is left out for lack of time. The item's own screen, the totals of open items and its next step go by its own.
- They last until the meeting ends, whichever list the item moves to, and even if its own minutes are edited while it's off the agenda.
- While they differ from the item's own, the meeting's screen, its record and the copied text give both, as in "5 min" and "planned 20". That goes for a left-out or put-off item too.
