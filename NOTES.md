# Notes

## Open questions
There are none.

## Who may see and do what
- **A visitor** can create an account and sign in.
- **Anyone who is signed in** can start a team, and becomes its chair. With a team's link, they can see its name and ask to join.
- **A member** sees the team's people, items and meetings, adds items for anyone in the team, and can leave.
- **An item's owner, whoever added it and the chair** can edit, withdraw and reopen it.
- **The chair** lets people in, removes them, renames the team, names a deputy, hands over the chair, plans, runs and closes meetings, gives items minutes in them, and enters next steps. They see the email address of someone who is asking to join.
- **The deputy** can take the chair at any time, and the old chair then becomes the deputy.
- **The site's staff and admins** look after accounts. That gives them nothing in any team, and they can't appoint a chair. So a team whose chair has gone for good without naming a deputy can't hold meetings.

## Rules that always hold
1. An agenda never takes longer than its meeting.
2. An item with no outcome is on an agenda, and can be given an outcome, only while everyone it needs is ticked and in the team, and the meeting isn't dated before its "Not before" date.
3. An agenda starts with the items that were passed over most often. Only what has already been discussed can stay ahead of them.
4. Every item that is open when a meeting starts is listed exactly once: on the agenda, left out with the true reason, or put off.
5. Only the chair can plan, run or close a meeting. Leaving the team is the only way in which anyone else can change a started agenda.
6. Closing a meeting adds one to each left-out item's count, and clears that of each item with an outcome, finished or continuing. It leaves alone the count of an item that it lists as put off. Nothing else changes a count, and a second close changes nothing.
7. An item is finished only when the chair closes a meeting that recorded it as finished. Closing changes an item's details only to the next step in its record.
8. The record of a closed meeting never changes, and has an outcome for each item on its agenda.
9. Only its owner, whoever added it or the chair can change an item, and nobody can delete one.
10. Nobody outside a team sees its people, items or meetings, and only the chair lets someone in.
11. A team has one chair, who is a member of it. Unless they hand it over, only the deputy can take their place.
12. Minutes that are given in a meeting never change the item itself, or reach another meeting.
13. Only the chair can give an item minutes, and only while the meeting is under way.
14. A form saves exactly the needed people that it shows, and adds nobody unasked but the chosen owner.
15. A printout gives the outcomes that were recorded, and no others.
16. Ticking someone never moves a row in the room.

## Other rules that you would notice
- An item's count runs from when it was last discussed. A count that an earlier release saved stands until the item is next discussed, and a record keeps the counts that its agenda went by.
- An absence counts as being passed over, and so does a withdrawal during the meeting.
- An item's owner needn't be needed. An item that needs nobody can be discussed by whoever is there.
- A form suggests only the owner who is chosen now, and they can be taken off. Choosing another takes off whoever was there only as that suggestion, even the writer of a new item. Anyone who was picked by hand, or whom the item or next step already needed, stays until they're taken off by hand. Going back to the owner that an edit or a next step's form began with suggests nobody.
- An item or a next step can't be saved while "People needed" holds text that hasn't been picked. The form says so at that field, and keeps what was typed. Spaces alone don't count.
- A short item may fill a gap ahead of a longer one that has waited more, but only if that one doesn't fit in the time that's left at its turn.
- Among items that were passed over equally often, the one that is due first goes first, and then the oldest.
- A team has one meeting open at a time. Until it starts, its agenda follows every change to the items.
- Once a meeting has started, new items wait for the next one, and those on its agenda can't be edited or withdrawn. Those that it left out or put off can be, but it only sees that when its agenda is built again. One that has been withdrawn is then listed as left out for that reason, whatever its "Not before" date.
- The meeting's screen marks a left-out or put-off item "Changed since the agenda was built" while its people, own minutes, due date or "Not before" date, or whether it's withdrawn, differ from what the agenda went by. Of an item that it lists as withdrawn, the agenda went by nothing else. The mark doesn't stop a close, which goes by the list that the item is in, and it isn't in the record or the copied text.
- If the chair changes who is present, the date, the length or an item's minutes during a meeting, or takes an outcome back, the items that have an outcome stay at the top, and the rest of the agenda is built again. A length that's too short for those is refused.
- The chair can untick anyone during a meeting. An item of theirs that has an outcome stays, and its outcome and note can still be changed. If the outcome is taken back, it's left out for the absence.
- Someone who is removed or leaves the team during a meeting is unticked at once, and stays so if they rejoin. If they weren't ticked, the agenda doesn't move.
- If an earlier release left a meeting under way with such a person ticked, they're unticked when its agenda is next built. Until then, their items can't be given an outcome.
- Someone who isn't ticked, but is needed by an item with an outcome, shows as "Left early" on the meeting's screen, in its record and in the copied text. Any other unticked member is absent. Only those who are ticked count in the number present.
- A printed meeting or record gives each person as "Present", "Left early" or "Absent", whoever prints it. Nothing on any printout depends on a background color.
- While the date or length on the chair's screen has an unsaved change, starting and closing from that screen are refused, and what was typed stays. Canceling still works.
- If time runs out, the chair can close the meeting anyway. The items with no outcome are then left out as not reached, and count as passed over.
- A canceled meeting leaves no record and changes no count, and its notes, next steps and given minutes are lost.
- Closing or canceling is refused if the started agenda, the minutes of an item on it, an outcome or a next step has changed since the chair's screen showed it. A change to anything else, such as a note or the minutes of an item that stays left out, doesn't stop it.
- An item's form stays open whatever happens to the meeting. If the item can't be changed just then, saving it says why.
- An item or a meeting takes from 1 to 480 minutes. A date may be in the past, and an item is overdue by the reader's own calendar.
- When someone leaves, the items that name them stay as they are, and show that they have left. Whoever next edits one has to replace them. A planned meeting drops them, but has their tick again if they rejoin before it starts.
- People are listed by name. Those with the same name keep one order in the room, on the team's screen, on the forms and in records, even if one of them leaves and rejoins.
- A new meeting has only the chair ticked, and can't start with nobody ticked.
- The chair can't leave without handing over, and a team can't be deleted.
- A reopened item keeps its count.
- There are no quotas, since a server is for people who trust each other.

### Putting an item off
- An item may have a "Not before" date, which can't be later than its due date.
- A meeting that's dated earlier lists the item as put off, even if its people are absent or there's no time for it. The meeting's date decides, never today's. From its date on, the item competes as usual, with the count that it had.
- Put-off items have a list of their own below those left out, on the meeting's screen, in its record and in the copied text. The earliest date goes first, and then the oldest item. One that was given a note while it was on the agenda keeps it there.
- A put-off item is in no total of items left out, passed over or needing someone, and that meeting isn't in its history. It's still an open item, so it's in the totals of those, which belong to no meeting.

### The next step
- An item that's recorded as continuing may have a next step: its owner, due date, needed people, minutes and "Not before" date from the close on. It's checked as an item's form is, and its people needn't be in the room.
- The chair can change or remove it until the close, even if the item's people have left early. Until then it changes neither the item nor the agenda.
- One that changes nothing is no next step, so it's accepted even if the item names someone who has left the team. The order of the needed people is no change.
- Changing the outcome to finished, or taking it back, discards the next step.
- If someone whom it names leaves the team, it stands, and closing gives it to the item. To change it before then, the chair has to replace them.
- The meeting's screen, its record, the copied text and the item's history give just what the next step changes. The record has the item as it was discussed.

### Giving an item minutes
- During a meeting, the chair can give from 1 to 480 minutes to an item that's on the agenda or left out for lack of time. That goes by the list that the item is in, even if it's marked as changed.
- The agenda, its times and the meeting's totals go by the given minutes. The item's own screen, the totals of open items, its next step and the "Changed" mark go by its own.
- Rule 1 still holds. Minutes that would take the items with an outcome past the meeting's length are refused, so the chair has to make the meeting longer first. An item with no outcome that no longer fits is left out for lack of time.
- They last until the meeting ends, whichever list the item moves to, and even if its own minutes are edited while it's off the agenda. Entering its own minutes, as they're saved at that moment, removes them.
- While they differ from the item's own, the meeting's screen, its record and the copied text give both, as in "5 min" and "planned 20". That goes for a left-out or put-off item too.
