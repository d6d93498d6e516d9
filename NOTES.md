# Notes

## Open questions
The brief is silent on these. Each says what the app does today.

- **How much may one account store? Decide this before strangers can sign up.** There's no limit, and nothing is deleted. Each record copies every open item, so a script that closes meetings can add over 10 MB a second until nobody can save. One member can also add so many items that their team's meeting is too large to close, which takes about 8,000 of the longest. The alternative is a quota on teams, items and meetings, or joining by invitation only.
- **Does discussing an item clear its count?** No. "Passed over most often" is read as a total, so a continuing item keeps its count, and the others overtake it as they are passed over in turn.
- **Is an item passed over when someone it needs is away?** Yes, just as when there is no time for it.
- **Is an item passed over if it's withdrawn during the meeting?** Yes, since it was open at the start (rule 4). That only matters if it's reopened.
- **Is an item's owner always needed?** No. The form suggests them, and they can be taken off. An item that needs nobody can be discussed by whoever is there.
- **May a short item go ahead of a longer one that has waited more?** Only when the longer one doesn't fit in the time that is left at its turn.
- **Who runs a meeting when the chair is away?** The chair can name a deputy, who may take the chair at any time. A team whose chair has gone for good without naming one can't hold meetings. Should a site admin be able to appoint one?

## Who may see and do what
- **A visitor** can create an account and sign in.
- **Anyone who is signed in** can start a team, and becomes its chair. With a team's link, they can see its name and ask to join.
- **A member** sees the team's people, items and meetings, adds items for anyone in the team, and can leave.
- **An item's owner, whoever added it and the chair** can edit, withdraw and reopen it.
- **The chair** lets people in, removes them, renames the team, names a deputy, hands over the chair, and plans, runs and closes meetings. They see the email address of someone who is asking to join.
- **The deputy** can take the chair, and the old chair then becomes the deputy.
- **The site's staff and admins** look after accounts. That gives them nothing in any team.

## Rules that always hold
1. An agenda never takes longer than its meeting.
2. An item with no outcome is on an agenda, and can be given an outcome, only while everyone it needs is ticked and in the team.
3. An agenda starts with the items that were passed over most often. Only what has already been discussed can stay ahead of them.
4. Every item that is open when a meeting starts is either on the agenda or listed as left out, with the true reason.
5. Only the chair can plan, run or close a meeting. Leaving the team is the only way in which anyone else can change a started agenda.
6. Closing a meeting counts each item that it left out as passed over once. Closing it again counts nothing, and nothing else changes a count.
7. An item is finished only when the chair closes a meeting that recorded it as finished.
8. The record of a closed meeting never changes, and has an outcome for each item on its agenda.
9. Only its owner, whoever added it or the chair can change an item, and nobody can delete one.
10. Nobody outside a team sees its people, items or meetings, and only the chair lets someone in.
11. A team has one chair, who is a member of it. Unless they hand it over, only the deputy can take their place.

## Other rules that you would notice
- Among items that were passed over equally often, the one that is due first goes first, and then the oldest.
- A team has one meeting open at a time. Until it starts, its agenda follows every change to the items.
- Once a meeting has started, new items wait for the next one, and those on its agenda can't be edited or withdrawn. Those that it left out can be, but it only sees that when its agenda is built again. One that has been withdrawn is then listed as left out for that reason.
- The meeting's screen marks a left-out item "Changed since the agenda was built" while its people, minutes or due date, or whether it's withdrawn, differ from what the agenda went by. Of an item that it lists as withdrawn, the agenda went by nothing else. The mark doesn't stop a close, and isn't in the record or the copied text.
- If the chair changes who is present or the length during a meeting, or takes an outcome back, the items that have an outcome stay at the top, and the rest of the agenda is built again. A length that's too short for those is refused.
- The chair can untick anyone during a meeting. An item of theirs that has an outcome stays, and its outcome and note can still be changed. If the outcome is taken back, it's left out for the absence.
- Someone who is removed or leaves the team during a meeting is unticked at once, and stays so if they rejoin. If they weren't ticked, the agenda doesn't move.
- If an earlier release left a meeting under way with such a person ticked, they're unticked when its agenda is next built. Until then, their items can't be given an outcome.
- Someone who isn't ticked, but is needed by an item with an outcome, shows as "Left early" on the meeting's screen, in its record and in the copied text. Any other unticked member is absent. Only those who are ticked count in the number present.
- While the date or length on the chair's screen has an unsaved change, starting and closing from that screen are refused, and what was typed stays. Canceling still works.
- If time runs out, the chair can close the meeting anyway. The items with no outcome are then left out as not reached, and count as passed over.
- A canceled meeting leaves no record and counts nothing, and its notes are lost.
- Closing or canceling is refused if the started agenda or an outcome has changed since the chair's screen showed it. A change to anything else, such as a note, doesn't stop it.
- An item's form stays open whatever happens to the meeting. If the item can't be changed just then, saving it says why.
- An item or a meeting takes from 1 to 480 minutes. A date may be in the past, and an item is overdue by the reader's own calendar.
- When someone leaves, the items that name them stay as they are, and show that they have left. Whoever next edits one has to replace them. A planned meeting drops them, but has their tick again if they rejoin before it starts.
- A new meeting has only the chair ticked, and can't start with nobody ticked.
- The chair can't leave without handing over, and a team can't be deleted.
- A reopened item keeps its count.
