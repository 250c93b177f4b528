# Notes

## Open questions
None.

## Rules that must always hold
1. Every hidden cell is compared exactly with its clean original, following its row through merges and deletions.
2. Harming a correct value always costs me points.
3. I never face a fault that left no trace in my sample, or more faults than the budget buys. No faults are accepted that could push anything but the note off a row. An upgrade of the server doesn't change my sample.
4. Until the match is over, nobody sees a hidden row, and my opponent doesn't see my faults or my steps, or how many there are, or whether I have any steps in. After that, only we two do. Other people see nothing of it.
5. My match gets seven nights. Each is scored once, at most 12 hours after its midnight, with the steps that I had in at that midnight, and its report never changes.
6. I can challenge any other member by the name that they log in with. We take turns as spoiler and cleaner, and nobody makes my move for me.
7. A night is explained with the steps that it was scored with, and its explanation never changes. Its steps, its faults and its mistakes each add up exactly to its report, in every count that they share, with nothing counted twice.
8. The `waiting_for` filter and the field always agree, so my `waiting_for=you` list has every match that's waiting for my move, and no other. If I make my moves as I page through it, no match that's still waiting for me is skipped or repeated.

## Other rules
- Two players have one match at a time. In their first, the challenger spoils. A withdrawn match isn't a turn.
- A member may have 20 unfinished matches that they challenged others to. Challenges from others don't count.
- A challenger can't be blocked. A member can decline, and may be challenged again at once.
- Nothing expires before the faults are in, since either player can withdraw. The spoiler has no deadline, and nobody is notified of a move.
- When a member leaves, their matches that haven't begun are withdrawn. Those wait for nobody, even in the moment before they're gone from the full list. The others play out, and show that name as null.
- The prices aren't meant to even the odds: a cleaner who finds every fault wins comfortably. There is no league table.
- Faults act in the order listed, and a fault's depot and carrier are those of the clean row. A near-duplicate is copied from the finished dirty row, and a wrong cell counts again in each copy.
- A fault that only touches cells which another fault has already made look wrong leaves no trace. So `shouting` and `stray_space` on every customer are refused together.
- A change of unit skips a cell that an earlier fault has left without its two decimals.
- To a step, a number has at most five decimals and is under about 9e13. `divide` leaves any other cell alone, and one whose answer would be over about 9e16.
- `trim`, `lower_case` and `title_case` only know ASCII.
- A night with no steps in is scored on the untouched table.
- Any delay counts as an outage, such as a full disk or a clock that jumps ahead. A night that was put off stays there, even if the clock is then put back.
- Until the server has got to a late night, which is a moment after it's back, `next_night` still shows the old time.
- A `from` only goes on with the list that it came from. One that isn't a cursor of that list, or of that night's mistakes, gets the first page.
- An empty `waiting_for=` gets 400, as an empty `limit=` does.
- A reply's time doesn't count as seeing the opponent's moves. The spoiler's debrief takes up to some 40 ms longer when the steps are more work.
