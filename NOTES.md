# Notes

## Open questions
None.

## Rules that must always hold
1. Every hidden cell is compared exactly with its clean original, following its row through merges and deletions.
2. Harming a correct value always costs me points.
3. I never face a fault that left no trace in my sample, or more faults than the budget buys. An upgrade of the server doesn't change my sample.
4. Until the match is over, nobody sees a hidden row, and my opponent doesn't see my faults or my steps, or how many there are, or whether I have any steps in. After that, only we two do. Other people see nothing of it.
5. Each night is scored once, with the steps that I had in at midnight, and its report never changes.
6. We take turns as spoiler and cleaner, and nobody makes my move for me.
7. A night's steps, its faults and its mistakes each add up exactly to that night's report, in every count that they share, with nothing counted twice.
8. A night is explained with the steps that it was scored with, and its explanation never changes.
9. A match that's waiting for my move is always in my `waiting_for=you` list, and no other is.
10. The `waiting_for` filter and the field always agree.
11. If I make my moves as I page through that list, no match that's still waiting for me is skipped or repeated.
12. No faults that are accepted can push anything but the note off a row.
13. I can challenge any other member by the name that they log in with.
14. No night is played more than 12 hours after its midnight, and my match still gets seven, each scored once.

## Other rules
- Two players have one match at a time. In their first, the challenger spoils. A withdrawn match isn't a turn.
- A member may have 20 unfinished matches that they challenged others to. Challenges from others don't count.
- A challenger can't be blocked. A member can decline, and may be challenged again at once.
- Nothing expires before the faults are in, since either player can withdraw. The spoiler has no deadline, and nobody is notified of a move.
- A fault that only touches cells which another fault has already made look wrong leaves no trace. So `shouting` and `stray_space` on every customer are refused together.
- Two shifts that were accepted before rule 12 stay in play, even if they strike the same parcels.
- A step that harms some cells still gains overall if it rescues over three times as many, and a wrong cell counts again in each copy of its row.
- The prices aren't meant to even the odds: a cleaner who finds every fault wins comfortably. There is no league table.
- A night with no steps in is scored on the untouched table.
- Any delay counts as an outage, such as a full disk or a clock that jumps ahead. A night that was put off stays there, even if the clock is then put back.
- Until the server has got to a late night, which is a moment after it's back, `next_night` still shows the old time.
- When a member leaves, their matches that haven't begun are withdrawn. The others play out, and show that name as null.
- Faults act in the order listed, and a fault's depot and carrier are those of the clean row. A near-duplicate is copied from the finished dirty row.
- A change of unit skips a cell that an earlier fault has left without its two decimals.
- To a step, a number has at most five decimals and is under about 9e13. `divide` leaves any other cell alone, and one whose answer would be over about 9e16.
- `trim`, `lower_case` and `title_case` only know ASCII.
- A night that was played before steps were kept can't be explained, and gets 409 `no_debrief`. One that was due then, and is only played afterward, is explained.
- A `from` that isn't one of a night's cursors gets the first page of its mistakes, as it does in the list of matches.
- A `damaged` cell has no `fault` field, and a `left_wrong` cell has no `step`, even if a step changed it.
- A reply's time doesn't count as seeing the opponent's moves. The spoiler's debrief takes up to some 40 ms longer when the steps are more work.
- A match that's withdrawn because a player left waits for nobody, even in the moment before it's gone from the full list.
- An empty `waiting_for=` gets 400, as an empty `limit=` does. A `from` only goes on with the list that it came from, and gets the first page of any other.
