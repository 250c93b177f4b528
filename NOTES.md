# Notes

## Open questions
SPEC.md is a short brief, so these were decided here. The owner may want them otherwise.
- **What is a week?** Seven midnights (UTC), counted from when the faults go in, and not a calendar week.
- **What is a trace?** The cleaner never sees clean rows, so a changed value isn't enough. The sample has to show an extra row, or a cell that breaks its column's published rule and wouldn't without that fault. This also refuses a fault that only touches cells which another fault has already made look wrong. So `shouting` and `stray_space` on every customer are refused together, though both can be seen. The alternative is to count each way of breaking a rule as a trace.
- **What does harm cost?** 3 points a cell, where a rescue earns 1. A step that harms some cells still gains overall if it rescues over three times as many, and a wrong cell counts again in each copy of its row.
- **Which night counts?** All seven, added up. If only the best or the last counted, harm on the other nights would be free.
- **Who should usually win?** At these prices, a cleaner who finds every fault wins comfortably, and the spoiler wins by what the cleaner misses or damages. There is no league table.
- **Should the spoiler have a deadline?** There's none, and nobody is notified. A spoiler can wait for weeks and move while the cleaner is away, who then loses nights. The alternative is to withdraw a match that hasn't begun after some days.
- **Should a member be able to block a challenger?** They can only decline, and may be challenged again at once.

## Rules that must always hold
1. Every hidden cell is compared exactly with its clean original, following its row through merges and deletions.
2. Harming a correct value always costs me points.
3. I never face a fault that left no trace in my sample, or more faults than the budget buys. An upgrade of the server doesn't change my sample.
4. Nobody sees the hidden rows. My opponent doesn't see my faults or my steps until the match is over, and other people see nothing of it.
5. Each night is scored once, with the steps that I had in at midnight, and its report never changes.
6. We take turns as spoiler and cleaner, and nobody makes my move for me.

## Other rules
- Two players have one match at a time. In their first, the challenger spoils. A withdrawn match isn't a turn.
- A member may have 20 unfinished matches that they challenged others to. Challenges from others don't count.
- Nothing expires before the faults are in, since either player can withdraw.
- A night with no steps in is scored on the untouched table.
- Nights that the server slept through are played when it's back, with the steps that were in at the time.
- When a member leaves, their matches that haven't begun are withdrawn. The others play out, and show that name as null.
- Faults act in the order listed, and a fault's depot and carrier are those of the clean row. A near-duplicate is copied from the finished dirty row.
- A change of unit skips a cell that an earlier fault has left without its two decimals.
- To a step, a number has at most five decimals and is under about 9e13. `divide` leaves any other cell alone, and one whose answer would be over about 9e16.
- `trim`, `lower_case` and `title_case` only know ASCII.
