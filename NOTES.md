# Notes

## Open questions
SPEC.md is a short brief, so these were decided here. The owner may want them otherwise.
- **What is a week?** Seven midnights (UTC), counted from when the faults go in, and not a calendar week.
- **What is a trace?** The cleaner never sees clean rows, so a changed value isn't enough. The sample has to show an extra row, or a cell that breaks its column's published rule and wouldn't without that fault. This also refuses a fault that only touches cells which another fault has already made look wrong.
- **What does harm cost?** 3 points a cell, where a rescue earns 1.
- **Which night counts?** All seven, added up. If only the best or the last counted, harm on the other nights would be free.

## Rules that must always hold
1. Every hidden cell is compared exactly with its clean original, following its row through merges and deletions.
2. Harming a correct value always costs me points.
3. I never face a fault that left no trace in my sample, or more faults than the budget buys.
4. Nobody sees the hidden rows. My opponent doesn't see my faults or my steps until the match is over, and other people see nothing of it.
5. Each night is scored once, with the steps that I had in at midnight, and its report never changes.
6. We take turns as spoiler and cleaner, and nobody makes my move for me.
