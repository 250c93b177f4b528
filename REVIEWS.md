# Reviews

## 2027-01-09, of 961d5e0

One bug was found.

### Bug: a member who joins with an email address as their name can never be challenged

Input, on a new server:

1. `POST /join` with `{"name":"ann","password":"a long password"}`.
2. `POST /join` with `{"name":"bob@example.com","password":"a long password"}`. It gets 200 and a token.
3. As Ann, `POST /matches` with `{"opponent":"bob@example.com"}`.

**The right answer** is 201, with a match that waits for Bob. README.md says that this route "challenges an `opponent`, by name", and neither it nor NOTES.md puts a limit on names. If such a name isn't meant to play, step 2 should have refused it.

**What it did:** 422 `{"error":"unknown_opponent","message":"nobody has that name"}`. That's false: Bob can log in, and joining again under his name gets 409 `taken`. He can even challenge Ann, and her list then shows `"challenger":"bob@example.com"`. But once she has declined, challenging that very name gets the same 422. He never hears of the attempts, and no route changes his name. It's the same after a restart, and for `bob@home` and `Bob.Smith@Example.com`. Two such members can never play each other. `@bob`, `José`, `李雷`, `O'Neil` and `a b` all work.

### For the owner to decide

These aren't bugs, since README.md or NOTES.md says each. They were tried, and could hurt a player.

- **An outage costs the cleaner the match.** The faults were `in_cents` at 100%, and the server was down for most of the week, before any steps were in. On its return it played the missed nights at once, and the cleaner lost by 0 to 3,500, with no chance to move on those days.
- **The spoiler isn't told that a match waits for the cleaner.** With no steps in, the cleaner has `"you"`, but the spoiler has null and an empty `waiting_for=opponent` list, where the ticket asks for `"opponent"`. This is the open question in NOTES.md.
- **A step that does harm can still gain.** Against `shouting` on 90% of customers, `title_case` on every name damaged 10 cells in a night and made 341 points. With eight `near_duplicate` faults on the same parcels, deleting the originals and merging the copies damaged 49, rescued none, and made 245. SPEC.md's "always costs points" holds for each cell, but not for each step. An earlier ticket settled this.
- **Two plainly visible faults can be refused as leaving no trace.** `shouting` and `stray_space` on every customer get 422 `no_trace`. An earlier ticket settled this too.

### What else was tried, and was right

Requests went to the built server. To move the clock, a scratch copy with a shifted clock wrote the data, and the committed build then played the nights that were due. The moves across midnight ran on that copy.

- 120 matches of random faults and steps, against a separate model in Python: each preview, and for one night of each, every hidden row, the report by column, the debrief, and the step or fault behind each wrong cell.
- Odd numbers, dates and texts in steps, misspelled and repeated fields, bad `limit`, `from`, `waiting_for` and night numbers, and README.md's example.
- A stranger on a match's routes, a repeat under an idempotency key, and a new member who takes the name of one who left.
- Challenges, acceptances, faults and withdrawals sent at once, and some thousands of changes of steps across a midnight.
- Paging through `waiting_for=you` while accepting and declining, with the server killed between pages.
- 210 matches with eight faults and twenty long steps, killed while catching up on a week. Each got seven nights, in 3 s for all. No move waited over 50 ms, and a debrief took 20 ms.
- A second server on the same data is refused. A journal that's cut short is refused after a clean stop, and is logged as torn after a kill.
