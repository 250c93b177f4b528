# Reviews

## 2027-01-09, of 961d5e0

One bug was found.

### Bug: a member who joins with an email address as their name can never be challenged

Input, on a new server:

1. `POST /join` with `{"name":"ann","password":"a long password"}`.
2. `POST /join` with `{"name":"bob@example.com","password":"a long password"}`. It gets 200 and a token.
3. As Ann, `POST /matches` with `{"opponent":"bob@example.com"}`.

**The right answer** is 201, with a match that waits for Bob. README.md says that this route "challenges an `opponent`, by name", and neither it nor NOTES.md puts a limit on names. If such a name isn't meant to play, step 2 should have refused it.

**What it did:** 422 `{"error":"unknown_opponent","message":"nobody has that name"}`. That's false: Bob can log in, and joining again under his name gets 409 `taken`. He can even challenge Ann, and her list then shows `"challenger":"bob@example.com"`. But once she has declined, challenging that very name gets the same 422. He never hears of the attempts, and no route changes his name. It's the same after a restart, and for `bob@home` and `Bob.Smith@Example.com`. Two such members can never play each other. `@bob`, `José`, `李雷`, `O'Neil` and `a b` all work.

### For the owner to decide

These aren't bugs, since README.md or NOTES.md says each. They were tried, and could hurt a player.

- **An outage costs the cleaner the match.** The faults were `in_cents` at 100%, and the server was down for most of the week, before any steps were in. On its return it played the missed nights at once, and the cleaner lost by 0 to 3,500, with no chance to move on those days.
- **The spoiler isn't told that a match waits for the cleaner.** With no steps in, the cleaner has `"you"`, but the spoiler has null and an empty `waiting_for=opponent` list, where the ticket asks for `"opponent"`. This is the open question in NOTES.md.
- **A step that does harm can still gain.** Against `shouting` on 90% of customers, `title_case` on every name damaged 10 cells in a night and made 341 points. With eight `near_duplicate` faults on the same parcels, deleting the originals and merging the copies damaged 49, rescued none, and made 245. SPEC.md's "always costs points" holds for each cell, but not for each step. An earlier ticket settled this.
- **Two plainly visible faults can be refused as leaving no trace.** `shouting` and `stray_space` on every customer get 422 `no_trace`. An earlier ticket settled this too.

### What else was tried, and was right

Requests went to the built server. To move the clock, a scratch copy with a shifted clock wrote the data, and the committed build then played the nights that were due. The moves across midnight ran on that copy.

- 120 matches of random faults and steps, against a separate model in Python: each preview, and for one night of each, every hidden row, the report by column, the debrief, and the step or fault behind each wrong cell.
- Odd numbers, dates and texts in steps, misspelled and repeated fields, bad `limit`, `from`, `waiting_for` and night numbers, and README.md's example.
- A stranger on a match's routes, a repeat under an idempotency key, and a new member who takes the name of one who left.
- Challenges, acceptances, faults and withdrawals sent at once, and some thousands of changes of steps across a midnight.
- Paging through `waiting_for=you` while accepting and declining, with the server killed between pages.
- 210 matches with eight faults and twenty long steps, killed while catching up on a week. Each got seven nights, in 3 s for all. No move waited over 50 ms, and a debrief took 20 ms.
- A second server on the same data is refused. A journal that's cut short is refused after a clean stop, and is logged as torn after a kill.

## 2027-01-09, a second review, of 68058d4

One more bug was found, in the game's balance. The code hasn't changed since the review above, so its bug and its questions still stand.

### Bug: with two shifts of the price, the spoiler wins whatever the cleaner does

Input:

1. Ann challenges Bob, and he accepts.
2. As Ann, `POST /matches/:id/faults` with this, which costs 180 of the 200:

       {"faults":[
         {"kind":"shifted_columns","column":"price_usd","percent":90,"carrier":"post"},
         {"kind":"shifted_columns","column":"price_usd","percent":90,"carrier":"post"}]}

   It was accepted in 45 of 100 new matches. If it gets `no_trace`, send it again with `courier`, and then `freight`, which made that 86. Otherwise withdraw, and challenge again for a new sample.
3. As Bob, `PUT /matches/:id/steps` with the step that undoes a shift wherever the price is still there:

       {"steps":[{"when":[{"test":"is_number","column":"note"}],
                  "repair":{"do":"shift_left","column":"price_usd"}}]}

4. Let the seven nights be played.

**The right answer** is that Bob wins, or that step 2 is refused. NOTES.md says that "a cleaner who finds every fault wins comfortably", and Bob has found both. A move that wins before the cleaner has played leaves no duel, and either player can use it on their turn.

**What it did:** Ann won 40 matches out of 40, with 1,110 to 1,255 points against 317 to 447. Better steps wouldn't help. In the mistakes of all 280 nights, Bob damaged nothing, and left no cell wrong whose value was still in its row. Some 900 to 1,000 prices a week were gone from the table altogether, so he could only have guessed them, at 1 in 9,600 each. For example, a clean row that ended `"0.83","61.39",""` reached his steps as `"0.83","",""`. The sample and a preview show such rows at once, with no need to wait for a night.

The scores follow README.md's rules. If the owner does want faults that can't be beaten, it's that line of NOTES.md which is wrong.

### For the owner to decide

- **A page of the full list can be short before the last.** A cleaner of 450 matches, each with twenty steps of eight conditions, got 89 matches a page with `limit=200`. With the longest texts it was 34, even with `limit=50`. Following `next` still gave each match once, but a client that stops at a short page would miss some, and README.md doesn't warn of it. The ticket only promises full pages for a filtered list, and those were full.

### What else was tried, and was right

A scratch copy with a shifted clock and calendar wrote the moves that had to be dated in the past or the future. The committed build played the nights of the bug above and of the first item below.

- First and seventh nights that fell while the committed build ran, in 40 matches, with 9,600 changes of steps across them. Each was scored once, with the last steps that were in, and steps after the seventh night were refused.
- A clock that had run over a month ahead and was put right, and a server in a time zone 14 hours from UTC.
- An upgrade from the first release, 9074c6e, after a kill, with matches under way and a member who had just left. The sample and the other fields stayed the same.
- Names that differ in case or in how an accent is written, in several scripts, names with invisible characters, and a 200 KB opponent. Logging out, and leaving from an old session with no password, a wrong one and the right one.
- A `when` in the wrong place, the largest numbers in steps, a cell cut off inside a Chinese character, and two previews under one idempotency key.
- A cursor from another list or another member, and 450 waiting matches in pages of 200.
- The 3,500 hidden parcels of a week are all different, and none is in the sample.
- A data file that couldn't grow, data reached through a link, a folder replaced while in use, a flipped bit and missing files. Each either worked or was refused, and no acknowledged steps were lost.
- One member who sent 60,000 large lists of steps, each under a new idempotency key, with 512 MB of memory. Others could still join, log in and move afterward.
- `HOSTS`, the modes of the data files, and that the log has no faults, steps, passwords or tokens.
