# The Dirty Table Duel

This is an HTTP service where two analysts practice cleaning data, by playing a week-long match. The **spoiler** spends a budget on believable faults in an invented table of parcels. The **cleaner** sees 40 of its parcels, and writes cleaning steps. For seven nights, the service runs those steps on 500 new hidden parcels, and reports the cells that were rescued, left wrong and damaged. In their next match, the two swap roles.

## Run it

    stet build
    tmp/main

It listens on `HOST` (127.0.0.1) and `PORT` (8080), and keeps its data in the folder `DATA` (data). If it's reached by a host name, list that in `HOSTS`.

## Play a match

With the server running on an empty folder, paste this into a shell. It needs curl 7.82 or later.

```sh
api=http://127.0.0.1:8080
call() { curl -s "$@"; echo; }
field() { sed "s/.*\"$1\":\"\([^\"]*\)\".*/\1/"; }
join() { call $api/join --json "{\"name\":\"$1\",\"password\":\"a long password\"}" | field token; }

# Start with the rules, which list the columns, the faults and their prices, and the repairs.
call $api/rules

# Ann and Bo join. She challenges him, and he accepts.
ann="Authorization: Bearer $(join ann)"
bo="Authorization: Bearer $(join bo)"
match=$api/matches/$(call $api/matches -H "$ann" --json '{"opponent":"bo"}' | field id)
call -X POST $match/accept -H "$bo"

# Ann puts the prices of posted parcels in cents, and copies a quarter of the rows.
call $match/faults -H "$ann" --json '{"faults":[
  {"kind":"in_cents","column":"price_usd","percent":100,"carrier":"post"},
  {"kind":"near_duplicate","column":"id","percent":25}]}'

# Bo studies the sample, tries some steps on it, and submits them.
call $match/sample -H "$bo"
steps='{"steps":[
  {"when":[{"test":"above","column":"price_usd","number":100}],
   "repair":{"do":"divide","column":"price_usd","by":100}},
  {"repair":{"do":"merge_duplicates","on":["customer","ordered"]}}]}'
call $match/preview -H "$bo" --json "$steps"
call -X PUT $match/steps -H "$bo" --json "$steps"

# This prints when the first report will come.
call $match -H "$bo" | field next_night
```

## Read a report

The first report comes at the time that was just printed, which is a midnight UTC between 12 and 36 hours away. Until then, the list of nights is empty, and a debrief gets 404. Leave the server running, and after that midnight, go on in the same shell:

```sh
call $match/nights -H "$bo"
call $match/nights/1/debrief -H "$bo"
```

Each match has its own rows, so your numbers will differ. This is one night's report, with two of its nine columns:

```json
{"nights":[{
  "at":"2027-01-11T00:00:00.000Z",
  "cells":{"kept":5233,"rescued":326,"left_wrong":2,"damaged":19},
  "duplicates_removed":119,"duplicates_left":1,
  "cleaner_points":388,"spoiler_points":3,
  "columns":{
    "id":{"kept":497,"rescued":119,"left_wrong":1,"damaged":3},
    "price_usd":{"kept":409,"rescued":207,"left_wrong":1,"damaged":3}}}]}
```

Bo earned a point for each of 326 rescued cells and 119 removed duplicates, and lost three for each of 19 damaged cells, which leaves 388. Ann earned a point for each of the two cells and the one duplicate that he left. His debrief, here without the text of each step, shows that the merge did the damage. It joined different parcels that one customer ordered on the same day.

```json
{"by_step":[
  {"rescued":207,"damaged":0,"duplicates_removed":0,"points":207},
  {"rescued":119,"damaged":19,"duplicates_removed":119,"points":181}],
 "by_fault":null}
```

He can send better steps before the next midnight. After the seventh night, the match shows its `winner`, and both players can read each other's moves and the rows that ended wrong.

## Routes

| Route | What it does |
|-|-|
| `GET /rules` | Lists the columns and their rules, the faults and their rates, and the menu of conditions and repairs. Anyone may read it |
| `POST /join`, `POST /login` | Take a `name` and a `password`, and return a `token` |
| `POST /logout`, `DELETE /me` | End the session, or the account. Ten minutes after logging in, the second needs the `password` |
| `POST /matches` | Challenges an `opponent`, by name |
| `GET /matches` | Lists your matches, newest first. It takes `limit` (up to 200) and `from`, which is the last page's `next`. With `waiting_for=you` or `waiting_for=opponent`, it has only those matches |
| `GET /matches/:id` | Shows the `phase` (invited, spoiling, cleaning or finished), `waiting_for`, players, points, `winner`, and the moves that you may see |
| `POST /matches/:id/accept` | Accepts a challenge |
| `DELETE /matches/:id` | Declines or withdraws, until the faults are in |
| `GET /matches/:id/sample` | Shows the sample. Until the faults are in, it's clean, and only the spoiler sees it |
| `POST /matches/:id/faults` | Plays the `faults`, which are the spoiler's one move. A list that's refused can be sent again, changed |
| `POST /matches/:id/preview` | Shows the sample after some `steps`, and the position that each row `went_to`. Nothing is saved or scored |
| `PUT /matches/:id/steps` | Replaces the cleaner's `steps`, for the nights still to come |
| `GET /matches/:id/nights` | Shows each night's report, in total and by column |
| `GET /matches/:id/nights/:n/debrief` | Explains one of nights 1 to 7, `by_step` and `by_fault`. Your opponent's list is null until the match is over |
| `GET /matches/:id/nights/:n/mistakes` | Once the match is over, lists that night's `rows` with a wrong cell. It takes `limit` and `from`, as the list of matches does |
| `GET /healthz` | Says whether the server is up |

Only a null `next` ends a list, so don't stop at a short page. A page of the full list of matches ends early when the matches on it take about a megabyte, as they do if they show long steps. With the longest, it has about 34. Pages that are filtered by `waiting_for` are full, except the last.

A refusal looks like `{"error":"no_trace","message":"faults[0] leaves no trace in the sample"}`.

## The rules

**Names.** You can challenge any other member by the name that they log in with, without regard to case. The service sends no mail, so an email address is a name like any other. A name is no proof of who holds it: anyone may join under an address that isn't theirs.

**Whose move.** Every reply that shows a match has `waiting_for`, which is `"you"`, `"opponent"` or null. A match waits for the player who was challenged while it's invited, for the spoiler while it's spoiling, and for the cleaner while it's cleaning with no steps in, or an empty list. Only the cleaner is told that last one. The spoiler gets null all week, since whether there are any steps is a secret.

**Spoiling.** Play 1 to 8 faults, for at most 200 points. Each has a `kind`, a `column` and the `percent` of parcels that it strikes, and may keep to one `depot`, one `carrier` or both. Its price is its kind's rate times its percent, divided by 4 for a depot and by 3 for a carrier, and rounded up. Each fault has to leave a trace in the sample: an extra row, or a cell that breaks its column's rule and wouldn't without that fault.

Two `shifted_columns` faults have to name two different depots or two different carriers, so that no parcel can be struck by both. Otherwise the list gets 422 `shifted_twice`, whatever their columns and percents, and whatever the sample holds. One shift still loses the note, and two that an older version accepted stay in play. A list is checked for `wrong_column`, `over_budget`, `shifted_twice` and `no_trace`, in that order, and the message names the first fault that's to blame.

**Cleaning.** Submit up to 20 steps, which run in order. Each makes its `repair` on the rows that meet all of its `when` conditions and none of its `unless`, with up to 4 of each. A text in a step has at most 100 bytes, and a repair that would make a cell longer than that keeps the first 100.

**Scoring.** Nights are at midnight UTC, from the first that's over 12 hours after the faults went in. Each cell of each hidden row is compared, as text, with its clean original. A merge keeps the first row, and the others are gone, and are judged by that one. A deleted row is judged by the first row of the same parcel that's left, and if there's none, all of its cells are wrong.

| | Was | Is | Points |
|-|-|-|-|
| Kept | right | right | none |
| Rescued | wrong | right | +1 for the cleaner |
| Left wrong | wrong | wrong | +1 for the spoiler |
| Damaged | right | wrong | -3 for the cleaner |

A duplicate row is also worth a point: to the cleaner if it's gone and its parcel still has a row of its own, and otherwise to the spoiler. Points can go below zero. After the seventh night the higher total wins, and each player sees the other's moves.

**Outages.** A night that the service gets to at most 12 hours late is played as usual, with the steps that were in at its midnight. Any later than that, it's put off to the first midnight that's over 12 hours away, whether or not any steps are in, and the remaining nights follow daily. Steps that are sent before the new midnight count for it. `next_night` shows the new time, and a report's `at` is the midnight that its night finally fell on. Otherwise nights are always 24 hours apart. A match still has seven, on the same hidden rows.

**Explaining.** A debrief gives each `step` that was in on that night its `rescued`, `damaged`, `duplicates_removed` and `points` for the cleaner. It gives each `fault` its `price`, `rescued`, `left_wrong`, `duplicates_removed`, `duplicates_left` and `points` for the spoiler.
- *Which step?* The table is judged after each step, as if the list ended there. A rescued cell belongs to the last step that turned it right, a damaged one to the last that turned it wrong, and a removed duplicate to the step that made it so.
- *Which fault?* A cell that started wrong belongs to the last fault that changed its text. A copy's cells belong to the same faults as its row's, except one that its own typo changed. That cell, and the copy itself, belong to the near-duplicate fault that made it.
- *Which copy?* If its parcel still has a row of its own, a copy is removed when it's gone, or is the first such row. Every other copy is left.

A mistake has its `row` in the dirty table, its `clean`, `dirty` and `cleaned` texts, and its `wrong` cells. `cleaned` is the row that it was judged by, or null. A wrong cell looks like `{"outcome":"damaged","column":"depot","step":0}` or `{"outcome":"left_wrong","column":"depot","fault":0}`. Positions count from 0.

On both routes, a night that hasn't been played gets 404, and one that an older version played without keeping its steps gets 409 `no_debrief`. Otherwise, the mistakes get 409 `wrong_phase` until the match is over.

## What's proved, and what's only tested

A proof covers every input, but only the answers that are given, so it doesn't rule out a crash or a hang. The proofs trust the libraries, such as the store and the readers of dates and numbers. They leave three things to tests throughout: signing in; that each route accepts a valid request, acts as the real caller, saves what was sent, and sends the proved answer with nothing added; and that an upgrade changes no sample or explanation. Those are worked out again on each read, and are only compared with saved examples.

**Scoring.** It's proved that, given where the steps left each row, every hidden cell is counted once, by exact comparison with its own parcel's clean row. A step changes only the rows that it picks, and a merge only joins rows that agree. All else being equal, a damaged cell costs the cleaner at least 3 points and the spoiler none, though its step may still gain overall. The week's points are the sum of its nights, and the higher total wins.

Only tests cover the generated table, what each fault, condition and edit does, and the counts shown for each column. They alone check that a merge joins all that it should and keeps the first, that identical rows stay separate until then, that a picked row is followed through several steps, and which of its parcel's rows judges a deleted one.

**Fair faults.** It's proved that faults are accepted exactly when the spoiler sends them at the right time and they follow the rules under "Spoiling", that the cleaner's sample shows each one, and that no shift then drops anything but the note. Only tests cover what a parcel would look like without one of the faults, that no other fault blanks a value, and that older matches with two shifts play out as before.

**Secrets.** It's proved that the sample and the hidden rows come from separate random draws, and that an outsider who looks up a match can't tell that it's there. Until it's over, the hidden rows and your opponent's moves make no difference to what you're shown of it, or to the answer to your move. The exceptions are the points, reports and debriefs of nights that have come, and the faults' effect on the sample. Only players get a debrief or the mistakes, and the mistakes and your opponent's list stay hidden until the seventh night has been played.

Only tests check that listing, challenging, previewing and withdrawing give nothing away, and that your list in a debrief doesn't tell which or how many moves made those rows. Nothing checks what a player can work out from the counts, or from a reply's time, and a debrief does take longer when the steps are more work.

**Nights.** It's proved that no night is played early, over 12 hours late or twice, that none is skipped, and that only an outage moves one. Each is scored with the steps that were already in, and faults and reports never change. Only tests check that nights fall at midnight, and that the server plays them or puts them off by itself until the match ends, despite races, crashes and disk faults.

**Turns.** It's proved that nobody makes another player's move, that a match can only be withdrawn by its players before the faults are in, and that a pair's next match follows the end of their last and swaps the roles. Only tests cover finding that last match, and that any member can be challenged by the name that they log in with.

**Explanations.** It's proved that a night is explained with its own steps, that its explanation never changes, and that the steps, the faults and the mistakes each add up to the report. "Which step?" and "Which copy?" are answered as described above.

Only tests cover "Which fault?", listing each count and wrong cell under the right move, a mistake's texts, a debrief's prices, and following `next` through the mistakes. They alone check that explanations outlast a restart, that an older version's nights without steps have none, and that the largest takes under a second.

**Whose move.** It's proved that `waiting_for` is as described above, or null once a player's leaving has withdrawn the match, and that when it says "you" and no night is due, a valid move of yours is accepted. That a filtered list has no match with another value is checked on every call. Only tests check that it leaves none out, even after a restart, and that moving while you page skips and repeats nothing.

Most of what's proved about nights and turns holds for every route and job, and is also checked at each change to the data.
