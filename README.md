# The Dirty Table Duel

An HTTP service for a weekly match. The **spoiler** spends a budget on believable faults in an invented table of parcels. The **cleaner** sees 40 of its parcels, and writes cleaning steps. For seven nights, the service runs those steps on 500 new hidden parcels, and reports the cells that were rescued, left wrong and damaged. In their next match, the two swap roles.

## Run it

    stet build
    tmp/main

It listens on `HOST` (127.0.0.1) and `PORT` (8080), and keeps its data in the folder `DATA` (data). If it's reached by a host name, list that in `HOSTS`.

## Play a match

```sh
api=http://127.0.0.1:8080
field() { sed "s/.*\"$1\":\"\([^\"]*\)\".*/\1/"; }
join() { curl -s $api/join --json "{\"name\":\"$1\",\"password\":\"a long password\"}" | field token; }
ann="Authorization: Bearer $(join ann)"
bob="Authorization: Bearer $(join bob)"

# Ann challenges Bob, he accepts, and she spoils the table.
match=$api/matches/$(curl -s $api/matches -H "$ann" --json '{"opponent":"bob"}' | field id)
curl -s -X POST $match/accept -H "$bob"
curl -s $match/faults -H "$ann" --json '{"faults":[
  {"kind":"in_cents","column":"price_usd","percent":100,"carrier":"post"},
  {"kind":"near_duplicate","column":"id","percent":25}]}'

# Bob studies the sample, tries some steps on it, and submits them.
curl -s $match/sample -H "$bob"
steps='{"steps":[
  {"when":[{"test":"above","column":"price_usd","number":100}],
   "repair":{"do":"divide","column":"price_usd","by":100}},
  {"repair":{"do":"merge_duplicates","on":["customer","ordered"]}}]}'
curl -s $match/preview -H "$bob" --json "$steps"
curl -s -X PUT $match/steps -H "$bob" --json "$steps"

# This is empty until the first night.
curl -s $match/nights -H "$bob"
```

| Route | What it does |
|-|-|
| `GET /rules` | The columns and their rules, the faults and their rates, and the menu of conditions and repairs. Anyone may read it |
| `POST /join`, `POST /login` | Take a `name` and a `password`, and return a `token` |
| `POST /logout`, `DELETE /me` | End the session, or the account. Ten minutes after logging in, the second needs the `password` |
| `POST /matches` | Challenges an `opponent`, by name |
| `GET /matches` | Your matches, newest first. It takes `limit` (up to 200) and `from`, which is the last page's `next` |
| `GET /matches/:id` | The `phase` (invited, spoiling, cleaning or finished), players, points, `winner`, and the moves that you may see |
| `POST /matches/:id/accept` | Accepts a challenge |
| `DELETE /matches/:id` | Declines or withdraws, until the faults are in |
| `GET /matches/:id/sample` | The sample. Until the faults are in, it's clean, and only the spoiler sees it |
| `POST /matches/:id/faults` | The spoiler's one move. A list that's refused can be sent again, changed |
| `POST /matches/:id/preview` | The sample after some `steps`, and the position that each row `went_to`. Nothing is saved or scored |
| `PUT /matches/:id/steps` | Replaces the cleaner's `steps`, for the nights still to come |
| `GET /matches/:id/nights` | Each night's report, in total and by column |
| `GET /healthz` | Whether the server is up |

A refusal looks like `{"error":"no_trace","message":"faults[0] leaves no trace in the sample"}`.

## The rules

**Spoiling.** Play 1 to 8 faults, for at most 200 points. Each has a `kind`, a `column` and the `percent` of parcels that it strikes, and may keep to one `depot`, one `carrier` or both. Its price is its kind's rate times its percent, divided by 4 for a depot and by 3 for a carrier, and rounded up. Each fault has to leave a trace in the sample: an extra row, or a cell that breaks its column's rule and wouldn't without that fault.

**Cleaning.** Submit up to 20 steps, which run in order. Each makes its `repair` on the rows that meet all of its `when` conditions and none of its `unless`, with up to 4 of each. A text in a step has at most 100 bytes.

**Scoring.** Nights are at midnight UTC, from the first that's over 12 hours after the faults went in. Each cell of each hidden row is compared, as text, with its clean original. A merged row is judged by the row that it was merged into. A deleted row is judged by another row of the same parcel, and if there's none, all of its cells are wrong.

| | Was | Is | Points |
|-|-|-|-|
| Kept | right | right | none |
| Rescued | wrong | right | +1 for the cleaner |
| Left wrong | wrong | wrong | +1 for the spoiler |
| Damaged | right | wrong | -3 for the cleaner |

A duplicate row is also worth a point: to the cleaner if it's gone and its parcel isn't, and otherwise to the spoiler. Points can go below zero. After the seventh night the higher total wins, and each player sees the other's moves.

## What's proved, and what isn't

**Proved,** for every input:
- Given where the steps left each row, every cell is counted once, as kept, rescued, left wrong or damaged, by exact comparison with its own parcel's clean row. Tracking rows through the steps, and counting duplicates, are only tested, against a plain model.
- Harming a correct value lowers a night's points by at least 3, beside an outcome that keeps it, has every other cell at least as right, and clears as many duplicates. Adding up the week is only tested.
- Faults are accepted exactly when the spoiler sends them at the right time, and they pass the checks of their columns, the budget and their traces. A fault that passes changes some parcel of the sample. The prices, and which cells look wrong, are only tested.
- The functions that hand out a match, its clean sample, its faults and its steps give nothing to an outsider, and no secret to an opponent before the seventh night. That the routes pass them the right caller is only tested.
- Playing a night leaves the earlier reports as they were.
- Given a pair's last match, its spoiler doesn't spoil the next. Finding that match is only tested.

**Checked at every change to the data:** nobody makes another player's move, faults and reports never change, no night is played early, and steps can't change while a night is due.

**Only tested:** the generated table, what each fault and repair does, the winner, and the replies. So are races, and crashes and disk faults around midnight. No route has the hidden rows to send, since they're drawn at night and never stored.
