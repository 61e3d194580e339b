# Shearing Shed Tally Board

An HTTP service for a shearing shed. The manager enters what's counted out of each stand's pen after each run, screens follow the ranked board live, and the contractor downloads the day's tallies for pay.

## Running it
Managers enter counts, and readers (the screens and the contractor) only look. Each setting is a comma-separated list of `name:token`. Use long random tokens in place of these.

    stet build
    MANAGER_TOKENS=mere:example-manager-token READER_TOKENS=wall:example-reader-token tmp/main

It listens on `HOST` and `PORT` (127.0.0.1:8080), and saves its data in the folder `DATA` (data/). In another terminal:

    day=127.0.0.1:8080/days/2027-03-01
    manager='Authorization: Bearer example-manager-token'
    reader='Authorization: Bearer example-reader-token'
    curl -H "$manager" $day/stands --json '{"stand": 1, "shearer": "Tama"}'
    curl -H "$manager" $day/stands/1/runs/1/count --json '{"count": 52}'
    curl -H "$manager" $day/stands/1/runs/1/recount --json '{"count": 53}'
    curl -H "$reader" $day/board
    curl -H "$reader" $day/tallies.csv
    curl -H "$reader" -N $day/live

The board is then:

    {"date":"2027-03-01","places":[{"rank":1,"stand":1,"shearer":"Tama","tally":53,"penalty_marks":0,"runs":[{"run":1,"count":53}]}]}

## Routes
Each path begins with `/days/DATE`. Only a manager may use the first six, which answer 204 once the entry is saved.

| Route | Body | What it does |
|-|-|-|
| `POST /stands` | `{"stand": 1, "shearer": "Tama"}` | Puts a shearer on a free stand |
| `PUT /stands/N/name` | `{"shearer": "Tama"}` | Corrects his name |
| `DELETE /stands/N` | | Takes him off, if his tally is 0 |
| `POST /stands/N/runs/R/count` | `{"count": 52}` | Enters a run's first count |
| `POST /stands/N/runs/R/recount` | `{"count": 53}` | Replaces the run's count |
| `PUT /stands/N/penalty-marks` | `{"penalty_marks": 2}` | Sets his total of marks for the day |
| `GET /board` | | The board, in ranking order |
| `GET /live` | | Server-sent events named `changed`: one at once, and another after each entry. A screen reads `/board` at each |
| `GET /tallies.csv` | | The board as CSV, with a column for each run |

Stands go from 1 to 100, runs from 1 to 50, and counts and marks from 0 to 100,000. A refusal looks like `{"error":"already_counted","message":"…"}`. A client that retries an entry should send the same `Idempotency-Key` header each time, so that a late retry can't undo a newer recount. `GET /healthz` needs no token.

## What's proved, and what's tested
Proved, of the code that changes a day and builds its board:
- Each tally on the board is the sum of that shearer's stored counts, and of the runs shown beside it.
- A count is accepted just when its stand has a shearer and its run has no count yet, and a recount just when the run has one. A recount replaces that count and adds nothing. Neither changes any other count, name or marks.
- Adding, renaming, penalizing or taking off a shearer changes no stand's tally.
- The board has each stand's shearer exactly once and nobody else, ranked from 1 by higher tally, then fewer penalty marks, then lower stand.
- Every change to a day raises the revision number that the screens' streams watch.

Checked at run time: a count is never negative (whenever one is read from a request or from disk), and only a manager changes a day (at every save).

Only tested: that the routes pass on the right stand, run and count; that one name isn't on two stands; that the board lists each count under the right run; that the screens are told of each entry; that the CSV shows the board; sign-in; and that confirmed entries survive races, crashes, power cuts and a full disk.
