# Shearing Shed Tally Board

An HTTP service for a shearing shed. The manager enters what's counted out of each stand's pen after each run, screens follow the ranked board live, and the contractor downloads the day's tallies for pay.

## Running it
Managers enter counts, and readers (the screens and the contractor) only look. Each setting is a comma-separated list of `name:token`. Use long random tokens in place of these.

    stet build
    MANAGER_TOKENS=mere:example-manager-token READER_TOKENS=wall:example-reader-token tmp/main

It listens on `HOST` and `PORT` (127.0.0.1:8080), and saves its data in the folder `DATA` (data/). In another terminal:

    day=127.0.0.1:8080/days/2027-03-01
    manager='Authorization: Bearer example-manager-token'
    reader='Authorization: Bearer example-reader-token'
    curl -H "$manager" $day/stands --json '{"stand": 1, "shearer": "Tama"}'
    curl -H "$manager" $day/stands/1/runs/1/count --json '{"count": 52}'
    curl -H "$manager" $day/stands/1/runs/1/recount --json '{"count": 53, "replaces": 52}'
    curl -H "$reader" $day/board
    curl -H "$reader" $day/tallies.csv
    curl -H "$reader" -N $day/live

The board is then:

    {"date":"2027-03-01","places":[{"rank":1,"stand":1,"shearer":"Tama","tally":53,"penalty_marks":0,"runs":[{"run":1,"count":53}]}]}

## Routes
Each path begins with `/days/DATE`. Only a manager may use the first six, which answer 204 once the entry is saved.

| Route | Body | What it does |
|-|-|-|
| `POST /stands` | `{"stand": 1, "shearer": "Tama"}` | Puts a shearer on a free stand |
| `PUT /stands/N/name` | `{"shearer": "Tama"}` | Corrects his name |
| `DELETE /stands/N` | | Takes him off, if his tally is 0 |
| `POST /stands/N/runs/R/count` | `{"count": 52}` | Enters a run's first count |
| `POST /stands/N/runs/R/recount` | `{"count": 53, "replaces": 52}` | Replaces the run's count, if that's still 52 |
| `PUT /stands/N/penalty-marks` | `{"penalty_marks": 2}` | Sets his total of marks for the day |
| `GET /board` | | The board, in ranking order |
| `GET /live` | | Server-sent events named `changed`: one at once, and another after each entry. A screen reads `/board` at each |
| `GET /tallies.csv` | | The board as CSV, with a column for each run |

Stands go from 1 to 100, runs from 1 to 50, and counts and marks from 0 to 100,000. A refusal looks like `{"error":"already_counted","message":"…"}`. `GET /healthz` needs no token.

A name can be on only one stand in a day, and is shown as typed. When names are compared, these five count as one character: ' (U+0027), ‘ (U+2018), ’ (U+2019), ʻ (U+02BB) and ʼ (U+02BC). So "O’Neil" gets 409 `name_taken` if "O'Neil" is on another stand, but "ONeil" doesn't. Other letters that look alike, such as a Latin and a Cyrillic T, stay different.

A recount should name the disputed count in `replaces`, a whole number from 0 to 100,000, which may equal `count`. It's saved only if that's the run's latest count at that moment. Otherwise it gets 409 `count_changed` and changes nothing, though `empty_stand` and `not_counted` come first. Any other value but null gets 400, and a first count doesn't take `replaces`. The check has two limits:
- A recount that leaves `replaces` out, or gives null, replaces whatever count is there.
- Only the numbers are compared. A run that has gone from 50 to 52 and back to 50 matches 50, and so does the wrong stand, run or date if its count is 50 too.

A client that retries should give each entry a new `Idempotency-Key` header, and send the same one on every try. Once the entry has been saved, a retry gets 204 and changes nothing, however late it comes, even if the count that it named is gone. But if no earlier try was saved, the retry counts as a new entry, and can replace a newer name, total of marks or, without `replaces`, count. So get an answer to one such entry before sending the next for that stand.

## What's proved, and what's tested
**Proved, of each kind of entry** (src/tally.stet):
- A count is accepted just when its stand has a shearer and its run has no count yet, and a recount just when the run has one and the recount names that count or none. A recount replaces that count and adds nothing.
- When a recount names a count, its route replaces no other number, on any stand or run. That's judged against the day as it is at the moment of saving (src/entries.stet).
- A shearer is added just when his stand is empty and his name is on no other, and he starts with no counts or marks. A name is corrected just when its stand has a shearer and the name is on no other.
- Marks are set just when the stand has a shearer, and he's taken off just when his tally is 0.
- An entry changes only the count, name, marks or stand that it names, and one that's refused changes nothing.

**Proved, of the board and the contractor's sheet** (src/board.stet, src/day_sheet.stet):
- The board has each stand's shearer exactly once and nobody else, with his stored name and marks, ranked from 1 by higher tally, then fewer penalty marks, then lower stand.
- Beside him are just his stored counts, each once and under its own run, in order of run. His tally is their sum.
- The sheet is made from the board of the date that was asked for. It has a row for each place, in order, and a column for each run in which anyone was counted. Each cell has the board's value for its heading, and a run's cell is blank only if he has no count for it.

**Proved, of the saved data, for every route** including any that's added later (src/state.stet). These are also checked at every save:
- A change is to one date only, never deletes it, and raises the revision number that its screens watch.
- A run that was counted stays counted, unless its count is 0 and its shearer is taken off. No change replaces more than one count.
- No change gives a shearer a blank name, or puts a name on two stands in a day.

It's also proved that the function which saves today's six kinds of entry reads and saves only the date that it's given.

**Where the proofs stop.** They're about calls that return, and they take the store's word that it keeps what it's given. The rules on saved data can't tell a recount from another route's overwriting one count, so `replaces` is proved of today's recount route only. They say nothing of marks or of a route's giving one shearer's counts to another by changing names. What makes a name blank, or the same as another, is defined in src/names.stet and only tested. The board's proof ends before it's written as JSON, and the sheet's at the cells that the CSV writer is given.

**Checked at run time:** a count is never negative (whenever one is read from a request or from disk), and only a manager changes a day (at every save).

**Only tested:**
- That each route passes on the right date, stand, run and value, saves the day that it changed, sends the board or sheet that it made, and refuses with the right code.
- Which spellings are one name, including the five apostrophes, and which names are allowed.
- That a day which an older release saved with twin names still opens, takes counts and can be corrected.
- The JSON and the CSV as they're sent, and that the screens are told of each entry.
- Sign-in, and that confirmed entries survive races, crashes, power cuts and a full disk.
- That retrying a saved entry changes nothing.
- How `replaces` is read from a request, and which values get 400.

The widest test makes drawn entries of all six kinds on two dates, with shutdowns, crashes and power cuts between them. After each, it compares the reply, the screens' events, both boards and both sheets with a plain model.
