# Shearing Shed Tally Board

An HTTP service for a shearing shed. The manager enters what's counted out of each stand's pen after each run, screens follow the ranked board live, and the contractor downloads the pay for a job once its days are signed off. The screens have a client of their own, and the service has no page.

## Running it
Managers enter counts, and readers (the screens and the contractor) only look. Each setting is a comma-separated list of `name:token`. Use long random tokens in place of these.

    stet build
    MANAGER_TOKENS=mere:example-manager-token READER_TOKENS=wall:example-reader-token tmp/main

It listens on `HOST` and `PORT` (127.0.0.1:8080), and saves its data in the folder `DATA` (data/). A release from before sign-offs can't read the data that this one saves. In another terminal:

    day=127.0.0.1:8080/days/2027-03-01
    manager='Authorization: Bearer example-manager-token'
    reader='Authorization: Bearer example-reader-token'
    curl -H "$manager" $day/stands --json '{"stand": 1, "shearer": "Tama"}'
    curl -H "$manager" $day/stands/1/runs/1/count --json '{"count": 52}'
    curl -H "$manager" $day/stands/1/runs/1/recount --json '{"count": 53, "replaces": 52}'
    curl -H "$reader" $day/board
    curl -H "$reader" $day/tallies.csv
    curl -H "$reader" -N $day/live

The board is then:

    {"date":"2027-03-01","places":[{"rank":1,"stand":1,"shearer":"Tama","tally":53,"penalty_marks":0,"runs":[{"run":1,"count":53}]}]}

## From rates to pay
The manager sets what each run pays per 100 sheep, and signs the day off. The contractor then downloads the pay sheet for the job's dates:

    curl -H "$manager" $day/stands/1/runs/2/count --json '{"count": 61}'
    curl -H "$manager" -X PUT $day/runs/1/rate --json '{"class": "ewes", "cents_per_100": 23550}'
    curl -H "$manager" -X PUT $day/runs/2/rate --json '{"class": "lambs", "cents_per_100": 21025}'
    curl -H "$manager" -X POST $day/sign-off
    curl -H "$reader" '127.0.0.1:8080/pay.csv?from=2027-03-01&to=2027-03-05'

It is:

    shearer,date,sign-off,class,rate per 100,sheep,pay,total
    Tama,2027-03-01,1,ewes,235.50,53,124.82,
    Tama,2027-03-01,1,lambs,210.25,61,128.25,253.07

To correct a day, reopen it and then sign it off again. Its rows then have sign-off 2, which tells the contractor that it may have changed since he paid it.

    curl -H "$manager" -X DELETE $day/sign-off
    curl -H "$manager" $day/stands/1/runs/2/recount --json '{"count": 62, "replaces": 61}'
    curl -H "$manager" -X POST $day/sign-off

## The next morning
One request puts the same gang on the same stands for another day:

    next=127.0.0.1:8080/days/2027-03-02
    curl -H "$manager" $next/carry-over --json '{"from": "2027-03-01"}'
    curl -H "$reader" $next/board

Only the names come, with no counts, marks or rates:

    {"date":"2027-03-02","places":[{"rank":1,"stand":1,"shearer":"Tama","tally":0,"penalty_marks":0,"runs":[]}]}

A stand that already has a shearer keeps him, and a shearer who is already on another stand stays there. So enter any changes to the gang first, and then carry the rest over. The answer is 204 even if nobody was added, so read the board to see who came.

## Routes
Each path in this table begins with `/days/DATE`. Only a manager may use the first ten, which answer 204 once the entry is saved.

| Route | Body | What it does |
|-|-|-|
| `POST /stands` | `{"stand": 1, "shearer": "Tama"}` | Puts a shearer on a free stand |
| `POST /carry-over` | `{"from": "2027-03-01"}` | Puts that day's shearers on the same stands, where they're free |
| `PUT /stands/N/name` | `{"shearer": "Tama"}` | Corrects his name |
| `DELETE /stands/N` | | Takes him off, if his tally is 0 |
| `POST /stands/N/runs/R/count` | `{"count": 52}` | Enters a run's first count |
| `POST /stands/N/runs/R/recount` | `{"count": 53, "replaces": 52}` | Replaces the run's count, if that's still 52 |
| `PUT /stands/N/penalty-marks` | `{"penalty_marks": 2}` | Sets his total of marks for the day |
| `PUT /runs/R/rate` | `{"class": "ewes", "cents_per_100": 23550}` | Sets or replaces what that run pays, on every stand |
| `POST /sign-off` | | Closes the day, under its next sign-off number |
| `DELETE /sign-off` | | Reopens it, or gets 409 `not_signed_off` if it's open |
| `GET /board` | | The board, in ranking order |
| `GET /live` | | Server-sent events named `changed`: one at once, and another after each entry. A screen reads `/board` at each |
| `GET /tallies.csv` | | The day's sheet: the board as CSV, with a column for each run |
| `GET /rates` | | `{"signed_off": false, "sign_offs": 0, "rates": [{"run": 1, "class": "ewes", "cents_per_100": 23550}]}`, in order of run |

Stands go from 1 to 100, runs from 1 to 50, counts and marks from 0 to 100,000, and rates from 0 to 1,000,000 cents. A refusal looks like `{"error":"already_counted","message":"…"}`. Every route needs a token, even to read, except `GET /healthz`.

A name can be on only one stand in a day, and is shown as typed. When names are compared, these five count as one character: ' (U+0027), ‘ (U+2018), ’ (U+2019), ʻ (U+02BB) and ʼ (U+02BC). So "O’Neil" gets 409 `name_taken` if "O'Neil" is on another stand, but "ONeil" doesn't. Other letters that look alike, such as a Latin and a Cyrillic T, stay different. A class is checked and compared as a name is.

A name or a class with an unprintable character, such as a tab or a direction mark that came with pasted text, gets 400. If it would be accepted without those characters, the message says that it has a hidden character and should be typed afresh.

A recount should name the disputed count in `replaces`, a whole number from 0 to 100,000, which may equal `count`. It's saved only if that's the run's latest count at that moment. Otherwise it gets 409 `count_changed` and changes nothing, though `empty_stand` and `not_counted` come first. Any other value but null gets 400, and a first count doesn't take `replaces`. The check has two limits:
- A recount that leaves `replaces` out, or gives null, replaces whatever count is there.
- Only the numbers are compared. A run that has gone from 50 to 52 and back to 50 matches 50, and so does the wrong stand, run or date if its count is 50 too.

A client that retries should give each entry a new `Idempotency-Key` header, and send the same one on every try. Once the entry has been saved, a retry gets 204 and changes nothing, however late it comes, whatever the server's clock has done, and even if the count that it named is gone. But if no earlier try was saved, the retry counts as a new entry, and can replace a newer name, rate, total of marks or, without `replaces`, count, or can sign off or reopen the day, or carry over a shearer who has since been taken off. So get an answer to one such entry before sending the next for that stand, run or day.

This release never forgets a key, including any that an earlier release left in the data. But it can't bring back one that an earlier release has already dropped, and a retry under such a key counts as a new entry. An earlier release drops a key if it's running when its clock is past the key's time, which depends on who saved it:

| Saved by | An earlier release drops it |
|-|-|
| A release before 351d50c, such as cddc399 | 24 hours after it was saved, by the server's clock |
| 351d50c to 235f0eb | About 31 years after it was saved, by the server's clock, so as soon as a clock that started in 1970 is set |
| This release | After 2001-09-09, so going back to an earlier release loses these keys |

A carry-over's `from` day may be earlier or later, and open or signed off, and the two days aren't linked afterwards. Its refusals, in order, are 400 if `from` is missing, bad or DATE itself, 409 `signed_off` if DATE is signed off, and 404 `no_shearers` if the `from` day has none.

A sign-off's refusals, in order, are 404 `no_shearers` if the day has none and was never signed off, 409 `name_taken` if old data has one name on two stands, and 409 `rate_missing`, which names the lowest run that has sheep but no rate. While a day is signed off, every well-formed entry but reopening gets 409 `signed_off`.

## The pay sheet
`GET /pay.csv?from=DATE&to=DATE` covers both dates and those between, and any token may read it.
- A shearer is the same person on every day where his name compares the same. Shearers are ordered by their first date with sheep, then by their stand that day, and are spelled as on that day.
- He has a row for each date, class and rate at which he shore sheep. His rows are ordered by date, then by the lowest run with any of that row's sheep, which also gives the class's spelling.
- `pay` is the row's sheep times the rate, divided by 100, and rounded once to the nearest cent, with a half going up. `total` is the sum of his rows' pay, and is on his last row.

A missing or bad date, `to` before `from`, or more than 31 dates gets 400. A day is skipped only if it has no shearers and was never signed off, and if that's all of them it's 404 `no_shearers`. If any other day is open, it's 409 `not_signed_off`, which names the earliest. So a reopened day stops the sheet even if everyone has been taken off it. Once it's signed off again it has no rows, like any day with no sheep.

## Names in a spreadsheet
On both sheets, a name or a class gets a ' before it if a spreadsheet would run it as a formula, or change it as it would 007. The board and the rates show it as typed.

It also gets the ' if, apart from spaces at its ends, it's just an English month and a number in the digits 0 to 9, in either order, as "Jan 2", "MAR12" and "2-sept" are. The month is in full, its first three letters or "Sept", in any case. Between them there's nothing, or only spaces, -, / or full stops. That's the rule's limit: a spreadsheet may still take other text for a date or a time, such as "Jan 2, 2027", "2 Jan 27", "2 Mai" or "2 pm".

No more than one ' is ever added before a name. If it was typed with a ' of its own and has a digit, as "'Jan 2" does, it still gets one, which keeps it apart from "Jan 2".

## What's proved, and what's tested
The proofs cover what an entry does to a day, what can be saved, and the figures on the board and the sheets. Reading a request and sending its reply are only tested, and so is which spellings count as the same name or class (src/names.stet). The proofs assume that the store keeps what it's given, and say nothing of a request that's cut short.

**Proved, of each kind of entry** (src/tally.stet, src/entries.stet). The day is taken to be open, unless a rule says otherwise:
- A count is accepted just when its stand has a shearer and its run has no count yet.
- A recount is accepted just when the run has a count, and `replaces` is that count or is left out. It replaces the count and adds nothing.
- A recount with `replaces` never overwrites any other number, judged at the moment that it's saved.
- A shearer is added just when his stand is empty and his name is on no other. He starts with no counts or marks.
- A name is corrected just when its stand has a shearer and the name is on no other.
- Marks are set just when the stand has a shearer.
- A shearer is taken off just when his tally is 0.
- A rate is set to what was given.
- A carry-over from another day is refused if DATE is signed off, or else if the `from` day has no shearers. Otherwise it's accepted.
- A carry-over puts each shearer that the `from` day has at that moment on the same stand, spelled the same. It leaves him out only if that stand is taken, or his name is blank, already on DATE or just carried to a lower stand. It adds nobody else.
- A carry-over changes nothing that was already entered on either day, and brings no counts, marks or rates.
- A day is signed off just when it has a shearer or was signed off before, has no name on two stands, and has a rate for each run with sheep. The refusals come in that order, and the lowest run with no rate is the one that's named.
- A day is reopened just when it's signed off.
- An entry changes only the count, name, marks, stands, rate or sign-off that it names. One that's refused changes nothing.

**Proved, of the board, the rates and the day's sheet** (src/board.stet, src/rates.stet, src/day_sheet.stet):
- The board has each stand's shearer exactly once and nobody else, with his saved name and marks. It's ranked from 1 by higher tally, then fewer penalty marks, then lower stand.
- Beside him are just his saved counts, each once and under its own run, in order of run. His tally is their sum.
- The rates that are shown are just the saved ones, in order of run, with the day's sign-off state and number.
- The day's sheet is made from that date's board. It has a row for each place, in order, and a column for each run in which anyone was counted. Each cell has the board's value, and a run's cell is blank only if he has no count for it.

**Proved, of working out the pay** (src/pay.stet, src/pay_sheet.stet). Laying these amounts out as the pay sheet's rows, in dollars and cents, is only tested:
- Pay for a range is worked out just when some day in it has shearers or was ever signed off, and all such days are signed off now. Each of them is used once. So none is worked out while a reopened day in the range is open.
- Every sheep counted on those days is paid exactly once, to its shearer's name, at its run's class and rate, and under its date and sign-off number. No other sheep is paid.
- A shearer gets one amount for each date, class and rate. It's rounded once to the nearest cent, with a half going up, and his total is the sum of those amounts.
- Splitting a range in two changes nobody's total.

**Proved, of whatever is saved,** even by a route that's added later (src/state.stet). These are also checked at every save:
- A change is to one date only, and never deletes it. It raises that date's revision number, which the screens watch.
- A run that was counted stays counted, unless its count is 0 and its shearer is taken off. No change replaces more than one count.
- No change gives a shearer a blank name, or puts a name on two stands in a day.
- A change to a signed-off day leaves its names, counts, marks and rates as they were, even if it reopens it.
- The sign-off number goes up by one at each sign-off, and moves at no other time.
- A day is saved as signed off only if it has a rate for every run with sheep.

On an open day, those rules wouldn't stop a new route from overwriting a count without checking `replaces`, changing marks or rates, or giving one shearer's counts to another by changing names.

**Checked at run time:** a count is never negative (whenever one is read from a request or from disk), and only a manager changes a day (at every save).

**Only tested:**
- That each route acts on the date, stand, run and value in the request, saves what the entry changed, sends the board, rates or sheet that was worked out, and refuses with the right code. (Once a route has handed on its date, it's proved that the entry is saved under that date.)
- Which spellings are one name, including the five apostrophes, which names are allowed, and what a refused one is told.
- That a day which an older release saved with twin names still opens, takes counts and can be corrected.
- That everyone's pay is the same after a carry-over, that a day can't be carried over to itself, and that an old blank name doesn't stop a sign-off.
- That a signed-off day's entries get `signed_off` ahead of any other refusal.
- The order of the pay sheet's shearers and rows, which spelling it shows of a name or a class, its limit of 31 dates, and which open day is named.
- The JSON and the CSV as they're sent, including which names and classes get a ', and that the screens are told of each entry.
- Sign-in, and that confirmed entries survive races, crashes, power cuts and a full disk.
- That retrying a saved entry changes nothing, with the clock set to years from 1900 to 2250, and with keys that cddc399 and 235f0eb saved.
- How `replaces` is read from a request, and which values get 400.

The widest test makes drawn entries of all ten kinds on two dates, with shutdowns, crashes and power cuts between them. After each, it compares the reply, the screens' events, and each day's board, rates and sheet with a plain model, along with the pay sheets for each day and for both.

slow/largest_job.stet checks the largest pay sheet that the limits allow, which has 155,000 rows. It takes a few minutes, so the gate doesn't run it:

    stet build && stet build slow/largest_job.stet -o tmp/largest_job
    (cd "$(mktemp -d)" && PROGRAM="$OLDPWD/tmp/main" PORT=8124 URL=http://127.0.0.1:8124 "$OLDPWD/tmp/largest_job")
