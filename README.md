# Shearing Shed Tally Board

This HTTP service keeps a shearing shed's tallies and works out the shearers' pay. The manager enters what's counted out of each stand's pen after each run, and screens follow the ranked board live. Once a job's days are signed off, the contractor downloads its pay sheet. The screens have a client of their own, so the service has no page.

## From the first shearer to the pay sheet
Build the server and start it with two comma-separated lists of `name:token`. Managers make entries, and readers, such as the screens and the contractor, only look. Use long random tokens in place of these.

    stet build
    MANAGER_TOKENS=mere:example-manager-token READER_TOKENS=wall:example-reader-token tmp/main

It listens on `HOST` and `PORT` (127.0.0.1:8080), and saves its data in the folder `DATA` (data/). In another terminal, put Tama on stand 1, count out two runs, and recount the first:

    day=127.0.0.1:8080/days/2027-03-01
    manager='Authorization: Bearer example-manager-token'
    reader='Authorization: Bearer example-reader-token'
    curl -H "$manager" $day/stands --json '{"stand": 1, "shearer": "Tama"}'
    curl -H "$manager" $day/stands/1/runs/1/count --json '{"count": 52}'
    curl -H "$manager" $day/stands/1/runs/2/count --json '{"count": 61}'
    curl -H "$manager" $day/stands/1/runs/1/recount --json '{"count": 53, "replaces": 52}'
    curl -H "$reader" $day/board

The board ranks shearers by higher tally, then fewer penalty marks, then lower stand:

    {"date":"2027-03-01","places":[{"rank":1,"stand":1,"shearer":"Tama","tally":114,"penalty_marks":0,"runs":[{"run":1,"count":53},{"run":2,"count":61}]}]}

Set what each run pays per 100 sheep, sign the day off, and download the pay sheet for the job's dates:

    curl -H "$manager" -X PUT $day/runs/1/rate --json '{"class": "ewes", "cents_per_100": 23550}'
    curl -H "$manager" -X PUT $day/runs/2/rate --json '{"class": "lambs", "cents_per_100": 21025}'
    curl -H "$manager" -X POST $day/sign-off
    curl -H "$reader" '127.0.0.1:8080/pay.csv?from=2027-03-01&to=2027-03-05'

A row's pay is its sheep times its rate, divided by 100 and rounded once to the nearest cent, with a half going up. A shearer's total is the sum of his rows, and is on the last of them:

    shearer,date,sign-off,class,rate per 100,sheep,pay,total
    Tama,2027-03-01,1,ewes,235.50,53,124.82,
    Tama,2027-03-01,1,lambs,210.25,61,128.25,253.07

To correct a day, reopen it and sign it off again. Its rows then have sign-off 2, which tells the contractor that it may have changed since he paid it.

    curl -H "$manager" -X DELETE $day/sign-off
    curl -H "$manager" $day/stands/1/runs/2/recount --json '{"count": 62, "replaces": 61}'
    curl -H "$manager" -X POST $day/sign-off

The next morning, one request puts the same gang on the same stands:

    curl -H "$manager" 127.0.0.1:8080/days/2027-03-02/carry-over --json '{"from": "2027-03-01"}'

**After an older copy of the data is restored, a sign-off number can be used a second time.** The contractor may then see the same date and number on two sheets with different pay.

## Routes
Every route but `GET /healthz` needs a token. Each path in this table begins with `/days/DATE`. Only a manager may use the first ten, which answer 204 once the entry is saved.

| Route | Body | What it does |
|-|-|-|
| `POST /stands` | `{"stand": 1, "shearer": "Tama"}` | Puts a shearer on a free stand |
| `POST /carry-over` | `{"from": "2027-03-01"}` | Brings that day's shearers over |
| `PUT /stands/N/name` | `{"shearer": "Tama"}` | Corrects his name |
| `DELETE /stands/N` | | Takes him off, if his tally is 0 |
| `POST /stands/N/runs/R/count` | `{"count": 52}` | Enters a run's first count |
| `POST /stands/N/runs/R/recount` | `{"count": 53, "replaces": 52}` | Replaces the run's count, if that's still 52 |
| `PUT /stands/N/penalty-marks` | `{"penalty_marks": 2}` | Sets his total of marks for the day |
| `PUT /runs/R/rate` | `{"class": "ewes", "cents_per_100": 23550}` | Sets or replaces what that run pays, on every stand |
| `POST /sign-off` | | Closes the day, under its next sign-off number |
| `DELETE /sign-off` | | Reopens it, or gets 409 `not_signed_off` if it's open |
| `GET /board` | | Gives the board |
| `GET /live` | | Sends a server-sent event named `changed` at once, and another after each entry. A screen reads `/board` at each |
| `GET /tallies.csv` | | Gives the day's sheet, which is the board as CSV with a column for each counted run |
| `GET /rates` | | Gives `{"signed_off": false, "sign_offs": 0, "rates": [{"run": 1, "class": "ewes", "cents_per_100": 23550}]}`, in order of run |

Stands go from 1 to 100, runs from 1 to 50, counts and marks from 0 to 100,000, and rates from 0 to 1,000,000 cents. A refusal looks like `{"error":"already_counted","message":"…"}`, and src/refusals.stet lists the shed's own.

### Recounts
A recount should name the disputed count in `replaces`, which may equal `count`. If that isn't the run's latest count, it gets 409 `count_changed`, though `empty_stand` and `not_counted` come first. A value that isn't a count or null gets 400, as does `replaces` on a first count. The check has two limits:
- A recount that leaves `replaces` out, or gives null, replaces whatever count is there.
- Only the numbers are compared. A run that has gone from 50 to 52 and back matches 50, and so does the wrong stand, run or date if its count is 50 too.

### Carry-overs
A carry-over brings only names, with no counts, marks or rates. It leaves out anyone whose stand is taken or who is already on another, so enter any changes to the gang first. It answers 204 even if nobody was added, so read the board to see who came.

The `from` day may be earlier or later, and open or signed off, and the days aren't linked afterwards. The refusals, in order, are 400 if `from` is missing, bad or DATE itself, 409 `signed_off` if DATE is signed off, and 404 `no_shearers` if the `from` day has none.

### Sign-offs
A sign-off gets 404 `no_shearers` if the day has none and was never signed off, and 409 `rate_missing` if a run has sheep but no rate, naming the lowest such run. While a day is signed off, every well-formed entry but reopening gets 409 `signed_off`.

### The pay sheet
`GET /pay.csv?from=DATE&to=DATE` covers both dates and those between.
- A shearer is the same person on every day where his name compares the same. Shearers are ordered by their first date with sheep, then by their stand that day, and are spelled as on that day.
- He has a row for each date, class and rate at which he shore sheep. His rows are ordered by date, then by the lowest run with any of that row's sheep, which also gives the class's spelling.

A missing or bad date, `to` before `from`, or more than 31 dates gets 400. A day is skipped only if it has no shearers and was never signed off, and if all are skipped the answer is 404 `no_shearers`. If any other day is open, the answer is 409 `not_signed_off`, which names the earliest. So a reopened day stops the sheet even if everyone has been taken off it. Once it's signed off again it has no rows, like any day with no sheep.

### Retries
A client that retries should give each entry a new `Idempotency-Key` header, and send the same one on every try. Once the entry is saved, a retry gets 204 and changes nothing, however late it comes, whatever the server's clock has done, and even if the count that it named is gone.

If no earlier try was saved, the retry counts as a new entry. It can then replace a newer name, rate, total of marks or, without `replaces`, count. It can also sign off or reopen the day, or carry over a shearer who has since been taken off. So get an answer to one such entry before sending the next for that stand, run or day.

### Names
A name can be on only one stand in a day, and is shown as typed. A class is checked and compared as a name is. NOTES.md says which differences are ignored. Five apostrophes count as one: ' (U+0027), ‘ (U+2018), ’ (U+2019), ʻ (U+02BB) and ʼ (U+02BC). So "O’Neil" gets 409 `name_taken` if "O'Neil" is on another stand, but "ONeil" doesn't. Other letters that look alike, such as a Latin and a Cyrillic T, stay different.

A name with an unprintable character, such as a tab or a pasted direction mark, gets 400. If that's its only fault, the message says that it has a hidden character and should be typed afresh.

### Names in a spreadsheet
On both sheets, a name or a class gets a ' before it if a spreadsheet would run it as a formula, or change it as it would 007. No more than one is added there. A name that was typed with its own ' and has a digit, as "'Jan 2" does, still gets one, which keeps it apart from "Jan 2".

It also gets the ' if, apart from spaces at its ends, it's just an English month and a number in the digits 0 to 9, in either order, as "Jan 2", "MAR12" and "2-sept" are. The month is in full, its first three letters or "Sept", in any case. Between them there's nothing, or only spaces, -, / or full stops. That's the rule's limit: a spreadsheet may still take other text for a date or a time, such as "Jan 2, 2027", "2 Jan 27", "2 Mai" or "2 pm".

## What's proved, and what's only tested
The proofs assume that the store keeps what it's given, and say nothing of a request that's cut short.

**These are proved of the entries** (src/tally.stet, src/entries.stet). The day is taken to be open, unless a rule says otherwise.
- A count is accepted just when its stand has a shearer and its run has no count yet.
- A recount is accepted just when the run has a count, and `replaces` is that count or is left out. It replaces the count and adds nothing. With `replaces`, it never overwrites any other number, judged at the moment that it's saved.
- A shearer is added just when his stand is empty and his name is on no other. He starts with no counts or marks, and is taken off just when his tally is 0.
- A name is corrected just when its stand has a shearer and the name is on no other.
- Marks are set just when the stand has a shearer, and a rate is set to what was given.
- A carry-over from another day is refused if DATE is signed off, or else if the `from` day has no shearers. Otherwise it puts each of that day's shearers on the same stand, spelled the same. It leaves him out only if that stand is taken, or his name is blank, already on DATE or just carried to a lower stand. It adds nobody else, changes nothing that was already entered on either day, and brings no counts, marks or rates.
- A day is signed off just when it has a shearer or was signed off before, has no name on two stands, and has a rate for each run with sheep. The refusals come in that order, and the lowest run with no rate is named.
- A day is reopened just when it's signed off.
- An entry changes only what it names, and one that's refused changes nothing. It's saved under the date that its route hands on.

**These are proved of the board, the rates and the day's sheet** (src/board.stet, src/rates.stet, src/day_sheet.stet).
- The board has each shearer exactly once and nobody else, with his saved name and marks, and is ranked from 1 in the order given above. Beside him are just his saved counts, in order of run, and his tally is their sum.
- The rates that are shown are just the saved ones, in order of run, with the day's sign-off state and number.
- The day's sheet has a row for each place on that date's board, in order, and a column for each run in which anyone was counted. Each cell has the board's value, and a run's cell is blank only if he has no count for it.

**These are proved of the pay** (src/pay.stet, src/pay_sheet.stet).
- Pay for a range is worked out just when some day in it has shearers or was ever signed off, and all such days are signed off now.
- Every sheep counted on those days is paid exactly once, to its shearer's name, at its run's class and rate, and under its date and sign-off number. No other sheep is paid.
- A shearer gets one amount for each date, class and rate, rounded as above, and his total is their sum. Splitting a range in two changes nobody's total.

**These are proved of whatever is saved,** even by a route that's added later, and are also checked at every save (src/state.stet).
- A change is to one date only, and never deletes it. It raises that date's revision number, which the screens watch.
- A run that was counted stays counted, unless its count is 0 and its shearer is taken off. No change replaces more than one count.
- No change gives a shearer a blank name, or puts a name on two stands in a day.
- A change to a signed-off day leaves its names, counts, marks and rates as they were, even if it reopens it.
- The sign-off number goes up by one at each sign-off, and moves at no other time.
- A day is saved as signed off only if it has a rate for every run with sheep.

On an open day, those rules wouldn't stop a new route from overwriting a count without checking `replaces`, changing marks or rates, or giving one shearer's counts to another by changing names.

**Two rules are checked at run time.** A count that's read from a request or from disk is never negative, and only a manager's change is saved.

**The rest is only tested.**
- Each route reads its request rightly, saves what the entry changed, sends what was worked out, and refuses with the right code and words. Each gives `signed_off` ahead of its other refusals.
- The right names are allowed, the right spellings count as one name, and the right ones get a ' on the sheets.
- A carry-over changes nobody's pay, and a day can't be carried over to itself.
- The pay sheet lays out the amounts in dollars and cents, with the order and spellings given above. It keeps to 31 dates, and names the earliest open day.
- Callers need the right token, and the screens are told of each entry.
- Confirmed entries survive races, crashes, power cuts and a full disk.
- Retrying a saved entry changes nothing, with the clock set to years from 1900 to 2250.

The tests that run the whole server are in src/scenes, with a file for each subject, and their shared helpers are in src/scenes/helpers. The widest, in model_comparison.tests, makes random entries of all ten kinds, with shutdowns, crashes and power cuts between them. After each, it compares the reply, the screens' events, the board, the rates and both sheets with a plain model.

The largest pay sheet has 155,000 rows. Checking it takes a few minutes, so the gate leaves this out:

    stet build && stet build slow/largest_job.stet -o tmp/largest_job
    (cd "$(mktemp -d)" && PROGRAM="$OLDPWD/tmp/main" PORT=8124 URL=http://127.0.0.1:8124 "$OLDPWD/tmp/largest_job")

## Older releases
This release opens the data that older ones saved, but a release from before sign-offs can't read this one's.

An older release may have saved a blank name, or twin names that now count as one. They stay until they're corrected, and their day still takes counts. Twin names stop a sign-off with 409 `name_taken`, ahead of `rate_missing`. One blank name doesn't, and all the blank names in a range are paid as one shearer. A carry-over leaves a blank name behind, and of twin names it brings just the one whose free stand is lowest.

This release never forgets an idempotency key, including any that an older release left in the data. But it can't bring back one that was already dropped, and a retry under such a key counts as a new entry. A release up to 235f0eb drops a key if it's running when its clock is past the key's time, which depends on who saved the key:

| Saved by | When it's dropped |
|-|-|
| A release before 351d50c, such as cddc399 | 24 hours after it was saved, by the server's clock |
| 351d50c to 235f0eb | About 31 years after it was saved, by the server's clock, so as soon as a clock that started in 1970 is set |
| Any later release, including this one | After 2001-09-09, so going back to 235f0eb or before loses these keys |

It's only tested that a day with twin names opens, takes counts and can be corrected, that a blank name doesn't stop a sign-off, and that the keys which cddc399 and 235f0eb saved are kept.
