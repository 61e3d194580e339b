# Notes

## Open questions
- **Should a name that was typed with its own ' get another on the sheets?** "Nothing gets a second '" is taken
  to mean that the sheets never add two. A name typed as `'Jan 2` or `'007` still gets one added, as `''Jan 2`,
  since otherwise it would look like the shearer `Jan 2`.

## Rules that must always hold
1. A shearer's tally is the sum of the latest counts of his runs.
2. A recount replaces the one count that was disputed, and never adds to it. No change replaces two counts.
3. No count is negative.
4. Every shearer is on the board exactly once: higher tally first, then fewer penalty marks, then lower
   stand number.
5. A count that the manager was told is saved is never lost. Only a recount replaces it, and only counts
   of 0 go when a shearer is taken off.
6. The screens and the contractor's download show the same tallies as the board.
7. Only a manager changes anything.
8. An entry changes only what it names, and leaves every other date, stand and run as it was.
9. A name is on only one stand in a day, ignoring case, how an accent was typed, which apostrophe was
   typed, invisible characters, spaces at its ends, and the number and kind of spaces between its words.
10. An entry that was saved under an idempotency key is never made again by a retry, whatever the clock does.
    The one exception is a key that an earlier release dropped (see the other rules).
11. A recount that names the count it replaces never replaces any other number, however entries race or
    are retried.
12. A signed-off day never changes until it's reopened, however entries race, so a date and sign-off number
    always stand for the same names, counts and rates.
13. Every sheep counted in the range is on the pay sheet exactly once, under its shearer and at its run's
    rate.
14. Splitting a range in two never changes anyone's total pay.
15. A carry-over changes nothing that was already entered, on either day.
16. A carry-over brings no sheep, marks or rates with it, so it never changes what anyone has earned.
17. No pay sheet is given for a range while a reopened day in it is still open, even one with no shearers.

## Other rules
- Every caller needs a token, even to read. Only `/healthz` doesn't.
- The screens have a client of their own, and the service has no page.
- A shearer keeps one stand for the whole day. Someone who takes over a stand needs a spare stand number,
  which keeps the two tallies apart.
- Each date has its own board and its own shearers. The caller names the date, so the server's clock and
  time zone don't matter. A past day can still be corrected, once it's reopened if it was signed off. No day
  is ever deleted.
- A day with no shearers has an empty board, which a screen can wait on, but its own sheet is a 404, even if
  the day is signed off.
- A name is 1 to 100 printable characters, and they can't all be spaces or invisible. Two shearers of one
  name need telling apart, as in "Tama R", even on different days, or the pay sheet takes them for one.
- A name is shown as it was typed. A blank or twin name that an older release saved stays until it's corrected.
- A blank name that an older release saved doesn't stop a sign-off, and all the blank names in a range are paid
  as one shearer.
- A carry-over leaves out whoever it can't bring, adds the others, and answers 204 without saying who was left
  out. A shearer whose name is already on another stand that day stays where he is.
- A carry-over leaves a blank name behind. Of twin names, it brings just the one whose free stand is lowest.
- A shearer whose stand is taken isn't carried over to another.
- Correcting a name gives that stand's counts to the new name, so it isn't the way to change shearers.
- Runs may be entered in any order, or skipped. A count that was entered for the wrong run is recounted to 0.
- A recount can itself be recounted. A dispute isn't recorded, and the disputed count stands until its
  recount is entered.
- A count, a name or a rate that was replaced isn't kept, so the pay sheet for an earlier sign-off can't be
  downloaded again.
- A rate can be replaced, but not removed. One for a run with no sheep is on no pay sheet.
- Each sign-off gets the next number, even if nothing was corrected while the day was open.
- Idempotency keys belong to a manager's name and never expire. Using one again for a different entry,
  even on another date, gets 409 `key_reused`.
- An earlier release's keys are kept for good too, if they're still in the data at the upgrade. Only an earlier
  release drops a key, going by its own clock: after 24 hours if it was saved before 351d50c, after about 31
  years if by 351d50c to 235f0eb, and after 2001-09-09 if by this release. So going back loses this one's keys.
- An entry that was refused uses up no key, so its retry is judged afresh, against the day at that time.
- Penalty marks only break ties, and take no sheep off a tally and nothing off pay.
- A screen may get one event for several entries that were made close together.
- One name in the token lists may have 100 streams open, and the next gets 429.
- The day's sheet has a column for each run in which anyone was counted, and a blank where a shearer wasn't.
- On both sheets, a formula that follows a comma in a name or a class gets a ' before it too.
- The server doesn't start without both lists of tokens, or if a token is in both.
