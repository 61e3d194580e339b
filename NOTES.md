# Notes

## Rules that must always hold
1. A shearer's tally is the sum of the latest counts of his runs.
2. No count is negative.
3. A count that the manager was told is saved is never lost. Only a recount replaces it, and only counts
   of 0 go when a shearer is taken off. A recount replaces the one count that was disputed, and never adds
   to it, and no change replaces two counts. A recount that names the count it replaces never replaces any
   other number, however entries race or are retried.
4. Every shearer is on the board exactly once: higher tally first, then fewer penalty marks, then lower
   stand number.
5. The screens and the contractor's download show the same tallies as the board.
6. Only a manager changes anything.
7. An entry changes only what it names, and leaves every other date, stand and run as it was. A carry-over
   only adds names: it changes nothing that was already entered on either day, and brings no sheep, marks or
   rates, so it never changes what anyone has earned.
8. A name is on only one stand in a day, ignoring case, how an accent was typed, which apostrophe was
   typed, invisible characters, spaces at its ends, and the number and kind of spaces between its words.
9. An entry that was saved under an idempotency key is never made again by a retry, whatever the clock does.
   The one exception is a key that an older release dropped (see README.md).
10. A signed-off day never changes until it's reopened, however entries race, so a date and sign-off number
    always stand for the same names, counts and rates. README.md warns of restoring an older copy of the data.
11. Every sheep counted in the range is on the pay sheet exactly once, under its shearer and at its run's
    rate, and splitting a range in two never changes anyone's total pay.
12. No pay sheet is given for a range while a reopened day in it is still open, even one with no shearers.

## Other rules
- The server doesn't start without both lists of tokens, or if a token is in both.
- The caller names the date, so the server's clock and time zone don't matter. A past day can be corrected
  however old it is, once it's reopened if it was signed off.
- Each date has its own shearers, and a shearer keeps one stand for the whole day. Someone who takes over a
  stand needs a spare stand number, which keeps the two tallies apart. Correcting the name instead would give
  him that stand's counts.
- A day with no shearers has an empty board, which a screen can wait on, but its own sheet is a 404, even if
  the day is signed off.
- A name is 1 to 100 printable characters, and they can't all be spaces or invisible. Two shearers of one
  name need telling apart, as in "Tama R", even on different days, or the pay sheet takes them for one.
- Runs may be entered in any order, or skipped. A count that was entered for the wrong run is recounted to 0.
- A recount can itself be recounted. A dispute isn't recorded, and the disputed count stands until its
  recount is entered.
- A count, a name or a rate that was replaced isn't kept, so the pay sheet for an earlier sign-off can't be
  downloaded again.
- A rate can be replaced, but not removed. One for a run with no sheep is on no pay sheet.
- Each sign-off gets the next number, even if nothing was corrected while the day was open.
- Idempotency keys belong to a manager's name. Using one again for a different entry, even on another date,
  gets 409 `key_reused`, but an entry that was refused uses up no key.
- Penalty marks only break ties, and take no sheep off a tally and nothing off pay.
- A screen may get one event for several entries that were made close together.
- One name in the token lists may have 100 streams open, and the next gets 429.
- On both sheets, a formula that follows a comma in a name or a class gets a ' before it too.
