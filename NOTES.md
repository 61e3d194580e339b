# Notes

## Open questions
- **Should a day be closed once it's paid?** It isn't, so an entry that's sent to the wrong date can change
  a day whose sheet has already been downloaded.

## Rules that must always hold
1. A shearer's tally is the sum of the latest counts of his runs.
2. A recount replaces the one count that was disputed, and never adds to it. No change replaces two counts.
3. No count is negative.
4. Every shearer is on the board exactly once: higher tally first, then fewer penalty marks, then lower
   stand number.
5. A count that the manager was told is saved is never lost. Only a recount replaces it, and only counts
   of 0 go when a shearer is taken off.
6. The screens and the contractor's download show the same tallies as the board.
7. Only a manager changes anything.
8. An entry changes only what it names, and leaves every other date, stand and run as it was.
9. A name is on only one stand in a day, ignoring case, how an accent was typed, which apostrophe was
   typed, invisible characters, spaces at its ends, and the number and kind of spaces between its words.
10. An entry that was saved under an idempotency key is never made again by a retry.
11. A recount that names the count it replaces never replaces any other number, however entries race or
    are retried.

## Other rules
- Every caller needs a token, even to read. Only `/healthz` doesn't.
- The screens have a client of their own, and the service has no page.
- A shearer keeps one stand for the whole day. Someone who takes over a stand needs a spare stand number,
  which keeps the two tallies apart.
- Each date has its own board and its own shearers. The caller names the date, so the server's clock and
  time zone don't matter, and a past day can still be corrected. No day is ever deleted.
- A day with no shearers has an empty board, which a screen can wait on, but its download is a 404.
- A name is 1 to 100 printable characters, and they can't all be spaces or invisible. Two shearers of one
  name need telling apart, as in "Tama R".
- A name is shown as it was typed. A blank or twin name that an older release saved stays until it's corrected.
- Correcting a name gives that stand's counts to the new name, so it isn't the way to change shearers.
- Runs may be entered in any order, or skipped. A count that was entered for the wrong run is recounted to 0.
- A recount can itself be recounted. A dispute isn't recorded, and the disputed count stands until its
  recount is entered.
- A count or a name that was replaced isn't kept.
- Idempotency keys belong to a manager's name and never expire. Using one again for a different entry,
  even on another date, gets 409 `key_reused`.
- A recount that was refused uses up no key, so its retry is judged afresh, against the count at that time.
- Penalty marks only break ties, and take no sheep off a tally.
- A screen may get one event for several entries that were made close together.
- One name in the token lists may have 100 streams open, and the next gets 429.
- The CSV has a column for each run in which anyone was counted, and a blank where a shearer wasn't. A name
  that a spreadsheet would run as a formula, or change as it would 007, gets a ' before it, and so does a
  formula that follows a comma in a name.
- The server doesn't start without both lists of tokens, or if a token is in both.
