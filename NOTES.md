# Notes

## Open questions
- **Who may see the board?** SPEC.md doesn't say. Tallies decide pay, so every caller needs a token: a
  manager's to enter anything, and a reader's (a screen or the contractor) to look.
- **Can a shearer change stands, or share one, during a day?** SPEC.md counts by stand and breaks ties by
  stand, so for now each has one stand for the whole day. Someone who takes over a stand needs a spare
  stand number, which keeps the two tallies apart.
- **Is "a count disputed after a recount" a second dispute?** It's taken to be: a recount can itself be
  recounted. A dispute isn't recorded by itself, and the disputed count stands until its recount is entered.

## Rules that must always hold
1. A shearer's tally is the sum of the latest counts of his runs.
2. A recount replaces the one count that was disputed, and never adds to it.
3. No count is negative.
4. Every shearer is on the board exactly once: higher tally first, then fewer penalty marks, then lower
   stand number.
5. A count that the manager was told is saved is never lost.
6. The screens and the contractor's download show the same tallies as the board.
7. Only a manager changes anything.
