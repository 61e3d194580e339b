# Reviews

## 2027-01-07, at 3b40978
One bug, which needs data from an early release. I found none on data that today's program saved.

### Bug: a key that an early release saved still expires, so a late retry undoes a newer recount
Input, on 2027-03-01 with one manager and one data folder:
1. Run the build of cddc399. Put Tama on stand 1, count out run 1 at 50, and recount it with `{"count": 51}` under `Idempotency-Key: k`.
2. Stop it, and start today's build straight away. Recount the run to 52. A retry of step 1's recount now gets 204 and leaves 52, as it should.
3. Let time pass, and send that retry again. I opened the folder in a scene, whose clock was 53 days later.

**Right answer:** 204, and the count is still 52. NOTES.md says that keys never expire and that a saved entry is never made again (rule 10), and README.md says "however late it comes". Neither excepts older data.

**What it did:** 204, and the count went back to 51. With today's build in step 1 as well, it stayed at 52.

### For the owner to decide
I saw each of these. None breaks a stated rule.
1. **Should a day that was paid be able to drop off the pay sheet?** Sign off 1 and 2 March. Reopen the 1st, recount everyone to 0 and take them off. The sheet for both dates is then 200 without the 1st, and Tama's total falls from 211.95 to 94.20. No row has a new sign-off number to warn the contractor, and the empty day can't be signed off again.
2. **Should a carry-over say who was left out?** With Wi on stand 1, carrying over a day that has Tama there gets 204 and no Tama. So does the case in NOTES.md, where his name is on another stand, and so does a day with only blank names, which brings nobody.
3. **Should `replaces` be required?** Without it, a stale recount overwrites a newer one. So does a retry under the same key by a second manager, since keys belong to a name. With it, a count that has gone from 50 to another number and back still matches.
4. **Should correcting a name be harder once the stand has sheep?** Reopening a day, changing "Tama" to "Wi" and signing off gives Wi all of Tama's pay for it. The old name and the earlier sheet aren't kept.
5. **Is a name enough to pay by?** Two people with one name on different days get one total, as do old blank names. One person gets two totals as "Tama" and "Tama R", or as "Mary-Jane" with different hyphens, "O'Neil" and "O´Neil", or "Işık" and "IŞIK".
6. **Should two old blank names on one day stop its sign-off?** One doesn't, as was asked. Two, even different ones such as U+200B and U+2800, get 409 `name_taken` until one is corrected.
7. **Should a name or a class such as "MAR12" or "Jan 2" get a ' on the sheets?** "007" and "3-4" do. These don't, though a spreadsheet may read them as dates.
8. **Is the store's handling of a damaged folder enough?**
   - After a kill, I cut the last quarter off the journal, as a bad copy might. For some cuts the server started with 30 of 40 confirmed counts, and logged only that it had removed an incomplete line. For others, and after a clean stop, it refused to start.
   - Without the file state.repeats, which the store's backups leave out, a retry of a saved entry changes nothing but gets 409 `already_done`, not 204.

### What else I tried, and found right
All on the built server, except the full disk and the power cut, which were in a scene.
- 20,000 random entries of all ten kinds on four dates, with restarts and retries. After each, I compared the reply, the board, the rates and both sheets with a separate model.
- Odd dates, numbers, JSON and keys. Names with accents, invisible characters, quotes and formulas.
- Every entry as a stranger and as a reader, and retries after a manager's token was changed.
- 32 callers racing for one recount, one key and one name. Kills and stops while 32 were counting, a full disk and a power cut.
- 101 screens under one name, and screens that reconnect.
- A second server on the same folder, a linked folder, and one that was replaced while in use.
- An early release's twin and blank names, and going back to that release.
- The largest job, with 155,000 rows. Its pay sheet took 2.4 s, and six at once took up to 5.2 s and about 1 GB, without holding up an entry.
