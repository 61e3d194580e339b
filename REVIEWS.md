# Reviews

## 2027-01-07, at 1c60a01
A second look at the same code, in places that the review below didn't try. One new bug, which needs a clock that's decades out. The bug and the questions below still stand.

### Bug: setting a clock that started in 1970 makes keys expire, so a retry undoes a newer entry
A shed's computer with no clock battery may start in 1970, and get the date only when it finds a network. I saw this in a scene, with today's build alone and fresh data.

Input, on the day 2027-03-01 with one manager:
1. Set the server's clock to 1970-01-01. Put Tama on stand 1, count out run 1 at 50, and recount it with `{"count": 51}` under `Idempotency-Key: k`.
2. Recount the run to 52. A retry of step 1's recount now gets 204 and leaves 52, as it should.
3. Set the clock to 2027-03-01, and a second later send that retry again.

**Right answer:** 204, and the count is still 52. NOTES.md says that keys never expire, that a saved entry is never made again (rule 10), and that the server's clock doesn't matter.

**What it did:** 204, and the count went back to 51.
- In the same way, a retry of a saved reopening reopened a day that had since been signed off again.
- With `"replaces": 50` the count was safe, but the retry got 409 `count_changed`, where README.md promises 204.
- Keys survived a jump forward of 31 years, but not one of 32. A clock that was 40 years fast for two hours lost them too, even once it was put right.

### For the owner to decide
I saw each of these. None breaks a stated rule, unless rule 12 is meant to outlast a restore.
1. **Should a sign-off warn of a count that was never entered?** Tama has runs 1 and 2, and Hine just run 1. The sign-off gets 204, and the pay sheet, which has no column for runs, shows no gap. A day that was carried over and has no counts at all is signed off too.
2. **Should an entry that was refused be able to come back?** A rate of 2355 under a key gets 409 `signed_off`. Reopen the day and set 24000. A retry under that key then gets 204, and the rate is 2355. README.md warns of this, but a rate has nothing like `replaces` to stop it.
3. **Should a sign-off number be safe after a restore?** Copy the stopped server's folder at sign-off 1. Correct the day, and sign-off 2 pays a shearer 428.61. Put the copy back and make another correction, and sign-off 2 pays him 452.16. The contractor sees the same date and number on both.
4. **Should a name with an unseen direction mark be accepted?** "Tama" followed by U+200E, as pasted text can be, gets 400 "must be 1 to 100 printable characters", with nothing visible to correct. Other invisible characters are accepted and ignored.

### What else I tried, and found right
All on the built server, except the first line, which was in scenes.
- Smaller clock changes either way, a clock set back 55 years, a disk whose syncs fail or take 45 s, and a screen left open overnight.
- Upgrades from four earlier releases, each killed at 25 moments around its start. The last release also starts on the upgraded data, and the other three refuse it and leave it intact.
- 246 flipped bits in the journal, and each of the folder's files missing or empty. It either refused to start, or had all the data.
- Bodies that are cut short, chunked or pipelined, and headers, JSON fields and query fields that are sent twice.
- A manager who is made a reader and retries an entry, and one name in both lists of tokens. No token was in the log or the data.
- 20 screens that follow 993 recounts beside 20 that never read. Each had the last count within 0.2 s of each burst. 2,000 screens that connect and drop, with none refused.
- Pay across a leap day and a new year, and in the years 0000 and 9999.
- 16,772 pairs of spellings that differ by case or by how an accent was typed, and 3,000 random accented names. Only the Turkish ı, which is listed below, came out as another name. 35 names that look like numbers, formulas or headings, on both sheets.
- The largest job with 155,000 keys, names that are slow to compare, and `STET_MEMORY` from 128M to 2G. It restarts in a second. Its pay sheet needs about 512M, and with less, or too many at once, gets a 503 or a 500 while the server stays up. Downloads that stall hold up no entry or board.
- README.md's examples, as they're written, apart from the live stream.

## 2027-01-07, at 3b40978
One bug, which needs data from an early release. I found none on data that today's program saved.

### Bug: a key that an early release saved still expires, so a late retry undoes a newer recount
Input, on 2027-03-01 with one manager and one data folder:
1. Run the build of cddc399. Put Tama on stand 1, count out run 1 at 50, and recount it with `{"count": 51}` under `Idempotency-Key: k`.
2. Stop it, and start today's build straight away. Recount the run to 52. A retry of step 1's recount now gets 204 and leaves 52, as it should.
3. Let time pass, and send that retry again. I opened the folder in a scene, whose clock was 53 days later.

**Right answer:** 204, and the count is still 52. NOTES.md says that keys never expire and that a saved entry is never made again (rule 10), and README.md says "however late it comes". Neither excepts older data.

**What it did:** 204, and the count went back to 51. With today's build in step 1 as well, it stayed at 52.

### For the owner to decide
I saw each of these. None breaks a stated rule.
1. **Should a day that was paid be able to drop off the pay sheet?** Sign off 1 and 2 March. Reopen the 1st, recount everyone to 0 and take them off. The sheet for both dates is then 200 without the 1st, and Tama's total falls from 211.95 to 94.20. No row has a new sign-off number to warn the contractor, and the empty day can't be signed off again.
2. **Should a carry-over say who was left out?** With Wi on stand 1, carrying over a day that has Tama there gets 204 and no Tama. So does the case in NOTES.md, where his name is on another stand, and so does a day with only blank names, which brings nobody.
3. **Should `replaces` be required?** Without it, a stale recount overwrites a newer one. So does a retry under the same key by a second manager, since keys belong to a name. With it, a count that has gone from 50 to another number and back still matches.
4. **Should correcting a name be harder once the stand has sheep?** Reopening a day, changing "Tama" to "Wi" and signing off gives Wi all of Tama's pay for it. The old name and the earlier sheet aren't kept.
5. **Is a name enough to pay by?** Two people with one name on different days get one total, as do old blank names. One person gets two totals as "Tama" and "Tama R", or as "Mary-Jane" with different hyphens, "O'Neil" and "O´Neil", or "Işık" and "IŞIK".
6. **Should two old blank names on one day stop its sign-off?** One doesn't, as was asked. Two, even different ones such as U+200B and U+2800, get 409 `name_taken` until one is corrected.
7. **Should a name or a class such as "MAR12" or "Jan 2" get a ' on the sheets?** "007" and "3-4" do. These don't, though a spreadsheet may read them as dates.
8. **Is the store's handling of a damaged folder enough?**
   - After a kill, I cut the last quarter off the journal, as a bad copy might. For some cuts the server started with 30 of 40 confirmed counts, and logged only that it had removed an incomplete line. For others, and after a clean stop, it refused to start.
   - Without the file state.repeats, which the store's backups leave out, a retry of a saved entry changes nothing but gets 409 `already_done`, not 204.

### What else I tried, and found right
All on the built server, except the full disk and the power cut, which were in a scene.
- 20,000 random entries of all ten kinds on four dates, with restarts and retries. After each, I compared the reply, the board, the rates and both sheets with a separate model.
- Odd dates, numbers, JSON and keys. Names with accents, invisible characters, quotes and formulas.
- Every entry as a stranger and as a reader, and retries after a manager's token was changed.
- 32 callers racing for one recount, one key and one name. Kills and stops while 32 were counting, a full disk and a power cut.
- 101 screens under one name, and screens that reconnect.
- A second server on the same folder, a linked folder, and one that was replaced while in use.
- An early release's twin and blank names, and going back to that release.
- The largest job, with 155,000 rows. Its pay sheet took 2.4 s, and six at once took up to 5.2 s and about 1 GB, without holding up an entry.
