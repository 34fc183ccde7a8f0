# Reviews

## 2027-01-08, at de3d9bc

**No bug found.**

### What was tried, on the built server

- **Rules, against separate models.** Holds in 150 random batches, with controls lost or just at their
  limits. 6,000 corrections beside unsampled, sent, retest and accepted intervals. 81,000 drawings of
  holes of up to 22 beds, with many ties, under changing limits. All agreed.
- **Odd input.** Depths and grades with fractions, exponents, quotes and commas. Repeated and unknown
  fields, odd text for rocks and accounts, and paging with made-up or another laboratory's cursors.
- **Callers.** A stranger, another laboratory, a disabled account, and keys that were repeated or
  reused. 100 races among a correction, its repeat, two batches and a removal.
- **Restarts.** Ten kills during corrections, a second server on the same data, data behind a link,
  and each journal file cut short, damaged or removed. It either had the last write or refused to
  start. Going back to the two versions before this one works as README.md says.
- **The largest input.** 100 full holes, with 101 batches across all of them open at once, and then
  accepted. No request took 0.4 s. That burst grew the data to 5 GB, which the store rewrote to 54 MB
  a minute after a restart.

### For the owner to decide

The program does each of these as its notes or the ticket say, but each could hurt a user.

1. **After a correction, a report's retest can point at another bed.** Log 0–100 marl, 100–110
   phosphate and 110–300 clay. Send the clay in B1, upload null for it, and accept. Correct 100 to
   110–120. B1's report still lists a retest from 110, so send that depth in B2. It gets 201, and
   takes the phosphate, though the reply does show 110–120. If the bag holds the clay and reads 2, the
   phosphate is accepted at 2.00 for good. Should a report say where a retest is now, or a batch have
   to give both depths?
2. **A correction can silently undo a colleague's.** With 100–250 and 250–300 logged, one geologist
   corrects 250 to 260–300. Another, who read the log earlier, only wants to rename the upper rock, and
   has to send its depths too: 100–250. Both get 204, and the contact is back at 250. Nothing records
   either change, or the old values. Should a stale correction be refused, or a history be kept?
3. **A retest can drop out of the log without being done.** Removing an interval that's marked `retest`
   gets 204. Only its old report then lists it, and that lists finished retests too, so nothing shows
   that it's still owed. Should that take a senior geologist?
4. **A slip in an accepted interval can never be mended.** Moving its contact from either side,
   removing it, sending it again and canceling its batch all get 409. So a wrong depth or a mistyped
   grade stays in the layers. NOTES.md's open question asks about the depths.
5. **Grades from the old rule count with no warning.** In test/old-data, batch ACCEPTED's only
   reference, of grade 30, read 90. Its report has a layer at 60.00 and no retests, and by item 4 those
   samples can't be sent again. Should such layers be marked?
6. **An admin can report and accept alone.** One replaced the laboratory's password, uploaded results
   and accepted them. The history says that the laboratory reported.
