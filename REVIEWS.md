# Reviews

## 2027-01-08, at de3d9bc

**No bug found.**

### What was tried, on the built server

- **Rules, against separate models.** Holds in 150 random batches, with controls lost or just at their
  limits. 6,000 corrections beside unsampled, sent, retest and accepted intervals. 81,000 drawings of
  holes of up to 22 beds, with many ties, under changing limits. All agreed.
- **Odd input.** Depths and grades with fractions, exponents, quotes and commas. Repeated and unknown
  fields, odd text for rocks and accounts, and paging with made-up or another laboratory's cursors.
- **Callers.** A stranger, another laboratory, a disabled account, and keys that were repeated or
  reused. 100 races among a correction, its repeat, two batches and a removal.
- **Restarts.** Ten kills during corrections, a second server on the same data, data behind a link,
  and each journal file cut short, damaged or removed. It either had the last write or refused to
  start. Going back to the two versions before this one works as README.md says.
- **The largest input.** 100 full holes, with 101 batches across all of them open at once, and then
  accepted. No request took 0.4 s. That burst grew the data to 5 GB, which the store rewrote to 54 MB
  a minute after a restart.

### For the owner to decide

The program does each of these as its notes or the ticket say, but each could hurt a user.

1. **After a correction, a report's retest can point at another bed.** Log 0–100 marl, 100–110
   phosphate and 110–300 clay. Send the clay in B1, upload null for it, and accept. Correct 100 to
   110–120. B1's report still lists a retest from 110, so send that depth in B2. It gets 201, and
   takes the phosphate, though the reply does show 110–120. If the bag holds the clay and reads 2, the
   phosphate is accepted at 2.00 for good. Should a report say where a retest is now, or a batch have
   to give both depths?
2. **A correction can silently undo a colleague's.** With 100–250 and 250–300 logged, one geologist
   corrects 250 to 260–300. Another, who read the log earlier, only wants to rename the upper rock, and
   has to send its depths too: 100–250. Both get 204, and the contact is back at 250. Nothing records
   either change, or the old values. Should a stale correction be refused, or a history be kept?
3. **A retest can drop out of the log without being done.** Removing an interval that's marked `retest`
   gets 204. Only its old report then lists it, and that lists finished retests too, so nothing shows
   that it's still owed. Should that take a senior geologist?
4. **A slip in an accepted interval can never be mended.** Moving its contact from either side,
   removing it, sending it again and canceling its batch all get 409. So a wrong depth or a mistyped
   grade stays in the layers. NOTES.md's open question asks about the depths.
5. **Grades from the old rule count with no warning.** In test/old-data, batch ACCEPTED's only
   reference, of grade 30, read 90. Its report has a layer at 60.00 and no retests, and by item 4 those
   samples can't be sent again. Should such layers be marked?
6. **An admin can report and accept alone.** One replaced the laboratory's password, uploaded results
   and accepted them. The history says that the laboratory reported.

## 2027-01-08, at 30d2f60

**One small bug, which loses no data.** No wrong grade, hold or layer was found. This review looked
where the one above didn't.

### The bug

**A repeated password change is answered as if it had failed.**

- **Input.** As a geologist whose password is "a long password", send `PUT /password` with
  `Idempotency-Key: p` and `{"old_password":"a long password","password":"a new long one"}`. It gets
  200. Send it again with the same key, as a client would if that reply were lost.
- **Right answer.** 409 `already_done`. README.md says that a write's repeat "gets the first reply, or
  409 `already_done` if that wasn't kept, as for a request with a password". Adding an account and an
  admin's replacing a password both answer that way.
- **What it did.** With the first token, which the change ended, it gets 401 `bad_key`. With the
  reply's token, or after logging in again, it gets 403 `bad_password`, "the password is wrong". So no
  repeat is told that the change was made, though it was.

### What was tried, on the built server

- **Crashes in every step of a batch.** 144 batches over 40 shared holes, up to five open at once, with
  210 kills around sending, uploading, accepting and canceling. 61 of them cut a request short. Each
  was repeated with its key. The logs and layers agreed with a model, and each acceptance with its
  preview. Eight more kills, while the store was rewriting its journal, lost no correction.
- **No room left.** Memory filled under `STET_MEMORY=256M`, and a journal that couldn't grow. Accepting
  got 507 and saved nothing, reads and logins went on, and the same key worked after a restart.
- **The most layers, on a busy server.** Up to 100,000 layers in a report, twice what test/largest.stet
  has. Batches of 1,000 samples were accepted beside eight other callers, and 24 reports and seven
  acceptances were sent at once. None was refused, and the last of those 31 took under 7 s.
- **A change during a request.** An upload that was cut short, or whose laboratory was disabled or
  given a new password halfway through the body, saved nothing. A laboratory that reported on 150
  batches as it paged through them missed none.
- **Accounts.** Each odd name that was taken could have its password replaced, and be disabled. Also
  odd passwords, README.md's way to replace a lost admin, and a disabled laboratory's batches.
- **Timing.** The time that an upload or its refusal takes showed no difference beyond the noise,
  whether the controls came first, came last or were a fifth of the batch.

### For the owner to decide

These go on from the six above. None breaks a written rule, but each could hurt a user.

7. **A mistyped material passes anything, and can't be retired.** A reference of 30 with a tolerance of
   50, for 0.50, gets 201. The bags SAND 0, a drill sample 60, that reference 75 and ORE 75 are then
   accepted with a layer at 60.00, since it ends ORE's hold. A "reference" of grade 0 does the same,
   though it's really a blank. Any geologist can go on using either. Should a senior be able to retire one?
8. **A report needn't show that a control failed.** With SAND 40, ORE 30 and a drill sample 45, the
   batch's only blank read 400 times its limit. It holds nothing, so the preview and the acceptance show
   a layer at 45.00, no retests and no warning. Should a report list its failed controls?
9. **Accepting ignores whatever is sent with it.** `POST /batches/B1/accept?dry_run=true` accepts for
   good, and a body of `{"exclude":["B1-0002"]}` accepts that sample too. Neither option exists, but
   routes that take a body refuse unknown fields. Should this one refuse them too?
10. **After a backup is restored, one code can be on two bags.** Send 0–100 as B1, restore an earlier
    backup, and send 100–200 as B1. The laboratory's results for the first bags get 204, and 100–200 is
    accepted with the other rock's grade. An account that was disabled since the backup works again
    too, with its old token. README.md advises a backup for going back. Should it warn of these?
11. **A key that's reused for another account says `already_done`, though nothing was done.** Replace
    two accounts' passwords with one key. The second gets 409 `already_done`, just as a true repeat
    does, and its old password still works. Adding two accounts is the same. Routes without a password
    say `key_reused`. Should README.md warn of that?
