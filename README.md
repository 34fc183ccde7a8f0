# Drill Hole Assay Intake

This HTTP service joins a laboratory's results to the logs of phosphate drill holes. It holds back
the results that can't be trusted, and shows which layers in each hole are worth mining.

A geologist logs a hole as intervals of rock, and sends some of them to a laboratory in a batch of
bags. Among those drill samples go two kinds of *control*, whose grades are already known:

- A *blank* has next to no phosphate. If it reads high, the samples near it may be contaminated.
- A *reference* has a known grade. If it reads wrong, the laboratory may be badly calibrated.

The laboratory sees only the codes on the bags, and uploads a grade for each. A control that reads
out of its range fails, and the drill samples near it are *held*, which means that their results
don't count. A senior geologist then accepts the batch, and gets a report of the layers, the samples
to retest and the controls that failed.

## Running it

Build the service, and start it with its first admin:

    stet build
    ADMIN_NAME=admin ADMIN_PASSWORD='a long password' tmp/main

It listens on 127.0.0.1:8080, and saves its data in data/. `HOST`, `PORT` and `DATA` change those.

## An example

Run this in another shell, against a service with no data yet. It takes one batch from the log to its
report. Depths are whole centimeters, and grades are percent P2O5 with up to two decimal places.

```sh
call() { curl -s -X "$2" "127.0.0.1:8080$3" -H "Authorization: Bearer $1" ${4:+--json "$4"}; echo; }
login() { curl -s 127.0.0.1:8080/login --json "$1" | sed 's/.*"token":"\([^"]*\)".*/\1/'; }

admin=$(login '{"name":"admin","password":"a long password"}')
call $admin POST /accounts '{"name":"lab","password":"another password","role":"laboratory"}'
call $admin PUT /limits '{"min_grade":20,"min_thickness_cm":100,"max_waste_cm":50,"min_parting_cm":30}'
call $admin POST /materials '{"name":"SAND","expected":{"type":"blank","max_grade":0.1}}'
call $admin POST /materials '{"name":"ORE","expected":{"type":"reference","grade":30,"tolerance":0.5}}'

call $admin POST /holes '{"name":"KH-1"}'
call $admin POST /holes/KH-1/intervals '{"intervals":[
  {"from_cm":1200,"to_cm":1290,"rock":"sandy phosphate"},
  {"from_cm":1290,"to_cm":1320,"rock":"phosphatic marl"},
  {"from_cm":1320,"to_cm":1400,"rock":"sandy phosphate"}]}'
call $admin POST /batches '{"name":"B1","laboratory":"lab","samples":[
  {"type":"core","hole":"KH-1","from_cm":1200,"to_cm":1290},
  {"type":"core","hole":"KH-1","from_cm":1290,"to_cm":1320},
  {"type":"control","material":"ORE"},
  {"type":"core","hole":"KH-1","from_cm":1320,"to_cm":1400},
  {"type":"control","material":"SAND"}]}'

lab=$(login '{"name":"lab","password":"another password"}')
call $lab POST /lab/batches/B1/results '{"results":[
  {"code":"B1-0001","grade":30},{"code":"B1-0002","grade":22},{"code":"B1-0003","grade":30.2},
  {"code":"B1-0004","grade":29},{"code":"B1-0005","grade":1.4}]}'

call $admin POST /batches/B1/accept
```

The blank failed, so the sample between it and the passing reference is held:

```json
{"batch":"B1","stage":"accepted",
 "limits":{"min_grade":20.00,"min_thickness_cm":100,"max_waste_cm":50,"min_parting_cm":30},
 "holes":[{"hole":"KH-1",
   "layers":[{"from_cm":1200,"to_cm":1320,"thickness_cm":120,"grade":28.00,
              "waste_cm":0,"open_above":true,"open_below":true}],
   "ore_cm":120,"strip_cm":1200,"strip_ratio":10.00}],
 "retest":[{"code":"B1-0004","hole":"KH-1","from_cm":1320,"to_cm":1400,"reason":"held",
            "failed_control":"B1-0005","now":{"from_cm":1320,"to_cm":1400}}],
 "failed_controls":[{"code":"B1-0005","material":"SAND","measured":1.40}]}
```

## How it works

**Holds.** A failed blank holds the samples out to the nearest passing control on each side. A failed
reference holds them out to the nearest passing reference, since a blank says nothing about
calibration. A report lists every control that failed, even one that holds nothing.

**Layers.** A layer meets the mine's `min_grade` and `min_thickness_cm`. The mine may also set
`max_waste_cm`, the most unbroken waste that it digs with a layer, and `min_parting_cm`, the least rock
that it can strip from between two. Each layer shows its waste, and whether it's open, which means
that the rock just above or below it has no grade. Each hole shows its ore, the rock to strip, and
their ratio.

**Corrections.** A slip in a log is corrected in place, and a neighbor that touched the interval
follows its end. Any rock can be renamed, but an interval that's sent or accepted keeps its depths,
since its result is for just the rock that was in the bag. A correction that would move one, even as
a neighbor, gets 409.

**Retests.** A retest is sent in an ordinary batch. A correction can move its interval in the meantime,
so the report keeps the depths that were sent, and has today's in `now`. Send those. If you give a
drill sample's `to_cm` as well as its `from_cm`, the batch gets 409 `wrong_depths` unless the interval
ends there.

**Materials.** Each blank or reference is made of a material that a senior geologist has added. A new
reference's tolerance has to be less than its grade. A material can't be edited, so retire a wrong
one, and add the right one under a new name. A new batch that names a retired material gets 409
`retired`.

NOTES.md has the finer rules.

## Routes

The roles are `laboratory`, `geologist`, `senior` and `admin`. A senior can do all that a geologist
can, and an admin all that a senior can. Only a laboratory can use `/lab`.

| Route | Who | What it does |
|-|-|-|
| `POST /login`, `GET /healthz` | anyone | Returns a bearer `token`; says that the service is up |
| `POST /logout`, `PUT /password` | any account | The second takes `old_password` and `password`, and ends the account's other sessions |
| `POST /accounts`, `DELETE /accounts/:name` | admin | Adds or disables an account |
| `PUT /accounts/:name/password` | admin | Replaces a forgotten `password` |
| `PUT /limits`, `POST /materials` | senior | Sets the mine's limits; adds a blank or a reference |
| `POST /materials/:name/retire` | senior | Keeps a material out of new batches, for good |
| `GET /accounts`, `/limits`, `/materials`, `/holes`, `/batches` | geologist | Shows those |
| `POST /holes`, `POST /holes/:name/intervals` | geologist | Adds a hole; adds to its log |
| `PUT /holes/:name/intervals/:from_cm` | geologist | Corrects an interval to a new `from_cm`, `to_cm` and `rock` |
| `DELETE /holes/:name/intervals/:from_cm` | geologist | Removes an interval that was logged by mistake |
| `GET /holes/:name` | geologist | The log. Each interval is `unsampled`, `sent`, `retest` or `accepted` |
| `GET /holes/:name/layers` | geologist | The layers and stripping, from accepted grades alone |
| `POST /batches` | geologist | Sends a batch, and returns the code for each bag |
| `GET /batches/:name` | geologist | Its history, and each sample's result and check |
| `GET /batches/:name/report` | geologist | The layers, retests and failed controls. Before acceptance, it's a preview |
| `POST /batches/:name/accept`, `/cancel` | senior | Accepts its passing results, or none of them |
| `GET /lab/batches`, `GET /lab/batches/:name` | laboratory | Its waiting batches; one batch's codes |
| `POST /lab/batches/:name/results` | laboratory | Uploads a `grade` for every code, or null for none |

A list is `{"items":[…],"next":…}`. It takes `?from=`, which is the last page's `next`, and `?limit=`,
which is 1 to 200, or 50 if it's left out. An error has an `error` code and a `message`. A write gets
400 if it has a query parameter, or if it takes no body and is sent any but `{}`.

A write may be repeated safely with an `Idempotency-Key` header, for a day. The repeat gets the first
reply, or 409 `already_done` if that wasn't kept, as for a request with a password or a report of over
1 MiB. Adding to a log always replies with the whole log as it is now. A repeated login begins another
session, and a repeated logout gets 401.

## Risks

**These can leave a log or a grade wrong:**
- A wrong depth or grade can't be mended once it's accepted, so read the preview first. Until then, a
  senior geologist can cancel the batch and have it sent again.
- A drill sample without `to_cm` takes whichever bed begins at `from_cm` today. After a correction,
  one bed's grade could then be accepted for another.
- Most slips in a material can't be recognized, such as 30 ± 5 for 30 ± 0.5 or a blank's limit of 10
  for 0.10, and such a control passes results that it shouldn't. Retiring it doesn't change how the
  batches already sent are judged, so cancel any that you doubt.
- Of two corrections, the later wins, and neither leaves a record. So one that's made from an old
  reading of the log can undo a colleague's.
- An interval that awaits a retest can be removed, and nothing then shows that it's still owed.
- After a backup is restored, the name of a batch that was sent since can be used again for other
  rock. Its bags then have the same codes, and so can get the first bags' results.

**These concern accounts:**
- An admin is trusted. One can replace a laboratory's password, and so report in its name.
- If an admin's password is lost or stolen, start the service with a new `ADMIN_NAME`. That adds
  another admin, who can disable the first.
- Changing your password doesn't end the session that you use for it. If that token may have been
  stolen, log out afterward.
- Requests with a password aren't compared, so give each a new `Idempotency-Key`. One that reuses a
  key gets `already_done`, and isn't made.
- After a backup is restored, an account that was disabled since the backup works again, with its old
  token. Disable it again.
- There's no limit on how many holes or batches an account adds, and neither can be removed.

## Earlier versions

This version opens the data of any earlier one. Take a backup first if you may want to go back.

- The first versions let a passing blank end a failed reference's hold, which is called the *old
  rule*. A batch that they accepted stays as it was decided, and every other goes by today's rule.
  They won't start once this version has accepted a batch.
- A version from before the limits on waste and partings won't start while those are set. Clear them
  before you go back to one.
- A version from before materials could be retired won't start once one has been, or once an account
  has changed its own password with an `Idempotency-Key`.

## What's proved, and what isn't

`stet prove --thorough` checks the proofs, and `stet test --thorough --scripts` runs the tests. In these
lists, a batch is open until it's accepted or canceled.

**These are proved for every input:**
- A hole's intervals never overlap. Sending, accepting or canceling a batch leaves their depths and
  rock as they were, and removing one takes out just the one that was asked for.
- A correction is made whole, or changes nothing. It gives the named interval its new depths and rock,
  moves the ends that touched it, and changes nothing else, so no status, code or grade. Intervals
  that touched still do.
- A correction is refused just when no interval begins at that depth, or when it would leave a
  neighbor under 1 cm thick, run into or past a neighbor that it didn't touch, or move either end of
  an interval that's sent or accepted.
- A blank or a reference passes just when its result is in range. A failed blank holds the samples out
  to the nearest passing control on each side, and a failed reference out to the nearest passing
  reference. No other sample is held, and a sample's `check` says the same.
- Whatever the old rule held is still held. A batch that was accepted under it has only those holds,
  so its grades count even where today's rule would hold them.
- A batch is packed with the samples that were asked for, in order. Each drill sample has the top
  that was given, and the bottom if one was. Its controls get the registered materials' limits.
- An upload is taken just when its batch is waiting and it names each code once, and no others. Each
  sample then gets the grade that was sent for its code.
- In a report, each drill sample either has a passing result or is listed once for a retest, and
  never both. A retest has its sample's code, the depths that were sent, and the true reason. If it's
  held, it names the nearest control before it that holds it, or if there's none, the nearest after it
  that does. Its `now` has the depths of an interval with its code, and is left out just when its
  hole's log has none.
- A report lists each of its batch's failed controls once, in order, with its code, material and
  result, and lists no other.
- Each layer in a report, or in a hole's list, is continuous, has a grade for every centimeter, and
  meets the grade and thickness limits before rounding. Its grade is weighted by length, to the
  nearest hundredth.
- While the limits on waste and partings are set, no layer has more unbroken waste than the mine
  takes, and no wholly graded parting between two layers is thinner than it strips.
- A hole's layers share no interval, and no other way to draw them that keeps every limit is better:
  by phosphate above the limit, then thickness, then fewest layers. So any layer that could be mined
  overlaps one that's reported, or is parted from one by graded rock that's too thin to strip. The
  search never panics.
- A layer's `waste_cm` is all of its waste, and it's open on a side just when the next centimeter
  there has no grade and isn't above the surface. A hole's `ore_cm` is its layers' thicknesses, and
  its `strip_cm` is the rock above and between them. Their ratio is rounded half up, and is left out
  just when there are no layers.
- When a laboratory reads a batch or uploads to it, the reply or refusal depends on nothing saved but
  whether the batch is its own, how many bags it has and whether it's waiting. Its list names only
  its own waiting batches.

Those proofs are about the functions that the handlers call. That a handler passes them the right
caller, rows and limits, and saves or sends what they return, is only tested, as is the JSON.

**These are proved for every route that saves anything,** including any that's added later:
- Only a geologist or above changes a log or sends a batch. Only a senior or an admin adds or retires
  a material, sets the limits, or accepts or cancels a batch. Only the account that a batch was sent
  to reports on it.
- A batch never repeats a step or goes back, and its history keeps who took each one, and when.
- A material, a batch's laboratory and samples, an uploaded result and an accepted grade are never
  changed or removed. A grade keeps its depths, though its rock may be renamed.
- Every batch has a drill sample, a blank and a reference.
- No new reference would pass a reading of zero. One that an earlier version saved may.
- A retired material stays so, and is in no new batch. Retiring one changes no log or batch.
- No batch is accepted under the old rule any more.
- An accepted batch never changes. Its report's layers can, since they follow today's limits and grades.
- The intervals that are marked as sent match the drill samples of open batches, one for one. No two
  samples that are open or graded share a centimeter.
- A grade in a log was measured for just that depth of that hole, wasn't held, and comes from an
  accepted batch in which a control passed.
- Accepting a batch puts every passing result in its log, and marks its other intervals for a
  retest. Canceling marks them all. No rule keeps those marks afterward: a geologist may move or
  remove such an interval, while the report still lists the depths that were sent.

The last three rely on the logs and the batches agreeing before the change (src/agreement.stet).
That's proved of a new server and of each change, but data that an earlier version saved isn't
searched for a mismatch. The rules in src/state.stet also run on every change, which saves nothing if
one is broken. The proofs trust Stet's store, and its sign-in to say who is calling. Except for the
search for layers, they don't rule out a panic, which fails the request and saves nothing.

**The rest is only tested:**
- A fair request succeeds. The server is compared with a plain model, over generated series of
  logging, correcting, sending, uploading, accepting, canceling and crashing.
- A tie between two ways to draw layers goes to the upper one. The depths and grades are compared
  with a model that tries every way.
- Earlier versions' data still opens, and means what it did. test/old-holds has batches from the old
  rule, test/old-limits has limits from before those on waste and partings, and test/old-reference
  has a reference that zero would pass.
- Fair limits and materials are taken, and limits that don't fit together are refused.
- A correction or a batch that's refused is given the right reason.
- Each route can be read by just the right roles, and the replies that aren't named above are right.
- Only an admin adds or disables an account, or replaces its password. A batch can only be sent to a
  laboratory's account.
- Any account can be shut out, and changing a password ends the account's other sessions.
- A write is refused if a field is left out, or if it has a query or a body that it doesn't take.
  Every write can be repeated.
- Nothing else gives a control or a decision away to a laboratory, such as its list of batches or
  another route's refusal. Two servers whose bags or decisions differ have to send it the same bytes.
  How long a reply takes isn't compared.
- Requests that race are each made whole or not at all. So is an acceptance, a correction or a
  password change that meets a crash or a disk fault.
- The largest batch's report takes under a second.
