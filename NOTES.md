# Notes

## Rules that must always hold

1. No held sample is accepted. A failed blank holds every drill sample out to the nearest passing
   control on each side, of either kind, and a failed reference out to the nearest passing reference,
   of any material. Only in a batch that was accepted under the old rule does a passing blank end a
   failed reference's hold, and such a batch keeps its grades, checks and retests.
2. No centimeter of a hole is counted twice.
3. Rock that has no passing result has no grade, and no layer crosses it, however thin it is.
4. A layer's grade is its samples' grades weighted by length, and it meets the mine's limits before
   any rounding. While `max_waste_cm` and `min_parting_cm` are set, no layer has more unbroken waste
   than the mine takes, and no wholly graded parting between two layers is thinner than it strips.
5. No way to draw a hole that keeps every limit is better than the one reported. The better way has
   more phosphate above the grade limit, then more thickness, then fewer layers.
6. The laboratory can't tell a control from a drill sample.
7. Only a senior geologist or an admin accepts a batch, and only once.
8. A result that's been uploaded, or a grade that's been accepted, is never changed or lost.
9. The intervals that are marked as sent match the drill samples of open batches, one for one.
10. Each drill sample of an accepted batch is either graded in its log or listed for a retest, and
    never both.
11. Every batch has at least one drill sample, one blank and one reference. None is sent with a
    retired material, or with depths other than those that were asked for.
12. A batch's history says who took each step, and when, and is never rewritten.
13. A correction is made whole, or changes nothing. It changes no interval but the one that's named
    and the neighbors that touched it, and two intervals that touched still do.
14. Retiring a material changes no material's limits, and no batch's checks, retests or grades.
15. A report lists every failed control of its batch, and no other.

## Other rules

These are the ones that neither SPEC.md nor README.md gives.

### Names and sizes

- A hole, a batch or a material is named with 1 to 40 capital letters, digits or hyphens.
- A hole has up to 1,000 intervals, down to 10 km, each with up to 200 bytes about its rock. A batch
  has up to 1,000 samples, from up to 100 holes.
- A grade is from 0 to 100, and nothing is converted. A result below the detection limit has to be
  sent as a number, such as 0.

### Logs and batches

- A sample is one whole logged interval. An interval includes its top and stops short of its bottom.
- An interval can't be removed or sent again while it's in an open batch, or once it's accepted.
- A correction may bring an interval to touch a neighbor that it didn't before.
- A batch is refused for its first bad bag, before its mix is judged. A drill sample whose `to_cm`
  isn't its interval's gets `wrong_depths`, even if that interval is also sent or accepted.
- Retiring a material may be repeated, and its name stays taken.

### Holds and retests

- A result that's just at a control's limit passes, and a control with no result fails.
- A drill sample with no result is listed for a retest. Its reason is `held` if a control holds it.
- If nothing ends a hold on one side, it runs to that end of the batch. A batch needn't begin or end
  with a control, since that would tell the laboratory where two of them are.
- "Between", "before" and "after" go by the order of the codes.
- A held result stays in its old batch, with the depths that were sent. It's never averaged with its
  retest's.

### Reports

- A report has its holes in order of name, and its retests and failed controls in order of code. A
  failed control with no result has no `measured`.
- A report's layers cover the whole of each hole. A preview counts its own batch's passing results,
  and leaves out other batches that haven't been accepted.
- An old report lists that batch's own retests, whether or not they've since been done, so one of its
  layers may cross one. A retest has no `now` once its interval is removed or sent again, and a hole's
  log shows which are still to do.

### Limits and layers

- The mine has one set of limits, and no batch is previewed or accepted until its grade and thickness
  are set.
- `max_waste_cm` (0 to 1,000,000) and `min_parting_cm` (1 to 1,000,000) are given together or not at
  all, and null counts as left out. The second is at most one more than the first. Limits that are
  put without them clear them, and a reply shows them only while they're set.
- A layer, a run of waste or a parting may be just at the mine's limit.
- Waste is a graded interval under the grade limit. Waste intervals that touch add up, at a layer's
  top or bottom as in its middle. Waste outside the layer doesn't count.
- A parting runs from one layer's bottom to the next one's top, whatever its grades. It may be of any
  thickness if a centimeter of it is unlogged or has no grade.
- A layer is made of whole intervals, and may take in waste if it still meets the limits. The best
  way to draw a hole may join two beds, strip some ore with a thin parting, or give up a bed that
  lies too near a better one.
- A layer's grade is rounded half up, and it's open where the log ends.
- A hole's `ore_cm` includes its layers' waste, and its `strip_cm` counts from depth 0, graded or not.

### Requests and accounts

- A login counts as a write, so it takes no query parameter. A bare `?` has none, and the `{}` that a
  write may be sent in place of no body may have spaces.
- The reply to a password change has no token. Its idempotency key is that account's alone.
- An account's role is fixed, and a disabled account stays so.
- An admin can disable any account but their own, so one admin is always left. They can replace
  anyone's password but an admin's.
