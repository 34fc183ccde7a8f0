# Notes

## Rules that must always hold

1. No sample near a failed control is accepted: all those between the passing controls on either
   side of it are held, and listed for a retest.
2. No centimeter of a hole is counted twice.
3. Rock that has no passing result has no grade, and no layer crosses it, however thin it is.
4. A layer's grade is its samples' grades weighted by length, and it meets the mine's limits before
   any rounding.
5. The laboratory can't tell a control from a drill sample.
6. Only a senior geologist accepts a batch, and only once.
7. A result that's been uploaded, or a grade that's been accepted, is never changed or lost.
8. The intervals that are marked as sent match the drill samples of open batches, one for one.
9. Each drill sample of an accepted batch is either graded in its log or listed for a retest, and
   never both.
10. Every batch has at least one drill sample, one blank and one reference.
11. A batch's history says who took each step, and when, and is never rewritten.
12. No sample is accepted unless a passing reference lies between it and each failed reference of its
    batch. A batch that was accepted before this rule stays as it was decided, with the same grades,
    checks and retests.
13. While `max_waste_cm` and `min_parting_cm` are set, no layer has more unbroken waste than the mine
    takes, and no wholly graded parting between two layers is thinner than it strips.
14. No way to draw a hole that keeps every limit is better than the one reported.
15. A correction is made whole, or changes nothing.
16. Two intervals that touched before a correction still touch after it.
17. A correction changes no interval but the one that's named and the neighbors that touched it.
18. No batch is sent with a retired material, or with depths other than those that were asked for.
19. Retiring a material changes no material's limits, and no batch's checks, retests or grades.
20. A report lists every failed control of its batch, and no other.

## Other rules

- A sample is one whole logged interval. An interval includes its top and stops short of its bottom.
- An interval is in one open batch at a time, and can't be removed while it is, or once it's accepted.
- A correction gives an interval new depths and rock. Where an end moves, so does the end of a
  neighbor that touched it there. Each interval keeps its place in the log, status, code and grade.
- A correction is refused if it would leave a neighbor under 1 cm thick, or run into or past one that
  it didn't touch. It may come to touch one.
- Any interval's rock can be corrected. A correction is refused if it would move either end of an
  interval that's sent or accepted, whether that's the one named or its neighbor. A result is for
  just the rock in its bag.
- An interval that's marked for a retest can be moved. Its old batch, and that batch's report, still
  list the depths that were sent. A retest's `now` has the depths of the interval with its code in
  today's log, so it's left out once that's removed or sent again.
- A drill sample whose `to_cm` isn't its interval's gets `wrong_depths`, even if that interval is also
  sent or accepted.
- A grade is percent P2O5, from 0 to 100, with at most two decimal places. Nothing is converted.
- A failed blank holds every drill sample out to the nearest passing control on each side, of either
  kind. A failed reference holds them out to the nearest passing reference, of any material. A blank
  reads zero however badly the laboratory is calibrated, so it doesn't end that hold.
- Only in a batch that was accepted before rule 12 does a passing blank end a failed reference's
  hold. It doesn't in an older batch that was still open, or had been canceled.
- If nothing ends a hold on one side, it runs to that end of the batch. A batch needn't begin or end
  with a control, since that would tell the laboratory where two of them are.
- "Between", "before" and "after" go by the order of the codes.
- A sample is held if any failed control holds it, even if it has no result. Its retest names the
  nearest control before it that holds it, or if there's none, the nearest after it that does.
- A result that's just at a control's limit passes, and so does a layer, a run of waste or a parting
  that's just at the mine's.
- A control with no result fails. A drill sample with no result is listed for a retest.
- An upload names each of the batch's codes once, with a grade or a null, or none of it is saved. A
  result below the detection limit has to be sent as a number, such as 0.
- There's no way to correct a result. Before acceptance, a senior geologist can cancel the batch and
  have it sent again.
- A laboratory sees only its own batches, and isn't told whether they passed or were accepted.
- A retest is an ordinary batch. The held result stays in its old batch, and is never averaged in.
- Canceling a batch marks all of its intervals for a retest.
- A new reference's tolerance is less than its grade, since zero would otherwise pass it. One that
  was saved before this rule stays.
- A material can't be edited, so nobody can loosen a control after it has failed. A new lot or
  tolerance needs a new name.
- Retiring a material is final, and may be repeated. Its name stays taken.
- The mine has one set of limits, and no batch is previewed or accepted until its grade and thickness
  are set.
- `max_waste_cm` (0 to 1,000,000) and `min_parting_cm` (1 to 1,000,000) are given together or not at
  all, and null counts as left out. The second is at most one more than the first. Limits that are
  put without them clear them, and a reply shows them only while they're set.
- Waste is a graded interval under the grade limit. Rock is ungraded if it's unlogged or has no
  accepted grade, though a preview counts its own batch's passing results.
- Waste intervals that touch add up, at a layer's top or bottom as in its middle. Waste outside the
  layer doesn't count.
- A parting runs from one layer's bottom to the next one's top, whatever its grades. If any
  centimeter of it is ungraded, it may be of any thickness.
- A report's layers cover the whole of each hole, and follow today's limits and accepted grades, even
  for an old batch. They leave out other batches that haven't been accepted.
- An old report lists that batch's own retests, whether or not they've since been done, so one of its
  layers may cross one. A hole's log shows which are still to do.
- A report lists its failed controls in code order, even those that hold nothing, and even for a batch
  that was accepted before rule 12. One with no result has no `measured`.
- A layer is made of whole intervals, and may take in waste if it still meets the limits. Layers are
  drawn in the way that has the most phosphate above the grade limit. That may join two beds, strip
  some ore with a thin parting, or give up a bed that lies too near a better one.
- Of two ways to draw layers with as much phosphate above the limit, the thicker is taken, then the
  one with fewer layers, then the upper one. A layer's grade is rounded half up.
- A layer's `waste_cm` is all of its waste. It's open above or below if the next centimeter on that
  side is ungraded. So it's open where the log ends, but never above depth 0.
- A hole's `ore_cm` is its layers' thicknesses, waste included. Its `strip_cm` is all other rock from
  depth 0 to the lowest layer's bottom, graded or not. `strip_ratio` is the second over the first,
  rounded half up to two places. A hole with no layers has two zeros and no ratio.
- A hole, a batch or a material is named with 1 to 40 capital letters, digits or hyphens.
- A hole has up to 1,000 intervals, down to 10 km, each with up to 200 bytes about its rock. A batch
  has up to 1,000 samples, from up to 100 holes.
- There's no limit on the number of holes or batches, and neither can be removed.
- A write that has a query parameter is refused, even a login. So is one that takes no body, and is
  sent any but an empty one or `{}`, which may have spaces. A bare `?` has no parameter.
- Changing your password ends all of your sessions but the one that made the change. The reply has no
  token. For a day, any change by that account with the same idempotency key gets `already_done`.
- An account's role is fixed, and a disabled account stays so.
- An admin can disable any account but their own, so one admin is always left.
- An admin is trusted. They can replace anyone's password but an admin's, and so could log in as
  them, or report in a laboratory's name.
