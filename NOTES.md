# Notes

## Open questions about the spec

SPEC.md is a brief, so each of these was decided here. The owner may want another answer.

1. **May a layer include a sample that's under the grade limit?** Yes, if the layer's own grade and
   thickness meet the limits. Where layers can be drawn in several ways, the service takes the way
   with the most phosphate above the grade limit. So poor rock is only taken in to bring good rock
   up to a minable thickness. The stricter reading, that every sample has to meet the limit, would
   hide some layers that meet both limits.
2. **What does a failed control hold if no control passes on one side?** Everything up to that end
   of the batch. A batch needn't begin or end with a control, since that would tell the laboratory
   where two of them are.
3. **Does a passing blank end the hold of a failed reference?** Yes. The spec says "passing
   controls", of either kind, though a blank says little about calibration. So samples between two
   passing blanks are accepted even if the batch's only reference reads three times too high. The
   alternative is to hold out to the nearest passing control of the same kind.
4. **Does the laboratory run samples in the order that they're numbered?** That's assumed, and
   "between" means in that order.
5. **What is a grade?** Percent P2O5, from 0 to 100, with at most two decimal places. Nothing is
   converted, so a mine that works in BPL has to use it everywhere.
6. **Can a result be corrected?** No. Before acceptance, a senior geologist can cancel the batch and
   have it sent again. An accepted grade is final.
7. **Should an admin be able to act as a laboratory?** They can, by replacing its password. One
   person can then send a batch, report on it and accept it, and its history names the laboratory.
   Ruling that out would take passwords that are reset by mail, or admins who can't see batches.
8. **Should an old report drop the retests that have since been done?** It doesn't. Its retests are
   those of that batch, while its layers follow today's grades, so a layer may cross one of them. A
   hole's log shows which are still to do.
9. **Should there be a limit on what one geologist stores?** There's none on the number of holes or
   batches, and neither can be removed, so a runaway script could fill the server.

## Rules that must always hold

1. No sample near a failed control is accepted: all those between the passing controls on either
   side of it are held, and listed for a retest.
2. No centimeter of a hole is counted twice.
3. Rock that has no passing result has no grade, and no layer crosses it.
4. A layer's grade is its samples' grades weighted by length, and it meets the mine's limits before
   any rounding.
5. The laboratory can't tell a control from a drill sample.
6. Only a senior geologist accepts a batch, and only once.
7. A result that's been uploaded, or a grade that's been accepted, is never changed or lost.
8. The intervals that are marked as sent match the drill samples of open batches, one for one.
9. Each drill sample of an accepted batch is either graded in its log or listed for a retest.
10. Every batch has at least one drill sample, one blank and one reference.
11. A batch's history says who took each step, and when, and is never rewritten.

## Other rules

- A sample is one whole logged interval. An interval includes its top and stops short of its bottom.
- An interval is in one open batch at a time, and can't be removed while it is, or once it's accepted.
- A result that's just at a control's limit passes, and so does a layer that's just at the mine's.
- A control with no result fails. A drill sample with no result is listed for a retest.
- An upload names each of the batch's codes once, with a grade or a null, or none of it is saved. A
  result below the detection limit has to be sent as a number, such as 0.
- A laboratory sees only its own batches, and isn't told whether they passed or were accepted.
- A retest is an ordinary batch. The held result stays in its old batch, and is never averaged in.
- Canceling a batch marks all of its intervals for a retest.
- A material can't be edited, so nobody can loosen a control after it has failed. A new lot or
  tolerance needs a new name.
- The mine has one pair of limits, and no batch is previewed or accepted until they're set.
- A report's layers cover the whole of each hole, and follow today's limits and accepted grades, even
  for an old batch. They leave out other batches that haven't been accepted.
- Of two ways to draw layers with as much phosphate above the limit, the thicker is taken, then the
  one with fewer layers, then the upper one. A layer's grade is rounded half up.
- A hole, a batch or a material is named with 1 to 40 capital letters, digits or hyphens.
- A hole has up to 1,000 intervals, down to 10 km, each with up to 200 bytes about its rock. A batch
  has up to 1,000 samples, from up to 100 holes.
- An account's role is fixed, and a disabled account stays so.
- An admin can disable any account but their own, so one admin is always left.
- An admin can replace anyone's password but an admin's, and so could log in as them.
