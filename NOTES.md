# Notes

## Open questions about the spec

SPEC.md is a brief, so each of these was decided here. The owner may want another answer.

1. **May a layer include a sample that's under the grade limit?** Yes, if the layer's own grade and
   thickness meet the limits. Where layers can be drawn in several ways, the service takes the way
   with the most phosphate above the grade limit. So poor rock is only taken in to bring good rock
   up to a minable thickness. The stricter reading, that every sample has to meet the limit, would
   hide some layers that meet both limits.
2. **What does a failed control hold if no control passes on one side?** Everything up to that end
   of the batch. A batch needn't begin or end with a control, since that would tell the laboratory
   where two of them are.
3. **Does a passing blank end the hold of a failed reference?** Yes. The spec says "passing
   controls", of either kind, though a blank says little about calibration.
4. **Does the laboratory run samples in the order that they're numbered?** That's assumed, and
   "between" means in that order.
5. **What is a grade?** Percent P2O5, from 0 to 100, with at most two decimal places. Nothing is
   converted, so a mine that works in BPL has to use it everywhere.
6. **Can a result be corrected?** No. Before acceptance, a senior geologist can cancel the batch and
   have it sent again. An accepted grade is final.

## Rules that must always hold

1. No sample near a failed control is accepted: all those between the passing controls on either
   side of it are held, and listed for a retest.
2. No centimeter of a hole is counted twice.
3. Rock that has no passing result has no grade, and no layer crosses it.
4. A layer's grade is its samples' grades weighted by length, and it meets the mine's limits before
   any rounding.
5. The laboratory can't tell a control from a drill sample.
6. Only a senior geologist accepts a batch, and only once.
7. A result that's been uploaded, or a grade that's been accepted, is never changed or lost.
