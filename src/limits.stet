// What the mine can dig at a profit, which a senior geologist sets.
import json { Json }
import ./units { Depth, Grade }

pub type Thickness = Depth where it >= 1

// `max_waste_cm` is the most unbroken waste that the mine digs with a layer, and `min_parting_cm`
// is the least rock that it can strip from between two.
pub data Limits {
  min_grade: Grade,
  min_thickness_cm: Thickness,
  max_waste_cm: Depth? = none,
  min_parting_cm: Thickness? = none,
}
  where (max_waste_cm is none) == (min_parting_cm is none),
    "max_waste_cm and min_parting_cm must be given together",
    max_waste_cm is not some(waste) or min_parting_cm is not some(parting) or parting <= waste + 1,
    "min_parting_cm must be at most one more than max_waste_cm"

pub Limits is Json
