// The quality controls that are mixed in with a batch's drill samples.
import json { Json }
import ./units { Grade }

pub data Blank { max_grade: Grade }
pub data Reference { grade: Grade, tolerance: Grade }
pub Blank is Json
pub Reference is Json

// What a control is made of, and so what the laboratory ought to find in it.
pub type Material = blank(Blank) | reference(Reference)
pub Material is Json { tag = :member("type") }

// A control without a result hasn't shown that the laboratory was right, so it doesn't pass.
pub spec fn Material.is_met_by(self, measured: Grade?) -> Bool {
  measured is some(found) and match self {
    :blank(blank) => found <= blank.max_grade
    :reference(known) => {
      known.grade.units - known.tolerance.units
        <= found.units
        <= known.grade.units + known.tolerance.units
    }
  }
}

pub fn Material.passes(self, measured: Grade?) -> Bool {
  claim result == @is_met_by(measured)

  found = measured else return false
  match self {
    :blank(blank) => found <= blank.max_grade
    :reference(known) => (found.units - known.grade.units).abs() <= known.tolerance.units
  }
}
