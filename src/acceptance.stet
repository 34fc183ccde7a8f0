// What accepting a batch does to the logs of its holes.
import ./batch { Batch }
import ./hole { Hole }
import ./quality
import ./units { Grade }

// A batch, its name, and the grade that each of its samples has earned.
pub type Outcome { name: Text, batch: Batch, grades: List<Grade?> }
  claim @grades.size == @batch.samples.size
  claim every at in 0..@batch.samples.size { @grades[at] == earned(@batch, at) }

// Only rock that was measured, and isn't held, has a grade.
pub spec fn earned(batch: Batch, at: Int) -> Grade? {
  if 0 <= at < batch.samples.size
      and batch.samples[at].content is :core(_)
      and not quality.is_held(batch, at) {
    batch.samples[at].measured
  } else {
    none
  }
}

pub spec fn all_earned(batch: Batch) -> [Grade?] {
  range_list(0, batch.samples.size).map(at => earned(batch, at))
}

pub fn Outcome.new(name: Str, batch: Batch) -> Outcome {
  claim result.name == name and result.batch == batch

  grades = List.filled_by(batch.samples.size, at => passing_grade(batch, at))
  Outcome { name, batch, grades }
}

fn passing_grade(batch: Batch, at: Size) -> Grade? {
  require at < batch.samples.size

  claim result == earned(batch, at)

  if batch.samples[at].content is :core(_) and quality.verdict(batch, at) is :passed(grade) {
    grade
  } else {
    none
  }
}

// Joins the passing results to their depths in this hole, and marks the batch's other intervals for
// a retest.
pub fn Outcome.apply(self, edit hole: Hole) {
  claim hole.is_settled(old hole, @name, all_earned(@batch))

  hole.settle(@name, @grades)
}
