// What accepting a batch does to the logs of its holes.
import ./batch { Batch, Sample }
import ./hole { Hole }
import ./quality
import ./units { Grade }

// A batch's name, and the grade that each of its samples has earned.
pub type Outcome { batch: Text, samples: List<Sample>, grades: List<Grade?> }
  claim @grades.size == @samples.size
  claim every at in 0..@samples.size { @grades[at] == earned(@samples, at) }

// Only rock that was measured, and isn't held, has a grade.
pub spec fn earned(samples: [Sample], at: Int) -> Grade? {
  if 0 <= at < samples.size
      and samples[at].content is :core(_)
      and not quality.is_held(samples, at) {
    samples[at].measured
  } else {
    none
  }
}

pub spec fn all_earned(samples: [Sample]) -> [Grade?] {
  range_list(0, samples.size).map(at => earned(samples, at))
}

pub fn Outcome.new(name: Str, batch: Batch) -> Outcome {
  claim result.batch == name and result.samples == batch.samples

  grades = List.filled_by(batch.samples.size, at => passing_grade(batch.samples, at))
  Outcome { batch: name, samples: batch.samples, grades }
}

fn passing_grade(samples: [Sample], at: Size) -> Grade? {
  require at < samples.size

  claim result == earned(samples, at)

  if samples[at].content is :core(_) and quality.verdict(samples, at) is :passed(grade) {
    grade
  } else {
    none
  }
}

// Joins the passing results to their depths in this hole, and marks the batch's other intervals for
// a retest.
pub fn Outcome.apply(self, edit hole: Hole) {
  claim hole.is_settled(old hole, @batch, all_earned(@samples))

  hole.settle(@batch, @grades)
}
