// The grades that accepting a batch puts in the logs of its holes.
import ./batch { Batch }
import ./quality
import ./units { Grade }

// Only rock that was measured, and isn't held, has a grade.
pub spec fn earned(batch: Batch, at: Int) -> Grade? {
  if 0 <= at < batch.samples.size
      and batch.samples[at].content is :core(_)
      and not quality.is_held(batch, at) {
    batch.samples[at].measured
  } else {
    none
  }
}

pub spec fn all_earned(batch: Batch) -> [Grade?] {
  range_list(0, batch.samples.size).map(at => earned(batch, at))
}

// Returns an item for each of the batch's samples.
pub fn passing_grades(batch: Batch) -> List<Grade?> {
  claim result == all_earned(batch)

  List.filled_by(batch.samples.size, at => passing_grade(batch, at))
}

fn passing_grade(batch: Batch, at: Size) -> Grade? {
  require at < batch.samples.size

  claim result == earned(batch, at)

  if batch.samples[at].content is :core(_) and quality.verdict(batch, at) is :passed(grade) {
    grade
  } else {
    none
  }
}
