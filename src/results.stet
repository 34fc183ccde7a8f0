// What a laboratory sees of a batch, and how its results are joined to the samples by their codes.
import json { Json }
import ./batch { Batch, Step, code_of }
import ./hole { SampleId }
import ./units { Grade }

pub data Worksheet { name: Text, is_waiting: Bool, codes: List<Text> }
pub Worksheet is Json

pub fn worksheet(name: Str, batch: Batch) -> Worksheet {
  Worksheet { name, is_waiting: batch.stage is :at_lab, codes: codes(name, batch.samples.size) }
}

// Two batches of one size look the same to a laboratory, whatever is in their bags. Once it has
// reported, it isn't told whether they were accepted.
pub proof fn worksheet_is_blind(name: Str, one: Batch, other: Batch) {
  require one.samples.size == other.samples.size
  require (one.stage is :at_lab) == (other.stage is :at_lab)

  claim worksheet(name, one) == worksheet(name, other)
}

fn codes(batch: Str, count: Size) -> List<Text> {
  List.filled_by(count, index => code_of(SampleId { batch, index }))
}

// `grade` is none if the laboratory lost the sample, or couldn't measure it.
pub data Result { code: Text, grade: Grade? }
pub Result is Json

// `left_out` holds a place in the batch, and the other two a place in the upload.
pub type UploadError = not_waiting | unknown_code(Size) | repeated_code(Size) | left_out(Size)

pub fn record_results(name: Str, edit batch: Batch, results: [Result], at: Moment) {
  if batch.stage is not :at_lab { fail UploadError.not_waiting }

  grades = grades_in_order(codes(name, batch.samples.size), results)
  for index, grade in grades { batch.samples[index].measured = grade }
  batch.move_to(:reported, batch.lab, at)
}

// Returns the grade for each code. The results may be in any order, but have to name every code
// once, so that a file that was cut short isn't taken as final.
fn grades_in_order(expected: [Text], results: [Result]) -> List<Grade?> {
  // No result is joined to another sample.
  claim if succeeds {
    result.size == expected.size and every index in 0..expected.size {
      results.has(Result { code: expected[index], grade: result[index] })
    }
  }

  known = Set.of(expected)
  var by_code = Map<Text, Grade?>()
  for at, Result { code, grade } in results {
    invariant every seen, found in by_code { results.has(Result { code: seen, grade: found }) }

    if not known.has(code) { fail UploadError.unknown_code(at) }
    if by_code.has(code) { fail UploadError.repeated_code(at) }
    by_code[code] = grade
  }

  var grades = List<Grade?>()
  for index, code in expected {
    invariant grades.size == index and every done in 0..index {
      results.has(Result { code: expected[done], grade: grades[done] })
    }

    grades.push(by_code.get(code) else fail UploadError.left_out(index))
  }

  grades
}
