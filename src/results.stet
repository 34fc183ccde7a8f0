// What a laboratory sees of a batch, and how its results are joined to the samples by their codes.
import json { Json }
import ./batch { Batch, Step, code_of, is_code_of }
import ./hole { SampleId }
import ./units { Grade }

pub data Worksheet { name: Text, is_waiting: Bool, codes: List<Text> }
pub Worksheet is Json

// blindness.stet proves that this gives away neither what's in the bags nor what was accepted.
pub fn worksheet(name: Str, batch: Batch) -> Worksheet {
  Worksheet { name, is_waiting: batch.stage is :at_lab, codes: codes(name, batch.samples.size) }
}

fn codes(batch: Str, count: Size) -> List<Text> {
  claim result.size == count and every index, code in result { is_code_of(code, batch, index) }

  List.filled_by(count, index => code_of(SampleId { batch, index }))
}

// `grade` is none if the laboratory lost the sample, or couldn't measure it.
pub data Result { code: Text, grade: Grade? }

// `left_out` holds a place in the batch, and the other two a place in the upload.
pub type UploadError = not_waiting | unknown_code(Size) | repeated_code(Size) | left_out(Size)

spec fn names_each_once(results: [Result], expected: [Text]) -> Bool {
  (every sent in results { expected.has(sent.code) })
    and (every code in expected {
      any sent in results { sent.code == code }
    })
    and every later in 0..results.size {
      every earlier in 0..later { results[earlier].code != results[later].code }
    }
}

pub fn record_results(name: Str, edit batch: Batch, results: [Result], at: Moment) {
  // An upload is taken just when it answers the laboratory's worksheet.
  claim succeeds
    == ((old batch).stage is :at_lab and names_each_once(results, worksheet(name, old batch).codes))
  claim if fails { batch == old batch } else { batch.stage is :reported }

  // The reason for a refusal comes from the worksheet alone.
  claim if fails reason { grades_for(worksheet(name, old batch), results) fails reason }

  // Nothing changes about what's in the bags, or who has them.
  claim batch.lab == (old batch).lab and batch.samples.size == (old batch).samples.size
  claim every index, sample in batch.samples {
    sample.content == (old batch).samples[index].content
  }

  // Each sample gets the grade that was sent for its code.
  claim if succeeds {
    every index, sample in batch.samples {
      any sent in results {
        is_code_of(sent.code, name, index) and sent.grade == sample.measured
      }
    }
  }

  grades = grades_for(worksheet(name, batch), results)
  for index, grade in grades { batch.samples[index].measured = grade }
  batch.move_to(:reported, batch.lab, at)
}

fn grades_for(sheet: Worksheet, results: [Result]) -> List<Grade?> {
  if not sheet.is_waiting { fail UploadError.not_waiting }
  grades_in_order(sheet.codes, results)
}

// Returns the grade for each code. The results may be in any order, but have to name every code
// once, so that a file that was cut short isn't taken as final.
fn grades_in_order(expected: [Text], results: [Result]) -> List<Grade?> {
  claim succeeds == names_each_once(results, expected)

  // No result is joined to another sample.
  claim if succeeds {
    result.size == expected.size and every index in 0..expected.size {
      results.has(Result { code: expected[index], grade: result[index] })
    }
  }

  known = Set.of(expected)
  var by_code = Map<Text, Grade?>()
  for at, Result { code, grade } in results {
    invariant every seen, found in by_code { results.has(Result { code: seen, grade: found }) }
    invariant every seen, _ in by_code {
      any i in 0..at { results[i].code == seen }
    }

    invariant every i in 0..at {
      by_code.has(results[i].code) and expected.has(results[i].code)
    }

    invariant every later in 0..at {
      every earlier in 0..later { results[earlier].code != results[later].code }
    }

    if not known.has(code) { fail UploadError.unknown_code(at) }
    if by_code.has(code) { fail UploadError.repeated_code(at) }
    by_code[code] = grade
  }

  var grades = List<Grade?>()
  for index, code in expected {
    invariant grades.size == index and every done in 0..index {
      results.has(Result { code: expected[done], grade: grades[done] })
    }

    grades.push(by_code.get(code) else fail UploadError.left_out(index))
  }

  grades
}
