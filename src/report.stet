// What a senior geologist gets on accepting a batch.
import json { Json }
import ./batch { Batch, Core, code_of }
import ./hole { SampleId }
import ./quality
import ./units { Depth }

pub type Reason = held | no_result

// `failed_control` is the code of a control that holds the sample.
pub data Retest {
  code: Text,
  hole: Text,
  from_cm: Depth,
  to_cm: Depth,
  reason: Reason,
  failed_control: Text?,
}

pub data Report { batch: Text, retest: List<Retest> }
pub Report is Json

pub fn Report.new(name: Str, batch: Batch) -> Report {
  Report { batch: name, retest: retests(name, batch) }
}

fn retests(name: Str, batch: Batch) -> List<Retest> {
  var found = List<Retest>()
  for index, sample in batch.samples {
    :core(Core { hole, span }) = sample.content else continue
    (reason, failed_control): (Reason, Text?) = match quality.verdict(batch.samples, index) {
      :passed(_) => continue
      :held(control) => (:held, code_of(SampleId { batch: name, index: control }))
      :no_result => (:no_result, none)
    }

    code = code_of(SampleId { batch: name, index })
    found.push(Retest {
      code,
      hole,
      from_cm: span.from_cm,
      to_cm: span.to_cm,
      reason,
      failed_control,
    })
  }

  found
}
