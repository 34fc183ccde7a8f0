// Which of a batch's results can be trusted, going by the controls around them.
import ./batch { Sample }
import ./units { Grade }

// A sample that's `held` names a failed control that holds it, by its place in the batch.
pub type Verdict = passed(Grade) | held(Size) | no_result

// ## The rule, in the words of SPEC.md

pub spec fn is_passing_control(sample: Sample) -> Bool {
  sample.content is :control(control) and control.material.is_met_by(sample.measured)
}

spec fn is_failed_control(sample: Sample) -> Bool {
  sample.content is :control(control) and not control.material.is_met_by(sample.measured)
}

// A failed control holds every sample between the passing controls on either side of it.
pub spec fn holds(samples: [Sample], control: Int, at: Int) -> Bool {
  0 <= control < samples.size
    and is_failed_control(samples[control])
    and every i in 0..samples.size {
      if control < i < at or at < i < control { not is_passing_control(samples[i]) }
    }
}

pub spec fn is_held(samples: [Sample], at: Int) -> Bool {
  any control in 0..samples.size { holds(samples, control, at) }
}

// ## The code

pub fn has_failed(sample: Sample) -> Bool {
  claim result == is_failed_control(sample)

  sample.content is :control(control) and not control.material.passes(sample.measured)
}

// Decides what becomes of the core sample at this place in a batch that has been reported.
pub fn verdict(samples: [Sample], at: Size) -> Verdict {
  require at < samples.size and samples[at].content is :core(_)

  claim match result {
    :passed(grade) => not is_held(samples, at) and samples[at].measured == grade
    :held(control) => holds(samples, control, at)
    :no_result => not is_held(samples, at) and samples[at].measured is none
  }

  // Only the nearest control on each side matters. If it passed, no hold reaches past it.
  if control_before(samples, at) is some(control) and has_failed(samples[control]) {
    return :held(control)
  }

  if control_after(samples, at) is some(control) and has_failed(samples[control]) {
    return :held(control)
  }

  if samples[at].measured is some(grade) { :passed(grade) } else { :no_result }
}

fn control_before(samples: [Sample], at: Size) -> Size? {
  samples[..at].find_last_where(sample => sample.content is :control(_))
}

fn control_after(samples: [Sample], at: Size) -> Size? {
  at + try samples[at..].find_where(sample => sample.content is :control(_))
}

// The harm: a result is trusted though nothing shows that the laboratory was working properly.
pub proof fn nothing_passes_unless_a_control_does(samples: [Sample], at: Size) {
  require at < samples.size and samples[at].content is :core(_)
  require any sample in samples { sample.content is :control(_) }

  claim if verdict(samples, at) is :passed(_) {
    any sample in samples { is_passing_control(sample) }
  }
}
