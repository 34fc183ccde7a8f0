// Which of a batch's results can be trusted, going by the controls around them.
import ./batch { Batch, Control, HoldRule, Sample }
import ./units { Grade }

// A sample that's `held` names a failed control that holds it, by its place in the batch.
pub type Verdict = passed(Grade) | held(Size) | no_result

// ## The rule, in the words of NOTES.md

pub spec fn is_passing_control(sample: Sample) -> Bool {
  sample.content is :control(control) and control.material.is_met_by(sample.measured)
}

pub spec fn is_failed_control(sample: Sample) -> Bool {
  sample.content is :control(control) and not control.material.is_met_by(sample.measured)
}

spec fn is_reference(sample: Sample) -> Bool {
  sample.content is :control(control) and control.material is :reference(_)
}

// A blank reads zero however badly the laboratory is calibrated, so it can't answer for a
// reference.
spec fn ends_hold(sample: Sample, failed: Sample, rule: HoldRule) -> Bool {
  is_passing_control(sample)
    and (is_reference(sample) or not is_reference(failed) or rule is :to_any_control)
}

// A failed control holds every sample out to the nearest control on each side that ends its hold.
pub spec fn holds(batch: Batch, control: Int, at: Int) -> Bool {
  0 <= control < batch.samples.size
    and is_failed_control(batch.samples[control])
    and every i in 0..batch.samples.size {
      if control < i < at or at < i < control {
        not ends_hold(batch.samples[i], batch.samples[control], batch.hold_rule())
      }
    }
}

pub spec fn is_held(batch: Batch, at: Int) -> Bool {
  any control in 0..batch.samples.size { holds(batch, control, at) }
}

// It's the nearest control before the sample that holds it, or if there's none, the nearest after.
pub spec fn is_blamed(batch: Batch, control: Int, at: Int) -> Bool {
  holds(batch, control, at) and every other in 0..batch.samples.size {
    if holds(batch, other, at) {
      if other < at { other <= control < at } else { control <= other }
    }
  }
}

// ## The code

pub fn has_failed(sample: Sample) -> Bool {
  claim result == is_failed_control(sample)

  sample.content is :control(control) and not control.material.passes(sample.measured)
}

// Decides what becomes of the core sample at this place in a batch that has been reported.
pub fn verdict(batch: Batch, at: Size) -> Verdict {
  require at < batch.samples.size and batch.samples[at].content is :core(_)

  claim match result {
    :passed(grade) => not is_held(batch, at) and batch.samples[at].measured == grade
    :held(control) => is_blamed(batch, control, at)
    :no_result => not is_held(batch, at) and batch.samples[at].measured is none
  }

  if holder_before(batch, at) is some(control) { return :held(control) }
  if holder_after(batch, at) is some(control) { return :held(control) }
  if batch.samples[at].measured is some(grade) { :passed(grade) } else { :no_result }
}

// On each side, only the nearest control and the nearest reference matter. If the first passed,
// only a reference's hold reaches past it, and if the second passed, none does.
fn holder_before(batch: Batch, at: Size) -> Size? {
  side = batch.samples[..at]
  control = try side.find_last_where(sample => sample.content is :control(_))
  if has_failed(side[control]) { return control }
  if batch.hold_rule() is :to_any_control { return none }

  reference = try side.find_last_where(sample => has_reference(sample))
  if has_failed(side[reference]) { reference } else { none }
}

fn holder_after(batch: Batch, at: Size) -> Size? {
  side = batch.samples[at..]
  control = try side.find_where(sample => sample.content is :control(_))
  if has_failed(side[control]) { return at + control }
  if batch.hold_rule() is :to_any_control { return none }

  reference = try side.find_where(sample => has_reference(sample))
  if has_failed(side[reference]) { at + reference } else { none }
}

fn has_reference(sample: Sample) -> Bool {
  sample.content is :control(Control { material: :reference(_), .. })
}

// ## What this rules out

// The harm: a result is trusted though nothing shows that the laboratory was working properly.
pub proof fn nothing_passes_unless_a_control_does(batch: Batch, at: Size) {
  require at < batch.samples.size and batch.samples[at].content is :core(_)
  require any sample in batch.samples { sample.content is :control(_) }

  claim if verdict(batch, at) is :passed(_) {
    any sample in batch.samples { is_passing_control(sample) }
  }
}

// The harm: a grade is accepted on the word of blanks, though a reference read wrong.
pub proof fn only_a_reference_clears_a_reference(batch: Batch, at: Size, failed: Size) {
  // `State.rules` proves this of every batch that's saved.
  require batch.stage is not :accepted or batch.accepted_under == :to_reference
  require at < batch.samples.size and batch.samples[at].content is :core(_)
  require failed < batch.samples.size
  require is_reference(batch.samples[failed]) and not is_passing_control(batch.samples[failed])

  claim if verdict(batch, at) is :passed(_) {
    any i, sample in batch.samples {
      (failed < i < at or at < i < failed) and is_reference(sample) and is_passing_control(sample)
    }
  }
}

// The old rule, in the words of SPEC.md. It shares nothing with `holds` that has since changed.
spec fn used_to_hold(samples: [Sample], control: Int, at: Int) -> Bool {
  0 <= control < samples.size
    and is_failed_control(samples[control])
    and every i in 0..samples.size {
      if control < i < at or at < i < control { not is_passing_control(samples[i]) }
    }
}

// The harm: the new rule lets through a sample that the old one held.
pub proof fn no_old_hold_is_lifted(batch: Batch, control: Int, at: Int) {
  claim if used_to_hold(batch.samples, control, at) { holds(batch, control, at) }
}

// The harm: a batch that was accepted under the old rule is judged again.
pub proof fn an_old_decision_stands(batch: Batch, control: Int, at: Int) {
  require batch.stage is :accepted and batch.accepted_under is none

  claim holds(batch, control, at) == used_to_hold(batch.samples, control, at)
}
