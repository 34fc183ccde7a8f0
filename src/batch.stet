// A batch: the samples that go to a laboratory together, in the order that it runs them.
import json { Json }
import ./controls { Material }
import ./hole { SampleId, Span }
import ./units { Grade }

pub const max_samples = 1_000
pub const max_holes = 100

pub data Core { hole: Text, span: Span }
pub data Control { name: Text, material: Material }
pub type Content = core(Core) | control(Control)

// `measured` is none until the laboratory reports, and stays so if it couldn't get a result.
pub data Sample { content: Content, measured: Grade? = none }

pub type Stage = at_lab | reported | accepted | canceled
pub Stage is Json

// Who moved a batch to a stage, by their account's id, and when.
pub data Step { stage: Stage, by: Text, at: Moment }

// How far a failed reference's hold runs: to a passing control of either kind, which is the old
// rule, or to a passing reference.
pub type HoldRule = to_any_control | to_reference

// `lab` is the id of the laboratory's account. `accepted_under` is none until the batch is
// accepted, and in one that was accepted before the rule changed, so read it through `hold_rule`.
pub data Batch {
  lab: Text,
  samples: List<Sample>,
  stage: Stage,
  history: List<Step>,
  accepted_under: HoldRule? = none,
}

pub type MixError = no_core | no_blank | no_reference

// Without both kinds of control, a batch's results would pass without having been checked.
pub fn Batch.new(lab: Str, contents: [Content], by: Str, at: Moment) -> Batch {
  claim if succeeds {
    result.lab == lab and result.samples.map(sample => sample.content) == contents
  }

  if not contents.any(content => content is :core(_)) { fail MixError.no_core }
  if not contents.any(content => content is :control(Control { material: :blank(_), .. })) {
    fail MixError.no_blank
  }

  if not contents.any(content => content is :control(Control { material: :reference(_), .. })) {
    fail MixError.no_reference
  }

  samples = contents.map(content => Sample { content })
  Batch { lab, samples, stage: :at_lab, history: [Step { stage: :at_lab, by, at }] }
}

pub fn Batch.move_to(edit self, stage: Stage, by: Str, at: Moment) {
  if stage is :accepted { @accepted_under = @hold_rule() }
  @stage = stage
  @history.push(Step { stage, by, at })
}

// An accepted batch stays as it was decided. Any other goes by today's rule, however old it is.
pub fn Batch.hold_rule(self) -> HoldRule {
  if @stage is :accepted { @accepted_under else :to_any_control } else { :to_reference }
}

pub fn Batch.is_open(self) -> Bool { @stage is :at_lab | :reported }

pub fn Batch.has_results(self) -> Bool { @history.any(step => step.stage is :reported) }

// The names of the holes that the batch has samples from, in alphabetical order.
pub fn Batch.holes(self) -> List<Text> {
  claim every sample in @samples {
    if sample.content is :core(core) { result.has(core.hole) }
  }

  var holes = Set<Text>()
  for at, sample in @samples {
    invariant every done in @samples[..at] {
      if done.content is :core(core) { holes.has(core.hole) }
    }

    if sample.content is :core(core) { holes.add(core.hole) }
  }

  holes.keys().sorted()
}

// A code is the batch's name, a hyphen, and the sample's place counted from 1.
pub spec fn is_code_of(code: Str, batch: Str, index: Int) -> Bool {
  code.size > batch.size
    and code.bytes[..batch.size] == batch.bytes
    and code.bytes[batch.size] == '-'
    and parsed_int(code.bytes[batch.size + 1..]) is some(number)
    and number == index + 1
}

// What's written on a sample's bag. It gives away nothing but the sample's place in its batch.
pub fn code_of(sample: SampleId) -> Text {
  claim is_code_of(result, sample.batch, sample.index)

  "{sample.batch}-{(sample.index + 1).zero_pad(4)}"
}

expect code_of(SampleId { batch: "B-7", index: 0 }) == "B-7-0001"
