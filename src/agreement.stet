// What it means for the logs and the batches to agree. `State.rules` proves that every change keeps
// them so, which is why `Hole.settle` may trust an interval's mark.
part of state

// The batch has this rock at this place.
pub spec fn has_sample(batch: Batch, index: Int, hole: Str, span: Span) -> Bool {
  0 <= index < batch.samples.size
    and batch.samples[index].content is :core(core)
    and core.hole == hole
    and core.span == span
}

// A mark is that of a sample in an open batch, and a grade was earned in an accepted one.
pub spec fn State.backs(self, hole: Str, interval: Interval) -> Bool {
  match interval.status {
    :unsampled | :retest(_) => true
    :sent(id) => @batches.row(id.batch) is some(batch)
      and batch.stage is :at_lab | :reported
      and has_sample(batch, id.index, hole, interval.span)
    :accepted(id, grade) => @batches.row(id.batch) is some(batch)
      and batch.stage is :accepted
      and has_sample(batch, id.index, hole, interval.span)
      and earned(batch, id.index) == grade
  }
}

// The sample is waiting for a decision, or has been accepted with a grade.
pub spec fn needs_log(batch: Batch, index: Int) -> Bool {
  batch.stage is :at_lab | :reported
    or (batch.stage is :accepted and earned(batch, index) is not none)
}

pub spec fn State.logs_are_backed(self) -> Bool {
  every name: Text {
    if @holes.row(name) is some(hole) {
      every interval in hole.intervals { @backs(name, interval) }
    }
  }
}

pub spec fn State.samples_are_logged(self) -> Bool {
  every name: Text {
    if @batches.row(name) is some(batch) {
      every index, sample in batch.samples {
        if sample.content is :core(core) and needs_log(batch, index) {
          @holes.row(core.hole) is some(hole) and hole.has_sent_or_accepted(name, index)
        }
      }
    }
  }
}

pub spec fn State.batches_have_controls(self) -> Bool {
  every name: Text {
    if @batches.row(name) is some(batch) {
      any sample in batch.samples { sample.content is :control(_) }
    }
  }
}

pub spec fn State.agrees(self) -> Bool {
  @logs_are_backed() and @samples_are_logged() and @batches_have_controls()
}

pub proof fn a_new_state_agrees() { claim State {}.agrees() }

// These are the saved logs of all the batch's holes, once it has been closed with these grades.
pub spec fn State.settles_to(
  self,
  logs: Map<Text, Hole>,
  name: Str,
  batch: Batch,
  grades: [units.Grade?],
) -> Bool {
  (every sample in batch.samples {
    if sample.content is :core(core) { logs.has(core.hole) }
  })
    and every hole, log in logs {
      @holes.row(hole) is some(saved) and log.is_settled(saved, name, grades)
    }
}

// ## What this rules out

// The harm: a log has a grade that nobody measured there, or that no control vouches for.
pub proof fn no_grade_is_invented(state: State, name: Text, interval: Interval) {
  require state.agrees() and state.holes.row(name) is some(hole) and hole.intervals.has(interval)

  claim if interval.status is :accepted(id, grade) {
    state.batches.row(id.batch) is some(batch)
      and has_sample(batch, id.index, name, interval.span)
      and batch.samples[id.index].measured == grade
      and not quality.is_held(batch, id.index)
      and any sample in batch.samples { quality.is_passing_control(sample) }
  }

  // Every saved batch has a control, which is what this lemma requires.
  if interval.status is :accepted(id, _) and state.batches.row(id.batch) is some(batch) {
    quality.nothing_passes_unless_a_control_does(batch, id.index)
  }
}

// The harm: a result passed and was accepted, but its log doesn't have it.
pub proof fn no_grade_is_lost(state: State, name: Text, batch: Batch, index: Size) {
  require state.agrees() and state.batches.row(name) == batch and batch.stage is :accepted
  require index < batch.samples.size

  claim if batch.samples[index].content is :core(core) and earned(batch, index) is some(grade) {
    state.holes.row(core.hole) is some(hole) and any interval in hole.intervals {
      interval.span == core.span and interval.status is :accepted(_, logged) and logged == grade
    }
  }
}

// The harm: two samples that are open or graded, in one batch or in two, share a centimeter.
pub proof fn no_rock_is_counted_twice(
  state: State,
  one: SampleId,
  other: SampleId,
  hole: Text,
  cm: Int,
) {
  require state.agrees() and state.counts(one, hole, cm) and state.counts(other, hole, cm)

  claim one == other
}

spec fn State.counts(self, id: SampleId, hole: Str, cm: Int) -> Bool {
  @batches.row(id.batch) is some(batch)
    and needs_log(batch, id.index)
    and batch.samples.get(id.index)?.content is some(:core(core))
    and core.hole == hole
    and core.span.covers(cm)
}
