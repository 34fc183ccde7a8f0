// What it means for the logs and the batches to agree. `State.rules` proves that every change keeps
// them so, which is why `Outcome.apply` may trust an interval's mark.
part of state

// The batch has this rock at this place.
pub spec fn has_sample(batch: Batch, index: Int, hole: Str, span: Span) -> Bool {
  0 <= index < batch.samples.size
    and batch.samples[index].content is :core(core)
    and core.hole == hole
    and core.span == span
}

// A mark is that of a sample in an open batch, and a grade was earned in an accepted one.
pub spec fn State.backs(self, hole: Str, interval: Interval) -> Bool {
  match interval.status {
    :unsampled | :retest(_) => true
    :sent(id) => @batches.row(id.batch) is some(batch)
      and batch.stage is :at_lab | :reported
      and has_sample(batch, id.index, hole, interval.span)
    :accepted(id, grade) => @batches.row(id.batch) is some(batch)
      and batch.stage is :accepted
      and has_sample(batch, id.index, hole, interval.span)
      and earned(batch.samples, id.index) == grade
  }
}

// The sample is waiting for a decision, or has been accepted with a grade.
pub spec fn needs_log(batch: Batch, index: Int) -> Bool {
  batch.stage is :at_lab | :reported
    or (batch.stage is :accepted and earned(batch.samples, index) is not none)
}

pub spec fn State.logs_are_backed(self) -> Bool {
  every name: Text {
    if @holes.row(name) is some(hole) {
      every interval in hole.intervals { @backs(name, interval) }
    }
  }
}

pub spec fn State.samples_are_logged(self) -> Bool {
  every name: Text {
    if @batches.row(name) is some(batch) {
      every index, sample in batch.samples {
        if sample.content is :core(core) and needs_log(batch, index) {
          @holes.row(core.hole) is some(hole) and hole.names(name, index)
        }
      }
    }
  }
}

pub spec fn State.agrees(self) -> Bool { @logs_are_backed() and @samples_are_logged() }

pub proof fn a_new_state_agrees() { claim State {}.agrees() }

// These are the saved logs of all the batch's holes, once it has been closed with these grades.
pub spec fn State.settles_to(
  self,
  logs: Map<Text, Hole>,
  name: Str,
  batch: Batch,
  grades: [units.Grade?],
) -> Bool {
  (every sample in batch.samples {
    if sample.content is :core(core) { logs.has(core.hole) }
  })
    and every hole, log in logs {
      @holes.row(hole) is some(saved) and log.is_settled(saved, name, grades)
    }
}
