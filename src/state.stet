// The stored data, and the rules that every change has to follow.
part agreement

import server/saved_state { Tx }
import server/store
import ./acceptance { earned }
import ./access { Role }
import ./batch { Batch, Control, Core, Stage, Step }
import ./controls { Material }
import ./hole { Hole, Interval, SampleId, Span, Status }
import ./limits { Limits }
import ./password_keys { PasswordKeys }
import ./quality
import ./units

pub data BatchIndexes { waiting_for: store.Index<Text> }  // by the laboratory's id

pub BatchIndexes is store.Indexes<Text, Batch> {
  fn add_keys(edit self, _name: Text, batch: Batch) {
    if batch.stage is :at_lab { @waiting_for.add(batch.lab) }
  }
}

// Each table's key is a name.
pub type State {
  pub holes: store.Table<Text, Hole> = store.Table(),
  pub materials: store.Table<Text, Material> = store.Table(),
  pub retired: store.Table<Text, Moment> = store.Table(),  // when a material was retired
  pub batches: store.Table<Text, Batch, store.InMemory, BatchIndexes> = store.Table(),
  pub limits: Limits? = none,  // There's no default, since only the mine knows what pays.
  pub password_keys: PasswordKeys = PasswordKeys(),
}

pub State is store.Tables

pub const database = saved_state.Database<State>.new()

// Saves a batch along with the logs that it has changed, which are keyed by their holes' names.
pub fn State.save_batch(edit self, name: Str, batch: Batch, take logs: Map<Text, Hole>) {
  claim @has_saved(old self, name, batch, old logs)

  spec entries = logs.entry_list()
  spec var done = 0
  for hole, log in take logs {
    invariant every entry in entries[..done] { @holes.row(entry.key) == entry.value }
    invariant every key: Text {
      (old logs).has(key) or @holes.row(key) == (old @holes).row(key)
    }

    @holes.put(hole, log)
    spec done += 1
  }

  @batches.put(name, batch)
}

pub spec fn State.has_saved(
  self,
  before: State,
  name: Str,
  batch: Batch,
  logs: Map<Text, Hole>,
) -> Bool {
  (every key: Text {
    @holes.row(key) == (logs.get(key) else before.holes.row(key))
  })
    and every key: Text {
      @batches.row(key) == if key == name { some(batch) } else { before.batches.row(key) }
    }
}

pub State is saved_state.Stored {
  keeps_members = true

  // This runs after every change, whichever route made it. If a rule is broken, nothing is saved.
  fn rules(before: State, after: State, edit tx: Tx) {
    // A new table won't compile until it's listed here.
    State { holes: _, materials: _, retired: _, batches: _, limits, password_keys: _ } = after

    // Keep a `proved require` here, or those in the functions below won't be passed on to the
    // routes.
    senior_sets_limits = tx.keeps_rule(
      "only a senior geologist sets the limits",
      tx.role >= Role.senior.rank or limits == before.limits,
    )
    proved require senior_sets_limits

    material_rules(before, after, edit tx)
    log_rules(before, after, edit tx)
    batch_rules(before, after, edit tx)
    agreement_rules(before, after, edit tx)
  }
}

// No row was added, edited or removed, since `all_changes` would have failed it.
inline fn is_unchanged<Row: Equal + Copy + Owned, By: store.Indexes<Text, Row>>(
  before: store.Table<Text, Row, store.InMemory, By>,
  after: store.Table<Text, Row, store.InMemory, By>,
) -> Bool {
  after.all_changes(before, (_, _, _) => false)
}

// ## Rules for the materials

fn material_rules(before: State, after: State, edit tx: Tx) {
  State { materials, retired, .. } = after
  is_senior = tx.role >= Role.senior.rank

  senior_only_adds = tx.keeps_rule(
    "a senior geologist adds a material, and it never changes",
    materials.all_changes(before.materials, (_, was, _) => is_senior and was is none),
  )
  proved require senior_only_adds

  // A reference that zero passes says no more about calibration than a blank does. Earlier
  // versions saved some, so this can't be a rule of the type.
  zero_fails_references = tx.keeps_rule(
    "a new reference fails if it reads zero",
    materials.all_changes(before.materials, (_, _, now) => {
      now is not some(material) or material is :blank(_) or not material.passes(0)
    }),
  )
  proved require zero_fails_references

  senior_retires_for_good = tx.keeps_rule(
    "a senior geologist retires a material, for good",
    retired.all_changes(before.retired, (name, was, _) => {
      is_senior and was is none and materials.has(name)
    }),
  )
  proved require senior_retires_for_good

  retiring_spares_results = tx.keeps_rule(
    "retiring a material changes no log or batch",
    is_unchanged(before.retired, retired)
      or (is_unchanged(before.holes, after.holes) and is_unchanged(before.batches, after.batches)),
  )
  proved require retiring_spares_results
}

// ## Rules for the logs

fn log_rules(before: State, after: State, edit tx: Tx) {
  is_geologist = tx.role >= Role.geologist.rank
  only_geologists_log = tx.keeps_rule(
    "only a geologist changes a log",
    after.holes.all_changes(before.holes, (_, _, _) => is_geologist),
  )
  proved require only_geologists_log

  grades_stay = tx.keeps_rule(
    "a hole is never removed, and an accepted grade never changes",
    after.holes.all_changes(before.holes, (_, was, now) => {
      now is some(later) and (was is not some(earlier) or keeps_grades(earlier, later))
    }),
  )
  proved require grades_stay
}

fn keeps_grades(earlier: Hole, later: Hole) -> Bool {
  claim result == later.has_grades_of(earlier)

  earlier.intervals.all(
    interval => interval.status is not :accepted(_, _)
      or later.has_span_with_status(interval.span, interval.status)
  )
}

// ## Rules for the batches

fn batch_rules(before: State, after: State, edit tx: Tx) {
  moves_forward = tx.keeps_rule(
    "a batch moves forward, each step by the right person",
    after.batches.all_changes(before.batches, (_, was, now) => {
      now is some(batch)
        and may_move(was?.stage, batch.stage, Role.of_rank(tx.role), tx.user_id == batch.lab)
    }),
  )
  proved require moves_forward

  samples_stay = tx.keeps_rule(
    "a batch's samples never change, and nor does a result",
    after.batches.all_changes(before.batches, (_, was, now) => {
      was is not some(earlier) or (now is some(later) and keeps_samples(earlier, later))
    }),
  )
  proved require samples_stay

  new_has_each_kind = tx.keeps_rule(
    "a new batch has a drill sample, a blank and a reference",
    after.batches.all_changes(before.batches, (_, was, now) => {
      was is not none or (now is some(batch) and has_each_kind(batch))
    }),
  )
  proved require new_has_each_kind

  new_has_none_retired = tx.keeps_rule(
    "a new batch has no retired material",
    after.batches.all_changes(before.batches, (_, was, now) => {
      was is not none or (now is some(batch) and not after.has_retired_control(batch))
    }),
  )
  proved require new_has_none_retired

  step_is_recorded = tx.keeps_rule(
    "a batch's history says who took each step, and when",
    after.batches.all_changes(before.batches, (_, was, now) => {
      now is some(batch) and adds_step(was, batch, tx.user_id, tx.now)
    }),
  )
  proved require step_is_recorded

  // Without this record, a batch would pass for one that was accepted under the old rule.
  uses_todays_holds = tx.keeps_rule(
    "a batch is accepted under today's rule for holds",
    after.batches.all_changes(before.batches, (_, _, now) => {
      now is some(batch) and (batch.stage is not :accepted or batch.accepted_under == :to_reference)
    }),
  )
  proved require uses_todays_holds
}

table may_move(was: Stage?, now: Stage, role: Role, is_its_lab: Bool) -> Bool {
  none                             | :at_lab   | :geologist or :senior or :admin | _    => true
  some(:at_lab)                    | :reported | _                               | true => true
  some(:reported)                  | :accepted | :senior or :admin               | _    => true
  some(:at_lab) or some(:reported) | :canceled | :senior or :admin               | _    => true
  _                                | _         | _                               | _    => false
}

fn keeps_samples(earlier: Batch, later: Batch) -> Bool {
  if earlier.lab != later.lab { return false }
  if later.stage is not :reported { return earlier.samples == later.samples }
  earlier.samples.map(sample => sample.content) == later.samples.map(sample => sample.content)
}

fn has_each_kind(batch: Batch) -> Bool {
  batch.samples.any(sample => sample.content is :core(_))
    and batch.samples.any(sample => sample.content is :control(Control { material: :blank(_), .. }))
    and batch.samples.any(
      sample => sample.content is :control(Control { material: :reference(_), .. })
    )
}

fn State.has_retired_control(self, batch: Batch) -> Bool {
  batch.samples.any(sample => sample.content is :control(control) and @retired.has(control.name))
}

fn adds_step(was: Batch?, now: Batch, by: Str, at: Moment) -> Bool {
  step = Step { stage: now.stage, by, at }
  earlier = was else return now.history == [step]
  now.history == earlier.history + [step]
}

// ## Rules that keep the logs and the batches in agreement

fn agreement_rules(before: State, after: State, edit tx: Tx) {
  grades_are_earned = after.holes.all_changes(before.holes, (name, was, now) => {
    earlier = was else Hole()
    now is not some(later) or later.intervals.all(interval => {
      interval.status is not :accepted(_, _)
        or earlier.has_exact_interval(interval)
        or after.has_accepted(name, interval)
    })
  })

  tx.guard_rule("a log's grades are the passing results of accepted batches", grades_are_earned)

  // The `sent` marks and the samples of open batches match one for one. That takes two rules,
  // since a change to either table could break it.
  logs_follow_batches = after.batches.all_changes(before.batches, (name, _, now) => {
    now is some(batch) and after.logs_follow(name, batch)
  })

  tx.guard_rule("a log shows what became of each of a batch's drill samples", logs_follow_batches)

  marks_follow_batches = after.holes.all_changes(before.holes, (name, was, now) => {
    now is some(later) and after.marks_follow(name, was else Hole(), later)
  })

  tx.guard_rule(
    "an interval is marked as sent just while it's in an open batch",
    marks_follow_batches,
  )

  // These three rules rely on the logs and the batches agreeing before the change, so each change
  // has to keep them so for the next.
  if not tx.skips_proof {
    proved require if before.agrees() { after.logs_are_backed() }
    proved require if before.agrees() { after.samples_are_logged() }
    proved require if before.agrees() { after.batches_have_controls() }
    proved require if before.agrees() { grades_are_earned }
    proved require if before.agrees() { logs_follow_batches }
    proved require if before.agrees() { marks_follow_batches }
  }
}

// Whether an accepted batch has a sample from just this depth of this hole, which passed with the
// interval's grade.
fn State.has_accepted(self, hole: Str, interval: Interval) -> Bool {
  claim result == (interval.status is :accepted(_, _) and @backs(hole, interval))

  :accepted(id, grade) = interval.status else return false
  @batches.read(id.batch, batch => {
    batch.stage is :accepted
      and batch.samples.get(id.index)?.content == :core(Core { hole, span: interval.span })
      and quality.verdict(batch, id.index) == :passed(grade)
  }) == true
}

fn State.logs_follow(self, name: Str, batch: Batch) -> Bool {
  for index, sample in batch.samples {
    :core(core) = sample.content else continue
    status = status_owed(batch, SampleId { batch: name, index })
    if @holes.read(core.hole, hole => hole.has_span_with_status(core.span, status)) != true {
      return false
    }
  }

  true
}

// What a log has to say of this drill sample, as its batch reaches its present stage.
fn status_owed(batch: Batch, id: SampleId) -> Status {
  match batch.stage {
    :at_lab | :reported => :sent(id)
    :accepted if quality.verdict(batch, id.index) is :passed(grade) => :accepted(id, grade)
    :accepted | :canceled => :retest(id)
  }
}

fn State.marks_follow(self, hole: Str, earlier: Hole, later: Hole) -> Bool {
  later.intervals.all(interval => interval.status is not :sent(_) or @is_waiting(hole, interval))
    and every at, interval in earlier.intervals {
      // Most intervals are still where they were, which is the quickest thing to test.
      later.intervals.get(at) == interval
        or not @is_waiting(hole, interval)
        or later.has_span_with_status(interval.span, interval.status)
    }
}

// Whether the interval's mark names a sample in an open batch, from just this depth of this hole.
fn State.is_waiting(self, hole: Str, interval: Interval) -> Bool {
  claim result == (interval.status is :sent(_) and @backs(hole, interval))

  :sent(id) = interval.status else return false
  @batches.read(id.batch, batch => {
    batch.is_open()
      and batch.samples.get(id.index)?.content == :core(Core { hole, span: interval.span })
  }) == true
}
