// The stored data, and the rules that every change has to follow.
part agreement

import server/saved_state { Tx }
import server/store
import ./acceptance { earned }
import ./access { Role }
import ./batch { Batch, Control, Core, Stage, Step }
import ./controls { Material }
import ./hole { Hole, Interval, SampleId, Span, Status }
import ./layers { Limits }
import ./password_keys { PasswordKeys }
import ./quality
import ./units

pub data BatchIndexes { waiting_for: store.Index<Text> }  // by the laboratory's id

pub BatchIndexes is store.Indexes<Text, Batch> {
  fn add_keys(edit self, _name: Text, batch: Batch) {
    if batch.stage is :at_lab { @waiting_for.add(batch.lab) }
  }
}

// Each table's key is a name.
pub type State {
  pub holes: store.Table<Text, Hole> = store.Table(),
  pub materials: store.Table<Text, Material> = store.Table(),
  pub retired: store.Table<Text, Moment> = store.Table(),  // when a material was retired
  pub batches: store.Table<Text, Batch, store.InMemory, BatchIndexes> = store.Table(),
  pub limits: Limits? = none,  // There's no default, since only the mine knows what pays.
  pub password_keys: PasswordKeys = PasswordKeys(),
}

pub State is store.Tables

pub const database = saved_state.Database<State>.new()

// Saves a batch along with the logs that it has changed, which are keyed by their holes' names.
pub fn State.save_batch(edit self, name: Str, batch: Batch, take logs: Map<Text, Hole>) {
  claim @has_saved(old self, name, batch, old logs)

  spec entries = logs.entry_list()
  spec var done = 0
  for hole, log in take logs {
    invariant every entry in entries[..done] { @holes.row(entry.key) == entry.value }
    invariant every key: Text {
      (old logs).has(key) or @holes.row(key) == (old @holes).row(key)
    }

    @holes.put(hole, log)
    spec done += 1
  }

  @batches.put(name, batch)
}

pub spec fn State.has_saved(
  self,
  before: State,
  name: Str,
  batch: Batch,
  logs: Map<Text, Hole>,
) -> Bool {
  (every key: Text {
    @holes.row(key) == (logs.get(key) else before.holes.row(key))
  })
    and every key: Text {
      @batches.row(key) == if key == name { some(batch) } else { before.batches.row(key) }
    }
}

pub State is saved_state.Stored {
  keeps_members = true

  // This runs after every change, whichever route made it. If a rule is broken, nothing is saved.
  fn rules(before: State, after: State, edit tx: Tx) {
    // A new table won't compile until it's listed here.
    State { holes, materials, retired, batches, limits, password_keys: _ } = after

    is_geologist = tx.role >= Role.geologist.rank
    only_geologists = holes.all_changes(before.holes, (_, _, _) => is_geologist)
    kept_only_geologists = tx.keeps_rule("only a geologist changes a log", only_geologists)
    proved require kept_only_geologists

    is_senior = tx.role >= Role.senior.rank
    only_added = materials.all_changes(before.materials, (_, was, _) => is_senior and was is none)
    kept_only_added =
      tx.keeps_rule("a senior geologist adds a material, and it never changes", only_added)
    proved require kept_only_added

    // A reference that zero passes says no more about calibration than a blank does. Earlier
    // versions saved some, so this can't be a rule of the type.
    needs_phosphate = materials.all_changes(before.materials, (_, _, now) => {
      now is not some(material) or material is :blank(_) or not material.passes(0)
    })

    kept_references = tx.keeps_rule("a new reference fails if it reads zero", needs_phosphate)
    proved require kept_references

    for_good = retired.all_changes(before.retired, (name, was, _) => {
      is_senior and was is none and materials.has(name)
    })

    kept_retired = tx.keeps_rule("a senior geologist retires a material, for good", for_good)
    proved require kept_retired

    // A table passes a test of `false` just when none of its rows changed.
    retires_only = retired.all_changes(before.retired, (_, _, _) => false)
      or (holes.all_changes(before.holes, (_, _, _) => false)
        and batches.all_changes(before.batches, (_, _, _) => false))
    kept_results = tx.keeps_rule("retiring a material changes no log or batch", retires_only)
    proved require kept_results

    kept_limits =
      tx.keeps_rule("only a senior geologist sets the limits", is_senior or limits == before.limits)
    proved require kept_limits

    in_order = batches.all_changes(before.batches, (_, was, now) => {
      now is some(batch)
        and may_move(was?.stage, batch.stage, Role.of_rank(tx.role), tx.user_id == batch.lab)
    })

    kept_in_order = tx.keeps_rule("a batch moves forward, each step by the right person", in_order)
    proved require kept_in_order

    is_kept = batches.all_changes(before.batches, (_, was, now) => {
      was is not some(earlier) or (now is some(later) and keeps_samples(earlier, later))
    })

    kept_samples = tx.keeps_rule("a batch's samples never change, and nor does a result", is_kept)
    proved require kept_samples

    is_mixed = batches.all_changes(before.batches, (_, was, now) => {
      was is not none or (now is some(batch) and has_each_kind(batch))
    })

    kept_mix = tx.keeps_rule("a new batch has a drill sample, a blank and a reference", is_mixed)
    proved require kept_mix

    none_retired = batches.all_changes(before.batches, (_, was, now) => {
      was is not none or (now is some(batch) and not after.has_retired_control(batch))
    })

    kept_in_use = tx.keeps_rule("a new batch has no retired material", none_retired)
    proved require kept_in_use

    is_final = holes.all_changes(before.holes, (_, was, now) => {
      now is some(later) and (was is not some(earlier) or keeps_grades(earlier, later))
    })

    kept_final =
      tx.keeps_rule("a hole is never removed, and an accepted grade never changes", is_final)
    proved require kept_final

    is_earned = holes.all_changes(before.holes, (name, was, now) => {
      earlier = was else Hole()
      now is not some(later) or later.intervals.all(interval => {
        interval.status is not :accepted(_, _)
          or earlier.has(interval)
          or after.has_accepted(name, interval)
      })
    })

    tx.guard_rule("a log's grades are the passing results of accepted batches", is_earned)

    // The `sent` marks and the samples of open batches match one for one. That takes two rules,
    // since a change to either table could break it.
    is_logged = batches.all_changes(before.batches, (name, _, now) => {
      now is some(batch) and after.logs_follow(name, batch)
    })

    tx.guard_rule("a log shows what became of each of a batch's drill samples", is_logged)

    is_marked = holes.all_changes(before.holes, (name, was, now) => {
      now is some(later) and after.marks_follow(name, was else Hole(), later)
    })

    tx.guard_rule("an interval is marked as sent just while it's in an open batch", is_marked)

    is_recorded = batches.all_changes(before.batches, (_, was, now) => {
      now is some(batch) and adds_step(was, batch, tx.user_id, tx.now)
    })

    kept_history = tx.keeps_rule("a batch's history says who took each step, and when", is_recorded)
    proved require kept_history

    // Without this record, a batch would pass for one that was accepted under the old rule.
    is_current = batches.all_changes(before.batches, (_, _, now) => {
      now is some(batch) and (batch.stage is not :accepted or batch.accepted_under == :to_reference)
    })

    kept_current = tx.keeps_rule("a batch is accepted under today's rule for holds", is_current)
    proved require kept_current

    // The three guarded rules rely on the logs and the batches agreeing before the change.
    if not tx.skips_proof {
      proved require if before.agrees() { after.logs_are_backed() }
      proved require if before.agrees() { after.samples_are_logged() }
      proved require if before.agrees() { after.batches_have_controls() }
      proved require if before.agrees() { is_earned }
      proved require if before.agrees() { is_logged }
      proved require if before.agrees() { is_marked }
    }
  }
}

table may_move(was: Stage?, now: Stage, role: Role, is_its_lab: Bool) -> Bool {
  none                             | :at_lab   | :geologist or :senior or :admin | _    => true
  some(:at_lab)                    | :reported | _                               | true => true
  some(:reported)                  | :accepted | :senior or :admin               | _    => true
  some(:at_lab) or some(:reported) | :canceled | :senior or :admin               | _    => true
  _                                | _         | _                               | _    => false
}

fn has_each_kind(batch: Batch) -> Bool {
  batch.samples.any(sample => sample.content is :core(_))
    and batch.samples.any(sample => sample.content is :control(Control { material: :blank(_), .. }))
    and batch.samples.any(
      sample => sample.content is :control(Control { material: :reference(_), .. })
    )
}

fn State.has_retired_control(self, batch: Batch) -> Bool {
  batch.samples.any(sample => sample.content is :control(control) and @retired.has(control.name))
}

fn keeps_samples(earlier: Batch, later: Batch) -> Bool {
  if earlier.lab != later.lab { return false }
  if later.stage is not :reported { return earlier.samples == later.samples }
  earlier.samples.map(sample => sample.content) == later.samples.map(sample => sample.content)
}

fn adds_step(was: Batch?, now: Batch, by: Str, at: Moment) -> Bool {
  step = Step { stage: now.stage, by, at }
  earlier = was else return now.history == [step]
  now.history == earlier.history + [step]
}

fn keeps_grades(earlier: Hole, later: Hole) -> Bool {
  claim result == later.has_grades_of(earlier)

  earlier.intervals.all(interval => interval.status is not :accepted(_, _) or later.keeps(interval))
}

// Whether an accepted batch has a sample from just this depth of this hole, which passed with the
// interval's grade.
fn State.has_accepted(self, hole: Str, interval: Interval) -> Bool {
  claim result == (interval.status is :accepted(_, _) and @backs(hole, interval))

  :accepted(id, grade) = interval.status else return false
  @batches.read(id.batch, batch => {
    batch.stage is :accepted
      and batch.samples.get(id.index)?.content == :core(Core { hole, span: interval.span })
      and quality.verdict(batch, id.index) == :passed(grade)
  }) == true
}

fn State.logs_follow(self, name: Str, batch: Batch) -> Bool {
  for index, sample in batch.samples {
    :core(core) = sample.content else continue
    status = status_owed(batch, SampleId { batch: name, index })
    if @holes.read(core.hole, hole => hole.status_at(core.span) == status) != true { return false }
  }

  true
}

// What a log has to say of this drill sample, as its batch reaches its present stage.
fn status_owed(batch: Batch, id: SampleId) -> Status {
  match batch.stage {
    :at_lab | :reported => :sent(id)
    :accepted if quality.verdict(batch, id.index) is :passed(grade) => :accepted(id, grade)
    :accepted | :canceled => :retest(id)
  }
}

fn State.marks_follow(self, hole: Str, earlier: Hole, later: Hole) -> Bool {
  later.intervals.all(interval => interval.status is not :sent(_) or @is_waiting(hole, interval))
    and every at, interval in earlier.intervals {
      // Most intervals are still where they were, which is the quickest thing to test.
      later.intervals.get(at) == interval
        or not @is_waiting(hole, interval)
        or later.keeps(interval)
    }
}

// Whether the interval's mark names a sample in an open batch, from just this depth of this hole.
fn State.is_waiting(self, hole: Str, interval: Interval) -> Bool {
  claim result == (interval.status is :sent(_) and @backs(hole, interval))

  :sent(id) = interval.status else return false
  @batches.read(id.batch, batch => {
    batch.is_open()
      and batch.samples.get(id.index)?.content == :core(Core { hole, span: interval.span })
  }) == true
}
