// These tests break each rule in `State.rules` on purpose. The routes never do, so nothing else
// would notice if a rule were weakened or removed.

import ./units

// Returns the name of the rule that the edit breaks, if any. Each user's id is their role's name.
fn broken_rule(before: State, role: Role, make_edit: fn(edit State)) -> Text? {
  var after = copy before, tx = saved_state.fake_tx(role.name, Moment.epoch(), role.rank)
  make_edit(edit after)
  saved_state.run_rules(before, after, edit tx)
  tx.broken_rule.map(rule => "{rule.text()}")
}

const sand: Material = :blank(controls.Blank { max_grade: 0.10 })
const ore: Material = :reference(controls.Reference { grade: 30.00, tolerance: 0.50 })

// Its batch B1 is at this stage, and has a blank, the top 50 cm of the hole H and a reference.
fn with_batch(stage: Stage) -> State {
  span = hole.Span { from_cm: 0, to_cm: 50 }
  var state = State {}, log = Hole()
  log.log([hole.Interval { span, rock: "phosphate" }])
  _ = log.send(0, none, hole.SampleId { batch: "B1", index: 1 })
  samples: List<batch.Sample> = [
    batch.Sample {
      content: :control(batch.Control { name: "SAND", material: sand }),
      measured: 0.05,
    },
    batch.Sample { content: :core(batch.Core { hole: "H", span }), measured: 28.00 },
    batch.Sample { content: :control(Control { name: "ORE", material: ore }), measured: 30.00 },
  ]

  state.holes.put("H", log)
  state.batches.put("B1", Batch { lab: "laboratory", samples, stage, history: [] })
  state
}

fn give_grade(edit state: State, grade: units.Grade?) {
  _ = state.holes.update("H", log => log.settle("B1", [none, grade]))
}

fn retire(edit state: State, material: Str) { state.retired.put(material, Moment.epoch()) }

test "only a senior geologist sets the limits" {
  limits = Limits { min_grade: 20, min_thickness_cm: 100 }
  expect broken_rule(State {}, :senior, state => { state.limits = limits }) is none
  expect broken_rule(State {}, :geologist, state => { state.limits = limits })
    == "only a senior geologist sets the limits"
}

// ## Rules for the materials

test "a senior geologist adds a material, and it never changes" {
  rule = "a senior geologist adds a material, and it never changes"
  var start = State {}
  start.materials.put("SAND", sand)
  looser: Material = :blank(controls.Blank { max_grade: 5.00 })
  expect broken_rule(start, :senior, state => state.materials.put("SAND-2", looser)) is none
  expect broken_rule(start, :geologist, state => state.materials.put("SAND-2", looser)) == rule
  expect broken_rule(start, :senior, state => state.materials.put("SAND", looser)) == rule
  expect broken_rule(start, :senior, state => state.materials.remove("SAND")) == rule
}

test "a new reference fails if it reads zero" {
  wide: Material = :reference(controls.Reference { grade: 30.00, tolerance: 29.99 })
  too_wide: Material = :reference(controls.Reference { grade: 30.00, tolerance: 30.00 })
  var start = State {}
  start.materials.put("OLD", too_wide)
  expect broken_rule(start, :senior, state => state.materials.put("NEW", wide)) is none
  expect broken_rule(start, :senior, state => state.materials.put("NEW", too_wide))
    == "a new reference fails if it reads zero"
}

test "a senior geologist retires a material, for good" {
  rule = "a senior geologist retires a material, for good"
  var start = State {}
  start.materials.put("SAND", sand)
  expect broken_rule(start, :senior, state => retire(edit state, "SAND")) is none
  expect broken_rule(start, :geologist, state => retire(edit state, "SAND")) == rule
  expect broken_rule(start, :senior, state => retire(edit state, "NOPE")) == rule

  retire(edit start, "SAND")
  expect broken_rule(start, :admin, state => state.retired.remove("SAND")) == rule
}

test "retiring a material changes no log or batch" {
  rule = "retiring a material changes no log or batch"
  var start = with_batch(:reported)
  start.materials.put("ORE", ore)
  expect broken_rule(start, :senior, state => {
    retire(edit state, "ORE")
    give_grade(edit state, none)
  }) == rule

  expect broken_rule(start, :senior, state => {
    retire(edit state, "ORE")
    _ = state.batches.update("B1", row => row.move_to(:canceled, "senior", Moment.epoch()))
  }) == rule
}

// ## Rules for the logs

test "only a geologist changes a log" {
  expect broken_rule(State {}, :geologist, state => state.holes.put("H", Hole())) is none
  expect broken_rule(State {}, :laboratory, state => state.holes.put("H", Hole()))
    == "only a geologist changes a log"
}

test "a hole is never removed, and an accepted grade never changes" {
  rule = "a hole is never removed, and an accepted grade never changes"
  var start = with_batch(:accepted)
  give_grade(edit start, 28)
  expect broken_rule(start, :admin, state => state.holes.put("H", Hole())) == rule
  expect broken_rule(start, :admin, state => state.holes.remove("H")) == rule

  // The interval gets another grade, another bottom or another top.
  for (from_cm, to_cm, grade) in [(0, 50, 2_900), (0, 51, 2_800), (1, 50, 2_800)] {
    status: hole.Status =
      :accepted(hole.SampleId { batch: "B1", index: 1 }, units.Percent.units(grade))
    var log = Hole()
    log.log([Interval { span: hole.Span { from_cm, to_cm }, rock: "phosphate", status }])
    expect broken_rule(start, :admin, state => state.holes.put("H", log)) == rule
  }
}

// ## Rules for the batches

// The log follows the batch, as it would in a route.
fn rule_broken_by_move(was: Stage, now: Stage, role: Role) -> Text? {
  broken_rule(with_batch(was), role, state => {
    _ = state.batches.update("B1", row => row.move_to(now, role.name, Moment.epoch()))
    if now is :accepted { give_grade(edit state, 28) }
    if now is :canceled { give_grade(edit state, none) }
  })
}

test "a batch moves forward, each step by the right person" {
  rule = "a batch moves forward, each step by the right person"
  expect rule_broken_by_move(:at_lab, :reported, :laboratory) is none
  expect rule_broken_by_move(:at_lab, :reported, :admin) == rule
  expect rule_broken_by_move(:reported, :accepted, :senior) is none
  expect rule_broken_by_move(:reported, :accepted, :geologist) == rule
  expect rule_broken_by_move(:at_lab, :accepted, :senior) == rule
  expect rule_broken_by_move(each(Stage.at_lab, Stage.reported), :canceled, :senior) is none
  expect rule_broken_by_move(:reported, :canceled, :geologist) == rule
  expect rule_broken_by_move(:accepted, :canceled, :senior) == rule
  expect rule_broken_by_move(:canceled, :accepted, :senior) == rule
  expect rule_broken_by_move(:reported, :at_lab, each(Role.all)) == rule
  expect broken_rule(with_batch(:at_lab), :admin, state => state.batches.remove("B1")) == rule
}

test "a batch that was accepted under the old rule can't be put under the new one" {
  expect broken_rule(with_batch(:accepted), :admin, state => {
    _ = state.batches.update("B1", row => { row.accepted_under = :to_reference })
  }) == "a batch moves forward, each step by the right person"
}

test "a batch's samples never change, and nor does a result" {
  expect broken_rule(with_batch(:reported), :senior, state => {
    _ = state.batches.update("B1", row => {
      row.stage = :accepted
      row.samples[1].measured = 35
    })
  }) == "a batch's samples never change, and nor does a result"

  expect broken_rule(with_batch(:at_lab), :laboratory, state => {
    _ = state.batches.update("B1", row => {
      row.stage = :reported
      row.samples.swap(0, 1)
    })
  }) == "a batch's samples never change, and nor does a result"
}

test "a batch stays with its laboratory" {
  rule = "a batch's samples never change, and nor does a result"
  expect broken_rule(with_batch(:reported), :senior, state => {
    _ = state.batches.update("B1", row => { row = Batch { ..row, stage: :accepted, lab: "rival" } })
  }) == rule

  // Here a laboratory makes itself the owner of a rival's batch, so as to report on it.
  var rivals = with_batch(:at_lab)
  _ = rivals.batches.update("B1", row => { row.lab = "rival" })
  expect broken_rule(rivals, :laboratory, state => {
    _ = state.batches.update("B1", row => {
      row = Batch { ..row, stage: :reported, lab: "laboratory" }
    })
  }) == rule
}

test "a new batch has a drill sample, a blank and a reference" {
  sent = with_batch(:at_lab)
  left_out = each(0..=3)
  broken = broken_rule(State {}, :geologist, state => {
    state.holes.put("H", sent.holes.get("H") else panic("it has that hole"))
    var new = sent.batches.get("B1") else panic("it has that batch")
    if left_out < 3 { _ = new.samples.remove(left_out) }
    new.move_to(:at_lab, "geologist", Moment.epoch())
    state.batches.put("B1", new)
  })

  if left_out < 3 {
    expect broken == "a new batch has a drill sample, a blank and a reference"
  } else {
    expect broken is none
  }
}

test "a new batch has no retired material" {
  new = with_batch(:at_lab).batches.get("B1") else panic("it has that batch")
  var start = State {}
  retire(edit start, each("SAND", "ORE"))
  expect broken_rule(start, :geologist, state => state.batches.put("B1", new))
    == "a new batch has no retired material"
}

test "a batch's history says who took each step, and when" {
  sent = Step { stage: :at_lab, by: "geologist", at: Moment.epoch() }
  canceled = Step { stage: :canceled, by: "senior", at: Moment.epoch() }
  histories: List<List<Step>> = [
    [sent],
    [canceled],
    [Step { ..sent, by: "admin" }, canceled],
    [sent, Step { ..canceled, by: "admin" }],
    [sent, Step { ..canceled, stage: :accepted }],
    [sent, Step { ..canceled, at: Moment.epoch() + 1s }],
  ]

  var start = with_batch(:at_lab)
  _ = start.batches.update("B1", row => { row.history = [sent] })
  for history in histories {
    expect broken_rule(start, :senior, state => {
      _ = state.batches.update("B1", row => { row = Batch { ..row, stage: :canceled, history } })
      give_grade(edit state, none)
    }) == "a batch's history says who took each step, and when"
  }
}

test "a batch is accepted under today's rule for holds" {
  records: List<batch.HoldRule?> = [none, :to_any_control]
  for record in records {
    expect broken_rule(with_batch(:reported), :senior, state => {
      _ = state.batches.update("B1", row => {
        row.move_to(:accepted, "senior", Moment.epoch())
        row.accepted_under = record
      })

      give_grade(edit state, 28)
    }) == "a batch is accepted under today's rule for holds"
  }
}

// ## Rules that keep the logs and the batches in agreement

test "a log's grades are the passing results of accepted batches" {
  rule = "a log's grades are the passing results of accepted batches"
  expect broken_rule(with_batch(:accepted), :senior, state => give_grade(edit state, 28)) is none
  expect broken_rule(with_batch(:accepted), :senior, state => give_grade(edit state, 29)) == rule
  expect broken_rule(with_batch(:reported), :senior, state => give_grade(edit state, 28)) == rule

  var failed = with_batch(:accepted)
  _ = failed.batches.update("B1", row => { row.samples[0].measured = 0.11 })
  expect broken_rule(failed, :senior, state => give_grade(edit state, 28)) == rule
}

test "a grade can't come from another hole, another depth or a control" {
  content = each(
    batch.Content.core(Core { hole: "G", span: hole.Span { from_cm: 0, to_cm: 50 } }),
    batch.Content.core(Core { hole: "H", span: hole.Span { from_cm: 1, to_cm: 50 } }),
    batch.Content.core(Core { hole: "H", span: hole.Span { from_cm: 0, to_cm: 49 } }),
    batch.Content.control(batch.Control {
      name: "ANY",
      material: :blank(controls.Blank { max_grade: 100 }),
    }),
  )

  var start = with_batch(:accepted)
  _ = start.batches.update("B1", row => { row.samples[1].content = content })
  expect broken_rule(start, :senior, state => give_grade(edit state, 28))
    == "a log's grades are the passing results of accepted batches"
}

const logged_rule = "a log shows what became of each of a batch's drill samples"

test "a batch can't be sent without marking its intervals" {
  sent = with_batch(:at_lab)
  var twin = sent.batches.get("B1") else panic("it has that batch")
  twin.move_to(:at_lab, "geologist", Moment.epoch())
  expect broken_rule(sent, :geologist, state => state.batches.put("B2", twin)) == logged_rule
  expect broken_rule(State {}, :geologist, state => state.batches.put("B1", twin)) == logged_rule
}

test "a batch can't be closed with a mark left behind, or a passing result left out" {
  stage = each(Stage.accepted, Stage.canceled)
  expect broken_rule(with_batch(:reported), :senior, state => {
    _ = state.batches.update("B1", row => row.move_to(stage, "senior", Moment.epoch()))
  }) == logged_rule

  expect broken_rule(with_batch(:reported), :senior, state => {
    _ = state.batches.update("B1", row => row.move_to(:accepted, "senior", Moment.epoch()))
    give_grade(edit state, none)
  }) == logged_rule
}

// Replaces the log of H with these intervals, while B1 is at this stage.
fn rule_broken_by_log(stage: Stage, intervals: [(units.Depth, units.Depth, Status)]) -> Text? {
  var log = Hole()
  for (from_cm, to_cm, status) in intervals {
    log.log([Interval { span: hole.Span { from_cm, to_cm }, rock: "phosphate", status }])
  }

  broken_rule(with_batch(stage), :geologist, state => state.holes.put("H", log))
}

fn mark(batch: Str, index: Size) -> Status { :sent(SampleId { batch, index }) }

test "an interval is marked as sent just while it's in an open batch" {
  rule = "an interval is marked as sent just while it's in an open batch"
  stage = each(Stage.at_lab, Stage.reported)
  own = mark("B1", 1)
  expect rule_broken_by_log(stage, [(0, 50, own), (50, 90, :unsampled)]) is none
  expect rule_broken_by_log(:canceled, [(0, 50, own), (50, 90, :unsampled)]) == rule
  expect rule_broken_by_log(stage, []) == rule
  expect rule_broken_by_log(stage, [(0, 50, :unsampled)]) == rule
  expect rule_broken_by_log(stage, [(0, 51, own)]) == rule
  expect rule_broken_by_log(stage, [(1, 50, own)]) == rule
  for stray in [own, mark("B1", 0), mark("B1", 3), mark("B2", 1)] {
    expect rule_broken_by_log(stage, [(0, 50, own), (50, 90, stray)]) == rule
  }
}

test "the rock of an interval that's sent or accepted may be renamed" {
  stage = each(Stage.at_lab, Stage.reported, Stage.accepted)
  var start = with_batch(stage), log = Hole()
  if stage is :accepted { give_grade(edit start, 28) }
  saved = start.holes.get("H") else panic("it has that hole")
  log.log([Interval { ..saved.intervals[0], rock: "marl" }])
  expect broken_rule(start, :geologist, state => state.holes.put("H", log)) is none
}
