// These tests break each rule in `State.rules` on purpose. The routes never do, so nothing else
// would notice if a rule were weakened or removed.

// Returns the name of the rule that the edit breaks, if any. Each user's id is their role's name.
fn broken_rule(before: State, role: Role, make_edit: fn(edit State)) -> Text? {
  var after = copy before, tx = saved_state.fake_tx(role.name, Moment.epoch(), role.rank)
  make_edit(edit after)
  saved_state.run_rules(before, after, edit tx)
  tx.broken_rule.map(rule => "{rule.text()}")
}

test "only a geologist changes a log" {
  expect broken_rule(State {}, :geologist, state => state.holes.put("H", Hole())) is none
  expect broken_rule(State {}, :laboratory, state => state.holes.put("H", Hole()))
    == "only a geologist changes a log"
}

const sand: Material = :blank(controls.Blank { max_grade: 0.10 })

test "a senior geologist adds a material, and it never changes" {
  rule = "a senior geologist adds a material, and it never changes"
  var start = State {}
  start.materials.put("SAND", sand)
  looser: Material = :blank(controls.Blank { max_grade: 5.00 })
  expect broken_rule(start, :senior, state => state.materials.put("SAND-2", looser)) is none
  expect broken_rule(start, :geologist, state => state.materials.put("SAND-2", looser)) == rule
  expect broken_rule(start, :senior, state => state.materials.put("SAND", looser)) == rule
  expect broken_rule(start, :senior, state => state.materials.remove("SAND")) == rule
}
