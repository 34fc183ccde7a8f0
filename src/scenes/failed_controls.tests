// Which samples a failed control holds, and how a report lists it.
import server/scenarios
import ../main { with_server }
import ./helpers {
  Decision, Team, checks_in, decide, grades_b1, layout_b1, new_reference, open_mine, report_bags,
  send_batch, upload, with_three_beds,
}

const no_layers = "(0, 0)"  // no ore, and nothing to strip

// ## Holds

test "a batch shows which controls failed, and which samples they hold" with scenarios {
  with_server(() => {
    Team { geologist, lab, .. } = open_mine()
    _ = send_batch(geologist, "B1", layout_b1)
    _ = upload(lab, "B1", grades_b1)
    expect checks_in(geologist, "B1")
      == "passed passed passed passed held failed held passed passed passed passed no_result"
  })
}

const low = new_reference("LOW", "15.00", "0.30")

fn expect_decision(bags: Str, expected: Decision) {
  with_server(() => {
    team = open_mine()
    expect team.senior.post("/materials", low).status() == 201
    report_bags(team, bags)
    expect decide(team.senior, "B1") == expected
  })
}

pub const both_held = Decision {
  checks: "passed held held passed failed",
  retests: "0002 held by 0005, 0003 held by 0005",
  layers: no_layers,
  log: "retest retest",
}

test "passing blanks don't vouch for samples when the only reference fails" with scenarios {
  expect_decision("SAND 0, 60, 60, SAND 0, ORE 90", both_held)
}

test "a failed reference's hold runs past blanks, to the passing references" with scenarios {
  expect_decision("ORE 30, 25, SAND 0, 26, ORE 36, 27, SAND 0, 28, ORE 30.5, 29", Decision {
    checks: "passed held passed held failed held passed held passed passed",
    retests: "0002 held by 0005, 0004 held by 0005, 0006 held by 0005, 0008 held by 0005",
    layers: "400 to 500 at 29.00, open above, open below (100, 400, 4.00)",
    log: "retest retest retest retest 29.00",
  })
}

test "a passing reference ends a failed blank's hold" with scenarios {
  expect_decision("SAND 0, 25, ORE 30, 26, SAND 0.11, 27, ORE 30, 28, SAND 0", Decision {
    checks: "passed passed passed held failed held passed passed passed",
    retests: "0004 held by 0005, 0006 held by 0005",
    layers: "0 to 100 at 25.00, open below; 300 to 400 at 28.00, open above, open below (200, 200, 1.00)",
    log: "25.00 retest retest 28.00",
  })
}

test "a lost reference holds even a lost sample, until any reference passes" with scenarios {
  expect_decision("ORE null, 25, SAND 0, null, LOW 15, 27", Decision {
    checks: "failed held passed held passed passed",
    retests: "0002 held by 0001, 0004 held by 0001",
    layers: "200 to 300 at 27.00, open above, open below (100, 200, 2.00)",
    log: "retest retest 27.00",
  })
}

test "a retest names the nearest control that holds it, looking before it first" with scenarios {
  bags = "ORE 36, SAND 0, 25, SAND 1, 26, ORE 30, 27, SAND 0, 28, SAND 1, ORE 29.49"
  expect_decision(bags, Decision {
    checks: "failed passed held failed held passed held passed held failed failed",
    retests: "0003 held by 0001, 0005 held by 0004, 0007 held by 0011, 0009 held by 0010",
    layers: no_layers,
    log: "retest retest retest retest",
  })
}

// ## In a report

// B1 is SAND, ORE and the marl. Its preview, its acceptance and its later report have to agree.
fn expect_failures(grades: Str, failed: Str, layers: Str, retests: Str) {
  with_three_beds(team => {
    expect send_batch(team.geologist, "B1", "SAND ORE KH-1@0").status() == 201
    expect upload(team.lab, "B1", grades).status() == 204
    decision = decide(team.senior, "B1")
    expect decision.layers == layers and decision.retests == retests
    expect team.geologist.get("/batches/B1/report").json_at("failed_controls") == failed
  })
}

const marl_layer = "0 to 100 at 45.00, open below (100, 0, 0.00)"

test "a report lists a failed control, even if it holds nothing" with scenarios {
  failed = `[{"code":"B1-0001","material":"SAND","measured":40.00}]`
  expect_failures("40 30 45", failed, layers: marl_layer, retests: "")
}

test "a report lists no control that's just at its limit" with scenarios {
  expect_failures("0.1 30.5 45", "[]", layers: marl_layer, retests: "")
}

test "a report lists failed controls in code order, and a lost one has no result" with scenarios {
  failed =
    `[{"code":"B1-0001","material":"SAND"},{"code":"B1-0002","material":"ORE","measured":30.51}]`
  expect_failures("null 30.51 45", failed, layers: no_layers, retests: "0003 held by 0002")
}
