// The layers that a report or a hole shows.
import server/scenarios
import ../main { with_server }
import ./helpers {
  Team, accept, decide, digging_limits, drawing, drawing_in, limits, limits_with, open_mine,
  open_mine_with_results, report_bags, send_batch, upload,
}

const upper_layer = `{"from_cm":0,"to_cm":100,"thickness_cm":100,"grade":26.00,"waste_cm":0,"open_above":false,"open_below":true}`

const lower_layer = `{"from_cm":200,"to_cm":300,"thickness_cm":100,"grade":28.00,"waste_cm":0,"open_above":true,"open_below":false}`

test "a preview shows the layers that accepting gives, and saves nothing" with scenarios {
  with_server(() => {
    Team { senior, geologist, .. } = open_mine_with_results()
    preview = geologist.get("/batches/B1/report")
    expect preview.json_at("holes.0.layers") == "[{upper_layer},{lower_layer}]"
    expect preview.json_at("limits") == limits
    expect geologist.get("/holes/KH-1/layers").int_at("layers.size") == 0

    report = accept(senior, "B1")
    expect report.body == preview.body.replace(`"reported"`, `"accepted"`)
    expect geologist.get("/batches/B1/report").body == report.body
    expect geologist.get("/holes/KH-1/layers").body == report.json_at("holes.0")
  })
}

test "a retest joins two layers, and the layers follow the limits" with scenarios {
  with_server(() => {
    Team { senior, geologist, lab, .. } = open_mine_with_results()
    _ = accept(senior, "B1")
    _ = send_batch(geologist, "B2", "ORE KH-1@100 KH-1@150 SAND")
    expect geologist.get("/batches/B2/report").text_at("error") == "wrong_stage"
    _ = upload(lab, "B2", "30 29 27 0")
    expect geologist.get("/batches/B1/report").int_at("holes.0.layers.size") == 2
    expect accept(senior, "B2").json_at("holes.0.layers")
      == `[{"from_cm":0,"to_cm":300,"thickness_cm":300,"grade":27.33,"waste_cm":0,"open_above":false,"open_below":false}]`

    expect senior.put("/limits", `{"min_grade":28,"min_thickness_cm":150}`).status() == 200
    expect geologist.get("/holes/KH-1/layers").json_at("layers")
      == `[{"from_cm":50,"to_cm":300,"thickness_cm":250,"grade":28.00,"waste_cm":100,"open_above":false,"open_below":false}]`
  })
}

// ## Waste and stripping

// KH-2 has beds such as "150 at 30, 5 at null", which have been reported in B1. Its controls pass.
fn open_mine_with_grades(mine_limits: Str, beds: Str, top: Int = 0) -> Team {
  team = open_mine()
  expect team.senior.put("/limits", mine_limits).status() == 200
  report_bags(team, "SAND 0, ORE 30, {beds}", top)
  team
}

fn expect_drawing(mine_limits: Str, beds: Str, expected: Str, top: Int = 0) {
  with_server(() => {
    team = open_mine_with_grades(mine_limits, beds, top)
    expect decide(team.senior, "B1").layers == expected
  })
}

test "a layer's waste adds up, and rock that's just at the grade limit isn't waste" with scenarios {
  expect_drawing(
    limits,
    "10 at 5, 30 at 40, 10 at 19.99, 20 at 20, 15 at 0, 30 at 40, 10 at 5",
    "10 to 115 at 28.57, 25 of waste (105, 10, 0.10)",
  )
}

test "a layer is open where the next centimeter is unlogged or has no grade" with scenarios {
  expect_drawing(limits, "100 at 30", "0 to 100 at 30.00, open below (100, 0, 0.00)")
  expect_drawing(
    limits,
    "100 at 30, 1 at 0",
    "1 to 101 at 30.00, open above (100, 1, 0.01)",
    top: 1,
  )
  expect_drawing(
    limits,
    "1 at null, 100 at 30, 1 at 0, 1 at null, 1 at 0, 100 at 30, 1 at null",
    "1 to 101 at 30.00, open above; 104 to 204 at 30.00, open below (200, 4, 0.02)",
  )
  expect_drawing(
    limits,
    "100 at 30",
    "999900 to 1000000 at 30.00, open above, open below (100, 999900, 9999.00)",
    top: 999_900,
  )
}

test "a hole strips all other rock above its lowest layer's bottom, graded or not" with scenarios {
  expect_drawing(
    limits,
    "5 at null, 100 at 30, 10 at 0, 100 at 30, 500 at 0",
    "15 to 115 at 30.00, open above; 125 to 225 at 30.00 (200, 25, 0.13)",
    top: 10,
  )
  expect_drawing(
    limits,
    "201 at 30, 1 at 0",
    "25 to 226 at 30.00, open above (201, 25, 0.12)",
    top: 25,
  )
}

test "a hole with no layers has no ore, nothing to strip and no ratio" with scenarios {
  with_server(() => {
    expect open_mine().geologist.get("/holes/KH-1/layers").body
      == `{"hole":"KH-1","layers":[],"ore_cm":0,"strip_cm":0}`
  })
}

// ## Under the limits on waste and partings

test "a run of waste is broken by rock that's just at the grade limit" with scenarios {
  expect_drawing(
    digging_limits,
    "40 at 30, 40 at 15, 10 at 20, 40 at 15, 70 at 30",
    "25 to 225 at 23.50, 80 of waste, open above, open below (200, 25, 0.13)",
    top: 25,
  )
}

test "a layer takes in no more unbroken waste than the mine does" with scenarios {
  beds = "90 at 32, 50 at 0, 50 at 0, 90 at 32"
  expect_drawing(
    limits_with("100", "30"),
    beds,
    "0 to 280 at 20.57, 100 of waste, open below (280, 0, 0.00)",
  )
  expect_drawing(digging_limits, beds, "0 to 140 at 20.57, 50 of waste (140, 0, 0.00)")
  expect_drawing(limits_with("49", "30"), beds, "(0, 0)")
}

pub const one_bed = `{"hole":"KH-1","layers":[{"from_cm":1000,"to_cm":1305,"thickness_cm":305,"grade":29.83,"waste_cm":5,"open_above":true,"open_below":true}],"ore_cm":305,"strip_cm":1000,"strip_ratio":3.28}`

pub const two_beds =
  "1000 to 1150 at 30.00, open above; 1155 to 1305 at 30.00, open below (300, 1005, 3.35)"

test "two beds are one layer while their parting is too thin to strip" with scenarios {
  with_server(() => {
    team = open_mine_with_grades(digging_limits, "150 at 30, 5 at 19.9, 150 at 30", top: 1_000)
    expect accept(team.senior, "B1").status() == 200
    expect team.geologist.get("/holes/KH-2/layers").body == one_bed.replace("KH-1", "KH-2")

    expect team.senior.put("/limits", limits).status() == 200
    expect drawing(team.geologist.get("/holes/KH-2/layers").body) == two_beds
    expect drawing_in(team.geologist.get("/batches/B1/report")) == two_beds
  })
}

test "a parting may be just as thin as the mine strips" with scenarios {
  expect_drawing(
    digging_limits,
    "150 at 30, 30 at 10, 150 at 30, 40 at 5",
    "0 to 150 at 30.00; 180 to 330 at 30.00 (300, 30, 0.10)",
  )
  expect_drawing(
    digging_limits,
    "150 at 30, 29 at 10, 150 at 30, 40 at 5",
    "0 to 329 at 28.24, 29 of waste (329, 0, 0.00)",
  )
}

test "some ore may be stripped with a thin parting" with scenarios {
  expect_drawing(
    digging_limits,
    "100 at 30, 25 at 0, 5 at 21, 100 at 30",
    "0 to 100 at 30.00; 130 to 230 at 30.00, open below (200, 30, 0.15)",
  )
}

test "a bed that lies too near a better one is given up" with scenarios {
  expect_drawing(
    digging_limits,
    "100 at 21, 20 at 0, 100 at 22",
    "120 to 220 at 22.00, open below (100, 120, 1.20)",
  )
}

test "an ungraded parting keeps two layers apart until its retest is accepted" with scenarios {
  apart =
    "0 to 150 at 30.00, open below; 155 to 305 at 30.00, open above, open below (300, 5, 0.02)"
  joined = "0 to 305 at 29.67, 5 of waste, open below (305, 0, 0.00)"
  with_server(() => {
    team = open_mine_with_grades(digging_limits, "150 at 30, 5 at null, 150 at 30")
    Team { senior, geologist, lab, .. } = team
    expect drawing_in(accept(senior, "B1")) == apart

    expect send_batch(geologist, "B2", "SAND KH-2@150 ORE").status() == 201
    expect upload(lab, "B2", "0 10 30").status() == 204
    expect drawing_in(geologist.get("/batches/B2/report")) == joined
    expect drawing(geologist.get("/holes/KH-2/layers").body) == apart

    expect drawing_in(accept(senior, "B2")) == joined
    expect drawing(geologist.get("/holes/KH-2/layers").body) == joined
  })
}
