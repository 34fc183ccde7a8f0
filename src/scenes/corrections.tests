// Correcting an interval's depths or rock.
import tasks
import server/scenarios
import ./helpers {
  Team, accept, beds_in_log, correct, drawing_in, four_beds, new_interval, restart, send_batch,
  upload, with_four_beds, with_key,
}

// ## Before anything is sent

test "a rock is renamed, and the same correction again changes nothing" with scenarios {
  with_four_beds(team => {
    log = team.geologist.get("/holes/KH-1").body
    for _ in 0..2 {
      expect correct(team.geologist, 100, 100, 250, "coprolitic phosphate").status() == 204
      expect team.geologist.get("/holes/KH-1").body == log.replace("sandy", "coprolitic")
    }
  })
}

fn expect_correction(at: Int, from_cm: Int, to_cm: Int, rock: Str, spans: Str) {
  [marl, phosphate, clay, limestone] = spans.words().list() else panic("there are four beds")
  with_four_beds(team => {
    expect correct(team.geologist, at, from_cm, to_cm, rock).status() == 204
    expect beds_in_log(team.geologist)
      == "{marl} marl, {phosphate} sandy phosphate, {clay} clay, {limestone} limestone"
  })
}

test "a neighbor follows the end that it touched, until it's 1 cm thick" with scenarios {
  expect_correction(100, 120, 200, "sandy phosphate", "0-120 120-200 200-300 400-500")
  expect_correction(100, 1, 299, "sandy phosphate", "0-1 1-299 299-300 400-500")
  expect_correction(0, 20, 100, "marl", "20-100 100-250 250-300 400-500")
}

test "a neighbor that didn't touch stays where it is, and may be reached" with scenarios {
  expect_correction(250, 250, 400, "clay", "0-100 100-250 250-400 400-500")
  expect_correction(400, 310, 320, "limestone", "0-100 100-250 250-300 310-320")
}

test "a correction that a neighbor has no room for changes nothing, and says why" with scenarios {
  with_four_beds(team => {
    for (at, from_cm, to_cm, code, why) in [
      (100, 0, 250, "too_thin", "leave the interval at 0 to 100 cm less than 1 cm thick"),
      (100, 90, 300, "too_thin", "leave the interval at 250 to 300 cm less than 1 cm thick"),
      (250, 240, 401, "overlap", "run into or past the interval at 400 to 500 cm"),
      (400, 299, 500, "overlap", "run into or past the interval at 250 to 300 cm"),
      (250, 600, 700, "overlap", "run into or past the interval at 400 to 500 cm"),
    ] {
      refused = correct(team.geologist, at, from_cm, to_cm, "chert")
      expect refused.status() == 409 and refused.text_at("error") == code
      expect refused.text_at("message") == "That would {why}."
      expect beds_in_log(team.geologist) == four_beds
    }
  })
}

test "a correction needs a good body, a logged interval and a geologist" with scenarios {
  with_four_beds(team => {
    Team { geologist, lab, .. } = team
    for (from_cm, to_cm) in [(250, 250), (-1, 250), (100, 1_000_001)] {
      expect correct(geologist, 100, from_cm, to_cm, "sandy phosphate").status() == 400
    }

    for rock in ["", " ", "x".repeat(201)] {
      expect correct(geologist, 100, 100, 250, rock).status() == 400
    }

    expect geologist.put("/holes/KH-1/intervals/100", `{"from_cm":100,"rock":"chert"}`).status()
      == 400
    expect correct(geologist, 150, 100, 250, "chert").status() == 404
    expect geologist.put("/holes/KH-9/intervals/100", new_interval(100, 250, "chert")).status()
      == 404
    expect correct(lab, 100, 100, 250, "chert").status() == 403
    expect beds_in_log(geologist) == four_beds
  })
}

// ## Once a sample has gone

test "a rock is renamed after its sample has gone, and its results don't change" with scenarios {
  paths = ["/holes/KH-1/layers", "/batches/B1", "/batches/B1/report"]
  with_four_beds(team => {
    Team { senior, geologist, lab, .. } = team
    expect send_batch(geologist, "B1", "KH-1@100 SAND ORE").status() == 201
    expect correct(geologist, 100, 100, 250, "phosphatic sand").status() == 204
    expect geologist.get("/holes/KH-1").json_at("intervals.1")
      == `{"from_cm":100,"to_cm":250,"rock":"phosphatic sand","status":"sent","code":"B1-0001"}`

    expect upload(lab, "B1", "30 0 30").status() == 204
    expect drawing_in(accept(senior, "B1"))
      == "100 to 250 at 30.00, open above, open below (150, 100, 0.67)"
    before = paths.map(path => geologist.get(path).body)
    expect correct(geologist, 100, 100, 250, "coprolitic phosphate").status() == 204
    expect geologist.get("/holes/KH-1").json_at("intervals.1")
      == `{"from_cm":100,"to_cm":250,"rock":"coprolitic phosphate","status":"accepted","code":"B1-0001","grade":30.00}`
    expect paths.map(path => geologist.get(path).body) == before
  })
}

test "neither end of a sent or accepted interval moves, even for a neighbor" with scenarios {
  stage = each("at_lab", "reported", "accepted")
  (code, why) = if stage == "accepted" {
    ("already_accepted", "has a grade")
  } else {
    ("already_sent", "is in a batch")
  }

  with_four_beds(team => {
    Team { senior, geologist, lab, .. } = team
    expect send_batch(geologist, "B1", "KH-1@100 SAND ORE").status() == 201
    if stage != "at_lab" { expect upload(lab, "B1", "30 0 30").status() == 204 }
    if stage == "accepted" { expect accept(senior, "B1").status() == 200 }

    log = geologist.get("/holes/KH-1").body
    for (at, from_cm, to_cm) in [
      (100, 99, 250),
      (100, 101, 250),
      (100, 100, 249),
      (100, 100, 251),
      (0, 0, 99),
      (0, 0, 101),
      (250, 249, 300),
      (250, 251, 300),
    ] {
      refused = correct(geologist, at, from_cm, to_cm, "chert")
      expect refused.status() == 409 and refused.text_at("error") == code
      expect refused.text_at("message")
        == "The interval at 100 to 250 cm {why}, so its ends can't move."
      expect geologist.get("/holes/KH-1").body == log
    }

    // Its neighbors' other ends are free.
    expect correct(geologist, 0, 10, 100, "chert").status() == 204
    expect correct(geologist, 250, 250, 310, "clay").status() == 204
    expect beds_in_log(geologist)
      == "10-100 chert, 100-250 sandy phosphate, 250-310 clay, 400-500 limestone"
  })
}

// ## Restarts, races and faults

test "a correction outlasts a restart, and can be repeated with its key" with scenarios {
  corrected = "0-90 marl, 90-270 sandy phosphate, 270-300 clay, 400-500 limestone"
  with_four_beds(team => {
    keyed = with_key(team.geologist, "contacts")
    expect correct(keyed, 100, 90, 270, "sandy phosphate").status() == 204
    expect beds_in_log(team.geologist) == corrected

    restart()
    expect beds_in_log(team.geologist) == corrected
    expect correct(keyed, 100, 90, 270, "sandy phosphate").status() == 204
    expect correct(team.geologist, 100, 90, 270, "sandy phosphate").status() == 404
    expect beds_in_log(team.geologist) == corrected
  })
}

test "when a contact is corrected from both sides at once, it stays one contact" with scenarios {
  with_four_beds(team => {
    statuses = simulate(only: [], () => {
      tasks.map_index(2, i => {
        if i == 0 {
          correct(team.geologist, 0, 0, 90, "marl").status()
        } else {
          correct(team.senior, 100, 110, 250, "sandy phosphate").status()
        }
      })
    })

    // If the marl goes first, no interval begins at 100 any more.
    expect statuses == [204, 404] or statuses == [204, 204]
    expect beds_in_log(team.geologist) == four_beds.replace("100", "90")
  })
}

test "when an interval is sent as its neighbor moves, the batch has its logged depths"
    with scenarios {
  with_four_beds(team => {
    statuses = simulate(only: [], () => {
      tasks.map_index(2, i => {
        if i == 0 {
          correct(team.geologist, 250, 260, 300, "clay").status()
        } else {
          send_batch(team.senior, "B1", "KH-1@100 SAND ORE").status()
        }
      })
    })

    expect statuses == [204, 201] or statuses == [409, 201]
    contact = if statuses[0] == 204 { 260 } else { 250 }
    expect beds_in_log(team.geologist) == four_beds.replace("250", "{contact}")
    expect team.geologist.get("/batches/B1").int_at("samples.0.to_cm") == contact
  })
}

test "whatever fails, a correction is made whole or not at all" with scenarios {
  corrected = "0-90 marl, 90-270 chert, 270-300 clay, 400-500 limestone"
  with_four_beds(team => {
    keyed = with_key(team.geologist, "contacts")
    reply = simulate(() => correct(keyed, 100, 90, 270, "chert"))

    beds = beds_in_log(team.geologist)
    expect beds == corrected or (beds == four_beds and reply.end is not :status(204))
    expect correct(keyed, 100, 90, 270, "chert").status() == 204
    expect beds_in_log(team.geologist) == corrected
  })
}
