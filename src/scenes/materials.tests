// The materials that blanks and references are made of.
import tasks
import server/scenarios
import ../main { with_server }
import ./helpers {
  Team, accept, add_team, as_shown, drawing_in, grades_in_log, new_reference, ore, restart,
  retests_in, retire, sand, send_batch, upload, with_three_beds,
}

// ## Adding

test "a senior geologist adds each material once" with scenarios {
  with_server(() => {
    Team { senior, geologist, .. } = add_team()
    expect geologist.post("/materials", sand).status() == 403
    expect senior.post("/materials", sand).status() == 201
    expect senior.post("/materials", sand.replace("0.10", "5")).status() == 409
    for grade in ["-0.01", "100.01", "30.001"] {
      expect senior.post("/materials", ore.replace("30.00", grade)).status() == 400
    }

    expect geologist.get("/materials").json_at("items") == "[{as_shown(sand)}]"
  })
}

test "a new reference's tolerance has to be less than its grade" with scenarios {
  with_server(() => {
    senior = add_team().senior
    for (grade, tolerance) in [("30", "50"), ("30", "30"), ("0", "0.1"), ("0", "0")] {
      expect senior.post("/materials", new_reference("TYPO", grade, tolerance)).status() == 400
    }

    expect senior.get("/materials").json_at("items") == "[]"
    for material in [
      new_reference("WIDE", "30.00", "29.99"),
      new_reference("EXACT", "30.00", "0.00"),
      sand.replace("0.10", "0.00"),
    ] {
      added = senior.post("/materials", material)
      expect added.status() == 201 and added.body == as_shown(material)
    }
  })
}

// ## Retiring

test "a retired material goes in no new batch, and one that's sent is judged as before"
    with scenarios {
  with_three_beds(team => {
    Team { senior, geologist, lab, .. } = team
    wide = new_reference("WIDE", "30.00", "5.00")
    expect senior.post("/materials", wide).status() == 201
    expect send_batch(geologist, "B1", "SAND KH-1@0 WIDE").status() == 201
    expect retire(geologist, "WIDE").status() == 403
    for _ in 0..2 { expect retire(senior, "WIDE").status() == 204 }
    expect retire(senior, "NOPE").status() == 404

    restart()
    expect geologist.get("/materials").json_at("items")
      == "[{as_shown(ore)},{as_shown(sand)},{as_shown(wide, is_retired: true)}]"

    refused = send_batch(geologist, "B2", "SAND KH-1@110 WIDE")
    expect refused.status() == 409 and refused.text_at("error") == "retired"
    expect refused.text_at("field") == "samples[2]"
    expect geologist.get("/batches/B2").status() == 404
    expect grades_in_log(geologist) == "sent unsampled unsampled"
    again = senior.post("/materials", new_reference("WIDE", "30", "0.5"))
    expect again.status() == 409 and again.text_at("error") == "taken"

    expect upload(lab, "B1", "0 28 34").status() == 204
    expect drawing_in(accept(senior, "B1")) == "0 to 100 at 28.00, open below (100, 0, 0.00)"
  })
}

test "retiring a failed reference changes nothing in its batch's report" with scenarios {
  with_three_beds(team => {
    Team { senior, geologist, lab, .. } = team
    expect send_batch(geologist, "B1", "SAND KH-1@0 ORE").status() == 201
    expect upload(lab, "B1", "0 28 31").status() == 204
    preview = geologist.get("/batches/B1/report")
    expect retests_in(preview) == "0002 held by 0003"
    expect preview.json_at("failed_controls")
      == `[{"code":"B1-0003","material":"ORE","measured":31.00}]`

    expect retire(senior, "ORE").status() == 204
    expect geologist.get("/batches/B1/report").body == preview.body
    expect accept(senior, "B1").body == preview.body.replace(`"reported"`, `"accepted"`)
  })
}

test "a batch that races its blank's retirement is sent whole or not at all" with scenarios {
  with_three_beds(team => {
    statuses = simulate(only: [], () => {
      tasks.map_index(3, i => match i {
        0 => retire(team.senior, "SAND").status()
        1 => retire(team.admin, "SAND").status()
        else => send_batch(team.geologist, "B1", "KH-1@0 SAND ORE").status()
      })
    })

    expect statuses == [204, 204, 201] or statuses == [204, 204, 409]
    expect send_batch(team.geologist, "B2", "KH-1@100 SAND ORE").text_at("error") == "retired"
    marl = if statuses[2] == 201 { "sent" } else { "unsampled" }
    expect grades_in_log(team.geologist) == "{marl} unsampled unsampled"
  })
}
