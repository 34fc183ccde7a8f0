// Setting the mine's limits. layers.tests has what they do to a hole's layers.
import server/scenarios
import ../main { with_server }
import ./helpers {
  Team, accept, add_hole, add_team, digging_limits, even_beds, grades_in_log, limits, limits_with,
  open_mine_with_results, ore, restart, sand, send_batch, upload,
}

test "nothing is accepted until a senior geologist has set the limits" with scenarios {
  with_server(() => {
    Team { senior, geologist, lab, .. } = add_team()
    for material in [sand, ore] { _ = senior.post("/materials", material) }
    add_hole(geologist, "KH-1", even_beds(1))
    _ = send_batch(geologist, "B1", "ORE KH-1@0 SAND")
    _ = upload(lab, "B1", "30 25 0")
    expect accept(senior, "B1").text_at("error") == "no_limits"
    expect grades_in_log(geologist) == "sent" and geologist.get("/limits").status() == 404

    expect senior.put("/limits", limits.replace("100", "0")).status() == 400
    expect senior.put("/limits", limits).status() == 200
    expect geologist.get("/limits").body == limits
    expect accept(senior, "B1").status() == 200
  })
}

test "the limits on waste and partings are shown while they're set, and outlast a restart"
    with scenarios {
  with_server(() => {
    Team { senior, geologist, .. } = open_mine_with_results()
    for (given, shown) in [
      (limits_with("50", "51"), limits_with("50", "51")),
      (limits_with("null", "null"), limits),
      (limits_with("0", "1"), limits_with("0", "1")),
      (limits, limits),
      (limits_with("1000000", "1000000"), limits_with("1000000", "1000000")),
    ] {
      reply = senior.put("/limits", given)
      expect reply.status() == 200 and reply.body == shown

      restart()
      expect geologist.get("/limits").body == shown
      expect geologist.get("/batches/B1/report").json_at("limits") == shown
    }

    expect accept(senior, "B1").json_at("limits") == limits_with("1000000", "1000000")
  })
}

test "limits on waste and partings that don't fit together change nothing" with scenarios {
  with_server(() => {
    Team { senior, geologist, .. } = add_team()
    expect senior.put("/limits", digging_limits).status() == 200
    for refused in [
      limits_with("50", "52"),
      limits_with("50", "0"),
      limits_with("-1", "1"),
      limits_with("50.5", "30"),
      limits_with("50", "30.5"),
      limits_with("1000001", "30"),
      limits_with("1000000", "1000001"),
      limits_with("50", "null"),
      limits_with("null", "1"),
      limits.replace("}", `,"max_waste_cm":50}`),
      limits.replace("}", `,"min_parting_cm":30}`),
    ] {
      expect senior.put("/limits", refused).status() == 400
      expect geologist.get("/limits").body == digging_limits
    }

    expect geologist.put("/limits", limits_with("50", "51")).status() == 403
    expect geologist.get("/limits").body == digging_limits
  })
}
