// What a laboratory does, and what it may know.
import server/scenarios { TestClient, anonymous }
import server/two_worlds
import ../main { with_server }
import ./helpers {
  Team, accept, add_person, cancel, correct, grades_b1, open_mine, open_mine_with_results,
  results_for, send_batch, upload,
}

// ## Uploading results

test "the laboratory sees only codes, and its results are joined by them, once" with scenarios {
  with_server(() => {
    Team { geologist, lab, .. } = open_mine()
    _ = send_batch(geologist, "B1", "SAND KH-1@50 ORE")
    expect lab.get("/lab/batches").json_at("items") == `[{"name":"B1"}]`
    expect lab.get("/lab/batches/B1").body
      == `{"name":"B1","is_waiting":true,"codes":["B1-0001","B1-0002","B1-0003"]}`

    expect upload(lab, "B1", "0.02 27.5 null").status() == 204
    expect upload(lab, "B1", "0.02 27.5 30").text_at("error") == "not_waiting"
    expect lab.get("/lab/batches").int_at("items.size") == 0
    batch = geologist.get("/batches/B1")
    expect batch.json_at("samples.0.measured") == "0.02"
      and batch.json_at("samples.1.measured") == "27.50"
    expect batch.json_at("samples.2") == `{"code":"B1-0003","material":"ORE","check":"failed"}`
  })
}

test "an upload has to name each of the batch's codes once" with scenarios {
  with_server(() => {
    Team { geologist, lab, .. } = open_mine()
    _ = send_batch(geologist, "B1", "SAND KH-1@50 ORE")
    path = "/lab/batches/B1/results"
    expect upload(lab, "B1", "0 27").text_at("error") == "left_out"
    expect upload(lab, "B1", "0 27 30 30").text_at("error") == "unknown_code"
    expect lab.post(path, results_for("B2", "0 27 30")).text_at("error") == "unknown_code"
    expect lab.post(path, results_for("B1", "0 27 30").replace("0002", "0001")).text_at("error")
      == "repeated_code"
    expect upload(lab, "B1", "0 -99 30").status() == 400
    expect geologist.get("/batches/B1").text_at("stage") == "at_lab"
  })
}

test "an upload that leaves out its grades is refused, and can be sent again" with scenarios {
  with_server(() => {
    Team { geologist, lab, .. } = open_mine()
    _ = send_batch(geologist, "B1", "SAND KH-1@50 ORE")
    refused = lab.post(
      "/lab/batches/B1/results",
      `{"results":[{"code":"B1-0001","grade":0},{"code":"B1-0002"},{"code":"B1-0003"}]}`,
    )

    expect refused.status() == 400 and refused.text_at("field") == "results[1].grade"
    expect upload(lab, "B1", "0 27 30").status() == 204
  })
}

// ## What's kept from it

test "only a batch's own laboratory sees it or reports on it" with scenarios {
  with_server(() => {
    Team { admin, geologist, .. } = open_mine()
    rival = add_person(admin, "rival", "laboratory")
    _ = send_batch(geologist, "B1", "SAND KH-1@50 ORE")
    expect rival.get("/lab/batches").int_at("items.size") == 0
    expect rival.get("/lab/batches/B1").status() == 404
    expect upload(rival, "B1", "0 27 30").status() == 404
    expect upload(geologist, "B1", "0 27 30").status() == 403
    expect upload(admin, "B1", "0 27 30").status() == 403
  })
}

test "a laboratory's list comes in pages by name, whatever is in the bags" with scenarios {
  with_server(() => {
    Team { admin, senior, geologist, lab } = open_mine()
    _ = add_person(admin, "rival", "laboratory")
    _ = send_batch(geologist, "B4", "SAND KH-1@0 ORE")
    _ = send_batch(geologist, "B3", "SAND KH-1@50 ORE", "rival")
    _ = send_batch(geologist, "B2", "SAND KH-1@100 ORE")
    _ = send_batch(geologist, "B1", "KH-1@150 ORE SAND SAND")
    _ = cancel(senior, "B2")

    first = lab.get("/lab/batches?limit=1")
    expect first.json_at("items") == `[{"name":"B1"}]`
    expect lab.get("/lab/batches?limit=1&from={first.text_at("next")}").body
      == `{"items":[{"name":"B4"}],"next":null}`
  })
}

// Tries each kind of upload that's refused, at each of B1's four bags.
fn try_bad_uploads(outsider: TestClient) {
  good = results_for("B1", "1 2 3 4")
  for bag in 1..=4 {
    result = "\{\"code\":\"B1-000{bag}\",\"grade\":{bag}}"
    for body in [
      good.replace("{result},", "").replace(",{result}", ""),
      good.replace(result, "{result},{result}"),
      good.replace("B1-000{bag}", "B1-0005"),
      good.replace(":{bag}}", ":100.01}"),
    ] {
      expect outsider.post("/lab/batches/B1/results", body).status() >= 400
    }
  }
}

fn try_staff_routes(lab: TestClient) {
  expect lab.delete("/holes/KH-1/intervals/0").status() == 403
  expect correct(lab, 0, 0, 60, "marl").status() == 403
  expect accept(lab, "B1").status() == 403 and cancel(lab, "B1").status() == 403
}

// The scene runs in two worlds, with other things in the bags. The first grades pass in one and
// fail in the other. The laboratory then tries every route, and the test fails if it's sent
// anything different.
test "the laboratory can't tell which samples are controls" with scenarios {
  set_time_limit(5m)
  (grades, decision) = each(
    ("0 27", ""),
    ("0 27", "cancel"),
    ("0 27 30 25", ""),
    ("0 27 30 25", "accept"),
    ("0 27 30 25", "cancel"),
    ("null 100 0 null", "accept"),
  )

  two_worlds.run(with_server, worlds => {
    Team { senior, geologist, lab, .. } = open_mine()

    // This gives two_worlds an upload that succeeds, from which to make up others.
    _ = send_batch(geologist, "B0", "SAND KH-1@350 ORE")
    expect upload(lab, "B0", "0 27 30").status() == 204

    outsiders = [lab, anonymous()]
    _ = worlds.secretly_either(
      owner: geologist,
      outsiders,
      () => send_batch(geologist, "B1", "SAND KH-1@0 ORE KH-1@50"),
      () => send_batch(geologist, "B1", "KH-1@100 ORE SAND SAND"),
    )

    for outsider in outsiders {
      try_bad_uploads(outsider)
      _ = upload(outsider, "B1", grades)
    }

    if decision == "accept" { expect accept(senior, "B1").status() == 200 }
    if decision == "cancel" { expect cancel(senior, "B1").status() == 204 }
    try_bad_uploads(lab)
    _ = upload(lab, "B1", grades)
    try_staff_routes(lab)
    worlds.also_get(["/lab/batches/B1"])
  })
}

test "the laboratory can't tell what became of a batch that it reported on" with scenarios {
  set_time_limit(5m)
  decision = each("accept", "cancel")
  two_worlds.run(with_server, worlds => {
    Team { senior, lab, .. } = open_mine_with_results()
    _ = worlds.secretly(
      owner: senior,
      outsiders: [lab],
      () => senior.post("/batches/B1/{decision}", ""),
    )
    _ = upload(lab, "B1", grades_b1)
    try_staff_routes(lab)
    worlds.also_get(["/lab/batches/B1"])
  })
}
