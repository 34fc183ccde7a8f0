// Sending a sample again, and finding it if its interval has been corrected since.
import server/scenarios { TestClient }
import ../main { with_server }
import ./helpers {
  Team, accept, beds_in_log, cancel, correct, four_beds, grades_in_log, log_after_b1, log_spans,
  open_mine_with_results, send_batch, upload, with_four_beds, with_three_beds,
}

test "a held sample can be sent again, and an accepted one is final" with scenarios {
  with_server(() => {
    Team { senior, geologist, lab, .. } = open_mine_with_results()
    _ = accept(senior, "B1")
    expect send_batch(geologist, "B2", "ORE KH-1@0 SAND").text_at("error") == "already_accepted"
    expect geologist.delete("/holes/KH-1/intervals/0").text_at("error") == "already_accepted"

    _ = send_batch(geologist, "B2", "ORE KH-1@150 KH-1@100 SAND")
    expect accept(senior, "B2").text_at("message") == "That batch's stage is at_lab."
    _ = upload(lab, "B2", "30 27 29 0")
    expect accept(senior, "B2").int_at("retest.size") == 0
    expect grades_in_log(geologist) == "24.00 28.00 29.00 27.00 26.00 30.00 4.00 retest"
  })
}

test "an interval is moved before its retest, and its old batch keeps the old depths"
    with scenarios {
  with_four_beds(team => {
    Team { senior, geologist, .. } = team
    expect send_batch(geologist, "B1", "KH-1@100 SAND ORE").status() == 201
    expect cancel(senior, "B1").status() == 204
    expect correct(geologist, 100, 100, 260, "sandy phosphate").status() == 204
    expect beds_in_log(geologist) == four_beds.replace("250", "260")
    expect geologist.get("/holes/KH-1").json_at("intervals.1")
      == `{"from_cm":100,"to_cm":260,"rock":"sandy phosphate","status":"retest","code":"B1-0001"}`

    expect send_batch(geologist, "B2", "KH-1@100 SAND ORE").json_at("samples.0")
      == `{"code":"B2-0001","hole":"KH-1","from_cm":100,"to_cm":260}`
    expect geologist.get("/batches/B1").json_at("samples.0")
      == `{"code":"B1-0001","hole":"KH-1","from_cm":100,"to_cm":250}`
  })
}

// ## Where a retest is now

test "moving a held interval changes nothing in its batch's report but `now`" with scenarios {
  with_server(() => {
    Team { senior, geologist, .. } = open_mine_with_results()
    report = accept(senior, "B1").body
    expect correct(geologist, 100, 100, 160, "marl").status() == 204
    expect beds_in_log(geologist).contains("100-160 marl, 160-200 phosphate")
    expect grades_in_log(geologist) == log_after_b1
    expect geologist.get("/batches/B1/report").body
      == report
        .replace(`"now":{"from_cm":100,"to_cm":150}`, `"now":{"from_cm":100,"to_cm":160}`)
        .replace(`"now":{"from_cm":150,"to_cm":200}`, `"now":{"from_cm":160,"to_cm":200}`)
  })
}

const clay_retest =
  `[{"code":"B1-0001","hole":"KH-1","from_cm":110,"to_cm":300,"reason":"no_result"}]`

fn clay_retest_now_from(top: Int) -> Text {
  clay_retest.replace("}", ",\"now\":\{\"from_cm\":{top},\"to_cm\":300}}")
}

// B1 has been accepted with no result for the clay, whose top has since moved down to 120 cm.
fn with_moved_retest(scenario: fn(TestClient)) {
  with_three_beds(team => {
    Team { senior, geologist, lab, .. } = team
    expect send_batch(geologist, "B1", "KH-1@110 SAND ORE").status() == 201
    expect upload(lab, "B1", "null 0 30").status() == 204
    expect geologist.get("/batches/B1/report").json_at("retest") == clay_retest_now_from(110)
    expect accept(senior, "B1").json_at("retest") == clay_retest_now_from(110)
    expect correct(geologist, 100, 110, 120, "phosphate").status() == 204
    scenario(geologist)
  })
}

test "a report says where a retest is now, and its old depths can't be sent" with scenarios {
  with_moved_retest(geologist => {
    expect geologist.get("/batches/B1/report").json_at("retest") == clay_retest_now_from(120)

    log = geologist.get("/holes/KH-1").body
    refused = send_batch(geologist, "B2", "KH-1@110-300 SAND ORE")
    expect refused.status() == 409 and refused.text_at("error") == "wrong_depths"
    expect geologist.get("/holes/KH-1").body == log
    expect geologist.get("/batches/B2").status() == 404

    expect send_batch(geologist, "B2", "KH-1@120-300 SAND ORE").status() == 201
    expect geologist.get("/batches/B1/report").json_at("retest") == clay_retest
  })
}

// Otherwise it would seem that the retest had been done.
test "a retest's old depths are wrong, even if the bed that has its top was sent" with scenarios {
  with_moved_retest(geologist => {
    expect send_batch(geologist, "B2", "KH-1@110-120 SAND ORE").status() == 201
    expect send_batch(geologist, "B3", "KH-1@110-300 SAND ORE").text_at("message")
      == "samples[0]: The interval that begins at 110 cm ends at 120 cm."
  })
}

test "a retest that was removed is nowhere now, even if its depths are logged again"
    with scenarios {
  with_moved_retest(geologist => {
    expect geologist.delete("/holes/KH-1/intervals/120").status() == 204
    expect geologist.get("/batches/B1/report").json_at("retest") == clay_retest
    expect log_spans(geologist, "KH-1", [(120, 300)]).status() == 201
    expect geologist.get("/batches/B1/report").json_at("retest") == clay_retest
  })
}
