// Closing a batch, by accepting or canceling it.
import json
import tasks
import server/scenarios
import ../main { with_server }
import ./helpers {
  Team, accept, add_hole, cancel, grades_b1, grades_in_log, layout_b1, log_after_b1, open_mine,
  open_mine_with_results, send_batch, three_beds, upload, with_three_beds,
}

// ## Accepting

test "accepting joins the passing results to their depths, and lists the rest" with scenarios {
  with_server(() => {
    Team { senior, geologist, .. } = open_mine_with_results()
    expect accept(geologist, "B1").status() == 403
    expect grades_in_log(geologist) == "sent ".repeat(8).trim()

    report = accept(senior, "B1")
    expect report.int_at("retest.size") == 3
    expect report.json_at("retest.0")
      == `{"code":"B1-0005","hole":"KH-1","from_cm":100,"to_cm":150,"reason":"held","failed_control":"B1-0006","now":{"from_cm":100,"to_cm":150}}`
    expect report.text_at("retest.1.code") == "B1-0007"
    expect report.json_at("retest.2")
      == `{"code":"B1-0012","hole":"KH-1","from_cm":350,"to_cm":400,"reason":"no_result","now":{"from_cm":350,"to_cm":400}}`
    expect grades_in_log(geologist) == log_after_b1
    expect geologist.get("/batches/B1").text_at("history.2.by") == "senior"
  })
}

test "a report has its holes in order of name, and its retests in order of code" with scenarios {
  with_three_beds(team => {
    Team { senior, geologist, lab, .. } = team
    for hole in ["KH-2", "KH-10"] { add_hole(geologist, hole, three_beds) }
    expect send_batch(geologist, "B1", "KH-2@0 KH-10@0 KH-1@0 SAND ORE").status() == 201
    expect upload(lab, "B1", "null 25 null 0 30").status() == 204

    report = json.parse(accept(senior, "B1").body)
    holes = report.at("holes").items().map(it => "{it.at("hole").text()} {it.at("ore_cm").int()}")
    expect holes.join(", ") == "KH-1 0, KH-10 100, KH-2 0"
    retests = report.at("retest").items().map(it => "{it.at("code").text()} {it.at("hole").text()}")
    expect retests.join(", ") == "B1-0001 KH-2, B1-0003 KH-1"
  })
}

test "when two people accept a batch at once, only one succeeds" with scenarios {
  with_server(() => {
    Team { admin, senior, .. } = open_mine_with_results()
    people = [admin, senior]
    statuses = simulate(only: [], () => tasks.map_index(2, i => accept(people[i], "B1").status()))
    expect statuses.sorted() == [200, 409]
    expect grades_in_log(senior) == log_after_b1
  })
}

// This runs many times, with a crash, a power loss, a full disk or a failed sync at each step.
test "whatever fails, a batch is accepted whole or not at all" with scenarios {
  with_server(() => {
    senior = open_mine_with_results().senior
    keyed = senior.with_header("idempotency-key", "accept-b1")
    reply = simulate(() => accept(keyed, "B1"))

    is_accepted = senior.get("/batches/B1").text_at("stage") == "accepted"
    if reply.end is :status(200) { expect is_accepted }
    expect grades_in_log(senior)
      == if is_accepted { log_after_b1 } else { "sent ".repeat(8).trim() }

    expect accept(keyed, "B1").int_at("retest.size") == 3
    expect grades_in_log(senior) == log_after_b1
  })
}

// ## Canceling

test "a canceled batch gives no grades, and its intervals can be sent again" with scenarios {
  with_server(() => {
    Team { senior, geologist, lab, .. } = open_mine_with_results()
    expect cancel(geologist, "B1").status() == 403
    expect cancel(senior, "B1").status() == 204
    expect accept(senior, "B1").text_at("error") == "wrong_stage"
    expect geologist.get("/batches/B1/report").text_at("error") == "wrong_stage"
    expect geologist.get("/batches/B1").json_at("samples.1.measured") == "24.00"

    expect send_batch(geologist, "B2", "ORE KH-1@0 SAND").status() == 201
    expect send_batch(geologist, "B3", "ORE KH-1@50 SAND").status() == 201
    expect cancel(senior, "B2").status() == 204
    expect upload(lab, "B2", "30 25 0").text_at("error") == "not_waiting"
    expect grades_in_log(geologist) == "retest sent" + " retest".repeat(6)
  })
}

test "a disabled laboratory's batches can still be accepted or canceled" with scenarios {
  with_three_beds(team => {
    Team { admin, senior, geologist, lab } = team
    expect send_batch(geologist, "B1", "SAND KH-1@0 ORE").status() == 201
    expect send_batch(geologist, "B2", "SAND KH-1@110 ORE").status() == 201
    expect upload(lab, "B1", "0 28 30").status() == 204
    expect admin.delete("/accounts/lab").status() == 204

    expect accept(senior, "B1").status() == 200
    expect grades_in_log(geologist) == "28.00 unsampled sent"
    expect geologist.get("/batches/B1").text_at("history.1.by") == "lab"

    expect cancel(senior, "B2").status() == 204
    expect grades_in_log(geologist) == "28.00 unsampled retest"
    expect geologist.get("/holes/KH-1").text_at("intervals.2.code") == "B2-0002"
    samples = geologist.get("/batches/B2").json_at("samples")
    expect not samples.contains(`"check"`) and not samples.contains(`"measured"`)
  })
}

test "when a batch is accepted and canceled at once, only one happens" with scenarios {
  with_server(() => {
    Team { admin, senior, .. } = open_mine_with_results()
    statuses = simulate(only: [], () => {
      tasks.map_index(
        2,
        i => (if i == 0 { accept(senior, "B1") } else { cancel(admin, "B1") }).status(),
      )
    })

    expect statuses == [200, 409] or statuses == [409, 204]
    expect grades_in_log(senior)
      == if statuses[0] == 200 { log_after_b1 } else { "retest ".repeat(8).trim() }
  })
}

test "an upload that races a cancel is kept just if it was confirmed" with scenarios {
  with_server(() => {
    Team { senior, geologist, lab, .. } = open_mine()
    _ = send_batch(geologist, "B1", layout_b1)
    statuses = simulate(only: [], () => {
      tasks.map_index(
        2,
        i => (if i == 0 { upload(lab, "B1", grades_b1) } else { cancel(senior, "B1") }).status(),
      )
    })

    expect statuses == [204, 204] or statuses == [409, 204]
    batch = geologist.get("/batches/B1")
    expect batch.text_at("stage") == "canceled"
    expect batch.contains(`"measured":24.00`) == (statuses[0] == 204)
    expect grades_in_log(geologist) == "retest ".repeat(8).trim()
  })
}
