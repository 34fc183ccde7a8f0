// Sending a batch to a laboratory.
import tasks
import server/scenarios
import ../main { with_server }
import ./helpers {
  Team, add_hole, even_beds, grades_in_log, open_mine, retire, send_batch, with_three_beds,
}

test "a batch's samples get codes in order, and the log shows what's been sent" with scenarios {
  with_server(() => {
    geologist = open_mine().geologist
    sent = send_batch(geologist, "B1", "SAND KH-1@50 ORE")
    expect sent.status() == 201 and sent.body == geologist.get("/batches/B1").body
    expect sent.json_at("samples.0") == `{"code":"B1-0001","material":"SAND"}`
    expect sent.json_at("samples.1") == `{"code":"B1-0002","hole":"KH-1","from_cm":50,"to_cm":100}`
    expect sent.text_at("history.0.by") == "geologist"
    expect geologist.get("/batches").text_at("items.0.stage") == "at_lab"
    expect geologist.get("/holes/KH-1").text_at("intervals.1.code") == "B1-0002"
    expect geologist.delete("/holes/KH-1/intervals/50").text_at("error") == "already_sent"
  })
}

test "a batch that's refused sends nothing" with scenarios {
  with_server(() => {
    Team { admin, geologist, .. } = open_mine()
    expect send_batch(geologist, "B1", "SAND KH-1@50 ORE").status() == 201
    log = geologist.get("/holes/KH-1").body
    for (layout, reason) in [
      ("SAND ORE", "no_core"),
      ("KH-1@0 ORE", "no_blank"),
      ("KH-1@0 SAND", "no_reference"),
      ("SAND ORE KH-1@0 KH-1@0", "already_sent"),
      ("SAND ORE KH-1@0 KH-1@50", "already_sent"),
      ("SAND ORE KH-1@0 KH-1@25", "not_found"),
      ("SAND ORE KH-1@0 KH-2@0", "not_found"),
      ("SAND ORE KH-1@0 SALT", "not_found"),
    ] {
      expect send_batch(geologist, "B2", layout).text_at("error") == reason
    }

    expect send_batch(geologist, "B2", "SAND ORE KH-1@25").text_at("field") == "samples[2]"
    expect send_batch(geologist, "B1", "SAND ORE KH-1@0").text_at("error") == "taken"
    expect admin.delete("/accounts/lab").status() == 204
    for lab in ["nobody", "senior", "lab"] {
      expect send_batch(geologist, "B2", "SAND ORE KH-1@0", lab).text_at("field") == "laboratory"
    }

    expect geologist.get("/holes/KH-1").body == log
  })
}

test "a batch is refused for its first bad bag, before its mix is judged" with scenarios {
  with_three_beds(team => {
    expect retire(team.senior, "ORE").status() == 204
    for (layout, status, code, field) in [
      ("SAND ORE KH-1@50", 409, "retired", "samples[1]"),
      ("KH-1@50 SAND ORE", 404, "not_found", "samples[0]"),
      ("KH-1@0 ORE", 409, "retired", "samples[1]"),
    ] {
      refused = send_batch(team.geologist, "B1", layout)
      expect refused.status() == status and refused.text_at("error") == code
      expect refused.text_at("field") == field
    }

    no_core = send_batch(team.geologist, "B1", "SAND")
    expect no_core.status() == 400 and no_core.text_at("error") == "no_core"
    expect grades_in_log(team.geologist) == "unsampled unsampled unsampled"
  })
}

test "a sample that gives its bottom has to be just that interval" with scenarios {
  (span, status) = each(
    ("110-300", 201),
    ("110-null", 201),
    ("110", 201),
    ("110-299", 409),
    ("110-301", 409),
    ("110-1000000", 409),
    ("0-110", 409),
    ("110-110", 400),
    ("110-0", 400),
    ("110-300.5", 400),
    ("110-1000001", 400),
    ("50-100", 404),
  )

  with_three_beds(team => {
    reply = send_batch(team.geologist, "B1", "KH-1@{span} SAND ORE")
    expect reply.status() == status
    if status == 201 { expect reply.int_at("samples.0.to_cm") == 300 }
    if status == 409 { expect reply.text_at("error") == "wrong_depths" }
  })
}

test "a batch may have 1,000 samples, and no more" with scenarios {
  with_three_beds(team => {
    geologist = team.geologist
    refused = send_batch(geologist, "B1", "KH-1@0 ORE" + " SAND".repeat(999))
    expect refused.status() == 400 and refused.text_at("field") == "samples"
    expect grades_in_log(geologist) == "unsampled unsampled unsampled"

    sent = send_batch(geologist, "B1", "KH-1@0 ORE" + " SAND".repeat(998))
    expect sent.status() == 201 and sent.text_at("samples.999.code") == "B1-1000"
    expect geologist.get("/batches").int_at("items.0.sample_count") == 1_000
  })
}

test "a batch may cover 100 holes, and no more" with scenarios {
  with_server(() => {
    geologist = open_mine().geologist
    for i in 0..=100 { add_hole(geologist, "H{i}", even_beds(2)) }
    layout = "SAND ORE " + List.filled_by(100, i => "H{i}@0").join(" ")
    expect send_batch(geologist, "B1", "{layout} H100@0").text_at("error") == "too_many_holes"
    expect send_batch(geologist, "B1", "{layout} H0@50").status() == 201
  })
}

test "when two geologists send the same interval at once, only one batch has it" with scenarios {
  with_server(() => {
    Team { senior, geologist, .. } = open_mine()
    people = [senior, geologist]
    statuses = simulate(only: [], () => {
      tasks.map_index(
        2,
        i => send_batch(people[i], "B{i}", "SAND KH-1@{i * 50} KH-1@100 ORE").status(),
      )
    })

    expect statuses.sorted() == [201, 409]
    top = if statuses[0] == 201 { "sent unsampled sent" } else { "unsampled sent sent" }
    expect grades_in_log(geologist) == top + " unsampled".repeat(5)
  })
}
