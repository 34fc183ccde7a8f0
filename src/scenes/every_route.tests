// These tests find each route by themselves, including any that's added later.
import server/access_test { Customer }
import server/request_search
import server/scenarios
import ../main { with_server }
import ./helpers {
  Team, add_hole, add_team, digging_limits, even_beds, limits, log_spans, new_interval, ore, sand,
  send_batch, upload,
}

// Everyone works for one mine, so `name` only keeps one set-up's names from another's.
fn set_up_mine(name: Str) -> Customer {
  Team { admin, senior, geologist, lab } = add_team(name)
  id = name.upper_ascii()
  for given in [limits, digging_limits] { expect senior.put("/limits", given).status() == 200 }
  add_hole(geologist, id, even_beds(8))
  for material in [sand, ore] {
    expect senior.post("/materials", material.replace(`"name":"`, `"name":"` + id)).status() == 201
  }

  for i in 0..2 {
    layout = "{id}SAND {id}@{i * 50} {id}ORE"
    expect send_batch(geologist, "{id}-{i}", layout, "{name}lab").status() == 201
  }

  expect upload(lab, "{id}-1", "0 27 30").status() == 204

  // These would succeed later, or for the right person, so the search can save a batch and an
  // upload.
  expect send_batch(geologist, "{id}-2", "{id}SAND {id}@400 {id}ORE", "{name}lab").status() == 404
  expect log_spans(geologist, id, [(400, 450)]).status() == 201
  expect upload(geologist, "{id}-0", "0 27 35").status() == 403
  expect geologist.put("/holes/{id}/intervals/100", new_interval(100, 160, "marl")).status() == 204
  Customer {
    people: [admin, senior, geologist, lab],
    refused: [
      (lab, "/* except /login /logout /password /healthz /lab/*"),
      (admin, "/lab/*"),
      (
        geologist,
        "POST PUT DELETE /accounts/* /limits /materials /batches/:name/accept /batches/:name/cancel",
      ),
      (geologist, "POST /materials/:name/retire"),
      (geologist, "/lab/*"),
      (senior, "POST PUT DELETE /accounts/*"),
    ],
  }
}

test "each route refuses the roles that it isn't for" with scenarios {
  set_time_limit(5m)
  access_test.run(with_server, set_up_mine, [:shared("/*")])
}

test "no sequence of requests breaks a rule or panics" (seed: request_search.Seed) with scenarios {
  set_time_limit(5m)
  request_search.run(with_server, seed, set_up_mine)
}
