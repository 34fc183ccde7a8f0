// What all writes have in common: they need every field, ignore nothing, and can be repeated.
import json
import server/scenarios { TestClient, anonymous }
import ../main { with_server }
import ./helpers {
  Team, add_hole, add_team, as_shown, digging_limits, even_beds, grades_in_log, limits, log_spans,
  new_account, new_batch, new_interval, new_intervals, open_mine, ore, restart, results_for, sand,
  send_batch, with_key, with_three_beds,
}

data Write { client: TestClient, method: Text, path: Text, body: Text }

// A fair request for each route that writes, in an order in which they all succeed. This fails if a
// route is added that isn't here.
fn every_write(team: Team) -> List<Write> {
  Team { admin, senior, geologist, lab } = team
  requests: List<(TestClient, Text, Text, Text)> = [
    (admin, "POST", "/accounts", new_account("X", "laboratory")),
    (anonymous(), "POST", "/login", `{"name":"X","password":"X password"}`),
    (admin, "PUT", "/accounts/X/password", `{"password":"a new secret"}`),
    (admin, "DELETE", "/accounts/X", ""),
    (senior, "PUT", "/limits", digging_limits),
    (senior, "PUT", "/limits", limits),
    (senior, "POST", "/materials", sand),
    (senior, "POST", "/materials", ore),
    (geologist, "POST", "/holes", `{"name":"X"}`),
    (geologist, "POST", "/holes/X/intervals", new_intervals(even_beds(3))),
    (geologist, "PUT", "/holes/X/intervals/0", new_interval(0, 50, "marl")),
    (geologist, "DELETE", "/holes/X/intervals/0", ""),
    (geologist, "POST", "/batches", new_batch("B1", "SAND X@50 ORE", "lab")),
    (senior, "POST", "/batches/B1/cancel", ""),
    (geologist, "POST", "/batches", new_batch("B2", "SAND X@50 X@100 ORE", "lab")),
    (lab, "POST", "/lab/batches/B2/results", results_for("B2", "0 27 null 30")),
    (senior, "POST", "/batches/B2/accept", ""),
    (senior, "POST", "/materials/ORE/retire", ""),
    (lab, "PUT", "/password", `{"old_password":"lab password","password":"a new secret"}`),
    (senior, "POST", "/logout", ""),
  ]

  writes = requests.map(((client, method, path, body)) => Write { client, method, path, body })
  for (method, pattern) in scenarios.served_routes() {
    paths = scenarios.fill_in_path(pattern, ["X", "0", "B1", "B2", "ORE"])
    expect method == "GET" or writes.any(write => write.method == method and paths.has(write.path))
  }

  writes
}

// ## Incomplete requests

// Every way to leave one field out of this JSON, at any depth.
fn with_a_field_missing(whole: json.Tree) -> List<json.Tree> {
  var found = List<json.Tree>()
  match whole {
    :object(fields) => for at, name in fields.names {
      var changed = copy whole
      for value in with_a_field_missing(fields.values[at]) {
        _ = changed.put(name, value)
        found.push(changed)
      }

      _ = changed.remove(name)
      found.push(changed)
    }
    :list(items) => for at, item in items {
      for value in with_a_field_missing(item) {
        found.push(:list(items[..at] + [value] + items[at + 1..]))
      }
    }
    else => {}
  }

  found
}

// Little that's saved here can be changed later, so none of it may come from a default.
test "a write is refused if any of its fields is left out" with scenarios {
  with_server(() => {
    for Write { client, method, path, body } in every_write(add_team()) {
      if body != "" {
        for partial in with_a_field_missing(json.parse(body).tree()) {
          expect client.call(method, path, partial.json()).status() == 400
        }
      }

      expect client.call(method, path, body).status() < 300
    }
  })
}

// ## Options that don't exist

test "no write ignores a query parameter, or a body that it doesn't take" with scenarios {
  nothing = each("", `{}`, " \{ }\n")
  with_server(() => {
    for Write { client, method, path, body } in every_write(add_team()) {
      saved = scenarios.stored_rows()
      for query in ["dry_run=true", "dry_run=", "dry_run", "limit=1", "=1", "&a", "%00"] {
        expect client.call(method, "{path}?{query}", body).status() == 400
      }

      if body == "" {
        for stray in [`{"a":null}`, `{}{}`, "[]", "null", `""`, "a=1", " "] {
          for body_type in [scenarios.BodyType.json, :form, :text, :bytes] {
            expect client.call(method, path, stray, body_type).status() == 400
          }
        }
      }

      expect scenarios.stored_rows() == saved

      // Some clients send a bare "?" when there are no parameters.
      expect client.call(method, "{path}?", if body == "" { nothing } else { body }).status() < 300
    }
  })
}

test "a write that's sent with an option is refused, and isn't made" with scenarios {
  with_three_beds(team => {
    Team { admin, geologist, lab, .. } = team
    expect send_batch(geologist, "B1", "SAND ORE KH-1@0").status() == 201
    results = results_for("B1", "0 30 45")
    expect lab.post("/lab/batches/B1/results?dry_run=true", results).status() == 400
    expect geologist.get("/batches/B1").text_at("stage") == "at_lab"
    expect lab.post("/lab/batches/B1/results", results).status() == 204

    for (method, path) in [
      ("POST", "/batches/B1/accept"),
      ("POST", "/batches/B1/cancel"),
      ("DELETE", "/holes/KH-1/intervals/110"),
      ("DELETE", "/accounts/geologist"),
      ("POST", "/materials/ORE/retire"),
    ] {
      expect admin.call(method, "{path}?dry_run=true", "").status() == 400
      for body in [`{"exclude":["B1-0003"]}`, "no json"] {
        expect admin.call(method, path, body).status() == 400
      }
    }

    expect anonymous().post("/batches/B1/accept?dry_run=true", "no json").status() == 401
    expect geologist.post("/batches/B1/accept?dry_run=true", "no json").status() == 403
    expect geologist.get("/batches/B1").text_at("stage") == "reported"
    expect grades_in_log(geologist) == "sent unsampled unsampled"
    expect geologist.get("/materials").json_at("items.0") == as_shown(ore)
    expect admin.post("/batches/B1/accept", `{}`).status() == 200
    expect geologist.get("/holes?limit=1").status() == 200
    expect geologist.get("/holes?dry_run=true").status() == 200
  })
}

// ## Repeated requests

test "a repeat of any write gets the first reply, or is told that it's already done"
    with scenarios {
  with_server(() => {
    for at, Write { client, method, path, body } in every_write(add_team()) {
      keyed = with_key(client, "key-{at}")
      first = keyed.call(method, path, body)
      expect first.status() < 300

      restart()
      repeat = keyed.call(method, path, body)
      if path == "/login" {
        // A token is never kept, so this begins another session.
        expect repeat.text_at("token") != first.text_at("token")
      } else if path == "/logout" {
        expect repeat.status() == 401
      } else if body.contains("password") {
        expect repeat.status() == 409 and repeat.text_at("error") == "already_done"
      } else {
        expect repeat.status() == first.status() and repeat.body == first.body
      }
    }
  })
}

// This includes the replies that are kept for repeats.
fn stored_size() -> Int { scenarios.stored_rows().sum(row => row.value.size) }

test "a hole's hundredth interval takes about as much room as its first" with scenarios {
  with_server(() => {
    geologist = add_team().geologist
    add_hole(geologist, "KH-1", [])
    empty = stored_size()
    expect log_spans(with_key(geologist, "first"), "KH-1", [(0, 1)]).status() == 201
    first = stored_size() - empty

    expect log_spans(geologist, "KH-1", List.filled_by(98, i => (i + 1, i + 2))).status() == 201
    before = stored_size()
    expect log_spans(with_key(geologist, "last"), "KH-1", [(99, 100)]).status() == 201
    expect stored_size() - before < 2 * first
  })
}

// Makes each kind of write that touches a hole, and repeats it. Returns the room that each took.
fn room_for_writes(team: Team, hole: Str) -> List<Int> {
  Team { senior, geologist, lab, .. } = team
  var sizes = List<Int>()
  for (client, method, path, body) in [
    (geologist, "POST", "/batches", new_batch("{hole}-1", "SAND {hole}@0 ORE", "lab")),
    (senior, "POST", "/batches/{hole}-1/cancel", ""),
    (geologist, "DELETE", "/holes/{hole}/intervals/0", ""),
    (geologist, "POST", "/holes/{hole}/intervals", new_intervals(even_beds(1))),
    (geologist, "POST", "/holes/{hole}/intervals", new_intervals([])),
    (geologist, "PUT", "/holes/{hole}/intervals/0", new_interval(0, 60, "marl")),
    (geologist, "POST", "/batches", new_batch("{hole}-2", "SAND {hole}@0 ORE", "lab")),
    (lab, "POST", "/lab/batches/{hole}-2/results", results_for("{hole}-2", "0 27 30")),
    (senior, "POST", "/batches/{hole}-2/accept", ""),
  ] {
    keyed = with_key(client, "{hole}-{sizes.size}")
    before = stored_size()
    first = keyed.call(method, path, body)
    repeat = keyed.call(method, path, body)
    expect first.status() < 300 and repeat.status() == first.status() and repeat.body == first.body
    expect repeat.contains("x-already-done") and not first.contains("x-already-done")
    sizes.push(stored_size() - before)
  }

  sizes
}

test "a write can be repeated, and takes no more room in a long log than in a short one"
    with scenarios {
  with_server(() => {
    team = open_mine()
    add_hole(team.geologist, "KH-2", even_beds(100))
    expect room_for_writes(team, "KH-1") == room_for_writes(team, "KH-2")
  })
}
