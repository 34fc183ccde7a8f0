// These tests run the real server on a simulated network, disk and clock.
import json
import server/access_test { Customer }
import server/request_search
import server/scenarios { Reply, TestClient, anonymous, as_user, kill, start }

const admin_settings: List<Text> = ["ADMIN_NAME=admin", "ADMIN_PASSWORD=admin password"]

fn with_server(scenario: fn()) { scenarios.run(main, settings: admin_settings, scenario) }

fn try_login(name: Str, password: Str) -> Reply {
  anonymous().post("/login", json.object().put("name", name).put("password", password).finish())
}

fn log_in(name: Str) -> TestClient { as_user(name).with_login(try_login(name, "{name} password")) }

fn new_account(name: Str, role: Str) -> Text {
  json.object().put("name", name).put("password", "{name} password").put("role", role).finish()
}

fn add_person(admin: TestClient, name: Str, role: Str) -> TestClient {
  expect admin.post("/accounts", new_account(name, role)).status() == 201
  log_in(name)
}

data Team { admin: TestClient, senior: TestClient, geologist: TestClient, lab: TestClient }

// `prefix` begins each account's name.
fn add_team(prefix: Str = "") -> Team {
  admin = log_in("admin")
  Team {
    admin,
    senior: add_person(admin, "{prefix}senior", "senior"),
    geologist: add_person(admin, "{prefix}geologist", "geologist"),
    lab: add_person(admin, "{prefix}lab", "laboratory"),
  }
}

// ## Accounts

test "only the admin adds an account, and geologists can list them" with scenarios {
  with_server(() => {
    Team { admin, senior, geologist, lab } = add_team()
    expect senior.post("/accounts", new_account("other", "laboratory")).status() == 403
    expect admin.post("/accounts", new_account("lab", "geologist")).status() == 409
    expect geologist.get("/accounts").int_at("items.size") == 4
    expect geologist.get("/accounts")
      .contains(`{"name":"lab","role":"laboratory","is_disabled":false}`)
    expect lab.get("/accounts").status() == 403
  })
}

test "a disabled account is shut out" with scenarios {
  with_server(() => {
    Team { admin, geologist, .. } = add_team()
    expect admin.delete("/accounts/geologist").status() == 204
    expect geologist.get("/accounts").status() == 401
    expect try_login("geologist", "geologist password").status() == 403
    expect admin.delete("/accounts/admin").status() == 403
    expect admin.delete("/accounts/nobody").status() == 404

    _ = add_person(admin, "salma@example.com", "senior")
    expect admin.delete("/accounts/salma@example.com").status() == 204
  })
}

test "changing a password takes the old one, and ends the old sessions" with scenarios {
  with_server(() => {
    lab = add_team().lab
    expect lab.put("/password", `{"old_password":"a guess","password":"a new secret"}`).status()
      == 403
    expect lab.put("/password", `{"old_password":"lab password","password":"a new secret"}`)
        .status()
      == 200
    expect lab.post("/logout", "").status() == 401
    expect try_login("lab", "lab password").status() == 401
    expect try_login("lab", "a new secret").status() == 200
  })
}

// ## Holes

test "a hole's name is used once, even after a crash" with scenarios {
  with_server(() => {
    admin = log_in("admin")
    expect anonymous().post("/holes", `{"name":"KH-1"}`).status() == 401
    expect admin.post("/holes", `{"name":"kh-1"}`).status() == 400
    expect admin.post("/holes", `{"name":"KH-1"}`).status() == 201

    kill()
    start([])
    expect admin.post("/holes", `{"name":"KH-1"}`).status() == 409
  })
}

// ## Every route
// These tests find each route by themselves, including any that's added later.

// Everyone works for one mine, so `name` only keeps one set-up's names from another's.
fn set_up_mine(name: Str) -> Customer {
  Team { admin, senior, geologist, lab } = add_team(name)
  Customer {
    people: [admin, senior, geologist, lab],
    refused: [
      (lab, "/* except /login /logout /password /healthz"),
      (geologist, "POST DELETE /accounts/*"),
      (senior, "POST DELETE /accounts/*"),
    ],
  }
}

test "each route refuses the roles that it isn't for" with scenarios {
  set_time_limit(5m)
  access_test.run(with_server, set_up_mine, [:shared("/*")])
}

test "no sequence of requests breaks a rule or panics" (seed: request_search.Seed) with scenarios {
  request_search.run(with_server, seed, set_up_mine)
}
