// These tests run the real server on a simulated network, disk and clock.
import json
import server/scenarios { Reply, TestClient, anonymous, as_user, kill, start }

const admin_settings: List<Text> = ["ADMIN_NAME=admin", "ADMIN_PASSWORD=admin password"]

fn with_server(scenario: fn()) { scenarios.run(main, settings: admin_settings, scenario) }

fn try_login(name: Str, password: Str) -> Reply {
  anonymous().post("/login", json.object().put("name", name).put("password", password).finish())
}

fn log_in(name: Str) -> TestClient { as_user(name).with_login(try_login(name, "{name} password")) }

// ## Holes

test "a hole's name is used once, even after a crash" with scenarios {
  with_server(() => {
    admin = log_in("admin")
    expect anonymous().post("/holes", `{"name":"KH-1"}`).status() == 401
    expect admin.post("/holes", `{"name":"kh-1"}`).status() == 400
    expect admin.post("/holes", `{"name":"KH-1"}`).status() == 201

    kill()
    start([])
    expect admin.post("/holes", `{"name":"KH-1"}`).status() == 409
  })
}
