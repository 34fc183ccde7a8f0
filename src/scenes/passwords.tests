// Changing and replacing passwords.
import tasks
import server/scenarios { TestClient, as_user }
import ../main { with_server }
import ./helpers { Team, add_team, log_in, restart, try_login, with_key }

const password_change = `{"old_password":"a long password","password":"a new long one"}`

// Adds a geologist, and logs in twice.
fn two_sessions() -> List<TestClient> {
  account = `{"name":"salma","password":"a long password","role":"geologist"}`
  expect log_in("admin").post("/accounts", account).status() == 201
  List.filled_by(2, _ => as_user("salma").with_login(try_login("salma", "a long password")))
}

test "changing a password takes the old one, and ends the other sessions" with scenarios {
  with_server(() => {
    lab = add_team().lab
    other = log_in("lab")
    expect lab.put("/password", `{"old_password":"a guess","password":"a new secret"}`).status()
      == 403
    expect lab.put("/password", `{"old_password":"lab password","password":"a new secret"}`)
        .status()
      == 200
    expect other.post("/logout", "").status() == 401
    expect lab.post("/logout", "").status() == 204
    expect try_login("lab", "lab password").status() == 401
    expect try_login("lab", "a new secret").status() == 200
  })
}

test "the admin replaces a forgotten password" with scenarios {
  with_server(() => {
    Team { admin, senior, lab, .. } = add_team()
    expect senior.put("/accounts/lab/password", `{"password":"a new secret"}`).status() == 403
    expect admin.put("/accounts/lab/password", `{"password":"a new secret"}`).status() == 204
    expect lab.get("/lab/batches").status() == 401
    expect try_login("lab", "a new secret").status() == 200
  })
}

test "when two sessions change a password at once, only the one that succeeds stays open"
    with scenarios {
  with_server(() => {
    sessions = two_sessions()
    statuses = simulate(only: [], () => {
      tasks.map_index(2, i => sessions[i].put("/password", password_change).status())
    })

    expect statuses.count(status => status == 200) == 1
    for i, session in sessions {
      expect session.get("/holes").status() == if statuses[i] == 200 { 200 } else { 401 }
    }
  })
}

// ## Repeating a change

test "a repeated password change is told that it's already done" with scenarios {
  with_server(() => {
    sessions = two_sessions()
    keyed = with_key(sessions[0], "p")
    expect keyed.put("/password", password_change).status() == 200
    for _ in 0..2 {
      repeat = keyed.put("/password", password_change)
      expect repeat.status() == 409 and repeat.text_at("error") == "already_done"

      restart()
    }

    another = with_key(sessions[0], "q").put("/password", password_change)
    expect another.status() == 403 and another.text_at("error") == "bad_password"
    expect sessions[1].get("/holes").status() == 401
    expect try_login("salma", "a long password").status() == 401
    expect try_login("salma", "a new long one").status() == 200
  })
}

test "a password change's key is its account's alone, and lasts a day" with scenarios {
  change_back = `{"old_password":"a new long one","password":"a long password"}`
  with_server(() => {
    salma = two_sessions()[0]
    keyed = with_key(salma, "p")

    // A refusal doesn't use the key up, and a late repeat doesn't undo a later change.
    expect keyed.put("/password", change_back).status() == 403
    expect keyed.put("/password", password_change).status() == 200
    expect with_key(salma, "q".repeat(10_000)).put("/password", change_back).status() == 200
    scenarios.wait(23h)
    for _ in 0..20 {
      expect keyed.put("/password", password_change).text_at("error") == "already_done"
    }

    admins_change = password_change.replace("a long", "admin")
    expect with_key(log_in("admin"), "p").put("/password", admins_change).status() == 200

    scenarios.wait(2h)
    expect keyed.put("/password", password_change).status() == 200
    expect scenarios.stored_rows("password_keys.used").size == 2
  })
}

test "whatever fails, a password change's repeat says whether it had been made" with scenarios {
  with_server(() => {
    keyed = with_key(two_sessions()[0], "p")
    reply = simulate(() => keyed.put("/password", password_change))

    is_changed = try_login("salma", "a new long one").status() == 200
    if reply.end is :status(200) { expect is_changed }
    expect keyed.put("/password", password_change).status() == if is_changed { 409 } else { 200 }
  })
}

test "a password change that races its repeat is made once" with scenarios {
  with_server(() => {
    keyed = with_key(two_sessions()[0], "p")
    replies = simulate(only: [], () => {
      tasks.map_index(2, _ => keyed.put("/password", password_change))
    })

    expect replies.map(reply => reply.status()).sorted() == [200, 409]
    expect replies.any(reply => reply.contains("already_done"))
  })
}
