// Adding accounts, and shutting them out.
import tasks
import server/scenarios { TestClient, start }
import ../access { Role }
import ../main { settings_for_admin, with_server }
import ./helpers {
  Team, add_person, add_team, limits, log_in, new_account, restart_with_admin, try_login,
}

test "only the admin adds an account, and geologists can list them" with scenarios {
  with_server(() => {
    Team { admin, senior, geologist, lab } = add_team()
    expect senior.post("/accounts", new_account("other", "laboratory")).status() == 403
    expect admin.post("/accounts", new_account("lab", "geologist")).status() == 409
    expect geologist.get("/accounts").int_at("items.size") == 4
    expect geologist.get("/accounts")
      .contains(`{"name":"lab","role":"laboratory","is_disabled":false}`)
    expect lab.get("/accounts").status() == 403
  })
}

test "a disabled account is shut out" with scenarios {
  with_server(() => {
    Team { admin, geologist, .. } = add_team()
    expect admin.delete("/accounts/geologist").status() == 204
    expect geologist.get("/accounts").status() == 401
    expect try_login("geologist", "geologist password").status() == 403
    expect admin.delete("/accounts/admin").status() == 403
    expect admin.delete("/accounts/nobody").status() == 404

    _ = add_person(admin, "salma@example.com", "senior")
    expect admin.delete("/accounts/salma@example.com").status() == 204
  })
}

test "an admin who has left can be shut out by another" with scenarios {
  with_server(() => {
    admin = log_in("admin")
    leaver = add_person(admin, "leaver", "admin")
    expect admin.delete("/accounts/leaver").status() == 204
    expect leaver.put("/limits", limits).status() == 401
  })
}

// The first admin comes from the settings, and so does the one who shuts everyone out.
test "every account can be shut out, whatever its role and however it was added" with scenarios {
  domain = each("", "@example.com")
  with_server(() => {
    first = restart_with_admin("first{domain}")
    var people: List<(Text, TestClient)> = [("first{domain}", first)]
    for role in Role.all {
      name = "new-{role.name}{domain}"
      people.push((name, add_person(first, name, role.name)))
    }

    rescuer = restart_with_admin("rescuer")
    for (name, person) in people {
      expect rescuer.delete("/accounts/{name}").status() == 204
      expect person.post("/logout", "").status() == 401
    }

    // Settings that were left behind don't let anyone back in.
    start(settings_for_admin("first{domain}"))
    for (name, _) in people { expect try_login(name, "{name} password").status() == 403 }
  })
}

test "when two admins disable each other at once, one is left" with scenarios {
  with_server(() => {
    admin = log_in("admin")
    admins = [admin, add_person(admin, "other", "admin")]
    targets = ["other", "admin"]
    statuses = simulate(only: [], () => {
      tasks.map_index(2, i => admins[i].delete("/accounts/{targets[i]}").status())
    })

    expect statuses.count(status => status == 204) == 1
    for i, client in admins {
      expect client.get("/accounts").status() == if statuses[i] == 204 { 200 } else { 401 }
    }
  })
}
