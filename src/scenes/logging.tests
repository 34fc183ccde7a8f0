// Adding holes, and logging their intervals.
import tasks
import server/scenarios { anonymous }
import ../main { with_server }
import ./helpers {
  Team, add_hole, add_team, even_beds, log_in, log_spans, restart, with_three_beds,
}

test "a hole's name is used once, even after a crash" with scenarios {
  with_server(() => {
    admin = log_in("admin")
    expect anonymous().post("/holes", `{"name":"KH-1"}`).status() == 401
    expect admin.post("/holes", `{"name":"kh-1"}`).status() == 400
    expect admin.post("/holes", `{"name":"KH-1"}`).status() == 201

    restart()
    expect admin.post("/holes", `{"name":"KH-1"}`).status() == 409
  })
}

test "holes are listed by name, 50 to a page unless up to 200 are asked for" with scenarios {
  with_three_beds(team => {
    geologist = team.geologist
    names = List.filled_by(50, i => "A{(i + 1).zero_pad(2)}")
    for name in names { add_hole(geologist, name, []) }

    first = geologist.get("/holes")
    expect List.filled_by(first.int_at("items.size"), i => first.text_at("items.{i}.name")) == names
    expect geologist.get("/holes?from={first.text_at("next")}").body
      == `{"items":[{"name":"KH-1","interval_count":3}],"next":null}`
    expect geologist.get("/holes?limit=200").int_at("items.size") == 51
    for limit in [0, 201] { expect geologist.get("/holes?limit={limit}").status() == 400 }
  })
}

test "a log that overlaps by a centimeter is refused whole" with scenarios {
  with_server(() => {
    geologist = add_team().geologist
    add_hole(geologist, "KH-1", even_beds(2))
    refused = log_spans(geologist, "KH-1", [(200, 250), (99, 150)])
    expect refused.status() == 409
    expect refused.text_at("message") == "50 to 100 cm overlaps 99 to 150 cm."
    expect geologist.get("/holes").int_at("items.0.interval_count") == 2

    expect geologist.delete("/holes/KH-1/intervals/50").status() == 204
    expect log_spans(geologist, "KH-1", [(200, 250), (99, 150)]).status() == 201
    expect geologist.get("/holes/KH-1").int_at("intervals.1.from_cm") == 99
  })
}

test "depths are whole centimeters that go down" with scenarios {
  with_server(() => {
    geologist = add_team().geologist
    add_hole(geologist, "KH-1", [])
    for span in [(50, 50), (50, 49), (-1, 50), (0, 1_000_001)] {
      expect log_spans(geologist, "KH-1", [span]).status() == 400
    }

    fraction = `{"intervals":[{"from_cm":0,"to_cm":10.5,"rock":"marl"}]}`
    expect geologist.post("/holes/KH-1/intervals", fraction).status() == 400
    expect log_spans(geologist, "KH-2", [(0, 50)]).status() == 404
  })
}

test "when two geologists log the same depth at once, only one succeeds" with scenarios {
  with_server(() => {
    Team { senior, geologist, .. } = add_team()
    add_hole(geologist, "KH-1", [])
    people = [senior, geologist]
    statuses = simulate(only: [], () => {
      tasks.map_index(2, i => log_spans(people[i], "KH-1", [(i, 50 + i)]).status())
    })

    expect statuses.sorted() == [201, 409]
  })
}
