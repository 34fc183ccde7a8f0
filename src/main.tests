// These tests run the real server on a simulated network, disk and clock.
import json
import server/access_test { Customer }
import server/request_search
import server/scenarios { TestClient, anonymous, kill, start }
import ./scenes/helpers {
  Team, accept, add_hole, add_team, as_shown, beds_in_log, cancel, correct, digging_limits,
  grades_in_log, limits, log_spans, new_account, new_batch, new_interval, new_intervals, open_mine,
  ore, results_for, sand, send_batch, upload, with_key, with_three_beds,
}

pub fn settings_for_admin(name: Str) -> List<Text> {
  ["ADMIN_NAME={name}", "ADMIN_PASSWORD={name} password"]
}

pub fn with_server(scenario: fn()) {
  scenarios.run(main, settings: settings_for_admin("admin"), scenario)
}

// Its data folder has these files, and the scene has to start it.
pub fn with_stopped_server(files: [(Str, [u8])], scenario: fn()) {
  scenarios.run(main, autostart: false, () => {
    for (name, contents) in files { scenarios.write_file("data/{name}", contents) }
    scenario()
  })
}

// ## Incomplete requests

// Every way to leave one field out of this JSON, at any depth.
fn with_a_field_missing(whole: json.Tree) -> List<json.Tree> {
  var found = List<json.Tree>()
  match whole {
    :object(fields) => for at, name in fields.names {
      var changed = copy whole
      for value in with_a_field_missing(fields.values[at]) {
        _ = changed.put(name, value)
        found.push(changed)
      }

      _ = changed.remove(name)
      found.push(changed)
    }
    :list(items) => for at, item in items {
      for value in with_a_field_missing(item) {
        found.push(:list(items[..at] + [value] + items[at + 1..]))
      }
    }
    else => {}
  }

  found
}

// Little that's saved here can be changed later, so none of it may come from a default.
test "a write is refused if any of its fields is left out" with scenarios {
  with_server(() => {
    Team { admin, senior, geologist, lab } = add_team()
    for (client, method, path, body) in [
      (admin, "POST", "/accounts", new_account("rival", "laboratory")),
      (admin, "PUT", "/accounts/rival/password", `{"password":"a new secret"}`),
      (senior, "PUT", "/limits", limits),
      (senior, "PUT", "/limits", digging_limits),
      (senior, "POST", "/materials", sand),
      (senior, "POST", "/materials", ore),
      (geologist, "POST", "/holes", `{"name":"KH-1"}`),
      (geologist, "POST", "/holes/KH-1/intervals", new_intervals([(0, 50)])),
      (geologist, "PUT", "/holes/KH-1/intervals/0", new_interval(0, 60, "marl")),
      (geologist, "POST", "/batches", new_batch("B1", "SAND KH-1@0 ORE", "lab")),
      (lab, "POST", "/lab/batches/B1/results", results_for("B1", "0 null 30")),
      (lab, "PUT", "/password", `{"old_password":"lab password","password":"a new secret"}`),
    ] {
      for partial in with_a_field_missing(json.parse(body).tree()) {
        expect client.call(method, path, partial.json()).status() == 400
      }

      expect client.call(method, path, body).status() < 300
    }
  })
}

// ## Options that don't exist

test "a write that's sent with an option is refused, and isn't made" with scenarios {
  with_three_beds(team => {
    Team { admin, geologist, lab, .. } = team
    expect send_batch(geologist, "B1", "SAND ORE KH-1@0").status() == 201
    results = results_for("B1", "0 30 45")
    expect lab.post("/lab/batches/B1/results?dry_run=true", results).status() == 400
    expect geologist.get("/batches/B1").text_at("stage") == "at_lab"
    expect lab.post("/lab/batches/B1/results", results).status() == 204

    for (method, path) in [
      ("POST", "/batches/B1/accept"),
      ("POST", "/batches/B1/cancel"),
      ("DELETE", "/holes/KH-1/intervals/110"),
      ("DELETE", "/accounts/geologist"),
      ("POST", "/materials/ORE/retire"),
    ] {
      expect admin.call(method, "{path}?dry_run=true", "").status() == 400
      for body in [`{"exclude":["B1-0003"]}`, "no json"] {
        expect admin.call(method, path, body).status() == 400
      }
    }

    expect anonymous().post("/batches/B1/accept?dry_run=true", "no json").status() == 401
    expect geologist.post("/batches/B1/accept?dry_run=true", "no json").status() == 403
    expect geologist.get("/batches/B1").text_at("stage") == "reported"
    expect grades_in_log(geologist) == "sent unsampled unsampled"
    expect geologist.get("/materials").json_at("items.0") == as_shown(ore)
    expect admin.post("/batches/B1/accept", `{}`).status() == 200
    expect geologist.get("/holes?limit=1").status() == 200
    expect geologist.get("/holes?dry_run=true").status() == 200
  })
}

data Write { client: TestClient, method: Text, path: Text, body: Text }

// A fair request for each route that writes, in an order in which they all succeed. This fails if a
// route is added that isn't here.
fn every_write(team: Team) -> List<Write> {
  Team { admin, senior, geologist, lab } = team
  requests: List<(TestClient, Text, Text, Text)> = [
    (admin, "POST", "/accounts", new_account("X", "laboratory")),
    (anonymous(), "POST", "/login", `{"name":"X","password":"X password"}`),
    (admin, "PUT", "/accounts/X/password", `{"password":"a new secret"}`),
    (admin, "DELETE", "/accounts/X", ""),
    (senior, "PUT", "/limits", limits),
    (senior, "POST", "/materials", sand),
    (senior, "POST", "/materials", ore),
    (geologist, "POST", "/holes", `{"name":"X"}`),
    (geologist, "POST", "/holes/X/intervals", new_intervals([(0, 50), (50, 100)])),
    (geologist, "PUT", "/holes/X/intervals/0", new_interval(0, 50, "marl")),
    (geologist, "DELETE", "/holes/X/intervals/0", ""),
    (geologist, "POST", "/batches", new_batch("B1", "SAND X@50 ORE", "lab")),
    (senior, "POST", "/batches/B1/cancel", ""),
    (geologist, "POST", "/batches", new_batch("B2", "SAND X@50 ORE", "lab")),
    (lab, "POST", "/lab/batches/B2/results", results_for("B2", "0 27 30")),
    (senior, "POST", "/batches/B2/accept", ""),
    (senior, "POST", "/materials/ORE/retire", ""),
    (lab, "PUT", "/password", `{"old_password":"lab password","password":"a new secret"}`),
    (senior, "POST", "/logout", ""),
  ]

  writes = requests.map(((client, method, path, body)) => Write { client, method, path, body })
  for (method, pattern) in scenarios.served_routes() {
    paths = scenarios.fill_in_path(pattern, ["X", "0", "B1", "B2", "ORE"])
    expect method == "GET" or writes.any(write => write.method == method and paths.has(write.path))
  }

  writes
}

test "no write ignores a query parameter, or a body that it doesn't take" with scenarios {
  nothing = each("", `{}`, " \{ }\n")
  with_server(() => {
    for Write { client, method, path, body } in every_write(add_team()) {
      saved = scenarios.stored_rows()
      for query in ["dry_run=true", "dry_run=", "dry_run", "limit=1", "=1", "&a", "%00"] {
        expect client.call(method, "{path}?{query}", body).status() == 400
      }

      if body == "" {
        for stray in [`{"a":null}`, `{}{}`, "[]", "null", `""`, "a=1", " "] {
          for body_type in [scenarios.BodyType.json, :form, :text, :bytes] {
            expect client.call(method, path, stray, body_type).status() == 400
          }
        }
      }

      expect scenarios.stored_rows() == saved

      // Some clients send a bare "?" when there are no parameters.
      expect client.call(method, "{path}?", if body == "" { nothing } else { body }).status() < 300
    }
  })
}

// ## Repeated requests

// This includes the replies that are kept for repeats.
fn stored_size() -> Int { scenarios.stored_rows().sum(row => row.value.size) }

test "a hole's hundredth interval takes about as much room as its first" with scenarios {
  with_server(() => {
    geologist = add_team().geologist
    add_hole(geologist, "KH-1", 0)
    empty = stored_size()
    expect log_spans(with_key(geologist, "first"), "KH-1", [(0, 1)]).status() == 201
    first = stored_size() - empty

    expect log_spans(geologist, "KH-1", List.filled_by(98, i => (i + 1, i + 2))).status() == 201
    before = stored_size()
    expect log_spans(with_key(geologist, "last"), "KH-1", [(99, 100)]).status() == 201
    expect stored_size() - before < 2 * first
  })
}

// Makes each kind of write that touches a hole, and repeats it. Returns the room that each took.
fn room_for_writes(team: Team, hole: Str) -> List<Int> {
  Team { senior, geologist, lab, .. } = team
  var sizes = List<Int>()
  for (client, method, path, body) in [
    (geologist, "POST", "/batches", new_batch("{hole}-1", "SAND {hole}@0 ORE", "lab")),
    (senior, "POST", "/batches/{hole}-1/cancel", ""),
    (geologist, "DELETE", "/holes/{hole}/intervals/0", ""),
    (geologist, "POST", "/holes/{hole}/intervals", new_intervals([(0, 50)])),
    (geologist, "POST", "/holes/{hole}/intervals", new_intervals([])),
    (geologist, "PUT", "/holes/{hole}/intervals/0", new_interval(0, 60, "marl")),
    (geologist, "POST", "/batches", new_batch("{hole}-2", "SAND {hole}@0 ORE", "lab")),
    (lab, "POST", "/lab/batches/{hole}-2/results", results_for("{hole}-2", "0 27 30")),
    (senior, "POST", "/batches/{hole}-2/accept", ""),
  ] {
    keyed = with_key(client, "{hole}-{sizes.size}")
    before = stored_size()
    first = keyed.call(method, path, body)
    repeat = keyed.call(method, path, body)
    expect first.status() < 300 and repeat.status() == first.status() and repeat.body == first.body
    expect repeat.contains("x-already-done") and not first.contains("x-already-done")
    sizes.push(stored_size() - before)
  }

  sizes
}

test "a write can be repeated, and takes no more room in a long log than in a short one"
    with scenarios {
  with_server(() => {
    team = open_mine()
    add_hole(team.geologist, "KH-2", 100)
    expect room_for_writes(team, "KH-1") == room_for_writes(team, "KH-2")
  })
}

test "a repeat of any write gets the first reply, or is told that it's already done"
    with scenarios {
  with_server(() => {
    for at, Write { client, method, path, body } in every_write(add_team()) {
      keyed = with_key(client, "key-{at}")
      first = keyed.call(method, path, body)
      expect first.status() < 300

      kill()
      start([])
      repeat = keyed.call(method, path, body)
      if path == "/login" {
        // A token is never kept, so this begins another session.
        expect repeat.text_at("token") != first.text_at("token")
      } else if path == "/logout" {
        expect repeat.status() == 401
      } else if body.contains("password") {
        expect repeat.status() == 409 and repeat.text_at("error") == "already_done"
      } else {
        expect repeat.status() == first.status() and repeat.body == first.body
      }
    }
  })
}

// ## Against a plain model
// The proofs would pass a server that refused everything. This says just what each request gets.

type Slot = Int where 0 <= it < 8  // KH-1's top four intervals, and then KH-2's
type Place = Int where 0 <= it < 4
type Reading = good | bad | lost
type Cores = List<(Slot, Reading)> where 1 <= it.size <= 4

// `then` is how far the batch is taken as soon as it's sent.
type Then = wait | upload | accept

// The `to_cm` that a batch gives for its drill samples. The first ones may be out of date.
type Bottoms = left_out | current | first

data Shipment {
  cores: Cores,
  bottoms: Bottoms,
  blank: (Place, Reading),
  reference: (Place, Reading),
  then: Then,
}

// How far below its first depth a correction puts an end, in steps of 10 cm.
type Drop = Int where 0 <= it <= 1

// Here a Place picks a batch, counting back from the newest.
type Action =
  | send(Shipment)
  | upload(Place)
  | accept(Place)
  | cancel(Place)
  | remove(Slot)
  | log(Slot)
  | correct(Slot, Drop, Drop)
  | crash

type Actions = List<Action> where it.size <= 24

// A control has no slot, and `word` is the sample as `send_batch` takes it.
data ModelBag { word: Text, slot: Slot?, reading: Reading, grade: Text }

// `beds` are as they were when the batch was sent.
data ModelBatch { name: Text, bags: List<ModelBag>, beds: List<ModelBed>, stage: Text = "at_lab" }

// `log` has each slot's status or grade, or "" once it's been removed. `coded_by` names the batch
// whose code a slot has.
data Model {
  log: List<Text>,
  beds: List<ModelBed>,
  coded_by: Map<Slot, Text> = Map(),
  batches: List<ModelBatch> = [],
}

data ModelBed { top: Int, bottom: Int, rock: Text = "phosphate" }

fn hole_of(slot: Slot) -> Text { "KH-{slot / 4 + 1}" }
fn first_bed(slot: Slot) -> ModelBed { ModelBed { top: slot % 4 * 50, bottom: slot % 4 * 50 + 50 } }

// The slots of this one's hole that are in its log.
fn Model.logged_with(self, slot: Slot) -> List<Slot> {
  List<Slot>.filled_by(4, i => slot / 4 * 4 + i).filter(other => @log[other] != "")
}

fn Shipment.bags(self, beds: [ModelBed]) -> List<ModelBag> {
  var bags = @cores.map(((slot, reading)) => {
    grade = match reading {
      :good => "2{slot}.00"
      :bad => "{slot}.50"
      :lost => "null"
    }

    bottom = match @bottoms {
      :left_out => ""
      :current => "-{beds[slot].bottom}"
      :first => "-{first_bed(slot).bottom}"
    }

    ModelBag { word: "{hole_of(slot)}@{beds[slot].top}{bottom}", slot, reading, grade }
  })

  for (word, (place, reading), passing) in [
    ("SAND", @blank, "0.10"),
    ("ORE", @reference, "29.50"),
  ] {
    grade = match reading {
      :good => passing
      :bad => "29.49"
      :lost => "null"
    }

    bags.insert(min(place, bags.size), ModelBag { word, slot: none, reading, grade })
  }

  bags
}

// Cuts the batch at its passing controls, and holds each piece that has a blank in it. Then it cuts
// the batch at just its passing references, and holds each piece that has a reference in it.
fn ModelBatch.slots_to_retest(self) -> List<Slot> {
  var held = List<ModelBag>()
  for piece in @bags.split_where(bag => bag.slot is none and bag.reading is :good) {
    if piece.any(bag => bag.word == "SAND") { held.extend(piece) }
  }

  for piece in @bags.split_where(bag => bag.word == "ORE" and bag.reading is :good) {
    if piece.any(bag => bag.word == "ORE") { held.extend(piece) }
  }

  @bags.filter(bag => held.has(bag) or bag.reading is :lost).filter_map(bag => bag.slot)
}

fn Model.send(edit self, team: Team, shipment: Shipment) {
  batch = ModelBatch { name: "B{@batches.size}", bags: shipment.bags(@beds), beds: @beds }
  slots = shipment.cores.map(core => core.0)
  is_fair = slots.all(slot => {
    (@log[slot] == "unsampled" or @log[slot] == "retest")
      and slots.count(other => other == slot) == 1
      and (shipment.bottoms is not :first or @beds[slot].bottom == first_bed(slot).bottom)
  })

  reply = send_batch(team.geologist, batch.name, batch.bags.map(bag => bag.word).join(" "))
  if not is_fair {
    expect reply.text_at("field").starts_with("samples[")
    return
  }

  expect reply.status() == 201
  for slot in slots {
    @log[slot] = "sent"
    @coded_by[slot] = batch.name
  }

  @batches.push(batch)
  if shipment.then is not :wait { @upload(team, @batches.size - 1) }
  if shipment.then is :accept { @accept(team, @batches.size - 1) }
}

fn Model.upload(edit self, team: Team, at: Size) {
  edit batch = @batches[at]
  status = upload(team.lab, batch.name, batch.bags.map(bag => bag.grade).join(" ")).status()
  expect status == if batch.stage == "at_lab" { 204 } else { 409 }
  if status == 204 { batch.stage = "reported" }
}

fn Model.accept(edit self, team: Team, at: Size) {
  edit batch = @batches[at]
  preview = team.geologist.get("/batches/{batch.name}/report")
  report = accept(team.senior, batch.name)
  expect report.status() == if batch.stage == "reported" { 200 } else { 409 }
  if report.status() != 200 { return }

  batch.stage = "accepted"
  retests = batch.slots_to_retest()
  for bag in batch.bags {
    slot = bag.slot else continue
    @log[slot] = if retests.has(slot) { "retest" } else { bag.grade }
  }

  expect report.body == preview.body.replace(`"reported"`, `"accepted"`)
  expect report.int_at("retest.size") == retests.size
  for i, slot in retests {
    expect report.text_at("retest.{i}.hole") == hole_of(slot)
    expect report.int_at("retest.{i}.from_cm") == @beds[slot].top
    expect report.int_at("retest.{i}.to_cm") == @beds[slot].bottom
  }

  holes = ["KH-1", "KH-2"].filter(hole => batch.bags.any(bag => bag.word.starts_with(hole)))
  layers = holes.map(hole => team.geologist.get("/holes/{hole}/layers").body)
  expect report.json_at("holes") == "[{layers.join(",")}]"
}

fn span_json(bed: ModelBed) -> Text {
  json.object().put("from_cm", bed.top).put("to_cm", bed.bottom).finish()
}

// Whatever has happened since, a retest has the depths that were sent, and says where its bed is.
fn Model.check_retests(self, team: Team, batch: ModelBatch) {
  report = team.geologist.get("/batches/{batch.name}/report")
  for i, slot in batch.slots_to_retest() {
    expect report.int_at("retest.{i}.from_cm") == batch.beds[slot].top
    expect report.int_at("retest.{i}.to_cm") == batch.beds[slot].bottom
    if @coded_by.get(slot) == batch.name {
      expect report.json_at("retest.{i}.now") == span_json(@beds[slot])
    } else {
      expect not report.json_at("retest.{i}").contains(`"now"`)
    }
  }
}

fn Model.cancel(edit self, team: Team, at: Size) {
  edit batch = @batches[at]
  status = cancel(team.senior, batch.name).status()
  expect status == if batch.stage == "at_lab" or batch.stage == "reported" { 204 } else { 409 }
  if status != 204 { return }

  batch.stage = "canceled"
  for bag in batch.bags { @log[bag.slot else continue] = "retest" }
}

// These corrections are too small to squeeze a neighbor out or run into one, which hole.tests
// tries.
fn Model.correct(edit self, team: Team, slot: Slot, top_drop: Drop, bottom_drop: Drop) {
  (was, first) = (@beds[slot], first_bed(slot))
  now = ModelBed {
    top: first.top + 10 * top_drop,
    bottom: first.bottom + 10 * bottom_drop,
    rock: "{was.rock}!",
  }

  var beds = copy @beds, expected = 204
  beds[slot] = now
  for other in @logged_with(slot) {
    if @beds[other].bottom == was.top { beds[other].bottom = now.top }
    if @beds[other].top == was.bottom { beds[other].top = now.bottom }
    has_moved = beds[other].top != @beds[other].top or beds[other].bottom != @beds[other].bottom
    if has_moved and @log[other] != "unsampled" and @log[other] != "retest" { expected = 409 }
  }

  if @log[slot] == "" { expected = 404 }
  path = "/holes/{hole_of(slot)}/intervals/{was.top}"
  expect team.geologist.put(path, new_interval(now.top, now.bottom, now.rock)).status() == expected
  if expected == 204 { @beds = beds }
}

fn Model.act(edit self, team: Team, action: Action) {
  match action {
    :send(shipment) => @send(team, shipment)
    :upload(back) => @upload(team, @pick(back) else return)
    :accept(back) => @accept(team, @pick(back) else return)
    :cancel(back) => @cancel(team, @pick(back) else return)
    :remove(slot) => {
      status = team.geologist.delete("/holes/{hole_of(slot)}/intervals/{@beds[slot].top}").status()
      expect status == match @log[slot] {
        "" => 404
        "unsampled" | "retest" => 204
        else => 409
      }

      if status == 204 {
        @log[slot] = ""
        _ = @coded_by.swap_remove(slot)
      }
    }
    :log(slot) => {
      bed = first_bed(slot)
      is_clear = @logged_with(slot)
        .all(other => @beds[other].bottom <= bed.top or bed.bottom <= @beds[other].top)
      status = log_spans(team.geologist, hole_of(slot), [(bed.top, bed.bottom)]).status()
      expect status == if is_clear { 201 } else { 409 }
      if status == 201 {
        @log[slot] = "unsampled"
        @beds[slot] = bed
      }
    }
    :correct(slot, top_drop, bottom_drop) => @correct(team, slot, top_drop, bottom_drop)
    :crash => {
      kill()
      start([])
    }
  }
}

fn Model.pick(self, back: Place) -> Size? {
  if @batches.is_empty() { none } else { @batches.size - 1 - back % @batches.size }
}

test "the server agrees with a plain model of the logs and batches" (
  first: Shipment,
  actions: Actions,
) with scenarios {
  set_time_limit(5m)
  with_server(() => {
    team = open_mine()
    add_hole(team.geologist, "KH-2", 8)
    var model = Model {
      log: List<Text>.filled(8, "unsampled"),
      beds: List.filled_by(8, slot => first_bed(slot)),
    }

    for action in [Action.send(first)] + actions {
      model.act(team, action)
      for batch in model.batches {
        if batch.stage == "accepted" { model.check_retests(team, batch) }
      }

      for hole in 0..2 {
        logged = model.log[hole * 4..hole * 4 + 4].filter(status => status != "")
        expect grades_in_log(team.geologist, hole_of(hole * 4))
          == (logged.join(" ") + " unsampled".repeat(4)).trim()

        beds = model.logged_with(hole * 4).map(slot => model.beds[slot])
        expect beds_in_log(team.geologist, hole_of(hole * 4))
          .starts_with(beds.map(bed => "{bed.top}-{bed.bottom} {bed.rock}, ").join(""))
      }
    }
  })
}

// ## Every route
// These tests find each route by themselves, including any that's added later.

// Everyone works for one mine, so `name` only keeps one set-up's names from another's.
fn set_up_mine(name: Str) -> Customer {
  Team { admin, senior, geologist, lab } = add_team(name)
  id = name.upper_ascii()
  for given in [limits, digging_limits] { expect senior.put("/limits", given).status() == 200 }
  add_hole(geologist, id, 8)
  for material in [sand, ore] {
    expect senior.post("/materials", material.replace(`"name":"`, `"name":"` + id)).status() == 201
  }

  for i in 0..2 {
    layout = "{id}SAND {id}@{i * 50} {id}ORE"
    expect send_batch(geologist, "{id}-{i}", layout, "{name}lab").status() == 201
  }

  expect upload(lab, "{id}-1", "0 27 30").status() == 204

  // These would succeed later, or for the right person, so the search can save a batch and an
  // upload.
  expect send_batch(geologist, "{id}-2", "{id}SAND {id}@400 {id}ORE", "{name}lab").status() == 404
  expect log_spans(geologist, id, [(400, 450)]).status() == 201
  expect upload(geologist, "{id}-0", "0 27 35").status() == 403
  expect geologist.put("/holes/{id}/intervals/100", new_interval(100, 160, "marl")).status() == 204
  Customer {
    people: [admin, senior, geologist, lab],
    refused: [
      (lab, "/* except /login /logout /password /healthz /lab/*"),
      (admin, "/lab/*"),
      (
        geologist,
        "POST PUT DELETE /accounts/* /limits /materials /batches/:name/accept /batches/:name/cancel",
      ),
      (geologist, "POST /materials/:name/retire"),
      (geologist, "/lab/*"),
      (senior, "POST PUT DELETE /accounts/*"),
    ],
  }
}

test "each route refuses the roles that it isn't for" with scenarios {
  set_time_limit(5m)
  access_test.run(with_server, set_up_mine, [:shared("/*")])
}

test "no sequence of requests breaks a rule or panics" (seed: request_search.Seed) with scenarios {
  set_time_limit(5m)
  request_search.run(with_server, seed, set_up_mine)
}
