// What the scenes in this folder share. A helper that only one subject needs is in that one's file.
import json
import server/scenarios { Reply, TestClient, anonymous, as_user, kill, start }
import ../main { settings_for_admin, with_server }

// ## People

pub fn try_login(name: Str, password: Str) -> Reply {
  anonymous().post("/login", json.object().put("name", name).put("password", password).finish())
}

pub fn log_in(name: Str) -> TestClient {
  as_user(name).with_login(try_login(name, "{name} password"))
}

pub fn new_account(name: Str, role: Str) -> Text {
  json.object().put("name", name).put("password", "{name} password").put("role", role).finish()
}

pub fn add_person(admin: TestClient, name: Str, role: Str) -> TestClient {
  expect admin.post("/accounts", new_account(name, role)).status() == 201
  log_in(name)
}

pub data Team { admin: TestClient, senior: TestClient, geologist: TestClient, lab: TestClient }

// `prefix` begins each account's name.
pub fn add_team(prefix: Str = "") -> Team {
  admin = log_in("admin")
  Team {
    admin,
    senior: add_person(admin, "{prefix}senior", "senior"),
    geologist: add_person(admin, "{prefix}geologist", "geologist"),
    lab: add_person(admin, "{prefix}lab", "laboratory"),
  }
}

pub fn with_key(client: TestClient, key: Str) -> TestClient {
  client.with_header("idempotency-key", key)
}

// ## Restarts

// The server is killed first, so it has no chance to save anything more.
pub fn restart() {
  kill()
  start([])
}

pub fn restart_with_admin(name: Str) -> TestClient {
  start(settings_for_admin(name))
  log_in(name)
}

// ## Limits and materials

pub const limits = `{"min_grade":20.00,"min_thickness_cm":100}`

// The usual grade and thickness, and these two as they're written.
pub fn limits_with(max_waste: Str, min_parting: Str) -> Text {
  limits.replace("}", ",\"max_waste_cm\":{max_waste},\"min_parting_cm\":{min_parting}}")
}

pub const digging_limits = limits_with("50", "30")

pub fn new_reference(name: Str, grade: Str, tolerance: Str) -> Text {
  expected = "\{\"type\":\"reference\",\"grade\":{grade},\"tolerance\":{tolerance}}"
  "\{\"name\":\"{name}\",\"expected\":{expected}}"
}

pub const sand = `{"name":"SAND","expected":{"type":"blank","max_grade":0.10}}`
pub const ore = new_reference("ORE", "30.00", "0.50")

// How the server shows a material that was added with this body.
pub fn as_shown(material: Str, is_retired: Bool = false) -> Text {
  "{material.trim_suffix("}")},\"is_retired\":{is_retired}}"
}

pub fn retire(senior: TestClient, name: Str) -> Reply {
  senior.post("/materials/{name}/retire", "")
}

// ## Logs

pub fn new_interval(from_cm: Int, to_cm: Int, rock: Str) -> Text {
  json.object().put("from_cm", from_cm).put("to_cm", to_cm).put("rock", rock).finish()
}

pub fn new_intervals(beds: [Text]) -> Text { "\{\"intervals\":[{beds.join(",")}]}" }

pub fn phosphate_at(spans: [(Int, Int)]) -> List<Text> {
  spans.map(((from_cm, to_cm)) => new_interval(from_cm, to_cm, "phosphate"))
}

// Phosphate from the surface down, in `count` intervals of 50 cm.
pub fn even_beds(count: Size) -> List<Text> {
  phosphate_at(List.filled_by(count, i => (i * 50, i * 50 + 50)))
}

fn log_beds(geologist: TestClient, hole: Str, beds: [Text]) -> Reply {
  geologist.post("/holes/{hole}/intervals", new_intervals(beds))
}

pub fn log_spans(geologist: TestClient, hole: Str, spans: [(Int, Int)]) -> Reply {
  log_beds(geologist, hole, phosphate_at(spans))
}

pub fn add_hole(geologist: TestClient, name: Str, beds: [Text]) {
  expect geologist.post("/holes", json.object().put("name", name).finish()).status() == 201
  expect log_beds(geologist, name, beds).status() == 201
}

// Corrects the interval of KH-1 that begins at the depth `at`.
pub fn correct(geologist: TestClient, at: Int, from_cm: Int, to_cm: Int, rock: Str) -> Reply {
  geologist.put("/holes/KH-1/intervals/{at}", new_interval(from_cm, to_cm, rock))
}

// A hole's depths and rock, as in "0-100 marl, 100-250 clay".
pub fn beds_in_log(geologist: TestClient, hole: Str = "KH-1") -> Text {
  log = json.parse(geologist.get("/holes/{hole}").body)
  beds = log.at("intervals").items().map(bed => {
    "{bed.at("from_cm").int()}-{bed.at("to_cm").int()} {bed.at("rock").text()}"
  })

  beds.join(", ")
}

// Each of the hole's intervals, as its grade if it has one, or else as its status.
pub fn grades_in_log(geologist: TestClient, hole: Str = "KH-1") -> Text {
  log = geologist.get("/holes/{hole}")
  List
    .filled_by(log.int_at("intervals.size"), i => {
      status = log.text_at("intervals.{i}.status")
      if status == "accepted" { log.json_at("intervals.{i}.grade") } else { status }
    })
    .join(" ")
}

// ## Batches

// Each word of `layout` is a sample: a material's name, or a hole and one or both of its depths, as
// in KH-1@50 or KH-1@50-100.
pub fn new_batch(name: Str, layout: Str, lab: Str) -> Text {
  samples = layout.words().map(word => match word.cut('@') {
    (hole, some(span)) => {
      depths = span.replace("-", `,"to_cm":`)
      "\{\"type\":\"core\",\"hole\":\"{hole}\",\"from_cm\":{depths}}"
    }
    (material, none) => "\{\"type\":\"control\",\"material\":\"{material}\"}"
  })

  "\{\"name\":\"{name}\",\"laboratory\":\"{lab}\",\"samples\":[{samples.join(",")}]}"
}

pub fn send_batch(geologist: TestClient, name: Str, layout: Str, lab: Str = "lab") -> Reply {
  geologist.post("/batches", new_batch(name, layout, lab))
}

// Each word of `grades` is for the next code in the batch. They're sent from last to first.
pub fn results_for(batch: Str, grades: Str) -> Text {
  words = grades.words().list()
  results = List.filled_by(
    words.size,
    i => "\{\"code\":\"{batch}-{(i + 1).zero_pad(4)}\",\"grade\":{words[i]}}",
  )
  "\{\"results\":[{results.reversed().join(",")}]}"
}

pub fn upload(lab: TestClient, batch: Str, grades: Str) -> Reply {
  lab.post("/lab/batches/{batch}/results", results_for(batch, grades))
}

pub fn accept(senior: TestClient, batch: Str) -> Reply {
  senior.post("/batches/{batch}/accept", "")
}

pub fn cancel(senior: TestClient, batch: Str) -> Reply {
  senior.post("/batches/{batch}/cancel", "")
}

pub fn checks_in(geologist: TestClient, name: Str) -> Text {
  batch = geologist.get("/batches/{name}")
  List.filled_by(batch.int_at("samples.size"), i => batch.text_at("samples.{i}.check")).join(" ")
}

// ## Reports

// The report's retests, as in "0002 held by 0001, 0005 no_result".
pub fn retests_in(report: Reply) -> Text {
  body = json.parse(report.body)
  retests = body.at("retest").items().map(retest => {
    cause = if retest.at("failed_control").opt_text() is some(code) { " by {code}" } else { "" }
    "{retest.at("code").text()} {retest.at("reason").text()}{cause}"
  })

  retests.join(", ").replace("{report.text_at("batch")}-", "")
}

// A hole's layers, and then its ore_cm, strip_cm and any strip_ratio, as in
// "0 to 140 at 20.57, 50 of waste, open below; 200 to 300 at 30.00 (240, 60, 0.25)".
pub fn drawing(hole_json: Str) -> Text {
  hole = json.parse(hole_json)
  parts = hole.at("layers").items().map(layer => {
    var text = "{layer.at("from_cm").int()} to {layer.at("to_cm").int()}"
    text.add(" at {layer.at("grade").json()}")
    if layer.at("waste_cm").int() != 0 { text.add(", {layer.at("waste_cm").int()} of waste") }
    if layer.at("open_above").bool() { text.add(", open above") }
    if layer.at("open_below").bool() { text.add(", open below") }
    text
  })

  var figures = "{hole.at("ore_cm").int()}, {hole.at("strip_cm").int()}"
  if hole_json.contains("strip_ratio") { figures.add(", {hole.at("strip_ratio").json()}") }
  "{parts.join("; ")} ({figures})".trim()
}

// The drawing of the report's first hole.
pub fn drawing_in(report: Reply) -> Text { drawing(report.json_at("holes.0")) }

pub data Decision { checks: Text, retests: Text, layers: Text, log: Text }

// Accepts a batch that's from one hole. The preview, the acceptance, the later report and the
// hole's own layers all have to agree, and a restart mustn't change them.
pub fn decide(senior: TestClient, batch: Str) -> Decision {
  checks = checks_in(senior, batch)
  preview = senior.get("/batches/{batch}/report")
  report = accept(senior, batch)
  expect report.body == preview.body.replace(`"reported"`, `"accepted"`)

  hole = report.text_at("holes.0.hole")
  for is_restarted in [false, true] {
    if is_restarted { restart() }
    expect checks_in(senior, batch) == checks
    expect senior.get("/batches/{batch}/report").body == report.body
    expect senior.get("/holes/{hole}/layers").body == report.json_at("holes.0")
  }

  log = grades_in_log(senior, hole)
  Decision { checks, retests: retests_in(report), layers: drawing_in(report), log }
}

// ## Mines to start from

// A team, the limits, both materials, and a hole KH-1 with these beds. Nothing has been sent.
pub fn open_mine(beds: [Text] = even_beds(8)) -> Team {
  team = add_team()
  for material in [sand, ore] {
    expect team.senior.post("/materials", material).status() == 201
  }

  expect team.senior.put("/limits", limits).status() == 200
  add_hole(team.geologist, "KH-1", beds)
  team
}

pub const three_beds: List<Text> = [
  new_interval(0, 100, "marl"),
  new_interval(100, 110, "phosphate"),
  new_interval(110, 300, "clay"),
]

pub fn with_three_beds(scenario: fn(Team)) { with_server(() => scenario(open_mine(three_beds))) }

pub const four_beds = "0-100 marl, 100-250 sandy phosphate, 250-300 clay, 400-500 limestone"

pub fn with_four_beds(scenario: fn(Team)) {
  beds = [
    new_interval(0, 100, "marl"),
    new_interval(100, 250, "sandy phosphate"),
    new_interval(250, 300, "clay"),
    new_interval(400, 500, "limestone"),
  ]

  with_server(() => scenario(open_mine(beds)))
}

// The third control fails, which holds the samples from 100 to 200 cm. The one at 350 cm is lost.
pub const layout_b1 =
  "SAND KH-1@0 KH-1@50 ORE KH-1@100 SAND KH-1@150 ORE KH-1@200 KH-1@250 KH-1@300 KH-1@350"

pub const grades_b1 = "0.02 24 28 30.2 31 1.5 29 29.6 26 30 4 null"

pub const log_after_b1 = "24.00 28.00 retest retest 26.00 30.00 4.00 retest"

// B1 has been sent and reported.
pub fn open_mine_with_results() -> Team {
  team = open_mine()
  expect send_batch(team.geologist, "B1", layout_b1).status() == 201
  expect upload(team.lab, "B1", grades_b1).status() == 204
  team
}

// Sends and reports a batch B1, such as "SAND 0, 150 at 30, 60, ORE null". Its drill samples make
// up a new hole KH-2, from `top` down. One that gives only its result is 100 cm long.
pub fn report_bags(team: Team, bags: Str, top: Int = 0) {
  var spans = List<(Int, Int)>(), layout = "", grades = "", depth = top
  for bag in bags.split(',') {
    words = bag.words().list()
    grades.add(" {words[words.size - 1]}")
    if words is [material, _] {
      layout.add(" {material}")
      continue
    }

    length = if words is [cm, "at", _] {
      cm.to_int() else panic("that isn't a length")
    } else {
      100
    }

    spans.push((depth, depth + length))
    layout.add(" KH-2@{depth}")
    depth += length
  }

  add_hole(team.geologist, "KH-2", phosphate_at(spans))
  expect send_batch(team.geologist, "B1", layout).status() == 201
  expect upload(team.lab, "B1", grades).status() == 204
}
