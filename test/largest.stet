// Runs the largest input that the limits allow through the built server: a batch of 1,000 samples
// from 100 holes, each with 1,000 intervals, and every name and description at its longest. It then
// kills the server, and checks that the report is still the same. On the way, it sends the widest
// batch that has to be refused, gets the most retests and failed controls, and corrects two full
// logs. Last, it times the report under limits on waste and partings.
import exec
import json
import settings
import web

const hole_count = 100
const interval_count = 1_000

// The last batch has this many intervals from each hole, less two to make room for its controls.
const left_for_last = 10

fn start() -> exec.Child {
  program = settings.program("PROGRAM") else panic("PROGRAM isn't set")
  options = exec.Start {
    output: :pipe,
    env: [
      exec.Variable { name: "ADMIN_NAME", value: "admin" },
      exec.Variable { name: "ADMIN_PASSWORD", value: "admin password" },
    ],
    overrides: exec.any_environment(),
  }

  :started(server) = exec.start(program, options) else panic("the server didn't start")
  if Exec.stream(server, :output)?.next() is none { panic("the server didn't start") }
  server
}

fn login_of(name: Str) -> json.Writer {
  json.object().put("name", name).put("password", "{name} password")
}

fn log_in(name: Str) -> web.Client {
  url = settings.url("URL") else panic("URL isn't set")
  var api = web.Client { site: web.site(url) }
  token = json.parse(call(api, "POST", "/login", login_of(name).finish())).at("token").text()
  api.auth = web.bearer_from_secret(token, url)
  api
}

// Fails unless the status is 2xx.
fn call(api: web.Client, method: Str, path: Url, body: Str = "") -> Text {
  request = web.Request {
    method,
    body: if body == "" { :empty } else { :bytes("application/json", body) },
  }

  api.request(path, request).body.utf8_lossy()
}

fn long_name(kind: Str, number: Int) -> Text { "{kind}{number.zero_pad(39)}" }

fn add_hole(admin: web.Client, name: Str) {
  rock = "x".repeat(200)
  intervals = List.filled_by(interval_count, i => {
    json.object().put("from_cm", i * 1_000).put("to_cm", (i + 1) * 1_000).put("rock", rock).finish()
  })

  _ = call(admin, "POST", "/holes", json.object().put("name", name).finish())
  _ = call(admin, "POST", "/holes/{name}/intervals", "\{\"intervals\":[{intervals.join(",")}]}")
}

// Blanks, a reference, and then these intervals, each a hole's number and an index.
fn new_batch(name: Str, intervals: [(Int, Int)], blanks: Size = 1) -> Text {
  var samples = List<Text>.filled(blanks, `{"type":"control","material":"SAND"}`)
  samples.push(`{"type":"control","material":"ORE"}`)
  for (hole, i) in intervals {
    samples.push(
      json.object()
        .put("type", "core")
        .put("hole", long_name("H", hole))
        .put("from_cm", i * 1_000)
        .put("to_cm", (i + 1) * 1_000)
        .finish()
    )
  }

  "\{\"name\":\"{name}\",\"laboratory\":\"lab\",\"samples\":[{samples.join(",")}]}"
}

// Sends these intervals, reports on them and accepts the batch. Every other interval is ore, which
// makes the most layers in unbroken rock. Returns the report.
fn assay(admin: web.Client, lab: web.Client, name: Str, intervals: [(Int, Int)]) -> Text {
  var grades: List<Int> = [0, 30]
  for (_, i) in intervals {
    grades.push(if i % 2 == 0 { 30 } else { 5 })
  }

  results = List.filled_by(grades.size, i => {
    json.object().put("code", "{name}-{(i + 1).zero_pad(4)}").put("grade", grades[i]).finish()
  })

  _ = call(admin, "POST", "/batches", new_batch(name, intervals))
  _ = call(lab, "POST", "/lab/batches/{name}/results", "\{\"results\":[{results.join(",")}]}")
  _ = call(admin, "GET", "/batches/{name}/report")
  call(admin, "POST", "/batches/{name}/accept")
}

// Fills a batch up with blanks, and loses every bag. Its report has to list each of them.
fn lose_all(admin: web.Client, lab: web.Client, name: Str, intervals: [(Int, Int)]) {
  controls = 1_000 - intervals.size
  results =
    List.filled_by(1_000, i => "\{\"code\":\"{name}-{(i + 1).zero_pad(4)}\",\"grade\":null}")
  _ = call(admin, "POST", "/batches", new_batch(name, intervals, blanks: controls - 1))
  _ = call(lab, "POST", "/lab/batches/{name}/results", "\{\"results\":[{results.join(",")}]}")
  report = call(admin, "POST", "/batches/{name}/accept")
  if report.count(`"now"`) != intervals.size or report.count(`"material"`) != controls {
    panic("the report of {name} leaves out a bag")
  }
}

// Each of the batch's 998 drill samples is from another full hole.
fn try_too_many_holes(admin: web.Client) {
  for hole in hole_count..998 { add_hole(admin, long_name("H", hole)) }
  batch = new_batch("WIDE", List.filled_by(998, hole => (hole, 0)))
  request = web.Request { method: "POST", body: :bytes("application/json", batch) }
  :response(reply) = admin.send("/batches", request) else panic("the server didn't answer")
  code = reply.json().at("error").text()
  if code != "too_many_holes" { panic("a batch with too many holes got {code}") }
}

// Corrects the interval at 5 km, and checks that its hole's log then has it.
fn correct(admin: web.Client, hole: Str, from_cm: Int, to_cm: Int) {
  body =
    json.object().put("from_cm", from_cm).put("to_cm", to_cm).put("rock", "y".repeat(200)).finish()
  _ = call(admin, "PUT", "/holes/{hole}/intervals/500000", body)
  if not call(admin, "GET", "/holes/{hole}").contains(body.trim_suffix("}")) {
    panic("{hole} wasn't corrected")
  }
}

// The quickest of three tries counts, since other tests share the machine.
fn time_report(admin: web.Client, batch: Str, waste: Int, parting: Int, layer_count: Int) {
  limits = json.object()
    .put("min_grade", 20)
    .put("min_thickness_cm", 100)
    .put("max_waste_cm", waste)
    .put("min_parting_cm", parting)
  _ = call(admin, "PUT", "/limits", limits.finish())
  for _ in 0..3 {
    began = Clock.monotonic()
    report = call(admin, "GET", "/batches/{batch}/report")
    took = Clock.monotonic() - began
    found = report.count(`"waste_cm"`)
    if found != layer_count { panic("{waste} and {parting} give {found} layers") }
    if took < 1s { return }
  }

  panic("with {waste} and {parting}, the report takes a second or more")
}

fn main() {
  var server = start()
  admin = log_in("admin")
  _ = call(admin, "POST", "/accounts", login_of("lab").put("role", "laboratory").finish())
  lab = log_in("lab")
  _ = call(admin, "PUT", "/limits", `{"min_grade":20,"min_thickness_cm":100}`)
  _ = call(
    admin,
    "POST",
    "/materials",
    `{"name":"SAND","expected":{"type":"blank","max_grade":0.1}}`,
  )
  _ = call(
    admin,
    "POST",
    "/materials",
    `{"name":"ORE","expected":{"type":"reference","grade":30,"tolerance":1}}`,
  )

  var last = List<(Int, Int)>()
  for hole in 0..hole_count {
    add_hole(admin, long_name("H", hole))
    intervals = List.filled_by(interval_count, i => (hole, i))
    _ = assay(admin, lab, long_name("B", hole), intervals[left_for_last..])
    last.extend(intervals[..left_for_last])
  }

  try_too_many_holes(admin)

  // The deepest intervals take the longest to find by their codes.
  deepest = last[2..].map(((hole, i)) => (2 * hole_count + hole, interval_count - 1 - i))
  lose_all(admin, lab, long_name("L", 0), deepest)
  lose_all(admin, lab, long_name("L", 1), deepest[..1])

  name = long_name("B", hole_count)
  report = assay(admin, lab, name, last[2..])
  layer_count = report.count(`"thickness_cm":1000,"grade":30.00`)
  if layer_count != 49_999 { panic("there are {layer_count} layers") }

  // The first hole is nearly all graded, and the second is unsampled.
  correct(admin, long_name("H", 0), 500_000, 501_000)
  correct(admin, long_name("H", hole_count), 499_001, 501_999)
  _ = call(admin, "GET", "/holes?limit=200")
  _ = call(admin, "GET", "/batches?limit=200")

  _ = exec.stop(server, :kill, 0s)
  server = start()
  if call(admin, "GET", "/batches/{name}/report") != report { panic("the report has changed") }

  // These leave every bed, every other bed, and the top bed of each hole.
  time_report(admin, name, 0, 1, 49_999)
  time_report(admin, name, 1_000, 1_001, 25_000)
  time_report(admin, name, 1_000_000, 1_000_000, 100)
  if exec.stop(server, :term, 10s) is not :exited(0) { panic("the server didn't stop cleanly") }
}
