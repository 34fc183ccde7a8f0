// The routes by which geologists log drill holes.
import error
import json { Json }
import server/http { Created, Reply, Request, Response }
import server/verbs { Verbs }
import ./access { Geologist, require_role }
import ./batch { code_of }
import ./hole { Hole, Interval, LogError, Rock, Span, max_intervals }
import ./names { Name }
import ./paging { Listing, Wanted, listing }
import ./state { database }
import ./strict { require_no_body }
import ./units { Depth, Grade }

pub fn add_routes(edit router: http.Router<Text>) {
  router.write("POST /holes", add_hole)
  router.read("GET /holes", list_holes)
  router.read("GET /holes/:name", show_hole)
  router.write("POST /holes/:name/intervals", log_intervals)
  router.write("PUT /holes/:name/intervals/:from_cm", correct_interval)
  router.write("DELETE /holes/:name/intervals/:from_cm", remove_interval)
}

data HoleName is Json { name: Name }

fn add_hole(by: Geologist, request: Request, new: HoleName) -> Response {
  database.write(request, by.caller, (state, tx) => {
    require_role(tx, :geologist)
    if state.holes.has(new.name) { fail error.conflict("A hole has that name.", code: "taken") }
    state.holes.insert(new.name, Hole())
    Created(new).respond()
  })
}

data HoleSummary is Json { name: Text, interval_count: Int }

fn list_holes(_: Geologist, request: Request, wanted: Wanted) -> Listing<HoleSummary> {
  database.read(request, state => {
    listing(state.holes.all().page(wanted.from, wanted.limit, (name, hole) => {
      HoleSummary { name, interval_count: hole.intervals.size }
    }))
  })
}

type StatusName = unsampled | sent | retest | accepted

data IntervalView is Json {
  from_cm: Depth,
  to_cm: Depth,
  rock: Text,
  status: StatusName,
  code: Text? = none,
  grade: Grade? = none,
}

data HoleView is Json { name: Text, intervals: List<IntervalView> }

fn interval_view(interval: Interval) -> IntervalView {
  Span { from_cm, to_cm } = interval.span
  view = IntervalView { from_cm, to_cm, rock: interval.rock, status: :unsampled }
  match interval.status {
    :unsampled => view
    :sent(sample) => IntervalView { ..view, status: :sent, code: code_of(sample) }
    :retest(sample) => IntervalView { ..view, status: :retest, code: code_of(sample) }
    :accepted(sample, grade) => IntervalView {
      ..view,
      status: :accepted,
      code: code_of(sample),
      grade,
    }
  }
}

fn hole_view(name: Str, hole: Hole) -> HoleView {
  HoleView { name, intervals: hole.intervals.map(interval => interval_view(interval)) }
}

fn show_hole(_: Geologist, request: Request, name: Str) -> HoleView {
  database.read(request, state => hole_view(name, error.found(state.holes.get(name))))
}

data NewInterval is Json { from_cm: Depth, to_cm: Depth, rock: Rock }
  where from_cm < to_cm, "to_cm must be deeper than from_cm"

fn NewInterval.span(self) -> Span { Span { from_cm: @from_cm, to_cm: @to_cm } }

fn NewInterval.unsampled(self) -> Interval { Interval { span: @span(), rock: @rock } }

data NewIntervals is Json { intervals: List<NewInterval> }

// A write's response is stored for its repeats, so the whole log is only added to it afterward.
fn log_intervals(by: Geologist, request: Request, name: Str, new: NewIntervals) -> Response {
  written =
    change_log(by, request, name, hole => hole.log(new.intervals.map(given => given.unsampled())))

  if written.status != 204 { return written }

  saved = database.state().holes.get(name) else panic("a hole is never removed")
  response = Created(hole_view(name, saved)).respond()
  if written.is_repeat { response.as_repeat() } else { response }
}

fn correct_interval(
  by: Geologist,
  request: Request,
  name: Str,
  from_cm: Depth,
  new: NewInterval,
) -> Response {
  change_log(by, request, name, hole => hole.correct(from_cm, new.span(), new.rock))
}

fn remove_interval(by: Geologist, request: Request, name: Str, from_cm: Depth) -> Response {
  require_no_body(request)
  change_log(by, request, name, hole => hole.remove(from_cm))
}

// Saves a change to this hole's log, and replies 204. If it's refused, nothing is saved.
fn change_log(
  by: Geologist,
  request: Request,
  name: Str,
  change: fn(edit Hole) fails LogError,
) -> Response {
  database.write(request, by.caller, (state, tx) => {
    require_role(tx, :geologist)
    var hole = error.found(state.holes.get(name))
    change(edit hole) catch e { fail refusal(e) }
    state.holes.put(name, hole)
    http.empty(204)
  })
}

pub fn refusal(reason: LogError) -> error.Error {
  match reason {
    :overlaps(upper, lower) => error.conflict(
      "{upper.from_cm} to {upper.to_cm} cm overlaps {lower.from_cm} to {lower.to_cm} cm.",
      code: "overlap",
    )
    :too_long => error.conflict("A hole has at most {max_intervals} intervals.", code: "too_long")
    :not_logged => error.new(404, "No interval begins at that depth.", code: "not_found")
    :ends_elsewhere(span) => error.conflict(
      "The interval that begins at {span.from_cm} cm ends at {span.to_cm} cm.",
      code: "wrong_depths",
    )
    :already_sent => error.conflict("That interval is in a batch.", code: "already_sent")
    :already_accepted => error.conflict("That interval has a grade.", code: "already_accepted")
    :runs_into(span) => error.conflict(
      "That would run into or past the interval at {span.from_cm} to {span.to_cm} cm.",
      code: "overlap",
    )
    :squeezes_out(span) => error.conflict(
      "That would leave the interval at {span.from_cm} to {span.to_cm} cm less than 1 cm thick.",
      code: "too_thin",
    )
    :moves_sent(span) => error.conflict(
      "The interval at {span.from_cm} to {span.to_cm} cm is in a batch, so its ends can't move.",
      code: "already_sent",
    )
    :moves_accepted(span) => error.conflict(
      "The interval at {span.from_cm} to {span.to_cm} cm has a grade, so its ends can't move.",
      code: "already_accepted",
    )
  }
}
