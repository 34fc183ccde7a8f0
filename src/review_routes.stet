// The routes by which a batch's results are reviewed, and then accepted or canceled.
import error
import server/http { Request, Response }
import server/verbs { Verbs }
import ./acceptance { all_earned, passing_grades }
import ./access { Geologist, Senior, require_role }
import ./batch { Batch, Step }
import ./hole { Hole }
import ./limits { Limits }
import ./report { HoleLayers, Report }
import ./state { State, database }
import ./strict { require_no_body }
import ./units { Grade }

pub fn add_routes(edit router: http.Router<Text>) {
  router.write("POST /batches/:name/accept", accept)
  router.write("POST /batches/:name/cancel", cancel)
  router.read("GET /batches/:name/report", show_report)
  router.read("GET /holes/:name/layers", show_layers)
}

// Before the batch is accepted, this previews what accepting it would give.
fn show_report(_: Geologist, request: Request, name: Str) -> Report {
  database.read(request, state => {
    batch = error.found(state.batches.get(name))
    if batch.stage is not (:reported | :accepted) { fail wrong_stage(batch) }

    holes = holes_once_accepted(state, name, batch)
    Report(name, batch, holes, limits_of(state))
  })
}

// These come from accepted grades alone.
fn show_layers(_: Geologist, request: Request, name: Str) -> HoleLayers {
  database.read(
    request,
    state => HoleLayers(name, error.found(state.holes.get(name)), limits_of(state)),
  )
}

fn accept(by: Senior, request: Request, name: Str) -> Response {
  require_no_body(request)
  database.write(request, by.caller, (state, tx) => {
    require_role(tx, :senior)
    var batch = error.found(state.batches.get(name))
    if batch.stage is not :reported { fail wrong_stage(batch) }

    batch.move_to(:accepted, tx.user_id, tx.now)
    holes = holes_once_accepted(state, name, batch)
    report = Report(name, batch, holes, limits_of(state))
    state.save_batch(name, batch, holes)
    http.json_of(200, report)
  })
}

// For a batch that was lost, wrongly packed or wrongly reported. None of its results count, and all
// of its intervals are marked for a retest.
fn cancel(by: Senior, request: Request, name: Str) -> Response {
  require_no_body(request)
  database.write(request, by.caller, (state, tx) => {
    require_role(tx, :senior)
    var batch = error.found(state.batches.get(name))
    if not batch.is_open() { fail wrong_stage(batch) }

    batch.move_to(:canceled, tx.user_id, tx.now)
    no_grades = List<Grade?>.filled(batch.samples.size, none)
    holes = holes_once_closed(state, name, batch, no_grades)
    state.save_batch(name, batch, holes)
    http.empty(204)
  })
}

// A preview and an acceptance share this. The proofs of `State.rules` rely on its claim.
fn holes_once_accepted(state: State, name: Str, batch: Batch) -> Map<Text, Hole> {
  claim state.settles_to(result, name, batch, all_earned(batch))

  holes_once_closed(state, name, batch, passing_grades(batch))
}

// The logs of the batch's holes, by name, once it's closed with these grades. A drill sample whose
// grade is none is marked for a retest.
fn holes_once_closed(state: State, name: Str, batch: Batch, grades: [Grade?]) -> Map<Text, Hole> {
  claim state.settles_to(result, name, batch, grades)

  var holes = Map<Text, Hole>()
  for hole_name in batch.holes() {
    var hole = state.holes.get(hole_name) else panic("a hole is never removed")
    hole.settle(name, grades)
    holes[hole_name] = hole
  }

  holes
}

fn limits_of(state: State) -> Limits {
  state.limits else fail error.conflict("The mine's limits haven't been set.", code: "no_limits")
}

fn wrong_stage(batch: Batch) -> error.Error {
  error.conflict("That batch's stage is {batch.stage}.", code: "wrong_stage")
}
