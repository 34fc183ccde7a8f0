// The laboratory's routes. They mustn't show which samples are controls, nor whether any passed. So
// each handler only passes its inputs to a function that's proved not to, and new logic goes there.
part blindness

import error
import json { Json }
import server/http { Request, Response }
import server/verbs { Verbs }
import ./access { Laboratory }
import ./batch { Batch }
import ./paging { Listing, Wanted, listing }
import ./results { Result, UploadError, Worksheet, record_results, worksheet }
import ./state { State, database }
import ./units { Grade }

pub fn add_routes(edit router: http.Router<Text>) {
  router.read("GET /lab/batches", list_waiting)
  router.read("GET /lab/batches/:name", show_worksheet)
  router.write("POST /lab/batches/:name/results", upload)
}

// Another laboratory's batch gets 404, as if it didn't exist.
fn own_batch(state: State, lab: Str, name: Str) -> Batch {
  claim if succeeds { result.lab == lab }

  if state.batches.get(name) is some(batch) and batch.lab == lab { return batch }
  fail error.not_found()
}

data Waiting is Json { name: Text }

fn list_waiting(lab: Laboratory, request: Request, wanted: Wanted) -> Listing<Waiting> {
  database.read(request, state => waiting_for(state, lab.caller.id, wanted))
}

fn waiting_for(state: State, lab: Str, wanted: Wanted) -> Listing<Waiting> {
  claim every item in result.items {
    state.batches.row(item.name) is some(batch) and batch.lab == lab and batch.stage is :at_lab
  }

  waiting = state.batches.all_with_key(it => it.waiting_for, lab)
  listing(waiting.page(wanted.from, wanted.limit, (name, _) => Waiting { name }))
}

fn show_worksheet(lab: Laboratory, name: Str) -> Worksheet {
  own_worksheet(database.state(), lab.caller.id, name)
}

fn own_worksheet(state: State, lab: Str, name: Str) -> Worksheet {
  worksheet(name, own_batch(state, lab, name))
}

// `grade` is none if it was left out, and `some(none)` if it's null.
data SentResult { code: Text, grade: Grade?? }
data Upload is Json { results: List<SentResult> }

// An upload is final, so a sample only counts as lost if the laboratory says so.
fn Upload.checked_results(self) -> List<Result> {
  var results = List<Result>()
  for at, sent in @results {
    grade = error.check_field("results[{at}].grade", sent.grade, "is needed, or null for no result")
    results.push(Result { code: sent.code, grade })
  }

  results
}

fn upload(lab: Laboratory, request: Request, name: Str, sent: Upload) -> Response {
  results = sent.checked_results()
  database.write(request, lab.caller, (state, tx) => {
    save_upload(edit state, tx.user_id, name, results, tx.now)
  })
}

fn save_upload(edit state: State, lab: Str, name: Str, results: [Result], at: Moment) -> Response {
  var batch = own_batch(state, lab, name)
  record_results(name, edit batch, results, at) catch e { fail refusal(e) }
  state.batches.put(name, batch)
  http.empty(204)
}

fn refusal(reason: UploadError) -> error.Error {
  match reason {
    :not_waiting => error.conflict("That batch isn't waiting for results.", code: "not_waiting")
    :unknown_code(at) => error.with_field(
      error.bad_request("That code isn't in this batch.", code: "unknown_code"),
      "results[{at}].code",
    )
    :repeated_code(at) => error.with_field(
      error.bad_request("That code is listed twice.", code: "repeated_code"),
      "results[{at}].code",
    )
    :left_out(index) => error.bad_request(
      "Sample {index + 1} isn't listed. If it has no result, send null as its grade.",
      code: "left_out",
    )
  }
}
