// The routes by which geologists send batches, and follow them.
import error
import json { Json }
import server/http { Created, Reply, Request, Response }
import server/members
import server/verbs { Verbs }
import ./acceptance { earned }
import ./access { Geologist, Role, require_role }
import ./batch {
  Batch, Content, Control, Core, MixError, Sample, Stage, code_of, max_holes, max_samples,
}
import ./hole { Hole, SampleId }
import ./hole_routes
import ./names { Name }
import ./paging { Listing, Wanted, listing }
import ./quality
import ./state { State, database }
import ./units { Depth, Grade }

pub fn add_routes(edit router: http.Router<Text>) {
  router.write("POST /batches", send_batch)
  router.read("GET /batches", list_batches)
  router.read("GET /batches/:name", show_batch)
}

// ## Sending

data NewCore { hole: Name, from_cm: Depth, to_cm: Depth? }
  where to_cm is not some(bottom) or from_cm < bottom, "to_cm must be deeper than from_cm"

data NewControl { material: Name }
type NewSample = core(NewCore) | control(NewControl)
NewSample is Json { tag = :member("type") }

type NewSamples = List<NewSample> where it.size <= max_samples, "must have at most 1,000 samples"
data NewBatch is Json { name: Name, laboratory: Text, samples: NewSamples }

fn send_batch(by: Geologist, request: Request, new: NewBatch) -> Response {
  database.write(request, by.caller, (state, tx) => {
    require_role(tx, :geologist)
    if state.batches.has(new.name) { fail error.conflict("A batch has that name.", code: "taken") }

    lab = error.check_field(
      "laboratory",
      find_lab(tx.members, new.laboratory),
      "isn't a laboratory's account",
    )
    Packing { contents, logs } = pack(state, new.name, new.samples)
    batch = Batch(lab.id, contents, tx.user_id, tx.now) catch e { fail mix_refusal(e) }
    state.save_batch(new.name, batch, logs)
    Created(batch_view(new.name, batch, tx.members)).respond()
  })
}

fn find_lab(accounts: members.Members, name: Str) -> members.Member? {
  member = try accounts.by_name(name)
  if member.role == Role.laboratory.rank and not member.disabled { member } else { none }
}

// What's in each bag, and the logs of the holes that they come from, by name. A log is copied once,
// however many samples it gives.
data Packing { contents: List<Content> = [], logs: Map<Text, Hole> = Map() }

// The logs are the saved ones, but for a mark on each interval that's been packed.
spec fn Packing.is_from(self, state: State, batch: Str) -> Bool {
  (every name, log in @logs {
    state.holes.row(name) is some(saved) and adds_marks(saved, log, name, batch, @contents)
  })
    and every index, content in @contents {
      if content is :core(core) {
        @logs.get(core.hole) is some(log) and log.has_sent_or_accepted(batch, index)
      }
    }
}

spec fn adds_marks(saved: Hole, log: Hole, hole: Str, batch: Str, contents: [Content]) -> Bool {
  log.intervals.size == saved.intervals.size and every at, was in saved.intervals {
    now = log.intervals[at]
    now == was
      or (was.status is :unsampled | :retest(_)
        and now.span == was.span
        and now.rock == was.rock
        and now.status is :sent(id)
        and id.batch == batch
        and contents.get(id.index) is some(:core(core))
        and core.hole == hole
        and core.span == now.span)
  }
}

// A control is judged by the material that a senior geologist registered under its name.
spec fn NewSample.asks_for(self, content: Content, state: State) -> Bool {
  match self {
    :core(asked) => content is :core(core)
      and core.hole == asked.hole
      and core.span.from_cm == asked.from_cm
      and (asked.to_cm is none or asked.to_cm == core.span.to_cm)
    :control(asked) => content is :control(control)
      and control.name == asked.material
      and state.materials.row(asked.material) == control.material
  }
}

fn pack(state: State, batch: Str, samples: [NewSample]) -> Packing {
  claim if succeeds { result.is_from(state, batch) }
  claim if succeeds { result.logs.size <= max_holes }
  claim if succeeds {
    result.contents.size == samples.size
      and every at, sample in samples { sample.asks_for(result.contents[at], state) }
  }

  var packing = Packing {}
  for index, sample in samples {
    invariant packing.is_from(state, batch)
    invariant packing.contents.size == index

    // Even a batch that's refused never has more logs than this in memory.
    invariant packing.logs.size <= max_holes

    content = bag(state, edit packing.logs, sample, SampleId { batch, index }) catch e {
      fail error.with_field(e, "samples[{index}]")
    }

    packing.contents.push(content)
  }

  packing
}

// Looks up what goes in one bag. If it's rock from a hole, its log now says that it's been sent.
fn bag(state: State, edit logs: Map<Text, Hole>, sample: NewSample, id: SampleId) -> Content {
  match sample {
    :core(NewCore { hole: name, from_cm, to_cm }) => {
      if not logs.has(name) {
        if logs.size >= max_holes {
          fail error.bad_request("A batch may cover {max_holes} holes.", code: "too_many_holes")
        }

        logs[name] = state.holes.get(name)
          else fail error.new(404, "No hole has that name.", code: "not_found")
      }

      edit hole = logs.get(name) else panic("it has just been added")
      span = hole.send(from_cm, to_cm, id) catch e { fail hole_routes.refusal(e) }
      :core(Core { hole: name, span })
    }
    :control(NewControl { material: name }) => {
      material = state.materials.get(name)
        else fail error.new(404, "No material has that name.", code: "not_found")
      if state.retired.has(name) {
        fail error.conflict("That material has been retired.", code: "retired")
      }

      :control(Control { name, material })
    }
  }
}

fn mix_refusal(reason: MixError) -> error.Error {
  match reason {
    :no_core => error.bad_request("A batch needs a sample from a hole.", code: "no_core")
    :no_blank => error.bad_request("A batch needs a blank.", code: "no_blank")
    :no_reference => error.bad_request("A batch needs a reference.", code: "no_reference")
  }
}

// ## Following

data BatchSummary is Json { name: Text, stage: Stage, sample_count: Int }

fn list_batches(_: Geologist, request: Request, wanted: Wanted) -> Listing<BatchSummary> {
  database.read(request, state => {
    listing(state.batches.all().page(wanted.from, wanted.limit, (name, batch) => {
      BatchSummary { name, stage: batch.stage, sample_count: batch.samples.size }
    }))
  })
}

type Check = passed | failed | held | no_result

// A core sample has a hole and depths, and a control has a material.
data SampleView {
  code: Text,
  hole: Text? = none,
  from_cm: Depth? = none,
  to_cm: Depth? = none,
  material: Text? = none,
  measured: Grade?,
  check: Check?,
}

data StepView { stage: Stage, by: Text, at: Moment }

data BatchView is Json {
  name: Text,
  laboratory: Text,
  stage: Stage,
  history: List<StepView>,
  samples: List<SampleView>,
}

fn show_batch(_: Geologist, name: Str) -> BatchView {
  batch_view(name, error.found(database.state().batches.get(name)), database.members())
}

fn batch_view(name: Str, batch: Batch, accounts: members.Members) -> BatchView {
  BatchView {
    name,
    laboratory: account_name(accounts, batch.lab),
    stage: batch.stage,
    history: batch.history.map(step => {
      StepView { stage: step.stage, by: account_name(accounts, step.by), at: step.at }
    }),
    samples: List.filled_by(batch.samples.size, index => sample_view(name, batch, index)),
  }
}

fn sample_view(name: Str, batch: Batch, index: Size) -> SampleView {
  sample = batch.samples[index]
  view = SampleView {
    code: code_of(SampleId { batch: name, index }),
    measured: sample.measured,
    check: if batch.has_results() { check_of(batch, index) } else { none },
  }

  match sample.content {
    :core(Core { hole, span }) => SampleView {
      ..view,
      hole,
      from_cm: span.from_cm,
      to_cm: span.to_cm,
    }
    :control(control) => SampleView { ..view, material: control.name }
  }
}

fn check_of(batch: Batch, index: Size) -> Check {
  require index < batch.samples.size

  // What a senior geologist is shown before accepting is what accepting will do.
  claim if batch.samples[index].content is :core(_) {
    (result is :passed) == (earned(batch, index) is not none)
      and (result is :held) == quality.is_held(batch, index)
      and result is not :failed
  } else {
    result == if quality.is_passing_control(batch.samples[index]) { :passed } else { :failed }
  }

  sample = batch.samples[index]
  if sample.content is :control(_) {
    return if quality.has_failed(sample) { :failed } else { :passed }
  }

  match quality.verdict(batch, index) {
    :passed(_) => :passed
    :held(_) => :held
    :no_result => :no_result
  }
}

fn account_name(accounts: members.Members, id: Str) -> Text {
  accounts.get(id)?.name else panic("an account is never removed")
}
