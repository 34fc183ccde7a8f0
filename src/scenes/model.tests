// The server against a plain model of its logs and batches. The proofs would pass a server that
// refused everything, so this says just what each request gets.
import json
import server/scenarios
import ../main { with_server }
import ./helpers {
  Team, accept, add_hole, beds_in_log, cancel, correct, even_beds, grades_in_log, log_spans,
  new_interval, open_mine, restart, send_batch, upload,
}

type Slot = Int where 0 <= it < 8  // KH-1's top four intervals, and then KH-2's
type Place = Int where 0 <= it < 4
type Reading = good | bad | lost
type Cores = List<(Slot, Reading)> where 1 <= it.size <= 4

// `then` is how far the batch is taken as soon as it's sent.
type Then = wait | upload | accept

// The `to_cm` that a batch gives for its drill samples. The first ones may be out of date.
type Bottoms = left_out | current | first

data Shipment {
  cores: Cores,
  bottoms: Bottoms,
  blank: (Place, Reading),
  reference: (Place, Reading),
  then: Then,
}

// How far below its first depth a correction puts an end, in steps of 10 cm.
type Drop = Int where 0 <= it <= 1

// Here a Place picks a batch, counting back from the newest.
type Action =
  | send(Shipment)
  | upload(Place)
  | accept(Place)
  | cancel(Place)
  | remove(Slot)
  | log(Slot)
  | correct(Slot, Drop, Drop)
  | crash

type Actions = List<Action> where it.size <= 24

// A control has no slot, and `word` is the sample as `send_batch` takes it.
data ModelBag { word: Text, slot: Slot?, reading: Reading, grade: Text }

// `beds` are as they were when the batch was sent.
data ModelBatch { name: Text, bags: List<ModelBag>, beds: List<ModelBed>, stage: Text = "at_lab" }

// `log` has each slot's status or grade, or "" once it's been removed. `coded_by` names the batch
// whose code a slot has.
data Model {
  log: List<Text>,
  beds: List<ModelBed>,
  coded_by: Map<Slot, Text> = Map(),
  batches: List<ModelBatch> = [],
}

data ModelBed { top: Int, bottom: Int, rock: Text = "phosphate" }

fn hole_of(slot: Slot) -> Text { "KH-{slot / 4 + 1}" }
fn first_bed(slot: Slot) -> ModelBed { ModelBed { top: slot % 4 * 50, bottom: slot % 4 * 50 + 50 } }

// The slots of this one's hole that are in its log.
fn Model.logged_with(self, slot: Slot) -> List<Slot> {
  List<Slot>.filled_by(4, i => slot / 4 * 4 + i).filter(other => @log[other] != "")
}

fn Shipment.bags(self, beds: [ModelBed]) -> List<ModelBag> {
  var bags = @cores.map(((slot, reading)) => {
    grade = match reading {
      :good => "2{slot}.00"
      :bad => "{slot}.50"
      :lost => "null"
    }

    bottom = match @bottoms {
      :left_out => ""
      :current => "-{beds[slot].bottom}"
      :first => "-{first_bed(slot).bottom}"
    }

    ModelBag { word: "{hole_of(slot)}@{beds[slot].top}{bottom}", slot, reading, grade }
  })

  for (word, (place, reading), passing) in [
    ("SAND", @blank, "0.10"),
    ("ORE", @reference, "29.50"),
  ] {
    grade = match reading {
      :good => passing
      :bad => "29.49"
      :lost => "null"
    }

    bags.insert(min(place, bags.size), ModelBag { word, slot: none, reading, grade })
  }

  bags
}

// Cuts the batch at its passing controls, and holds each piece that has a blank in it. Then it cuts
// the batch at just its passing references, and holds each piece that has a reference in it.
fn ModelBatch.slots_to_retest(self) -> List<Slot> {
  var held = List<ModelBag>()
  for piece in @bags.split_where(bag => bag.slot is none and bag.reading is :good) {
    if piece.any(bag => bag.word == "SAND") { held.extend(piece) }
  }

  for piece in @bags.split_where(bag => bag.word == "ORE" and bag.reading is :good) {
    if piece.any(bag => bag.word == "ORE") { held.extend(piece) }
  }

  @bags.filter(bag => held.has(bag) or bag.reading is :lost).filter_map(bag => bag.slot)
}

fn Model.send(edit self, team: Team, shipment: Shipment) {
  batch = ModelBatch { name: "B{@batches.size}", bags: shipment.bags(@beds), beds: @beds }
  slots = shipment.cores.map(core => core.0)
  is_fair = slots.all(slot => {
    (@log[slot] == "unsampled" or @log[slot] == "retest")
      and slots.count(other => other == slot) == 1
      and (shipment.bottoms is not :first or @beds[slot].bottom == first_bed(slot).bottom)
  })

  reply = send_batch(team.geologist, batch.name, batch.bags.map(bag => bag.word).join(" "))
  if not is_fair {
    expect reply.text_at("field").starts_with("samples[")
    return
  }

  expect reply.status() == 201
  for slot in slots {
    @log[slot] = "sent"
    @coded_by[slot] = batch.name
  }

  @batches.push(batch)
  if shipment.then is not :wait { @upload(team, @batches.size - 1) }
  if shipment.then is :accept { @accept(team, @batches.size - 1) }
}

fn Model.upload(edit self, team: Team, at: Size) {
  edit batch = @batches[at]
  status = upload(team.lab, batch.name, batch.bags.map(bag => bag.grade).join(" ")).status()
  expect status == if batch.stage == "at_lab" { 204 } else { 409 }
  if status == 204 { batch.stage = "reported" }
}

fn Model.accept(edit self, team: Team, at: Size) {
  edit batch = @batches[at]
  preview = team.geologist.get("/batches/{batch.name}/report")
  report = accept(team.senior, batch.name)
  expect report.status() == if batch.stage == "reported" { 200 } else { 409 }
  if report.status() != 200 { return }

  batch.stage = "accepted"
  retests = batch.slots_to_retest()
  for bag in batch.bags {
    slot = bag.slot else continue
    @log[slot] = if retests.has(slot) { "retest" } else { bag.grade }
  }

  expect report.body == preview.body.replace(`"reported"`, `"accepted"`)
  expect report.int_at("retest.size") == retests.size
  for i, slot in retests {
    expect report.text_at("retest.{i}.hole") == hole_of(slot)
    expect report.int_at("retest.{i}.from_cm") == @beds[slot].top
    expect report.int_at("retest.{i}.to_cm") == @beds[slot].bottom
  }

  holes = ["KH-1", "KH-2"].filter(hole => batch.bags.any(bag => bag.word.starts_with(hole)))
  layers = holes.map(hole => team.geologist.get("/holes/{hole}/layers").body)
  expect report.json_at("holes") == "[{layers.join(",")}]"
}

fn span_json(bed: ModelBed) -> Text {
  json.object().put("from_cm", bed.top).put("to_cm", bed.bottom).finish()
}

// Whatever has happened since, a retest has the depths that were sent, and says where its bed is.
fn Model.check_retests(self, team: Team, batch: ModelBatch) {
  report = team.geologist.get("/batches/{batch.name}/report")
  for i, slot in batch.slots_to_retest() {
    expect report.int_at("retest.{i}.from_cm") == batch.beds[slot].top
    expect report.int_at("retest.{i}.to_cm") == batch.beds[slot].bottom
    if @coded_by.get(slot) == batch.name {
      expect report.json_at("retest.{i}.now") == span_json(@beds[slot])
    } else {
      expect not report.json_at("retest.{i}").contains(`"now"`)
    }
  }
}

fn Model.cancel(edit self, team: Team, at: Size) {
  edit batch = @batches[at]
  status = cancel(team.senior, batch.name).status()
  expect status == if batch.stage == "at_lab" or batch.stage == "reported" { 204 } else { 409 }
  if status != 204 { return }

  batch.stage = "canceled"
  for bag in batch.bags { @log[bag.slot else continue] = "retest" }
}

// These corrections are too small to squeeze a neighbor out or run into one, which hole.tests
// tries.
fn Model.correct(edit self, team: Team, slot: Slot, top_drop: Drop, bottom_drop: Drop) {
  (was, first) = (@beds[slot], first_bed(slot))
  now = ModelBed {
    top: first.top + 10 * top_drop,
    bottom: first.bottom + 10 * bottom_drop,
    rock: "{was.rock}!",
  }

  var beds = copy @beds, expected = 204
  beds[slot] = now
  for other in @logged_with(slot) {
    if @beds[other].bottom == was.top { beds[other].bottom = now.top }
    if @beds[other].top == was.bottom { beds[other].top = now.bottom }
    has_moved = beds[other].top != @beds[other].top or beds[other].bottom != @beds[other].bottom
    if has_moved and @log[other] != "unsampled" and @log[other] != "retest" { expected = 409 }
  }

  if @log[slot] == "" { expected = 404 }
  path = "/holes/{hole_of(slot)}/intervals/{was.top}"
  expect team.geologist.put(path, new_interval(now.top, now.bottom, now.rock)).status() == expected
  if expected == 204 { @beds = beds }
}

fn Model.act(edit self, team: Team, action: Action) {
  match action {
    :send(shipment) => @send(team, shipment)
    :upload(back) => @upload(team, @pick(back) else return)
    :accept(back) => @accept(team, @pick(back) else return)
    :cancel(back) => @cancel(team, @pick(back) else return)
    :remove(slot) => {
      status = team.geologist.delete("/holes/{hole_of(slot)}/intervals/{@beds[slot].top}").status()
      expect status == match @log[slot] {
        "" => 404
        "unsampled" | "retest" => 204
        else => 409
      }

      if status == 204 {
        @log[slot] = ""
        _ = @coded_by.swap_remove(slot)
      }
    }
    :log(slot) => {
      bed = first_bed(slot)
      is_clear = @logged_with(slot)
        .all(other => @beds[other].bottom <= bed.top or bed.bottom <= @beds[other].top)
      status = log_spans(team.geologist, hole_of(slot), [(bed.top, bed.bottom)]).status()
      expect status == if is_clear { 201 } else { 409 }
      if status == 201 {
        @log[slot] = "unsampled"
        @beds[slot] = bed
      }
    }
    :correct(slot, top_drop, bottom_drop) => @correct(team, slot, top_drop, bottom_drop)
    :crash => restart()
  }
}

fn Model.pick(self, back: Place) -> Size? {
  if @batches.is_empty() { none } else { @batches.size - 1 - back % @batches.size }
}

test "the server agrees with a plain model of the logs and batches" (
  first: Shipment,
  actions: Actions,
) with scenarios {
  set_time_limit(5m)
  with_server(() => {
    team = open_mine()
    add_hole(team.geologist, "KH-2", even_beds(8))
    var model = Model {
      log: List<Text>.filled(8, "unsampled"),
      beds: List.filled_by(8, slot => first_bed(slot)),
    }

    for action in [Action.send(first)] + actions {
      model.act(team, action)
      for batch in model.batches {
        if batch.stage == "accepted" { model.check_retests(team, batch) }
      }

      for hole in 0..2 {
        logged = model.log[hole * 4..hole * 4 + 4].filter(status => status != "")
        expect grades_in_log(team.geologist, hole_of(hole * 4))
          == (logged.join(" ") + " unsampled".repeat(4)).trim()

        beds = model.logged_with(hole * 4).map(slot => model.beds[slot])
        expect beds_in_log(team.geologist, hole_of(hole * 4))
          .starts_with(beds.map(bed => "{bed.top}-{bed.bottom} {bed.rock}, ").join(""))
      }
    }
  })
}
