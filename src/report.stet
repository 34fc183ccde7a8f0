// What a batch comes to: the layers in its holes, the samples to retest and the failed controls.
import json { Json }
import ./acceptance { earned }
import ./batch { Batch, Core, Stage, code_of, is_code_of }
import ./hole { Hole, Interval, SampleId, Span }
import ./layers { Layer }
import ./limits { Limits, Thickness }
import ./quality
import ./units { Depth, Grade, Percent }

pub type Reason = held | no_result

// `failed_control` is the code of the nearest control that holds the sample, looking before it
// first. The depths are those that were sent, and `now` is where the log has the code today.
pub data Retest {
  code: Text,
  hole: Text,
  from_cm: Depth,
  to_cm: Depth,
  reason: Reason,
  failed_control: Text?,
  now: Span?,
}

pub data FailedControl { code: Text, material: Text, measured: Grade? }

pub data LayerView {
  from_cm: Depth,
  to_cm: Depth,
  thickness_cm: Int,
  grade: Percent,
  waste_cm: Int,
  open_above: Bool,
  open_below: Bool,
}

pub type Ratio = Decimal(2)

// `strip_cm` is all the other rock above the lowest layer's bottom. With no ore, there's no ratio.
pub data HoleLayers {
  hole: Text,
  layers: List<LayerView>,
  ore_cm: Int,
  strip_cm: Int,
  strip_ratio: Ratio?,
}

pub HoleLayers is Json

spec fn LayerView.shows(self, layer: Layer, hole: Hole, limits: Limits) -> Bool {
  @from_cm == layer.span.from_cm
    and @to_cm == layer.span.to_cm
    and @thickness_cm == @to_cm - @from_cm
    and @grade == layer.grade
    and @waste_cm == layers.waste_in(layer, hole, limits)
    and @open_above == (@from_cm > 0 and not hole.has_grade_at(@from_cm - 1))
    and @open_below == not hole.has_grade_at(@to_cm)
}

fn LayerView.new(layer: Layer, hole: Hole, limits: Limits) -> LayerView {
  claim result.shows(layer, hole, limits)

  Span { from_cm, to_cm } = layer.span
  LayerView {
    from_cm,
    to_cm,
    thickness_cm: layer.span.length(),
    grade: layer.grade,
    waste_cm: layer.waste_cm(hole, limits),
    open_above: hole.has_ungraded_rock_at(from_cm - 1),
    open_below: hole.has_ungraded_rock_at(to_cm),
  }
}

// These are the layers of a best way to draw the hole, and the figures that follow from them.
spec fn HoleLayers.shows(self, name: Str, hole: Hole, limits: Limits) -> Bool {
  @hole == name and @adds_up() and any way: List<Layer> {
    layers.is_best_way(way, hole, limits)
      and @layers.size == way.size
      and every i in 0..way.size { @layers[i].shows(way[i], hole, limits) }
  }
}

// The rock above the first of these layers, and between each of them and the next.
spec fn rock_between(views: [LayerView]) -> Int {
  claim result == (views.last()?.to_cm else 0) - views.sum(view => view.to_cm - view.from_cm)

  last = views.last() else return 0
  above = views[..views.size - 1]
  rock_between(above) + last.from_cm - (above.last()?.to_cm else 0)
}

// It's strip_cm / ore_cm to the nearest hundredth, and a half goes up.
spec fn is_ratio_of(ratio: Ratio, strip_cm: Int, ore_cm: Int) -> Bool {
  -ore_cm < 2 * (ratio.units * ore_cm - 100 * strip_cm) <= ore_cm
}

fn ratio_of(strip_cm: Depth, ore_cm: Thickness) -> Ratio {
  claim is_ratio_of(result, strip_cm, ore_cm)

  Ratio.units((200 * strip_cm + ore_cm) / (2 * ore_cm))
}

spec fn HoleLayers.adds_up(self) -> Bool {
  @ore_cm == @layers.sum(view => view.thickness_cm)
    and @strip_cm == rock_between(@layers)
    and if @strip_ratio is some(ratio) {
      is_ratio_of(ratio, @strip_cm, @ore_cm)
    } else {
      @layers.size == 0
    }
}

pub fn HoleLayers.new(name: Str, hole: Hole, limits: Limits) -> HoleLayers {
  claim result.shows(name, hole, limits)

  views = layers.find(hole, limits).map(layer => LayerView(layer, hole, limits))
  lowest = views.last()
    else return HoleLayers { hole: name, layers: views, ore_cm: 0, strip_cm: 0, strip_ratio: none }

  ore_cm = views.sum(view => view.thickness_cm)
  strip_cm = lowest.to_cm - ore_cm
  prove every view in views { view.thickness_cm == view.to_cm - view.from_cm }
  HoleLayers {
    hole: name,
    layers: views,
    ore_cm,
    strip_cm,
    strip_ratio: ratio_of(strip_cm, ore_cm),
  }
}

pub data Report {
  batch: Text,
  stage: Stage,
  limits: Limits,
  holes: List<HoleLayers>,
  retest: List<Retest>,
  failed_controls: List<FailedControl>,
}

pub Report is Json

// `holes` are the batch's, with its passing results joined to them.
pub fn Report.new(name: Str, batch: Batch, holes: Map<Text, Hole>, limits: Limits) -> Report {
  claim lists_retests(result.retest, name, batch, holes)
  claim lists_failures(result.failed_controls, name, batch)
  claim result.limits == limits and result.holes.size == holes.size
  claim every i, entry in holes.entry_list() {
    result.holes[i].shows(entry.key, entry.value, limits)
  }

  // The harm: a report looks clean, though a control was lost or read wrong.
  claim if result.failed_controls.is_empty() {
    every sample in batch.samples {
      sample.content is :core(_) or quality.is_passing_control(sample)
    }
  }

  Report {
    batch: name,
    stage: batch.stage,
    limits,
    holes: holes.map((hole_name, hole) => HoleLayers(hole_name, hole, limits)),
    retest: retests(name, batch, holes),
    failed_controls: failed_controls(name, batch),
  }
}

// The places of the drill samples that earn no grade, among the batch's first `count` samples.
spec fn retest_places(batch: Batch, count: Int) -> [Int] {
  range_list(0, count)
    .filter(at => batch.samples.get(at)?.content is some(:core(_)) and earned(batch, at) is none)
}

spec fn has_code(interval: Interval, name: Str, at: Int) -> Bool {
  interval.status is :sent(id) | :retest(id) | :accepted(id, _)
    and id.batch == name
    and id.index == at
}

// These are the depths of an interval that has this sample's code, or none just when none has.
spec fn is_where_logged(now: Span?, log: Hole, name: Str, at: Int) -> Bool {
  if now is some(span) {
    any interval in log.intervals { has_code(interval, name, at) and interval.span == span }
  } else {
    every interval in log.intervals { not has_code(interval, name, at) }
  }
}

// The retest has this sample's code, its depths then and now, and the true reason.
spec fn Retest.describes(self, name: Str, batch: Batch, holes: Map<Text, Hole>, at: Int) -> Bool {
  0 <= at < batch.samples.size
    and batch.samples[at].content is :core(core)
    and is_code_of(@code, name, at)
    and @hole == core.hole
    and @from_cm == core.span.from_cm
    and @to_cm == core.span.to_cm
    and holes.get(core.hole) is some(log)
    and is_where_logged(@now, log, name, at)
    and match @reason {
      :held => @failed_control is some(code) and any control in 0..batch.samples.size {
        quality.is_blamed(batch, control, at) and is_code_of(code, name, control)
      }
      :no_result => @failed_control is none
        and batch.samples[at].measured is none
        and not quality.is_held(batch, at)
    }
}

// Each drill sample either earns a grade or is listed once, and never both. No control is listed.
spec fn lists_retests(listed: [Retest], name: Str, batch: Batch, holes: Map<Text, Hole>) -> Bool {
  places = retest_places(batch, batch.samples.size)
  listed.size == places.size
    and every i in 0..listed.size { listed[i].describes(name, batch, holes, places[i]) }
}

fn retests(name: Str, batch: Batch, holes: Map<Text, Hole>) -> List<Retest> {
  claim lists_retests(result, name, batch, holes)

  var found = List<Retest>()
  for index, sample in batch.samples {
    spec places = retest_places(batch, index)

    invariant found.size == places.size

    // Each retest so far is for the next sample that earns no grade.
    invariant every i in 0..found.size { found[i].describes(name, batch, holes, places[i]) }

    :core(Core { hole, span }) = sample.content else continue
    (reason, failed_control): (Reason, Text?) = match quality.verdict(batch, index) {
      :passed(_) => continue
      :held(control) => (:held, code_of(SampleId { batch: name, index: control }))
      :no_result => (:no_result, none)
    }

    id = SampleId { batch: name, index }
    log = holes.get(hole) else panic("a report is given all of its batch's holes")
    found.push(Retest {
      code: code_of(id),
      hole,
      from_cm: span.from_cm,
      to_cm: span.to_cm,
      reason,
      failed_control,
      now: log.span_of(id),
    })
  }

  found
}

// The places of the failed controls, among the batch's first `count` samples.
spec fn failure_places(batch: Batch, count: Int) -> [Int] {
  range_list(0, count)
    .filter(at => batch.samples.get(at) is some(sample) and quality.is_failed_control(sample))
}

spec fn FailedControl.describes(self, name: Str, batch: Batch, at: Int) -> Bool {
  0 <= at < batch.samples.size
    and batch.samples[at].content is :control(control)
    and is_code_of(@code, name, at)
    and @material == control.name
    and @measured == batch.samples[at].measured
}

// Each failed control is listed once, in order, whether or not it holds a sample. Nothing else is.
spec fn lists_failures(listed: [FailedControl], name: Str, batch: Batch) -> Bool {
  places = failure_places(batch, batch.samples.size)
  listed.size == places.size
    and every i in 0..listed.size { listed[i].describes(name, batch, places[i]) }
}

fn failed_controls(name: Str, batch: Batch) -> List<FailedControl> {
  claim lists_failures(result, name, batch)

  var found = List<FailedControl>()
  for index, sample in batch.samples {
    spec places = failure_places(batch, index)

    invariant found.size == places.size
    invariant every i in 0..found.size { found[i].describes(name, batch, places[i]) }

    if sample.content is :control(control) and quality.has_failed(sample) {
      code = code_of(SampleId { batch: name, index })
      found.push(FailedControl { code, material: control.name, measured: sample.measured })
    }
  }

  found
}
