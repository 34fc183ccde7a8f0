// What the definitions in ../layers.stet rule out, however the layers are found.
part of layers

// ## A missed layer

// The harm: rock that could be mined as a layer isn't reported, even in part, though no layer that
// is reported lies too near it.
pub proof fn no_layer_is_missed(layers: [Layer], hole: Hole, limits: Limits, minable: Layer) {
  require is_best_way(layers, hole, limits) and is_minable(minable, hole, limits)

  claim any layer in layers { is_in_the_way(layer, minable, hole, limits) }

  // Otherwise adding it would make a better way.
  if layers.all(layer => not is_in_the_way(layer, minable, hole, limits)) {
    at = layers.find_where(layer => layer.start >= minable.end) else layers.size
    more = layers[..at] + [minable] + layers[at..]
    layers_are_few(layers, hole, limits)
    prove is_way(more, hole, limits)
    prove worth_of(more, hole, limits).exceeds(worth_of(layers, hole, limits))
  }
}

// They overlap, or are nearer than the mine can strip.
spec fn is_in_the_way(layer: Layer, other: Layer, hole: Hole, limits: Limits) -> Bool {
  (layer.start < other.end and other.start < layer.end)
    or (limits.min_parting_cm is not none
      and not can_part(hole, limits, layer.end, other.start)
      and not can_part(hole, limits, other.end, layer.start))
}

proof fn layers_are_few(way: [Layer], hole: Hole, limits: Limits) {
  require is_way(way, hole, limits)

  claim way.size <= 1_000_000

  prove every i in 0..way.size { i <= way[i].start }
  prove every i in 0..hole.intervals.size { i <= hole.intervals[i].span.from_cm }
}

// ## Unmeasured rock

// The harm: a layer takes in rock that nobody has measured.
pub proof fn all_of_a_layer_is_measured(layer: Layer, hole: Hole, limits: Limits, cm: Int) {
  require is_minable(layer, hole, limits) and layer.span.covers(cm)

  claim any interval in hole.intervals {
    interval.span.covers(cm) and interval.status is :accepted(_, _)
  }

  has_no_gap(hole.intervals[layer.start..layer.end], cm)
}

proof fn has_no_gap(intervals: [Interval], cm: Int) {
  require intervals.size > 0 and is_continuous(intervals)
  require intervals[0].span.from_cm <= cm < intervals[intervals.size - 1].span.to_cm

  claim any interval in intervals { interval.span.covers(cm) }

  if cm < intervals[intervals.size - 1].span.from_cm {
    has_no_gap(intervals[..intervals.size - 1], cm)
  }
}

// ## Thick waste

// The harm: somewhere in a layer, the machine meets more waste at once than it can take.
pub proof fn no_thick_waste_is_dug(layer: Layer, hole: Hole, limits: Limits, waste: Span) {
  require is_minable(layer, hole, limits)
  require layer.span.from_cm <= waste.from_cm and waste.to_cm <= layer.span.to_cm
  require every cm in waste.from_cm..waste.to_cm { has_waste_at(hole, limits, cm) }

  claim if limits.max_waste_cm is some(most) { waste.to_cm - waste.from_cm <= most }

  prove has_waste_at(hole, limits, waste.to_cm - 1)

  upper = index_at(hole, waste.from_cm)
  lower = index_at(hole, waste.to_cm - 1)
  prove top_of(hole, upper) <= waste.from_cm < bottom_of(hole, upper)
  prove top_of(hole, lower) < waste.to_cm <= bottom_of(hole, lower)
  prove if lower < upper { bottom_of(hole, lower) <= top_of(hole, upper) }
  prove layer.start <= upper <= lower < layer.end
  prove every i in upper..=lower { counts_as_waste(hole.intervals[i], limits) } by {
    cm = max(top_of(hole, i), waste.from_cm)
    prove hole.intervals[i].span.covers(cm) and waste.covers(cm)
    all_of_an_interval_is_waste(hole, limits, i, cm)
  }
}

spec fn has_waste_at(hole: Hole, limits: Limits, cm: Int) -> Bool {
  any interval in hole.intervals {
    interval.span.covers(cm) and counts_as_waste(interval, limits)
  }
}

// The interval that this centimeter is in, if it's logged.
spec fn index_at(hole: Hole, cm: Int) -> Int {
  claim if any interval in hole.intervals { interval.span.covers(cm) } {
    0 <= result < hole.intervals.size and top_of(hole, result) <= cm < bottom_of(hole, result)
  }

  hole.intervals.find_where(interval => interval.span.covers(cm)) else 0
}

proof fn all_of_an_interval_is_waste(hole: Hole, limits: Limits, at: Int, cm: Int) {
  require 0 <= at < hole.intervals.size and hole.intervals[at].span.covers(cm)
  require has_waste_at(hole, limits, cm)

  claim counts_as_waste(hole.intervals[at], limits)
}

// ## A thin parting

// The harm: the mine has to strip a parting that's known to be too thin for it.
pub proof fn no_thin_parting_is_left(layers: [Layer], hole: Hole, limits: Limits, at: Int) {
  require is_way(layers, hole, limits) and 1 <= at < layers.size
  require every cm in layers[at - 1].span.to_cm..layers[at].span.from_cm { hole.has_grade_at(cm) }

  claim if limits.min_parting_cm is some(least) {
    layers[at].span.from_cm - layers[at - 1].span.to_cm >= least
  }

  (upper, lower) = (layers[at - 1], layers[at])
  prove is_minable(upper, hole, limits) and is_minable(lower, hole, limits)
  prove every i in upper.end..=lower.start { not has_gap_above(hole, i) } by {
    prove hole.has_grade_at(bottom_of(hole, i - 1))
  }

  prove every i in upper.end..lower.start { hole.intervals[i].status is :accepted(_, _) } by {
    prove hole.has_grade_at(top_of(hole, i))
  }

  prove is_continuous(hole.intervals[upper.end - 1..lower.start + 1])
}
