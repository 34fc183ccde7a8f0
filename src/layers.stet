// What a minable layer is, and what makes one way to draw a hole's layers the best. `find`, in
// layer_search.stet, is proved to return that way.
part layer_search, proofs/layer_harms, proofs/layer_search

import ./hole { Hole, Interval, Span }
import ./limits { Limits }
import ./units { Percent }

// It's made of the hole's `intervals[start..end]`.
pub data Layer { start: Size, end: Size, span: Span, grade: Percent }

pub fn Layer.waste_cm(self, hole: Hole, limits: Limits) -> Int {
  claim result == waste_in(self, hole, limits)

  hole.intervals[@start..@end].sum(interval => if is_waste(interval, limits) {
    interval.span.length()
  } else {
    0
  })
}

fn is_waste(interval: Interval, limits: Limits) -> Bool {
  interval.status is :accepted(_, grade) and grade < limits.min_grade
}

// ## A minable layer, in the words of NOTES.md

spec fn is_continuous(intervals: [Interval]) -> Bool {
  every i in 0..intervals.size {
    intervals[i].status is :accepted(_, _)
      and (i == 0 or intervals[i - 1].span.to_cm == intervals[i].span.from_cm)
  }
}

// The sum of length times grade, in centimeters and hundredths of a percent.
spec fn phosphate_in(intervals: [Interval]) -> Int {
  intervals.sum(interval => match interval.status {
    :accepted(_, grade) => (interval.span.to_cm - interval.span.from_cm) * grade.units
    else => 0
  })
}

spec fn counts_as_waste(interval: Interval, limits: Limits) -> Bool {
  interval.status is :accepted(_, grade) and grade.units < limits.min_grade.units
}

pub spec fn waste_in(layer: Layer, hole: Hole, limits: Limits) -> Int {
  if layer.start > layer.end or layer.end > hole.intervals.size { return 0 }
  hole.intervals[layer.start..layer.end].sum(interval => {
    if counts_as_waste(interval, limits) { interval.span.to_cm - interval.span.from_cm } else { 0 }
  })
}

// No run of waste in `intervals[start..end]` is thicker than the mine takes.
spec fn has_thin_waste(hole: Hole, limits: Limits, start: Int, end: Int) -> Bool {
  most = limits.max_waste_cm else return true
  every upper in start..end {
    every lower in upper..end {
      if is_all_waste(hole, limits, upper, lower + 1) {
        hole.intervals[lower].span.to_cm - hole.intervals[upper].span.from_cm <= most
      }
    }
  }
}

spec fn is_all_waste(hole: Hole, limits: Limits, start: Int, end: Int) -> Bool {
  0 <= start <= end <= hole.intervals.size
    and every i in start..end { counts_as_waste(hole.intervals[i], limits) }
}

spec fn is_minable(layer: Layer, hole: Hole, limits: Limits) -> Bool {
  if layer.start >= layer.end or layer.end > hole.intervals.size { return false }

  intervals = hole.intervals[layer.start..layer.end]
  thickness = layer.span.to_cm - layer.span.from_cm
  phosphate = phosphate_in(intervals)
  is_continuous(intervals)
    and layer.span.from_cm == intervals[0].span.from_cm
    and layer.span.to_cm == intervals[intervals.size - 1].span.to_cm
    and thickness >= limits.min_thickness_cm
    and phosphate >= limits.min_grade.units * thickness
    and has_thin_waste(hole, limits, layer.start, layer.end)
    // Its grade is phosphate / thickness, to the nearest hundredth.
    and -thickness < 2 * (layer.grade.units * thickness - phosphate) <= thickness
}

// ## The best way to draw a hole

// One layer may stop short of interval `end`, and the next begin at interval `start`. They share no
// interval, and the parting between them is thick enough to strip or isn't wholly graded.
spec fn can_part(hole: Hole, limits: Limits, end: Int, start: Int) -> Bool {
  0 < end <= start < hole.intervals.size
    and (limits.min_parting_cm is not some(least)
      or hole.intervals[start].span.from_cm - hole.intervals[end - 1].span.to_cm >= least
      or not is_continuous(hole.intervals[end - 1..start + 1]))
}

// A way to draw a hole's layers: from the top down, each is minable, and clear of the one above.
spec fn is_way(layers: [Layer], hole: Hole, limits: Limits) -> Bool {
  (every layer in layers { is_minable(layer, hole, limits) })
    and every i in 1..layers.size { can_part(hole, limits, layers[i - 1].end, layers[i].start) }
}

spec data Worth { surplus: Int, thickness: Int, layer_count: Int }

// The phosphate in a layer, over what rock at the grade limit has.
spec fn surplus_of(layer: Layer, hole: Hole, limits: Limits) -> Int {
  if layer.start > layer.end or layer.end > hole.intervals.size { return 0 }
  phosphate_in(hole.intervals[layer.start..layer.end])
    - limits.min_grade.units * (layer.span.to_cm - layer.span.from_cm)
}

spec fn worth_of(layers: [Layer], hole: Hole, limits: Limits) -> Worth {
  Worth {
    surplus: layers.sum(layer => surplus_of(layer, hole, limits)),
    thickness: layers.sum(layer => layer.span.to_cm - layer.span.from_cm),
    layer_count: layers.size,
  }
}

// The order in NOTES.md: more surplus, then thicker, then fewer layers.
spec fn Worth.exceeds(self, other: Worth) -> Bool {
  if @surplus != other.surplus { return @surplus > other.surplus }
  if @thickness != other.thickness { return @thickness > other.thickness }
  @layer_count < other.layer_count
}

pub spec fn is_best_way(layers: [Layer], hole: Hole, limits: Limits) -> Bool {
  is_way(layers, hole, limits) and every other: List<Layer> {
    if is_way(other, hole, limits) {
      not worth_of(other, hole, limits).exceeds(worth_of(layers, hole, limits))
    }
  }
}

// ## Depths, for the proofs

spec fn top_of(hole: Hole, at: Int) -> Int { hole.intervals.get(at)?.span.from_cm else 0 }
spec fn bottom_of(hole: Hole, at: Int) -> Int { hole.intervals.get(at)?.span.to_cm else 0 }
spec fn has_gap_above(hole: Hole, at: Int) -> Bool { bottom_of(hole, at - 1) != top_of(hole, at) }
