// Why `find` returns the best way to draw a hole's layers: the terms and lemmas for its search.
part of layers

// `intervals[start..end]` all have grades, and have no gaps between them.
spec fn is_unbroken(hole: Hole, start: Int, end: Int) -> Bool {
  0 <= start <= end <= hole.intervals.size and every i in start..end {
    hole.intervals[i].status is :accepted(_, _) and (i == start or not has_gap_above(hole, i))
  }
}

// They're a minable layer, if they're thick enough and their grade is high enough.
spec fn can_dig(hole: Hole, limits: Limits, start: Int, end: Int) -> Bool {
  is_unbroken(hole, start, end) and has_thin_waste(hole, limits, start, end)
}

spec fn is_first_start(first: Int, hole: Hole, limits: Limits, end: Int) -> Bool {
  0 <= first <= end
    and every start in 0..end { can_dig(hole, limits, start, end) == (first <= start) }
}

// A layer that stops short of `end` could start at `first`, but not one interval higher.
spec fn reaches_up_to(first: Int, hole: Hole, limits: Limits, end: Int) -> Bool {
  can_dig(hole, limits, first, end) and (first == 0 or not can_dig(hole, limits, first - 1, end))
}

// `intervals[waste..end]` are the run of waste at the bottom of `intervals[first..end]`.
spec fn is_bottom_waste(waste: Int, first: Int, hole: Hole, limits: Limits, end: Int) -> Bool {
  0 <= first <= waste
    and is_all_waste(hole, limits, waste, end)
    and (waste == first or not counts_as_waste(hole.intervals[waste - 1], limits))
}

spec fn are_first_starts(firsts: [Size], hole: Hole, limits: Limits) -> Bool {
  (every at, first in firsts { is_first_start(first, hole, limits, at + 1) })
    and every at in 1..firsts.size { firsts[at - 1] <= firsts[at] }
}

// If a layer can start here, the one above it may stop short of just the intervals down to `last`.
spec fn is_last_end(last: Int, hole: Hole, limits: Limits, start: Int) -> Bool {
  0 <= last <= start
    and (not is_unbroken(hole, start, start + 1)
      or every end in 1..=start { can_part(hole, limits, end, start) == (end <= last) })
}

proof fn only_higher_ends_part(last: Int, hole: Hole, limits: Limits, start: Int) {
  require 0 <= last <= start < hole.intervals.size
  require last == 0 or can_part(hole, limits, last, start)
  require last == start
    or (limits.min_parting_cm is some(least)
      and top_of(hole, start) - bottom_of(hole, last) < least
      and is_unbroken(hole, last, start)
      and not has_gap_above(hole, start))

  claim is_last_end(last, hole, limits, start)
}

spec fn are_last_ends(ends: [Size], hole: Hole, limits: Limits) -> Bool {
  ends.size == hole.intervals.size
    and every at, last in ends { is_last_end(last, hole, limits, at) }
}

// They're a minable layer, if their grade is high enough.
spec fn is_candidate(hole: Hole, limits: Limits, start: Int, end: Int) -> Bool {
  start < end
    and can_dig(hole, limits, start, end)
    and bottom_of(hole, end - 1) - top_of(hole, start) >= limits.min_thickness_cm
}

// The surplus of the graded rock in the first `count` intervals.
spec fn running_surplus(hole: Hole, limits: Limits, count: Int) -> Int {
  if count <= 0 or count > hole.intervals.size { return 0 }

  Interval { span, status, .. } = hole.intervals[count - 1]
  running_surplus(hole, limits, count - 1) + match status {
    :accepted(_, grade) => (span.to_cm - span.from_cm) * (grade.units - limits.min_grade.units)
    else => 0
  }
}

spec fn Score.worth(self) -> Worth {
  Worth { surplus: @surplus, thickness: @thickness, layer_count: @layer_count }
}

// Rock down to this depth can score no more, so the search's sums can't overflow.
spec fn Score.is_within(self, depth: Int) -> Bool {
  0 <= @surplus <= 10_000 * depth and 0 <= @layer_count <= @thickness <= depth
}

// What the search found for the first `count` intervals.
spec fn best_of(choices: [Choice], count: Int) -> Worth {
  (choices.get(count - 1)?.best else Score {}).worth()
}

// The best layers that are clear above `start`, and then one from there to `end`.
spec fn through(
  choices: [Choice],
  hole: Hole,
  limits: Limits,
  ends: [Size],
  start: Int,
  end: Int,
) -> Worth {
  above = best_of(choices, ends.get(start) else 0)
  Worth {
    surplus: above.surplus
      + running_surplus(hole, limits, end)
      - running_surplus(hole, limits, start),
    thickness: above.thickness + bottom_of(hole, end - 1) - top_of(hole, start),
    layer_count: above.layer_count + 1,
  }
}

// The choice for the first `end` intervals is one that can be made, and no other is better.
spec fn is_best_choice(
  choices: [Choice],
  hole: Hole,
  limits: Limits,
  ends: [Size],
  end: Int,
) -> Bool {
  best = best_of(choices, end)
  is_reached = if choices.get(end - 1)?.start is some(start) {
    is_candidate(hole, limits, start, end)
      and best == through(choices, hole, limits, ends, start, end)
      and best.surplus >= best_of(choices, ends.get(start) else 0).surplus
  } else {
    best == best_of(choices, end - 1)
  }

  is_reached and not best_of(choices, end - 1).exceeds(best) and every start in 0..end {
    if is_candidate(hole, limits, start, end) {
      not through(choices, hole, limits, ends, start, end).exceeds(best)
    }
  }
}

spec fn are_best_choices(choices: [Choice], hole: Hole, limits: Limits, ends: [Size]) -> Bool {
  every end in 1..=choices.size { is_best_choice(choices, hole, limits, ends, end) }
}

// How good a place this is to start a layer, wherever it ends.
spec fn Top.promise(self) -> Worth {
  Worth {
    surplus: @best.surplus - @surplus,
    thickness: @best.thickness - @depth,
    layer_count: @best.layer_count,
  }
}

// `start` is the best of `tops[first..untried]`, or none if that's empty.
spec fn is_best_start(start: Size?, tops: [Top], first: Int, untried: Int) -> Bool {
  0 <= first <= untried <= tops.size
    and if start is some(chosen) {
      first <= chosen < untried
        and every i in first..untried { not tops[i].promise().exceeds(tops[chosen].promise()) }
    } else {
      first == untried
    }
}

proof fn surplus_adds_up(hole: Hole, limits: Limits, start: Int, end: Int) {
  require start < end and is_unbroken(hole, start, end)

  claim running_surplus(hole, limits, end) - running_surplus(hole, limits, start)
    == phosphate_in(hole.intervals[start..end])
      - limits.min_grade.units * (bottom_of(hole, end - 1) - top_of(hole, start))

  if start < end - 1 { surplus_adds_up(hole, limits, start, end - 1) }
}

// No way to draw layers in the first `count` intervals is better than the search's.
proof fn no_way_is_better(
  choices: [Choice],
  hole: Hole,
  limits: Limits,
  ends: [Size],
  way: [Layer],
  count: Int,
) {
  require are_last_ends(ends, hole, limits)
  require 0 <= count <= choices.size and are_best_choices(choices, hole, limits, ends)
  require is_way(way, hole, limits) and (way.size == 0 or way[way.size - 1].end <= count)
  decreases count

  claim not worth_of(way, hole, limits).exceeds(best_of(choices, count))

  if count == 0 { return }
  prove is_best_choice(choices, hole, limits, ends, count)
  if way.last() is some(last) and last.end == count {
    surplus_adds_up(hole, limits, last.start, count)
    no_way_is_better(choices, hole, limits, ends, way[..way.size - 1], ends[last.start])
  } else {
    no_way_is_better(choices, hole, limits, ends, way, count - 1)
  }
}
