// The search for a hole's layers. proofs/layer_search.stet has the terms and lemmas for its proof.
part of layers

// Returns the hole's layers, from the top down. Of all the ways to draw them, it's the one with the
// highest Score.
pub fn find(hole: Hole, limits: Limits) -> List<Layer> {
  claim never panics
  claim is_best_way(result, hole, limits)

  ends = last_ends(hole, limits)
  choices = best_choices(hole, limits, ends)
  spec best = best_of(choices, choices.size)
  prove every other: List<Layer> {
    if is_way(other, hole, limits) { not worth_of(other, hole, limits).exceeds(best) }
  } by {
    no_way_is_better(choices, hole, limits, ends, other, choices.size)
  }

  var layers = List<Layer>(), end = hole.intervals.size
  while end > 0 {
    spec above = best_of(choices, end)
    spec below = worth_of(layers, hole, limits)

    invariant is_way(layers, hole, limits) and (layers.size == 0 or end <= ends[layers[0].start])
    invariant above.surplus + below.surplus == best.surplus
    invariant above.thickness + below.thickness == best.thickness
    invariant above.layer_count + below.layer_count == best.layer_count

    prove is_best_choice(choices, hole, limits, ends, end)
    if choices[end - 1].start is some(start) {
      proof surplus_adds_up(hole, limits, start, end)
      layers.insert(
        0,
        measure(hole, start, end, limits) else panic("the search only picks minable layers"),
      )
      end = ends[start]
    } else {
      end -= 1
    }
  }

  layers
}

// Returns none unless these intervals, whose waste is thin enough, make a minable layer.
fn measure(hole: Hole, start: Size, end: Size, limits: Limits) -> Layer? {
  require start < end <= hole.intervals.size
  proved require has_thin_waste(hole, limits, start, end)

  claim never panics
  claim if is_candidate(hole, limits, start, end)
      and phosphate_in(hole.intervals[start..end])
        >= limits.min_grade.units * (bottom_of(hole, end - 1) - top_of(hole, start)) {
    result is not none
  }

  claim if result is some(layer) {
    layer.start == start and layer.end == end and is_minable(layer, hole, limits)
  }

  intervals = hole.intervals[start..end]
  var phosphate = 0
  for i, interval in intervals {
    invariant 0 <= phosphate <= 10_000 * bottom_of(hole, start + i - 1)

    :accepted(_, grade) = interval.status else return none
    if i > 0 and intervals[i - 1].span.to_cm != interval.span.from_cm { return none }
    phosphate += interval.span.length() * grade.units
  }

  span = Span {
    from_cm: intervals[0].span.from_cm,
    to_cm: intervals[intervals.size - 1].span.to_cm,
  }

  thickness = span.length()
  if thickness < limits.min_thickness_cm or phosphate < limits.min_grade.units * thickness {
    return none
  }

  Layer { start, end, span, grade: Percent.units((2 * phosphate + thickness) / (2 * thickness)) }
}

// ## How far a layer can reach

// For each interval, returns the first one from which a layer could run down through it. If no
// layer can take it in, that's the one below it.
fn first_starts(hole: Hole, limits: Limits) -> List<Size> {
  claim never panics
  claim result.size == hole.intervals.size and are_first_starts(result, hole, limits)

  intervals = hole.intervals
  var firsts = List<Size>(), first: Size = 0
  var waste: Size = 0  // where the waste at that layer's bottom begins
  for at, interval in intervals {
    invariant firsts.size == at and are_first_starts(firsts, hole, limits)
    invariant first == (firsts.get(at - 1) else 0) and reaches_up_to(first, hole, limits, at)

    // Only this waste can add to the next interval's.
    invariant is_bottom_waste(waste, first, hole, limits, at)

    // No layer crosses a gap in the log, or an interval without a grade.
    if at > 0 and intervals[at - 1].span.to_cm != interval.span.from_cm {
      (first, waste) = (at, at)
    }

    if interval.status is not :accepted(_, _) { first = at + 1 }
    if not is_waste(interval, limits) { waste = at + 1 }

    // A layer may start partway down a run of waste that's too thick to take whole.
    if limits.max_waste_cm is some(most) {
      while waste <= at and interval.span.to_cm - intervals[waste].span.from_cm > most {
        invariant first >= (firsts.get(at - 1) else 0) and is_unbroken(hole, first, at + 1)
        invariant has_thin_waste(hole, limits, first, at)
        invariant first == 0 or not can_dig(hole, limits, first - 1, at + 1)
        invariant is_bottom_waste(waste, first, hole, limits, at + 1)

        waste += 1
        first = waste
      }
    }

    prove has_thin_waste(hole, limits, first, at + 1)
    firsts.push(first)
  }

  firsts
}

// For each interval, returns how many from the top are left for other layers if one starts there.
// The rest of those above it have to be stripped.
fn last_ends(hole: Hole, limits: Limits) -> List<Size> {
  claim never panics
  claim are_last_ends(result, hole, limits)

  intervals = hole.intervals
  var ends = List<Size>(), end: Size = 0
  for at, interval in intervals {
    invariant ends.size == at and end == (ends.get(at - 1) else 0) and end <= at

    // Each answer so far is right, and the next begins from the last.
    invariant every i, last in ends { is_last_end(last, hole, limits, i) }
    invariant end == 0 or can_part(hole, limits, end, at - 1)
    invariant every i in end + 1..at { is_unbroken(hole, i - 1, i) and not has_gap_above(hole, i) }

    from_cm = interval.span.from_cm
    if limits.min_parting_cm is some(least) and not hole.has_ungraded_rock_at(from_cm - 1) {
      while end < at and from_cm - intervals[end].span.to_cm >= least {
        invariant end <= at and (end == 0 or can_part(hole, limits, end, at))

        end += 1
      }
    } else {
      end = at
    }

    prove end == at or (is_unbroken(hole, end, at) and not has_gap_above(hole, at))
    proof only_higher_ends_part(end, hole, limits, at)
    ends.push(end)
  }

  ends
}

// ## Choosing among layers

// How good a set of layers is. `surplus` is their phosphate over what rock at the grade limit has.
data Score { surplus: Int = 0, thickness: Int = 0, layer_count: Int = 0 }

fn Score.beats(self, other: Score) -> Bool {
  (@surplus, @thickness, -@layer_count) > (other.surplus, other.thickness, -other.layer_count)
}

// What's known at the top of an interval: the best score for the rock that's clear above it, and
// the surplus of all the graded rock above it.
data Top { depth: Int, best: Score, surplus: Int }

// The score if a layer runs from here to `depth`, where the running surplus has reached `surplus`.
fn Top.with_layer_to(self, depth: Int, surplus: Int) -> Score {
  Score {
    surplus: @best.surplus + surplus - @surplus,
    thickness: @best.thickness + depth - @depth,
    layer_count: @best.layer_count + 1,
  }
}

// The best layers for the rock down to an interval's bottom. If the last of them ends just there,
// `start` is that layer's first interval.
data Choice { start: Size?, best: Score }

// Returns a choice for each interval.
//
// One pass is enough, since of two places to start a layer, the same one is better wherever it
// ends. A layer under the grade limit would lower the score, so none is picked.
fn best_choices(hole: Hole, limits: Limits, ends: [Size]) -> List<Choice> {
  proved require are_last_ends(ends, hole, limits)

  claim never panics
  claim result.size == hole.intervals.size and are_best_choices(result, hole, limits, ends)

  intervals = hole.intervals
  firsts = first_starts(hole, limits)
  var choices = List<Choice>(), tops = List<Top>(), best = Score {}, surplus = 0
  var start: Size? = none  // the best of those that are far enough up for a thick enough layer
  var untried: Size = 0
  for at, interval in intervals {
    invariant choices.size == at and tops.size == at
    invariant are_best_choices(choices, hole, limits, ends)
    invariant surplus.abs() <= 10_000 * bottom_of(hole, at - 1)
      and best.is_within(bottom_of(hole, at - 1))
    invariant every i, choice in choices {
      choice.best.is_within(bottom_of(hole, i)) and choice.best.surplus <= best.surplus
    }

    invariant every top in tops {
      top.surplus.abs() <= 10_000 * top.depth
        and top.best.is_within(top.depth)
        and surplus - top.surplus <= 10_000 * (bottom_of(hole, at - 1) - top.depth)
    }

    invariant best.worth() == best_of(choices, at) and surplus == running_surplus(hole, limits, at)
    invariant every i, top in tops {
      top.depth == top_of(hole, i)
        and top.surplus == running_surplus(hole, limits, i)
        and top.best.worth() == best_of(choices, ends[i])
        and top.best.surplus <= best.surplus
    }

    // `start` is the best one that's been tried and can reach the interval above.
    invariant is_best_start(start, tops, firsts.get(at - 1) else 0, untried)

    Span { from_cm, to_cm } = interval.span
    above = if ends[at] == 0 { Score {} } else { choices[ends[at] - 1].best }
    prove bottom_of(hole, ends[at] - 1) <= from_cm and above.is_within(from_cm)
    tops.push(Top { depth: from_cm, best: above, surplus })
    choices.push(Choice { start: none, best })

    // If the best start is now too far up, those below it are tried again. They're all in one run
    // of waste, where the lowest is best, so none is tried a third time.
    first = firsts[at]
    if start is not some(chosen) or chosen < first { (start, untried) = (none, first) }

    :accepted(_, grade) = interval.status else continue
    surplus += interval.span.length() * (grade.units - limits.min_grade.units)
    while untried <= at and to_cm - tops[untried].depth >= limits.min_thickness_cm {
      invariant is_best_start(start, tops, first, untried)
      invariant if start is some(chosen) { to_cm - top_of(hole, chosen) >= limits.min_thickness_cm }

      score = tops[untried].with_layer_to(to_cm, surplus)
      if start is not some(earlier) or score.beats(tops[earlier].with_layer_to(to_cm, surplus)) {
        start = untried
      }

      untried += 1
    }

    prove every i in untried..=at { top_of(hole, untried) <= top_of(hole, i) }
    prove every i in 0..=at {
      if is_candidate(hole, limits, i, at + 1) { first <= i < untried }
    }

    score = tops[start else continue].with_layer_to(to_cm, surplus)
    if score.beats(best) {
      best = score
      choices[at] = Choice { start, best }
    }
  }

  choices
}
