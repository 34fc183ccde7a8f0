import ./hole { SampleId, Status }

// Rock from the surface down. A `gap` isn't in the log, and `ungraded` rock is.
type Bed = graded(Int, Grade) | ungraded(Int) | gap(Int)

fn hole_of(beds: [Bed]) -> Hole {
  var hole = Hole(), depth = 0
  for bed in beds {
    (length, status): (Int, Status?) = match bed {
      :graded(cm, grade) => (cm, :accepted(SampleId { batch: "B", index: 0 }, grade))
      :ungraded(cm) => (cm, :unsampled)
      :gap(cm) => (cm, none)
    }

    span = Span { from_cm: depth, to_cm: depth + length }
    if status is some(logged) { hole.log([Interval { span, rock: "rock", status: logged }]) }
    depth += length
  }

  hole
}

// The layers of at least 20% and 100 cm.
fn layers_in(beds: [Bed]) -> Text {
  layers = find(hole_of(beds), Limits { min_grade: 20, min_thickness_cm: 100 })
  layers.map(layer => "{layer.span.from_cm}-{layer.span.to_cm} at {layer.grade}").join(", ")
}

test "a layer's grade is weighted by length" {
  expect layers_in([:graded(50, 5), :graded(90, 30), :graded(10, 20), :graded(50, 5)])
    == "50-150 at 29.00"
  expect layers_in([:graded(100, 30), :graded(200, 31)]) == "0-300 at 30.67"
}

test "a layer may be just at the limits, but doesn't reach them by rounding" {
  expect layers_in([:graded(100, 20)]) == "0-100 at 20.00"
  expect layers_in([:graded(99, 35)]) == ""
  expect layers_in([:graded(99, 20), :graded(1, 19.99)]) == ""
}

test "a centimeter without a grade ends a layer" {
  between = each(Bed.gap(1), Bed.ungraded(1))
  expect layers_in([:graded(60, 30), between, :graded(60, 30)]) == ""
  expect layers_in([:graded(100, 30), between, :graded(100, 25)])
    == "0-100 at 30.00, 101-201 at 25.00"
}

test "poor rock is only taken in to make good rock thick enough" {
  expect layers_in([:graded(60, 30), :graded(10, 4), :graded(60, 30)]) == "0-130 at 28.00"
  expect layers_in([:graded(100, 30), :graded(10, 4), :graded(100, 30)])
    == "0-100 at 30.00, 110-210 at 30.00"
  expect layers_in([:graded(20, 5), :graded(80, 30), :graded(20, 10)]) == "20-120 at 26.00"
  expect layers_in([:graded(100, 30), :graded(100, 10), :graded(10, 30)]) == "0-100 at 30.00"
}

test "of two layers that are as good, the upper one is taken" {
  expect layers_in([:graded(20, 10), :graded(80, 30), :graded(20, 10)]) == "0-100 at 26.00"
}

test "an empty hole has no layers, and the deepest has room for the richest" {
  expect layers_in([]) == ""
  expect layers_in([:graded(1_000_000, 100)]) == "0-1000000 at 100.00"
}

// ## A slow model, which tries every way to draw layers, a centimeter at a time

type Small = Int where 1 <= it <= 4
type SmallBed = ore(Small, Small) | rich(Small, Small) | ungraded(Small) | gap(Small)

// The best (surplus, thickness, minus the number of layers) for these beds.
fn best_of_every_way(beds: [Bed], limits: Limits) -> (Int, Int, Int) {
  if beds.is_empty() { return (0, 0, 0) }

  var best = best_of_every_way(beds[1..], limits), centimeters = List<Int>()
  for last, bed in beds {
    :graded(length, grade) = bed else break
    centimeters.grow_by(length, grade.units - limits.min_grade.units)
    if centimeters.size < limits.min_thickness_cm or centimeters.sum() < 0 { continue }

    rest = best_of_every_way(beds[last + 1..], limits)
    way = (rest.0 + centimeters.sum(), rest.1 + centimeters.size, rest.2 - 1)
    if way > best { best = way }
  }

  best
}

type FewBeds = List<SmallBed> where it.size <= 9
type SmallLimit = Int where 1 <= it <= 8

test "no other way to draw the layers is better" (
  drawn: FewBeds,
  grade: SmallLimit,
  thickness: SmallLimit,
) {
  limits = Limits { min_grade: Percent.units(grade - 1), min_thickness_cm: thickness }
  beds: List<Bed> = drawn.map(bed => match bed {
    :ore(length, units) => Bed.graded(length, Percent.units(units - 1))
    :rich(length, units) => Bed.graded(length, Percent.units(units + 3))
    :ungraded(length) => Bed.ungraded(length)
    :gap(length) => Bed.gap(length)
  })

  hole = hole_of(beds)
  layers = find(hole, limits)
  var surplus = 0
  for layer in layers {
    for interval in hole.intervals[layer.start..layer.end] {
      :accepted(_, found) = interval.status else panic("a layer has only graded rock")
      surplus += interval.span.length() * (found.units - limits.min_grade.units)
    }
  }

  expect (surplus, layers.sum(layer => layer.span.length()), -layers.size)
    == best_of_every_way(beds, limits)
}
