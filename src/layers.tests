import ./hole { SampleId, Status }
import ./units { Grade }

// Rock from the surface down. A `gap` isn't in the log, and `ungraded` rock is.
type Bed = graded(Int, Grade) | ungraded(Int) | gap(Int)

fn hole_of(beds: [Bed]) -> Hole {
  var hole = Hole(), depth = 0
  for bed in beds {
    (length, status): (Int, Status?) = match bed {
      :graded(cm, grade) => (cm, :accepted(SampleId { batch: "B", index: 0 }, grade))
      :ungraded(cm) => (cm, :unsampled)
      :gap(cm) => (cm, none)
    }

    span = Span { from_cm: depth, to_cm: depth + length }
    if status is some(logged) { hole.log([Interval { span, rock: "rock", status: logged }]) }
    depth += length
  }

  hole
}

const usual = Limits { min_grade: 20, min_thickness_cm: 100 }
const digging = Limits { ..usual, max_waste_cm: 50, min_parting_cm: 30 }

fn layers_in(beds: [Bed], limits: Limits = usual) -> Text {
  layers = find(hole_of(beds), limits)
  layers.map(layer => "{layer.span.from_cm}-{layer.span.to_cm} at {layer.grade}").join(", ")
}

test "a layer's grade is weighted by length" {
  expect layers_in([:graded(50, 5), :graded(90, 30), :graded(10, 20), :graded(50, 5)])
    == "50-150 at 29.00"
  expect layers_in([:graded(100, 30), :graded(200, 31)]) == "0-300 at 30.67"
}

test "a layer may be just at the limits, but doesn't reach them by rounding" {
  expect layers_in([:graded(100, 20)]) == "0-100 at 20.00"
  expect layers_in([:graded(99, 35)]) == ""
  expect layers_in([:graded(99, 20), :graded(1, 19.99)]) == ""
}

test "a centimeter without a grade ends a layer" {
  between = each(Bed.gap(1), Bed.ungraded(1))
  expect layers_in([:graded(60, 30), between, :graded(60, 30)]) == ""
  expect layers_in([:graded(100, 30), between, :graded(100, 25)])
    == "0-100 at 30.00, 101-201 at 25.00"
}

test "poor rock is only taken in to make good rock thick enough" {
  expect layers_in([:graded(60, 30), :graded(10, 4), :graded(60, 30)]) == "0-130 at 28.00"
  expect layers_in([:graded(100, 30), :graded(10, 4), :graded(100, 30)])
    == "0-100 at 30.00, 110-210 at 30.00"
  expect layers_in([:graded(20, 5), :graded(80, 30), :graded(20, 10)]) == "20-120 at 26.00"
  expect layers_in([:graded(100, 30), :graded(100, 10), :graded(10, 30)]) == "0-100 at 30.00"
}

test "of two layers that are as good, the upper one is taken" {
  expect layers_in([:graded(20, 10), :graded(80, 30), :graded(20, 10)]) == "0-100 at 26.00"
}

test "an empty hole has no layers, and the deepest has room for the richest" {
  expect layers_in([]) == ""
  expect layers_in([:graded(1_000_000, 100)]) == "0-1000000 at 100.00"
}

test "waste that touches adds up, and may be just at the limit" {
  expect layers_in([:graded(30, 40), :graded(25, 5), :graded(25, 15), :graded(30, 40)], digging)
    == "0-110 at 26.36"
  expect layers_in([:graded(30, 40), :graded(25, 5), :graded(26, 15), :graded(30, 40)], digging)
    == ""
}

test "waste at a layer's top or bottom counts, and waste outside it doesn't" {
  expect layers_in([:graded(51, 19), :graded(49, 40), :graded(51, 19)], digging) == ""
  expect layers_in([:graded(99, 19), :graded(50, 10), :graded(50, 40)], digging)
    == "99-199 at 25.00"
  expect layers_in([:graded(50, 40), :graded(50, 10), :graded(99, 19)], digging) == "0-100 at 25.00"
}

test "a parting may be of any thickness if a centimeter of it is ungraded" {
  unknown = each(Bed.gap(1), Bed.ungraded(1))
  expect layers_in(
    [:graded(100, 30), :graded(5, 0), unknown, :graded(5, 0), :graded(100, 25)],
    digging,
  ) == "0-100 at 30.00, 111-211 at 25.00"

  // Ungraded rock above or below the two beds makes no difference.
  expect layers_in([unknown, :graded(100, 21), :graded(20, 0), :graded(100, 22), unknown], digging)
    == "121-221 at 22.00"
}

// ## A slow model, which tries every way to draw layers, a centimeter at a time

type Small = Int where 1 <= it <= 4
type SmallBed = ore(Small, Small) | rich(Small, Small) | ungraded(Small) | gap(Small)

// Each layer is its top, its bottom and its grade in hundredths.
data Way { surplus: Int = 0, thickness: Int = 0, layers: List<(Int, Int, Int)> = [] }

// The order in NOTES.md: more surplus, then thicker, then fewer layers, then further up.
fn Way.comes_before(self, other: Way) -> Bool {
  (-@surplus, -@thickness, @layers.size, @layers)
    < (-other.surplus, -other.thickness, other.layers.size, other.layers)
}

// `top` is the depth of the first bed. `parting` is the rock between it and the layer above, if
// there's such a layer and all of that rock is graded.
fn best_of_every_way(beds: [Bed], top: Int, parting: Int?, limits: Limits) -> Way {
  if beds.is_empty() { return Way {} }

  var best = match beds[0] {
    :graded(cm, _) =>
      best_of_every_way(beds[1..], top + cm, parting.map(above => above + cm), limits)
    :ungraded(cm) | :gap(cm) => best_of_every_way(beds[1..], top + cm, none, limits)
  }

  if parting is some(cm) and limits.min_parting_cm is some(least) and cm < least { return best }

  var centimeters = List<Int>(), unbroken_waste = 0
  for last, bed in beds {
    :graded(length, grade) = bed else break
    unbroken_waste = if grade < limits.min_grade { unbroken_waste + length } else { 0 }
    if limits.max_waste_cm is some(most) and unbroken_waste > most { break }

    centimeters.grow_by(length, grade.units)
    thickness = centimeters.size
    surplus = centimeters.sum(units => units - limits.min_grade.units)
    if thickness < limits.min_thickness_cm or surplus < 0 { continue }

    mean = centimeters.sum().mul_div(1, thickness, :half_up) else panic("a mean is small")
    rest = best_of_every_way(beds[last + 1..], top + thickness, 0, limits)
    way = Way {
      surplus: surplus + rest.surplus,
      thickness: thickness + rest.thickness,
      layers: [(top, top + thickness, mean)] + rest.layers,
    }

    if way.comes_before(best) { best = way }
  }

  best
}

fn expect_best_way(beds: [Bed], limits: Limits) {
  layers = find(hole_of(beds), limits)
  found: List<(Int, Int, Int)> =
    layers.map(layer => (Int(layer.span.from_cm), Int(layer.span.to_cm), layer.grade.units))
  expect found == best_of_every_way(beds, 0, none, limits).layers
}

type FewBeds = List<SmallBed> where it.size <= 9
type SmallLimit = Int where 1 <= it <= 8

test "no other way to draw the layers is better" (
  drawn: FewBeds,
  grade: SmallLimit,
  thickness: SmallLimit,
  waste: SmallLimit,
  parting: SmallLimit,
) {
  limits = Limits { min_grade: Percent.units(grade - 1), min_thickness_cm: thickness }
  beds: List<Bed> = drawn.map(bed => match bed {
    :ore(length, units) => Bed.graded(length, Percent.units(units - 1))
    :rich(length, units) => Bed.graded(length, Percent.units(units + 3))
    :ungraded(length) => Bed.ungraded(length)
    :gap(length) => Bed.gap(length)
  })

  expect_best_way(beds, limits)
  expect_best_way(beds, Limits {
    ..limits,
    max_waste_cm: waste - 1,
    min_parting_cm: min(parting, waste),
  })
}

// Generated holes seldom have ties. Here every grade is at the limit or next to it, so most do.
test "every hole of six thin beds gets the best way, with its ties settled" {
  set_time_limit(120s)
  kinds: List<Bed> = [
    :graded(1, 0.00),
    :graded(1, 0.01),
    :graded(1, 0.02),
    :graded(2, 0.02),
    :gap(1),
  ]
  limits = Limits { min_grade: 0.01, min_thickness_cm: each(1, 2, 3, 4) }
  for number in 0..kinds.size.pow(6) {
    expect_best_way(List.filled_by(6, i => kinds[number / kinds.size.pow(i) % kinds.size]), limits)
  }
}

test "every hole of six thin beds gets the best way within the limits on waste and partings" {
  set_time_limit(120s)
  kinds: List<Bed> = [
    :graded(1, 0.00),
    :graded(1, 0.01),
    :graded(1, 0.02),
    :graded(2, 0.00),
    :graded(1, 0.04),
    :ungraded(1),
  ]
  (waste, parting) = each((0, 1), (1, 1), (1, 2), (2, 2), (2, 3), (3, 4))
  limits = Limits {
    min_grade: 0.01,
    min_thickness_cm: each(1, 2, 3),
    max_waste_cm: waste,
    min_parting_cm: parting,
  }

  for number in 0..kinds.size.pow(6) {
    expect_best_way(List.filled_by(6, i => kinds[number / kinds.size.pow(i) % kinds.size]), limits)
  }
}
