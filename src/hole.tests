fn marl(from_cm: Depth, to_cm: Depth) -> Interval {
  Interval { span: Span { from_cm, to_cm }, rock: "marl" }
}

fn hole_of(intervals: [Interval]) -> Hole {
  var hole = Hole()
  hole.log(intervals)
  hole
}

test "intervals may touch, and are kept in order of depth" {
  var hole = hole_of([marl(100, 150), marl(0, 50)])
  hole.log([marl(50, 100)])
  expect hole.intervals == [marl(0, 50), marl(50, 100), marl(100, 150)]
}

type Shallow = Int where 0 <= it <= 30
type Short = Int where 1 <= it <= 6

test "an interval is refused just when it shares a centimeter" (tries: List<(Shallow, Short)>) {
  var hole = Hole(), taken = Set<Int>()
  for (top, length) in tries {
    interval = marl(top, top + length)
    centimeters = List.filled_by(length, i => top + i)
    if centimeters.any(cm => taken.has(cm)) {
      expect hole.log([interval]) fails :overlaps(_, _)
    } else {
      hole.log([interval])
      taken.extend(centimeters)
      expect hole.find(top) is some(at) and hole.intervals[at] == interval
    }
  }
}

test "a log has room for 1,000 intervals" {
  var hole = hole_of(List.filled_by(1_000, i => marl(i, i + 1)))
  expect hole.log([marl(5_000, 5_001)]) fails :too_long
}

test "an interval is removed by the depth at which it begins" {
  var hole = hole_of([marl(0, 50), marl(50, 100)])
  expect hole.remove(each(-1, 25, 100)) fails :not_logged
  hole.remove(0)
  expect hole.intervals == [marl(50, 100)]
}

type Gap = Int where 0 <= it <= 1

// Each bed has the gap above it, its thickness and its status.
type Beds = List<(Gap, Short, Status)> where 1 <= it.size <= 5

fn moved(end: Depth, named: Span, span: Span) -> Depth {
  if end == named.from_cm { span.from_cm } else if end == named.to_cm { span.to_cm } else { end }
}

// A plain model: move every end that lies on one of the two contacts, and then see whether what's
// left is a log in the same order, in which nothing that's sent or accepted has moved.
fn corrected_by_model(log: [Interval], named: Span, span: Span, rock: Rock) -> List<Interval>? {
  var corrected = List<Interval>(), reached = 0
  for was in log {
    (top, bottom) = (moved(was.span.from_cm, named, span), moved(was.span.to_cm, named, span))
    if top < reached or bottom - top < 1 { return none }

    var now = Interval { ..was, span: Span { from_cm: top, to_cm: bottom } }
    if now != was and was.status is :sent(_) | :accepted(_, _) { return none }
    if was.span == named { now.rock = rock }
    corrected.push(now)
    reached = bottom
  }

  corrected
}

test "every correction of a small log agrees with a plain model" (beds: Beds) {
  var log = List<Interval>(), depth = 0
  for (gap, length, status) in beds {
    log.push(Interval { ..marl(depth + gap, depth + gap + length), status })
    depth += gap + length
  }

  start = hole_of(log)
  for named in log {
    for from_cm in 0..=depth {
      for to_cm in from_cm + 1..=depth + 1 {
        var hole = copy start
        span = Span { from_cm, to_cm }
        if corrected_by_model(log, named.span, span, "clay") is some(expected) {
          hole.correct(named.span.from_cm, span, "clay")
          expect hole.intervals == expected
        } else {
          expect hole.correct(named.span.from_cm, span, "clay") fails :runs_into(_)
            | :squeezes_out(_)
            | :moves_sent(_)
            | :moves_accepted(_)
          expect hole.intervals == log
        }
      }
    }
  }
}
