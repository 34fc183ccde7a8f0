fn marl(from_cm: Depth, to_cm: Depth) -> Interval {
  Interval { span: Span { from_cm, to_cm }, rock: "marl" }
}

fn hole_of(intervals: [Interval]) -> Hole {
  var hole = Hole()
  hole.log(intervals)
  hole
}

test "intervals may touch, and are kept in order of depth" {
  var hole = hole_of([marl(100, 150), marl(0, 50)])
  hole.log([marl(50, 100)])
  expect hole.intervals == [marl(0, 50), marl(50, 100), marl(100, 150)]
}

type Shallow = Int where 0 <= it <= 30
type Short = Int where 1 <= it <= 6

test "an interval is refused just when it shares a centimeter" (tries: List<(Shallow, Short)>) {
  var hole = Hole(), taken = Set<Int>()
  for (top, length) in tries {
    interval = marl(top, top + length)
    centimeters = List.filled_by(length, i => top + i)
    if centimeters.any(cm => taken.has(cm)) {
      expect hole.log([interval]) fails :overlaps(_, _)
    } else {
      hole.log([interval])
      taken.extend(centimeters)
      expect hole.find(top) is some(at) and hole.intervals[at] == interval
    }
  }
}

test "a log has room for 1,000 intervals" {
  var hole = hole_of(List.filled_by(1_000, i => marl(i, i + 1)))
  expect hole.log([marl(5_000, 5_001)]) fails :too_long
}

test "an interval is removed by the depth at which it begins" {
  var hole = hole_of([marl(0, 50), marl(50, 100)])
  expect hole.remove(each(-1, 25, 100)) fails :not_logged
  hole.remove(0)
  expect hole.intervals == [marl(50, 100)]
}
