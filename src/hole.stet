// A drill hole's log: the intervals of rock that a geologist has described.
import server/store
import ./units { Depth, Grade }

pub const max_intervals = 1_000

// It includes `from_cm` and stops short of `to_cm`, so 0 to 50 and 50 to 100 don't overlap.
pub data Span { from_cm: Depth, to_cm: Depth } where from_cm < to_cm

pub fn Span.length(self) -> Int { @to_cm - @from_cm }

pub spec fn Span.covers(self, cm: Int) -> Bool { @from_cm <= cm < @to_cm }

pub type Rock = Text where not it.is_blank() and it.size <= 200, "must have 1 to 200 bytes"

// A sample's batch, and its place there.
pub data SampleId { batch: Text, index: Size }

pub type Status = unsampled | sent(SampleId) | retest(SampleId) | accepted(SampleId, Grade)

pub data Interval { span: Span, rock: Rock, status: Status = :unsampled }

pub type Hole { pub readonly intervals: List<Interval> = [] }
  // Each interval ends before the next begins.
  claim every i in 1..@intervals.size { @intervals[i - 1].span.to_cm <= @intervals[i].span.from_cm }

pub Hole is store.Row

pub fn Hole.new() -> Hole { Hole {} }

// No centimeter of a hole is counted twice.
pub proof fn no_depth_is_logged_twice(hole: Hole, upper: Int, lower: Int, cm: Int) {
  require 0 <= upper < lower < hole.intervals.size

  claim not (hole.intervals[upper].span.covers(cm) and hole.intervals[lower].span.covers(cm))
}

// ## Looking up by depth

// Returns the index of the interval that begins at this depth.
pub fn Hole.find(self, from_cm: Int) -> Size? {
  claim if result is some(at) {
    at < @intervals.size and @intervals[at].span.from_cm == from_cm
  }

  claim every at, interval in @intervals {
    if interval.span.from_cm == from_cm { result is some(found) and found == at }
  }

  at = @intervals.partition_point(interval => interval.span.from_cm < from_cm)
  if @intervals.get(at)?.span.from_cm == from_cm { at } else { none }
}

// Whether an interval has just the same depths, rock and status.
pub fn Hole.has_exact_interval(self, interval: Interval) -> Bool {
  claim result == @intervals.has(interval)

  @find(interval.span.from_cm) is some(at) and @intervals[at] == interval
}

// Whether an interval has just these depths and this status, whatever its rock is called.
pub fn Hole.has_span_with_status(self, span: Span, status: Status) -> Bool {
  claim result == any interval in @intervals { interval.span == span and interval.status == status }

  at = @find(span.from_cm) else return false
  @intervals[at].span == span and @intervals[at].status == status
}

// Each grade is still at just the same depths, whatever the rock there is now called.
pub spec fn Hole.has_grades_of(self, earlier: Hole) -> Bool {
  every was in earlier.intervals {
    if was.status is :accepted(_, _) {
      any now in @intervals { now.span == was.span and now.status == was.status }
    }
  }
}

pub spec fn Hole.has_grade_at(self, cm: Int) -> Bool {
  any interval in @intervals {
    interval.span.covers(cm) and interval.status is :accepted(_, _)
  }
}

// Whether this centimeter is rock that's unlogged or has no grade. There's none above the surface.
pub fn Hole.has_ungraded_rock_at(self, cm: Int) -> Bool {
  claim result == (cm >= 0 and not @has_grade_at(cm))

  at = @intervals.partition_point(interval => interval.span.to_cm <= cm)
  interval = @intervals.get(at) else return cm >= 0
  cm >= 0 and (cm < interval.span.from_cm or interval.status is not :accepted(_, _))
}

// ## Looking up by sample

// Where the interval with this sample's code is today, which a correction may have changed.
pub fn Hole.span_of(self, sample: SampleId) -> Span? {
  @intervals.first_where(interval => interval.status.has_code_of(sample))?.span
}

// A report asks this of whole logs, so the index is compared first, which is quicker.
fn Status.has_code_of(self, sample: SampleId) -> Bool {
  self is :sent(id) | :retest(id) | :accepted(id, _)
    and id.index == sample.index
    and id.batch == sample.batch
}

// An interval is waiting for this sample, or has its grade.
pub spec fn Hole.has_sent_or_accepted(self, batch: Str, index: Int) -> Bool {
  any interval in @intervals {
    interval.status is :sent(id) | :accepted(id, _) and id.batch == batch and id.index == index
  }
}

// ## Changing a log

// The last four refuse a correction, and hold the depths of the interval that's in its way.
pub type LogError =
  | overlaps(Span, Span)
  | too_long
  | not_logged
  | ends_elsewhere(Span)
  | already_sent
  | already_accepted
  | runs_into(Span)
  | squeezes_out(Span)
  | moves_sent(Span)
  | moves_accepted(Span)

// Adds all of these intervals, which may be in any order, or none of them.
pub fn Hole.log(edit self, new: [Interval]) {
  claim if succeeds { is_permutation(@intervals, old @intervals + new) }
  claim if fails { @intervals == old @intervals }

  if @intervals.size + new.size > max_intervals { fail LogError.too_long }

  merged = (@intervals + new).sorted_by(interval => interval.span.from_cm)
  for i in 1..merged.size {
    (upper, lower) = (merged[i - 1].span, merged[i].span)
    if upper.to_cm > lower.from_cm { fail LogError.overlaps(upper, lower) }
  }

  @intervals = merged
}

// Only an interval that has no result, and isn't waiting for one, may be sent or removed.
fn Interval.require_free(self) {
  match @status {
    :unsampled | :retest(_) => {}
    :sent(_) => fail LogError.already_sent
    :accepted(_, _) => fail LogError.already_accepted
  }
}

// Records that the interval which begins at this depth has gone to a laboratory. If `to_cm` is
// given, the interval has to end there.
pub fn Hole.send(edit self, from_cm: Int, to_cm: Depth?, sample: SampleId) -> Span {
  at = @find(from_cm) else fail LogError.not_logged
  span = @intervals[at].span

  // The depths are checked before the status. After a correction, a retest's old top may be that of
  // another bed, and to be told that it's already sent or accepted would make the retest look done.
  if to_cm is some(bottom) and bottom != span.to_cm { fail LogError.ends_elsewhere(span) }
  @intervals[at].require_free()

  @intervals[at].status = :sent(sample)
  span
}

// Closes each interval that's waiting for this batch. `grades` has an item for each of the batch's
// samples, which is none if it has to be tested again.
pub fn Hole.settle(edit self, batch: Str, grades: [Grade?]) {
  claim @is_settled(old self, batch, grades)

  @intervals = @intervals.map(interval => {
    if interval.status is :sent(id) and id.batch == batch {
      Interval {
        ..interval,
        status: if grades[id.index] is some(grade) { :accepted(id, grade) } else { :retest(id) },
      }
    } else {
      interval
    }
  })
}

pub spec fn Hole.is_settled(self, earlier: Hole, batch: Str, grades: [Grade?]) -> Bool {
  @intervals.size == earlier.intervals.size and every at, was in earlier.intervals {
    now = @intervals[at]
    if was.status is :sent(id) and id.batch == batch {
      now.span == was.span
        and now.rock == was.rock
        and id.index < grades.size
        and now.status
          == if grades[id.index] is some(grade) { :accepted(id, grade) } else { :retest(id) }
    } else {
      now == was
    }
  }
}

// Takes out an interval that was logged by mistake.
pub fn Hole.remove(edit self, from_cm: Int) {
  claim @has_grades_of(old self)
  claim if fails { @intervals == old @intervals }
  claim if succeeds {
    any at, interval in old @intervals {
      interval.span.from_cm == from_cm
        and @intervals == (old @intervals)[..at] + (old @intervals)[at + 1..]
    }
  }

  at = @find(from_cm) else fail LogError.not_logged
  @intervals[at].require_free()
  _ = @intervals.remove(at)
}

// ## Correcting an interval

// Where the interval at `i` begins and ends, once the one at `named` has been given this span.
spec fn Hole.ends_after(self, named: Int, span: Span, i: Int) -> (Int, Int) {
  (was, own) = (@intervals[named].span, @intervals[i].span)
  if i == named { return (span.from_cm, span.to_cm) }
  if own.to_cm == was.from_cm { return (own.from_cm, span.from_cm) }
  if own.from_cm == was.to_cm { return (span.to_cm, own.to_cm) }
  (own.from_cm, own.to_cm)
}

// Every interval would be at least 1 cm thick and in its order, and any that moves is free to.
spec fn Hole.has_room_for(self, named: Int, span: Span) -> Bool {
  every i, was in @intervals {
    (top, bottom) = @ends_after(named, span, i)
    top < bottom
      and (i == 0 or @ends_after(named, span, i - 1).1 <= top)
      and (was.status is :unsampled | :retest(_)
        or (top == was.span.from_cm and bottom == was.span.to_cm))
  }
}

spec fn Hole.is_corrected(self, earlier: Hole, named: Int, span: Span, rock: Rock) -> Bool {
  every i, was in earlier.intervals {
    now = @intervals[i]
    (top, bottom) = earlier.ends_after(named, span, i)
    now.span.from_cm == top
      and now.span.to_cm == bottom
      and now.rock == if i == named { rock } else { was.rock }
  }
}

// Gives the interval that begins at this depth new depths and rock. A neighbor that touched it
// follows the end that it touched.
pub fn Hole.correct(edit self, from_cm: Int, span: Span, rock: Rock) {
  claim if fails { @intervals == old @intervals }
  claim @intervals.size == (old @intervals).size
  claim if succeeds {
    any was in old @intervals { was.span.from_cm == from_cm }
  }

  claim every named, was in old @intervals {
    if was.span.from_cm == from_cm {
      succeeds == (old self).has_room_for(named, span)
        and (fails or @is_corrected(old self, named, span, rock))
    }
  }

  // The harm: a result is lost, or comes to stand for rock that wasn't in its bag.
  claim every i, was in old @intervals {
    @intervals[i].status == was.status
      and (was.status is :unsampled | :retest(_) or @intervals[i].span == was.span)
  }

  // The harm: a gap opens where the log had none.
  claim every i in 1..@intervals.size {
    if (old @intervals)[i - 1].span.to_cm == (old @intervals)[i].span.from_cm {
      @intervals[i - 1].span.to_cm == @intervals[i].span.from_cm
    }
  }

  // The harm: an interval changes, though it's neither the one named nor touching it.
  claim every named in old @intervals {
    if named.span.from_cm == from_cm {
      every i, was in old @intervals {
        if was.span.to_cm < from_cm or was.span.from_cm > named.span.to_cm { @intervals[i] == was }
      }
    }
  }

  at = @find(from_cm) else fail LogError.not_logged
  was = @intervals[at].span
  var corrected = copy @intervals
  corrected[at].move_to(span.from_cm, span.to_cm)
  corrected[at].rock = rock

  if @intervals.get(at - 1)?.span is some(above) {
    if above.to_cm == was.from_cm {
      corrected[at - 1].move_to(above.from_cm, span.from_cm)
    } else if above.to_cm > span.from_cm {
      fail LogError.runs_into(above)
    }
  }

  if @intervals.get(at + 1)?.span is some(below) {
    if below.from_cm == was.to_cm {
      corrected[at + 1].move_to(span.to_cm, below.to_cm)
    } else if below.from_cm < span.to_cm {
      fail LogError.runs_into(below)
    }
  }

  @intervals = corrected
}

// A result is for just the rock that was in the bag, so an interval that has one, or is waiting for
// one, stays where it is.
fn Interval.move_to(edit self, from_cm: Depth, to_cm: Depth) {
  if from_cm >= to_cm { fail LogError.squeezes_out(@span) }

  span = Span { from_cm, to_cm }
  if span == @span { return }

  match @status {
    :unsampled | :retest(_) => @span = span
    :sent(_) => fail LogError.moves_sent(@span)
    :accepted(_, _) => fail LogError.moves_accepted(@span)
  }
}
