// The learned model: straight-line segments that predict a record's position from a moment.
//
// A moment's *rank* is the number of records before it, which is also the position of the first
// record at or after it. The segments cover every Int, so a moment between two records, before the
// first or after the last is no special case.
//
// There are no floats. The fit and the lookups share one integer formula on every machine, so
// storing a segment rounds nothing.

must not panic

import ./guide { Guide }

// A slope counts records per tick in units of 2^-48. That's fine enough for a segment to span days
// of nanoseconds, and leaves room for 32,767 records in each tick. Data outside that range only
// takes more segments.
pub const slope_one = 1 << 48

pub type Slope = Int where it >= 0

// A line through (start, position). It serves the moments from its start up to the next segment's.
pub data Segment { start: Int, position: Size, slope: Slope }

// The ticks from one moment to a later one, which can be more than an Int holds.
pub fn ticks_between(earlier: Int, later: Int) -> u64 {
  require earlier <= later

  u64(i128(later) - earlier)
}

// The line's height at a moment, rounded down. The product is under 2^127, so it can't overflow.
pub fn Segment.height_at(self, moment: Int) -> i128 {
  require @start <= moment
  claim result == height(self, moment)

  @position + i128(ticks_between(@start, moment)) * @slope / slope_one
}

pub type Model {
  pub readonly segments: List<Segment>,
  pub readonly record_count: Size,
  pub readonly max_error: u32,
  guide: Guide,
}
  claim covers_all_time(@segments) and @guide.is_for(@segments)
  claim every segment in @segments { segment.position <= @record_count }

pub fn Model.new(take segments: List<Segment>, record_count: Size, max_error: u32) -> Model {
  proved require covers_all_time(segments)
  proved require every segment in segments { segment.position <= record_count }

  guide = Guide(segments)
  Model { segments, record_count, max_error, guide }
}

// The positions from `first` up to, but not including, `end`.
pub data Window { first: Size, end: Size } where first <= end

// Predicts a moment's rank.
pub inline fn Model.predict(self, moment: Int) -> Size {
  claim result <= @record_count
  claim every i in 0..@segments.size {
    if serves(@segments, i, moment) { result == min(height(@segments[i], moment), @record_count) }
  }

  segment = @segments[@guide.find(@segments, moment)]

  // No rank is above the count, so stopping there only brings a prediction closer.
  Int(min(segment.height_at(moment), i128(@record_count)))
}

// Returns the records that a lookup has to read. Those are all that could be the answer, and the
// one before them, which shows that the answer isn't any earlier.
pub inline fn Model.window(self, moment: Int) -> Window {
  claim result.end <= @record_count
  claim result.end - result.first <= 2 * Int(@max_error) + 2

  predicted = @predict(moment)
  reach = Int(@max_error) + 1
  Window { first: max(predicted - reach, 0), end: min(predicted + reach, @record_count) }
}

pub spec fn rank(times: [Int], moment: Int) -> Int { times.count(time => time < moment) }

// A line's height in exact arithmetic, rounded down.
pub spec fn height(segment: Segment, moment: Int) -> Int {
  segment.position + (moment - segment.start) * segment.slope / slope_one
}

// Whether the segments start at the earliest moment, and are in order.
pub spec fn covers_all_time(segments: [Segment]) -> Bool {
  segments.size > 0 and segments[0].start == Int.min_value() and is_rising(segments)
}

pub spec fn is_rising(segments: [Segment]) -> Bool {
  every i in 0..segments.size {
    every j in 0..i {
      segments[j].start < segments[i].start and segments[j].position <= segments[i].position
    }
  }
}

// Whether a moment belongs to the segment at `i`.
pub spec fn serves(segments: [Segment], i: Int, moment: Int) -> Bool {
  0 <= i < segments.size
    and segments[i].start <= moment
    and (i + 1 == segments.size or moment < segments[i + 1].start)
}

// Whether each moment up to `last` is predicted to within `max_error` by its segment.
pub spec fn fits_up_to(segments: [Segment], times: [Int], max_error: Int, last: Int) -> Bool {
  every i in 0..segments.size {
    every moment in segments[i].start..=last {
      if serves(segments, i, moment) {
        -max_error <= height(segments[i], moment) - rank(times, moment) <= max_error
      }
    }
  }
}

// Some segment serves each moment, and stopping at the record count does no harm.
pub proof fn prediction_is_near(model: Model, times: [Int], moment: Int) {
  require times.size == model.record_count
  require fits_up_to(model.segments, times, model.max_error, Int.max_value())
  claim -Int(model.max_error) <= model.predict(moment) - rank(times, moment) <= model.max_error
}
