// The learned model: straight-line segments that predict a record's position from a moment.
//
// A moment's *rank* is the number of records before it, which is also the position of the first
// record at or after it. The segments cover every Int, so a moment between two records, before the
// first or after the last is no special case.
//
// There are no floats. The fit and the lookups share one integer formula on every machine, so
// storing a segment rounds nothing.

must not panic

// A slope counts records per tick in units of 2^-48. That's fine enough for a segment to span days
// of nanoseconds, and leaves room for 32,767 records in each tick. Data outside that range only
// takes more segments.
pub const slope_one = 1 << 48

pub type Slope = Int where it >= 0

// A line through (start, position). It serves the moments from its start up to the next segment's.
pub data Segment { start: Int, position: Size, slope: Slope }

// The ticks from one moment to a later one, which can be more than an Int holds.
pub fn ticks_between(earlier: Int, later: Int) -> u64 {
  require earlier <= later

  u64(i128(later) - earlier)
}

// The line's height at a moment, rounded down. The product is under 2^127, so it can't overflow.
pub fn Segment.height_at(self, moment: Int) -> i128 {
  require @start <= moment

  @position + i128(ticks_between(@start, moment)) * @slope / slope_one
}

pub data Model { segments: List<Segment>, record_count: Size, max_error: u32 }
  where segments.size > 0 and segments[0].start == Int.min_value()

// The positions from `first` up to, but not including, `end`.
pub data Window { first: Size, end: Size } where first <= end

// Predicts a moment's rank.
pub fn Model.predict(self, moment: Int) -> Size {
  claim result <= @record_count

  segment = @segments[@segments.partition_point(each => each.start <= moment) - 1]

  // No rank is above the count, so stopping there only brings a prediction closer.
  Int(min(segment.height_at(moment), i128(@record_count)))
}

// Returns the records that a lookup has to read. Those are all that could be the answer, and the
// one before them, which shows that the answer isn't any earlier.
pub fn Model.window(self, moment: Int) -> Window {
  claim result.end <= @record_count
  claim result.end - result.first <= 2 * Int(@max_error) + 2

  predicted = @predict(moment)
  reach = Int(@max_error) + 1
  Window { first: max(predicted - reach, 0), end: min(predicted + reach, @record_count) }
}
