// Chooses the strike nearest to a moment. Archives in memory and on disk share it.
//
// A moment's window has the strikes on both sides of it, so it gives the nearest *time*. The answer
// is then the first strike at that time, which is what a lookup of it finds.

must not panic

import ./layout { Damaged }
import ./lookup { Index, Strike }
import ./model { Window }
import ./records { time_at }

// The strike nearest to a moment. `offset` is its time minus that moment, which can be more than an
// Int holds.
pub data Nearest { position: Size, time: Int, record: List<u8>, offset: i128 }

// Returns the time of the strike nearest to a moment, given the bytes of the moment's window.
pub inline fn nearest_time(
  index: Index,
  moment: Int,
  tolerance: u64?,
  window: Window,
  bytes: [u8],
) -> Int? fails Damaged {
  require bytes.size == (window.end - window.first) * index.record_size

  count = window.end - window.first
  before = index.rank_in_window(moment, window, bytes)
  if count == 0 { return none }

  // Beyond either end of the archive, these are the same strike.
  earlier = time_at(bytes, index.record_size, max(before - 1, 0))
  later = time_at(bytes, index.record_size, min(before, count - 1))
  time = if distance(earlier, moment) <= distance(later, moment) { earlier } else { later }
  if tolerance is some(limit) and distance(time, moment) > limit { return none }
  time
}

fn distance(time: Int, moment: Int) -> i128 { (i128(time) - moment).abs() }

// Makes the answer from what a lookup of the nearest time found.
pub inline fn Nearest.new(moment: Int, time: Int, take found: Strike?) -> Nearest fails Damaged {
  // A strike was just seen at that time, so only damaged records can hide it.
  strike = found else fail :wrong_index
  if strike.time != time { fail :wrong_index }

  Nearest { position: strike.position, time, record: strike.record, offset: i128(time) - moment }
}
