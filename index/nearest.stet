// Chooses the strike nearest to a moment. Archives in memory and on disk share it.
//
// A moment's window has the strikes on both sides of it, so it gives the nearest *time*. The answer
// is then the first strike at that time, which is what a lookup of it finds.

must not panic

import ./layout { Damaged }
import ./lookup { Index, Strike, any_window_is_safe, window_has_rank }
import ./model { Window }
import ./records { RecordSize, is_in_order, time_at, times_in }

// The strike nearest to a moment. `offset` is its time minus that moment, which can be more than an
// Int holds.
pub data Nearest { position: Size, time: Int, record: List<u8>, offset: i128 }

// Returns the time of the strike nearest to a moment, given the bytes of the moment's window.
pub inline fn nearest_time(
  index: Index,
  moment: Int,
  tolerance: u64?,
  window: Window,
  bytes: [u8],
) -> Int? fails Damaged {
  require bytes.size == (window.end - window.first) * index.record_size

  count = window.end - window.first
  before = index.rank_in_window(moment, window, bytes)
  if count == 0 { return none }

  // Beyond either end of the archive, these are the same strike.
  earlier = time_at(bytes, index.record_size, max(before - 1, 0))
  later = time_at(bytes, index.record_size, min(before, count - 1))
  time = if distance(earlier, moment) <= distance(later, moment) { earlier } else { later }
  if tolerance is some(limit) and distance(time, moment) > limit { return none }
  time
}

fn distance(time: Int, moment: Int) -> i128 { (i128(time) - moment).abs() }

// Makes the answer from what a lookup of the nearest time found.
pub inline fn Nearest.new(moment: Int, time: Int, take found: Strike?) -> Nearest fails Damaged {
  // A strike was just seen at that time, so only damaged records can hide it.
  strike = found else fail :wrong_index
  if strike.time != time { fail :wrong_index }

  Nearest { position: strike.position, time, record: strike.record, offset: i128(time) - moment }
}

// Whether comparing a moment with every time chooses the one at a position. None is closer, and any
// other that's as close is later, or is the same time at a later position.
pub spec fn is_nearest(times: [Int], moment: Int, position: Int) -> Bool {
  0 <= position < times.size and every i in 0..times.size {
    beats(times[position], times[i], moment) or (times[position] == times[i] and position <= i)
  }
}

spec fn beats(time: Int, other: Int, moment: Int) -> Bool {
  (time - moment).abs() < (other - moment).abs()
    or ((time - moment).abs() == (other - moment).abs() and time < other)
}

pub spec fn is_within(time: Int, moment: Int, tolerance: u64?) -> Bool {
  if tolerance is some(limit) { (time - moment).abs() <= limit } else { true }
}

// Whether an answer is the right one for the records `all`, which are in order.
pub spec fn is_right_nearest(
  all: [u8],
  record_size: RecordSize,
  moment: Int,
  tolerance: u64?,
  found: Nearest?,
) -> Bool {
  opaque

  times = times_in(all, record_size)
  match found {
    none => every time in times { not is_within(time, moment, tolerance) }
    some(strike) => is_nearest(times, moment, strike.position)
      and strike.time == times[strike.position]
      and strike.record == all[strike.position * record_size..(strike.position + 1) * record_size]
      and strike.offset == strike.time - moment
      and is_within(strike.time, moment, tolerance)
  }
}

// Whether this is the nearest time of all, or none when no time is within the tolerance.
pub spec fn is_right_time(times: [Int], moment: Int, tolerance: u64?, found: Int?) -> Bool {
  match found {
    none => every time in times { not is_within(time, moment, tolerance) }
    some(time) => times.has(time)
      and is_within(time, moment, tolerance)
      and every other in times { time == other or beats(time, other, moment) }
  }
}

// Searching a moment's window, and at most one other, is as good as comparing with every strike.
pub proof fn two_windows_are_enough(index: Index, file: [u8], moment: Int, tolerance: u64?) {
  require file.size == index.file_size

  spec all = file[index.size..]
  spec times = times_in(all, index.record_size)
  spec window = index.window(moment)
  spec bytes = file[index.offset_of(window.first)..index.offset_of(window.end)]

  // The moment's window gives the nearest time in the whole file.
  claim if index.describes(file, moment) {
    nearest_time(index, moment, tolerance, window, bytes) succeeds
  }

  claim if is_in_order(times)
      and nearest_time(index, moment, tolerance, window, bytes) returns found {
    is_right_time(times, moment, tolerance, found)
  }

  // Searching it for that time may fail, but never gives a wrong strike.
  claim every time: Int {
    if index.search(time, window, bytes) returns first { index.is_right(file, time, first) }
  } by {
    any_window_is_safe(index, file, time, window)
  }

  // Whichever window gives the first strike at that time, it's the answer.
  claim every time: Int {
    every first: Strike? {
      if is_in_order(times)
          and is_right_time(times, moment, tolerance, time)
          and index.is_right(file, time, first) {
        Nearest(moment, time, first) returns found
          and is_right_nearest(all, index.record_size, moment, tolerance, found)
      }
    }
  } by {
    first_at_nearest_time(index, file, moment, tolerance, time, first)
  }

  window_has_rank(index, file, moment, window)
}

// The first strike at the nearest time is the nearest strike.
proof fn first_at_nearest_time(
  index: Index,
  file: [u8],
  moment: Int,
  tolerance: u64?,
  time: Int,
  first: Strike?,
) {
  require file.size == index.file_size

  spec all = file[index.size..]
  spec times = times_in(all, index.record_size)

  require is_in_order(times), is_right_time(times, moment, tolerance, time)
  require index.is_right(file, time, first)

  claim Nearest(moment, time, first) returns found
    and is_right_nearest(all, index.record_size, moment, tolerance, found)
}
