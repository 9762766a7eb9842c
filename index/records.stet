// Reads fixed-width records that lie end to end.

must not panic

// A record has to hold its timestamp.
pub type RecordSize = Int where 8 <= it < 1 << 32

pub const cache_line = 64

// Fetching more lines than this at once takes longer than waiting for the few that a search reads.
const max_fetched_lines = 72

// The timestamp of the record at a position.
pub fn time_at(records: [u8], record_size: RecordSize, position: Int) -> Int {
  require position >= 0, (i128(position) + 1) * record_size <= records.size
  claim result == times_in(records, record_size)[position]

  Int.wrap(records.load_le64(position * record_size))
}

// Starts to fetch a window that's about to be searched, and is seldom in the cache. Asking for all
// of a small one at once waits for memory once, where the search alone would wait at each step.
pub inline fn fetch_ahead(records: [u8], record_size: RecordSize) {
  stride = max(record_size, cache_line)
  if records.size > max_fetched_lines * stride { return }

  last = records.size - record_size
  for at in 0..last by stride { records.prefetch(at) }
  records.prefetch(last)
}

// Returns how many of the `count` records, which are in time order, come before a moment.
pub fn count_before(records: [u8], record_size: RecordSize, count: Size, moment: Int) -> Size {
  require records.size == count * record_size
  spec times = times_in(records, record_size)

  claim result <= count
  claim result == count or times[result] >= moment
  claim if times.is_sorted() { is_first_at_or_after(times, moment, result) }

  if count == 0 { return 0 }

  // The halving compiles to a conditional move, so it has no branch to mispredict.
  var low = 0, left = count
  while left > 1 {
    invariant low >= 0 and left >= 1 and low + left <= count
    invariant low == 0 or times[low - 1] < moment
    invariant low + left == count
      or times[low + left - 1] >= moment
      or (left > 1 and times[low + left - 2] >= moment)

    half = left / 2
    if time_at(records, record_size, low + half - 1) < moment { low += half }
    left -= half
  }

  low + Int(time_at(records, record_size, low) < moment)
}

// Each whole record's timestamp.
pub spec fn times_in(records: [u8], record_size: RecordSize) -> [Int] {
  range_list(0, records.size / record_size).map(i => Int.wrap(records.le64(i * record_size) else 0))
}

// This is `is_sorted` for lemmas, whose lists may be longer than any that code could hold.
pub spec fn is_in_order(times: [Int]) -> Bool {
  every j in 0..times.size {
    every i in 0..j { times[i] <= times[j] }
  }
}

// Whether a position is that of the first time at or after a moment, or the end if there's none.
pub spec fn is_first_at_or_after(times: [Int], moment: Int, position: Int) -> Bool {
  0 <= position <= times.size and every i in 0..times.size { (times[i] < moment) == (i < position) }
}

pub proof fn times_in_part(records: [u8], record_size: RecordSize, first: Int, end: Int) {
  require 0 <= first <= end, end * record_size <= records.size
  claim times_in(records[first * record_size..end * record_size], record_size)
    == times_in(records, record_size)[first..end]
}

pub proof fn times_in_both(both: [u8], first: [u8], second: [u8], record_size: RecordSize) {
  require both == first + second, first.size % record_size == 0, second.size % record_size == 0
  claim both.size % record_size == 0
  claim times_in(both, record_size) == times_in(first, record_size) + times_in(second, record_size)

  middle = first.size / record_size
  end = middle + second.size / record_size
  times_in_part(both, record_size, 0, middle)  // Each list is a part of both.
  times_in_part(both, record_size, middle, end)
}
