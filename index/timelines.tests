// Timelines to test with, and the plain answer to a lookup. Nothing here calls the package.

import random

// Strikes whose gaps are random, and under 2^gap_bits ticks. With 0 bits, they share a moment.
pub data Burst { strikes: u8, gap_bits: GapBits }
pub type GapBits = Int where 0 <= it <= 62
pub type Bursts = List<Burst> where it.size <= 8
pub data Timeline { start: Int, bursts: Bursts, seed: u8 }

// Strikes that would come after the last Int pile up on it.
pub fn Timeline.times(self) -> List<Int> {
  var rng = random.new(@seed), times = List<Int>(), time = @start
  for burst in @bursts {
    for _ in 0..Int(burst.strikes) {
      time = time.saturating_add(rng.below(1 << burst.gap_bits))
      times.push(time)
    }
  }

  times
}

// Each time and its neighbors, the middle of each gap, and both ends of time.
pub fn moments_around(times: [Int]) -> List<Int> {
  var moments: List<Int> = [Int.min_value(), 0, Int.max_value()], previous = Int.min_value()
  for time in times {
    moments.extend([time.saturating_sub(1), time, time.saturating_add(1), time / 2 + previous / 2])
    previous = time
  }

  moments
}

// A full binary search for the number of times before a moment.
pub fn binary_search(times: [Int], moment: Int) -> Int {
  var low = 0, high = times.size
  while low < high {
    middle = (low + high) / 2
    if times[middle] < moment { low = middle + 1 } else { high = middle }
  }

  low
}

expect [0, 1, 2, 5, 6].map(moment => binary_search([1, 1, 5], moment)) == [0, 0, 2, 2, 3]

// The position of the time nearest to a moment, by comparing the moment with every one of them.
pub fn plain_nearest(times: [Int], moment: Int, tolerance: u64? = none) -> Int? {
  position = try times.find_min_by(time => ((i128(time) - moment).abs(), time))
  if tolerance is some(limit) and (i128(times[position]) - moment).abs() > limit { return none }
  binary_search(times, times[position])
}

expect [0, 3, 4, 9].map(moment => plain_nearest([1, 1, 5, 5], moment)) == [0, 0, 2, 2]
expect [2, 3].map(moment => plain_nearest([1, 5], moment, 1)) == [0, none]

// A record for each time. The bytes after a timestamp tell apart the records that share it.
pub fn records_for(times: [Int], record_size: Int) -> List<u8> {
  var records = List<u8>()
  for position, time in times {
    records.put_le64(u64.wrap(time))
    records.grow_by(record_size - 8, u8.wrap(position))
  }

  records
}

pub type SmallRecord = Int where 8 <= it <= 40

// The same with random bytes after each timestamp, so that a byte in the wrong place shows.
pub fn Timeline.noisy_records(self, record_size: Int) -> List<u8> {
  var rng = random.new(@seed), records = List<u8>()
  for time in @times() {
    records.put_le64(u64.wrap(time))
    for _ in 8..record_size { records.push(u8(rng.below(256))) }
  }

  records
}
