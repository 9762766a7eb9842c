import random

import ./timelines { GapBits, records_for }

// The plain version, in integers. It's given each record's ticks from the line's start.
fn plain_cone(latest: Int, ticks: [Int], rise: Int, max_error: Int) -> Cone {
  var lowest: i128 = 0, highest: i128 = Int.max_value(), previous = latest
  for i, last in ticks {
    if last > previous {
      lowest = max(lowest, (i128(rise + i - max_error) * slope_one + previous) / (previous + 1))
    }

    if last > 0 {
      highest = min(highest, (i128(rise + i + max_error + 1) * slope_one - 1) / last)
    }

    previous = last
  }

  Cone { lowest: Int(lowest), highest: Int(highest) }
}

// Returns whether floats gave an answer.
fn check_cone(start: Int, latest: Int, ticks: [Int], rise: Size, max_error: u32) -> Bool {
  run = records_for(ticks.map(tick => start + tick), 11)
  cone = cone_for(run, 11, start, start + latest, rise, max_error) else return false
  expect cone == plain_cone(latest, ticks, rise, max_error)
  true
}

fn random_ticks(edit rng: random.Rng, latest: Int, gap_bits: Int) -> List<Int> {
  var tick = latest
  List.filled_by(run_size, _ => {
    if not rng.chance(0.2) { tick += rng.below(1 << gap_bits) }
    tick
  })
}

test "a cone is exactly the plain one, at any scale" (seed: Int, bits: GapBits, max_error: u32) {
  var rng = random.new(seed)
  for _ in 0..50 {
    latest = rng.below(1 << rng.below(55))
    ticks = random_ticks(edit rng, latest, bits % 56)
    start = [Int.min_value(), -5, Int.max_value() - ticks[run_size - 1]][rng.below(3)]
    _ = check_cone(start, latest, ticks, rng.below(1 << rng.below(55)), max_error >> rng.below(32))
  }
}

test "floats answer for ordinary runs" {
  var rng = random.new(1)
  for _ in 0..500 {
    expect check_cone(-77, 5_000_000, random_ticks(edit rng, 5_000_000, 15), rng.below(600), 32)
  }
}

test "steep slopes, whose quotients often round to a whole number, are never off by one" {
  var rng = random.new(2), answered = 0
  for _ in 0..2000 {
    latest = 10_000 + rng.below(1000)
    answered += Int(check_cone(0, latest, random_ticks(edit rng, latest, 2), 50_000, 3))
  }

  expect 0 < answered < 2000
}

test "a run that's out of order anywhere has no cone" {
  for position in 0..run_size {
    var times = List.filled_by(run_size, i => 1003 + 7 * i)
    times[position] -= 8
    expect cone_for(records_for(times, 8), 8, 0, 996, 140, 32) is none
  }
}
