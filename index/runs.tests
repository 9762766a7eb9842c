import random

import ./timelines { GapBits, records_for }

// The plain version, in integers. It's given each record's ticks from the line's start.
fn plain_cone(latest: Int, ticks: [Int], rise: Int, max_error: Int) -> (i128, i128) {
  var lowest: i128 = 0, highest: i128 = Int.max_value(), previous = latest
  for i, last in ticks {
    if last > previous {
      lowest = max(lowest, (i128(rise + i - max_error) * slope_one + previous) / (previous + 1))
    }

    if last > 0 {
      highest = min(highest, (i128(rise + i + max_error + 1) * slope_one - 1) / last)
    }

    previous = last
  }

  (lowest, highest)
}

const any_slope = Cone { lowest: 0, highest: Int.max_value() }
const cones_tried = 6

// Narrows the widest cone, and some whose edges are just inside or outside the run's own. Returns
// how many of them floats gave an answer for.
fn check_cones(start: Int, latest: Int, ticks: [Int], rise: Size, max_error: u32) -> Int {
  run = records_for(ticks.map(tick => start + tick), 11)
  (lowest, highest) = plain_cone(latest, ticks, rise, max_error)
  near = [-2, -1, 0, 1, 2].map(shift => {
    Cone { lowest: nearest_slope(lowest + shift), highest: nearest_slope(highest - shift) }
  })

  var answered = 0
  for so_far in [any_slope] + near {
    cone = cone_for(run, 11, start + latest, Line { start, rise, max_error }, so_far) else continue
    expect cone.lowest == max(lowest, so_far.lowest)
    expect cone.highest == min(highest, so_far.highest)
    answered += 1
  }

  answered
}

fn nearest_slope(slope: i128) -> Slope { Int(max(0, min(slope, Int.max_value()))) }

fn random_ticks(edit rng: random.Rng, latest: Int, gap_bits: Int) -> List<Int> {
  var tick = latest
  List.filled_by(run_size, _ => {
    if not rng.chance(0.2) { tick += rng.below(1 << gap_bits) }
    tick
  })
}

test "a cone is exactly the plain one, at any scale" (seed: Int, bits: GapBits, max_error: u32) {
  var rng = random.new(seed)
  for _ in 0..50 {
    latest = rng.below(1 << rng.below(55))
    ticks = random_ticks(edit rng, latest, bits % 56)
    start = [Int.min_value(), -5, Int.max_value() - ticks[run_size - 1]][rng.below(3)]
    _ = check_cones(start, latest, ticks, rng.below(1 << rng.below(55)), max_error >> rng.below(32))
  }
}

test "floats answer for ordinary runs" {
  var rng = random.new(1)
  for _ in 0..500 {
    ticks = random_ticks(edit rng, 5_000_000, 15)
    expect check_cones(-77, 5_000_000, ticks, rng.below(600), 32) == cones_tried
  }
}

test "steep slopes, whose quotients often round to a whole number, are never off by one" {
  rise = each(10_000, 50_000)
  var rng = random.new(2), answered = 0
  for _ in 0..2000 {
    latest = 10_000 + rng.below(1000)
    answered += check_cones(0, latest, random_ticks(edit rng, latest, 2), rise, 3)
  }

  expect 0 < answered < 2000 * cones_tried
}

test "a run that's out of order anywhere has no cone" {
  line = Line { start: 0, rise: 140, max_error: 32 }
  for position in 0..run_size {
    var times = List.filled_by(run_size, i => 1003 + 7 * i)
    times[position] -= 8
    expect cone_for(records_for(times, 8), 8, 996, line, any_slope) is none
  }
}
