import ./timelines { Timeline, binary_search, moments_around, records_for }

// The plain version, which takes one step at a time.
fn plain_fit(times: [Int], max_error: u32) -> Model {
  var fitter = Fitter(max_error)
  for time in times { fitter.add(time) }
  fitter.finish()
}

// Every test that fits also checks that runs give exactly the plain version's segments.
fn fit(times: [Int], max_error: u32) -> Model {
  var fitter = Fitter(max_error)
  expect fitter.add_all(records_for(times, 9), 9) is none
  model = fitter.finish()
  expect model == plain_fit(times, max_error)
  model
}

fn worst_error(model: Model, times: [Int], moments: [Int]) -> Int {
  var worst = 0
  for moment in moments {
    worst = max(worst, (model.predict(moment) - binary_search(times, moment)).abs())
  }

  worst
}

test "every prediction is within the error" (timeline: Timeline, max_error: u8) {
  times = timeline.times()
  model = fit(times, max_error)
  expect worst_error(model, times, moments_around(times)) <= max_error
  expect model.segments.size <= times.size / (Int(max_error) + 1) + 1
}

test "every way to put up to three strikes on each of five moments" {
  moments = List.filled_by(9, i => i - 2)
  for counts in 0..1 << 10 {
    var times = List<Int>()
    for time in 0..5 { times.grow_by((counts >> (2 * time)) & 3, time) }
    for max_error in 0..4 {
      expect worst_error(fit(times, u32(max_error)), times, moments) <= max_error
    }
  }
}

test "strikes at both ends of time" {
  max_error = each(u32(0), 1, u32.max_value())
  (earliest, latest) = (Int.min_value(), Int.max_value())
  times = [earliest, earliest, earliest + 1, 0, latest - 1, latest, latest]
  expect worst_error(fit(times, max_error), times, moments_around(times)) <= max_error
}

test "a run may end among strikes that share a moment, just before a lull" {
  for count in run_size..4 * run_size {
    times = List.filled_by(count, i => i / 5 * 10) + [1 << 30]
    expect worst_error(fit(times, 6), times, moments_around(times)) <= 6
  }
}

test "gradients on both sides of what 64 bits can compare" {
  max_error = each(u32(0), 3, u32.max_value())
  for bits in 20..57 {
    times = List.filled_by(100, i => Int.min_value() + (i << bits) + i % 3)
    expect worst_error(fit(times, max_error), times, moments_around(times)) <= max_error
  }
}

test "the first record that's out of order is found anywhere in a run, and none are added" {
  sorted = List.filled_by(100, i => (i / 2).pow(3))
  for position in 1..sorted.size {
    for too_early in [sorted[position - 1] - 1, Int.min_value()] {
      var times = copy sorted, fitter = Fitter(4)
      times[position] = too_early
      times[min(position + 33, 99)] = too_early
      expect fitter.add_all(records_for([-9], 8), 8) is none
      expect fitter.add_all(records_for(times, 8), 8) == 1 + position
      expect fitter.add_all(records_for(sorted, 8), 8) is none
      expect fitter.finish() == plain_fit([-9] + sorted, 4)
    }
  }
}

test "a record that's far too late makes the next one out of order" {
  var times = List.filled_by(100, i => i), fitter = Fitter(4)
  times[70] = Int.max_value()
  expect fitter.add_all(records_for(times, 8), 8) == 71
}

test "more strikes in a tick than any slope can climb" {
  times = List.filled_by(120_000, i => i / 40_000)
  expect worst_error(fit(times, 8), times, [-1, 0, 1, 2, 3]) <= 8
}

test "steady strikes take one segment, and the quiet on each side takes another" {
  gap = each(1, 7, 1_000_000_000)
  times = List.filled_by(10_000, i => 1_800_000_000_000_000_000 + i * gap)
  expect fit(times, 4).segments.size == 3
}

test "each change of pace takes another segment" {
  var times = List<Int>(), time = 0
  for gap in [1000, 10, 500, 3] {
    for _ in 0..1000 {
      time += gap
      times.push(time)
    }
  }

  expect fit(times, 4).segments.size == 6
}

test "the error holds at the billionth strike, and far beyond" (timeline: Timeline) {
  // The fitter starts as if that many had come at the earliest moment.
  for earlier in [999_999_900, 1 << 32, 1 << 55] {
    var fitter = Fitter { max_error: 4, count: earlier }
    times = timeline.times()
    expect fitter.add_all(records_for(times, 8), 8) is none
    model = fitter.finish()
    for moment in moments_around(times) {
      expected = if moment == Int.min_value() { 0 } else { earlier + binary_search(times, moment) }
      expect (model.predict(moment) - expected).abs() <= 4
    }
  }
}
