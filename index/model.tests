const earliest = Int.min_value()
const latest = Int.max_value()

// Flat at 0, then one record in every four ticks from moment 100, then flat from moment 1,000.
fn sample() -> Model {
  segments: List<Segment> = [
    Segment { start: earliest, position: 0, slope: 0 },
    Segment { start: 100, position: 10, slope: slope_one / 4 },
    Segment { start: 1000, position: 230, slope: 0 },
  ]

  Model(segments, record_count: 230, max_error: 5)
}

test "a prediction comes from the moment's own segment, and is rounded down" {
  expect [earliest, 99, 100, 103, 104, 1000, latest].map(moment => sample().predict(moment))
    == [0, 0, 10, 10, 11, 230, 230]
}

test "a prediction stops at the record count" {
  expect sample().segments[1].height_at(999) == 234
  expect sample().predict(999) == 230
}

test "a window reaches one record past the error, and stays inside the records" {
  expect sample().window(500) == Window { first: 104, end: 116 }
  expect sample().window(earliest) == Window { first: 0, end: 6 }
  expect sample().window(latest) == Window { first: 224, end: 230 }
}

test "the steepest line over the longest time doesn't overflow" {
  steepest = Segment { start: earliest, position: 1 << 56, slope: latest }
  model = Model([steepest], record_count: 1 << 56, max_error: u32.max_value())
  expect model.predict(latest) == 1 << 56
}
