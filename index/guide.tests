import ./timelines { Timeline, moments_around }

// The plain version: a binary search of all the segments.
fn plain_find(segments: [Segment], moment: Int) -> Int {
  segments.partition_point(segment => segment.start <= moment) - 1
}

fn expect_plain_answers(times: [Int]) {
  var starts = [Int.min_value()] + times
  starts.dedup()
  segments = starts.map(start => Segment { start, position: 0, slope: 0 })
  guide = Guide(segments)
  for moment in moments_around(starts) {
    expect guide.find(segments, moment) == plain_find(segments, moment)
  }
}

test "a guide picks the segment that a binary search does" (timeline: Timeline) {
  expect_plain_answers(timeline.times())
}

test "groups that are full or short, and starts on the edges of slots" {
  gap = each(1, 3, 1 << 20)
  for count in 0..70 {
    expect_plain_answers(List.filled_by(count, i => (i - 30) * gap))
  }
}

test "starts that crowd into one slot, or reach both ends of time" {
  early = List.filled_by(20, i => Int.min_value() + i)
  late = List.filled_by(20, i => Int.max_value() - 19 + i)
  expect_plain_answers(early + List.filled_by(500, i => i) + late)
}

test "more groups than there can be slots" {
  expect_plain_answers(List.filled_by(group_size << (max_slot_bits + 1), i => i * i))
}
