import strikes

fn simulated(count: Size, seed: Int, burstiness: Burstiness) -> List<Stroke> {
  var weather = Weather(seed, burstiness)
  List.filled_by(count, _ => weather.next())
}

fn segments_for(burstiness: Burstiness) -> Int {
  var records = List<u8>()
  for stroke in simulated(50_000, 1, burstiness) { stroke.write_to(edit records) }
  bytes = strikes.encode(records, record_size)
  strikes.Archive.open(bytes).index.segment_count()
}

test "strikes come in order, and some share a moment" (seed: Int, burstiness: Burstiness) {
  times = simulated(2000, seed, burstiness).map(stroke => stroke.time)
  expect times.is_sorted()
  expect Set.of(times).size < times.size
}

test "a seed repeats its storms" {
  expect simulated(100, 7, 3) == simulated(100, 7, 3)
  expect simulated(100, 7, 3) != simulated(100, 8, 3)
}

test "burstier storms need more segments" {
  expect segments_for(0) < segments_for(1) < segments_for(6)
}
