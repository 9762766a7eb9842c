import ./index/timelines { SmallRecord, Timeline, binary_search, moments_around, records_for }

fn position_of(archive: Archive, moment: Int) -> Int? { archive.find(moment)?.position }

test "a moment on a strike, between strikes, shared by several, and past the last" {
  bytes = encode(records_for([-7, 100, 250, 250, 250, 900], 9), 9, each(u32(0), 1, 32, 0xffff_ffff))
  archive = Archive.open(bytes)
  expect [-99, -7, 101, 250, 251, 900].map(moment => position_of(archive, moment))
    == [0, 0, 2, 2, 5, 5]
  expect archive.find(901) is none
  expect archive.find(200)
    == Strike { position: 2, time: 250, record: [250, 0, 0, 0, 0, 0, 0, 0, 2] }
}

test "an empty archive has no strike at any moment" {
  bytes = encode([], 16)
  expect Archive.open(bytes).find(each(Int.min_value(), 0, Int.max_value())) is none
}

test "a lookup agrees with a full binary search" (
  timeline: Timeline,
  size: SmallRecord,
  max_error: u8,
) {
  times = timeline.times()
  all = records_for(times, size)
  bytes = encode(all, size, max_error)
  archive = Archive.open(bytes)
  expect archive.records(0, times.size) == all
  for moment in moments_around(times) {
    position = binary_search(times, moment)
    if position == times.size {
      expect archive.find(moment) is none
    } else {
      record = all[position * size..(position + 1) * size]
      expect archive.find(moment) == Strike { position, time: times[position], record }
    }
  }
}

test "an archive that's cut short anywhere is refused" {
  bytes = encode(records_for([1, 2, 3, 50, 50, 51, 900], 12), 12, 1)
  for size in 0..bytes.size { expect Archive.open(bytes[..size]) fails :truncated }
  expect Archive.open(bytes + [0]) fails :trailing_bytes
  expect Archive.open("time,latitude,longitude") fails :not_an_archive
}

// The bytes of an archive of `times`, whose index was made for as many `others`.
fn with_index_of(others: [Int], times: [Int]) -> List<u8> {
  var builder = Indexer(8, 1)
  builder.add(records_for(others, 8))
  builder.finish() + records_for(times, 8)
}

test "an index that points too early or too late is refused" {
  bytes = with_index_of(List.filled_by(100, i => 1000 + i), List.filled_by(100, i => 21 * i))
  archive = Archive.open(bytes)
  expect archive.find(500) fails :wrong_index
  expect archive.find(1500) fails :wrong_index
}

test "an index for other records never gives a wrong strike" (real: Timeline, other: Timeline) {
  count = min(real.times().size, other.times().size)
  times = copy real.times()[..count]
  bytes = with_index_of(other.times()[..count], times)
  archive = Archive.open(bytes)
  for moment in moments_around(times) {
    position = position_of(archive, moment) catch :wrong_index { continue }
    expect (position else count) == binary_search(times, moment)
  }
}
