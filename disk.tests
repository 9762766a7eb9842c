import system { FakeDisk }

import ./index/timelines { Timeline, moments_around, rank, records_for }

with Fs, Disk, FileInfo, FileControl = FakeDisk.new()

fn open_bytes(bytes: [u8]) -> Reader {
  io.save("storm", bytes)
  Reader.open(io.open("storm"))
}

fn squares(count: Size) -> List<u8> { records_for(List.filled_by(count, i => i * i), 16) }

test "a lookup in a file agrees with a full binary search" (timeline: Timeline, max_error: u8) {
  times = timeline.times()
  all = records_for(times, 10)
  reader = open_bytes(strikes.encode(all, 10, max_error))
  expect reader.records(0, times.size) == all
  for moment in moments_around(times) {
    position = rank(times, moment)
    if position == times.size {
      expect reader.find(moment) is none
    } else {
      record = all[position * 10..(position + 1) * 10]
      expect reader.find(moment) == Strike { position, time: times[position], record }
    }
  }
}

test "a lookup makes one read, of its window" {
  reader = open_bytes(strikes.encode(squares(5000), 16, 4))
  earlier = Disk.read_at.calls.size
  expect reader.find(1_000_001)?.position == 1001
  expect Disk.read_at.calls.size == earlier + 1
  expect Disk.read_at.calls[earlier].result == :ok((2 * 4 + 2) * 16)
}

test "a file that's cut short anywhere is refused" {
  bytes = strikes.encode(squares(5), 16, 1)
  for size in 0..bytes.size { expect open_bytes(bytes[..size]) fails Damaged.truncated }
}

test "a file with a damaged index is refused" {
  var bytes = strikes.encode(squares(5), 16, 1)
  bytes[60] ^= 1
  expect open_bytes(bytes) fails Damaged.bad_segments
}

test "a file that's cut short after it was opened is refused" {
  bytes = strikes.encode(squares(100), 16, 1)
  reader = open_bytes(bytes)
  expect reader.find(99 * 99)?.position == 99
  io.open_to_write("storm").resize(bytes.size - 1)
  expect reader.find(99 * 99) fails Damaged.truncated
  expect reader.records(98, 100) fails Damaged.truncated
}
