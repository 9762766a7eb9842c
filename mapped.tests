import shared_memory { FakeMemory }
import system { FakeDisk }

import ./index/timelines { Timeline, binary_search, moments_around, records_for }

with Fs, Disk, FileInfo, FileControl = FakeDisk.new()
with SharedMemory = FakeMemory.new()

fn open_bytes(bytes: [u8]) -> Reader {
  io.save("storm", bytes)
  Reader.open(io.open("storm"))
}

fn squares(count: Size) -> List<u8> { records_for(List.filled_by(count, i => i * i), 16) }

test "a lookup in a mapping agrees with a full binary search" (timeline: Timeline, max_error: u8) {
  times = timeline.times()
  all = records_for(times, 10)
  reader = open_bytes(strikes.encode(all, 10, max_error))
  expect reader.records(0, times.size) == all
  for moment in moments_around(times) {
    position = binary_search(times, moment)
    if position == times.size {
      expect reader.find(moment) is none
    } else {
      record = all.chunk(position, 10)
      expect reader.find(moment) == Strike { position, time: times[position], record }
      expect reader.records(position, position + 1) == record
    }
  }
}

test "a short part is copied from the mapping, and a long one is read from the file" {
  (all, count) = (squares(1000), max_copied / 16)
  reader = open_bytes(strikes.encode(all, 16))
  expect reader.records(0, count + 1) == all[..max_copied + 16]
  expect SharedMemory.copy_out never called
  expect reader.records(0, count) == all[..max_copied]
  expect SharedMemory.copy_out.calls.size == 1
}

test "strikes at moment zero aren't taken for a cut" {
  times = List.filled_by(60, i => (i - 30) / 5)
  reader = open_bytes(strikes.encode(records_for(times, 8), 8, 1))
  for moment in -6..=5 {
    expect reader.find(moment)?.position == binary_search(times, moment)
  }
}

test "a file that's cut short or has a damaged index isn't mapped" {
  var bytes = strikes.encode(squares(5), 16, 1)
  for size in 0..bytes.size { expect open_bytes(bytes[..size]) fails Damaged.truncated }
  bytes[60] ^= 1
  expect open_bytes(bytes) fails Damaged.bad_segments
  expect SharedMemory.map_file never called
}

test "a file that's cut short anywhere after it was mapped is refused" {
  bytes = strikes.encode(squares(12), 16, 1)
  reader = open_bytes(bytes)
  whole = strikes.Archive.open(bytes)
  for size in reverse 0..bytes.size {
    io.open_to_write("storm").resize(size)
    for moment in [0, 30, 121] {
      if whole.index.offset_of(whole.index.window(moment).end) <= size {
        expect reader.find(moment) == whole.find(moment)
      } else {
        expect reader.find(moment) fails Damaged.truncated
      }
    }
  }
}

test "a failing disk is told apart from a cut" {
  reader = open_bytes(strikes.encode(squares(100), 16, 1))
  SharedMemory.copy_out.answer_next(:lost)
  Disk.read_at.answer_next(:failed(:other))
  expect reader.find(2500) fails io.Error { path: "storm", reason: :other, .. }
  expect reader.find(2500)?.position == 50
}

test "a file that can't be mapped says why" {
  SharedMemory.map_file.answer_next(:failed(:too_large))
  expect open_bytes(strikes.encode([], 16)) fails io.Error { path: "storm", reason: :too_large, .. }
}
