// Lookups come first, and then nearest strikes.

import system { FakeDisk }
import tasks

import /index/timelines { SmallRecord, Timeline, records_for }
import /testing/answers {
  expect_binary_search, expect_four_strikes, expect_plain_nearest, strike_at,
}
import /testing/samples { archive_of, old_strikes, squares }

with Fs, Disk, FileInfo, FileControl = FakeDisk.new()

test "a lookup in a file agrees with a full binary search" (timeline: Timeline, max_error: u8) {
  times = timeline.times()
  all = records_for(times, 10)
  reader = open_bytes(strikes.encode(all, 10, max_error))
  expect reader.records(0, times.size) == all
  expect_binary_search(times, all, 10, moment => reader.find(moment))
}

test "a lookup makes one read, of its window" {
  max_error = each(u32(4), 49, 50)
  reader = open_bytes(strikes.encode(squares(5000), 16, max_error))
  earlier = Disk.read_at.calls.size
  expect reader.find(1_000_001)?.position == 1001
  expect Disk.read_at.calls.size == earlier + 1
  expect Disk.read_at.calls[earlier].result == :ok((2 * Int(max_error) + 2) * 16)
}

test "windows on either side of a small one's size give the same strike, and the same failures" {
  bytes = strikes.encode(squares(500), 16, each(u32(49), 50))
  reader = open_bytes(bytes)
  expect reader.find(250 * 250)?.position == 250
  Disk.read_at.answer_next(:failed(:denied))
  expect reader.find(250 * 250) fails io.Error { path: "storm", reason: :denied, .. }
  io.open_to_write("storm").resize(bytes.size - 250 * 16)
  expect reader.find(250 * 250) fails Damaged.truncated
}

test "a file that's cut short after it was opened is refused" {
  bytes = strikes.encode(squares(100), 16, 1)
  reader = open_bytes(bytes)
  expect reader.find(99 * 99)?.position == 99
  io.open_to_write("storm").resize(bytes.size - 1)
  expect reader.find(99 * 99) fails Damaged.truncated
  expect reader.records(98, 100) fails Damaged.truncated
}

test "a file's nearest strike: before, after, halfway, beyond the ends, and within a tolerance" {
  reader = open_bytes(archive_of(old_strikes, each(u32(32), 0, 1, 0xffff_ffff)))
  expect_four_strikes((moment, tolerance) => reader.find_nearest(moment, tolerance))
  expect reader.find(5000) is none
}

test "an empty file has no nearest strike" {
  reader = open_bytes(archive_of(""))
  expect reader.find_nearest(0) is none
  expect reader.find_nearest(0, each(0, u64.max_value())) is none
}

test "the nearest strike in a file after a merge" {
  set_target()
  _ = deliver("250f 600g")
  reader = Reader.open(io.open("storm"))
  expect reader.find_nearest(260) == strike_at(1, "250b", -10)
  expect reader.find_nearest(575) == strike_at(4, "600g", 25)
}

test "the nearest strike in a file is the one that comparing with every strike chooses" (
  timeline: Timeline,
  size: SmallRecord,
  max_error: u8,
) {
  (times, all) = (timeline.times(), timeline.noisy_records(size))
  reader = open_bytes(strikes.encode(all, size, max_error))
  expect_plain_nearest(times, all, size, (moment, limit) => reader.find_nearest(moment, limit))
}

// A strike at each moment from 0 to 99, with five thousand more at 1000 and then one at 2000.
fn with_crowd() -> List<u8> {
  times = List.filled_by(100, i => i) + List.filled(5000, 1000) + [2000]
  strikes.encode(records_for(times, 16), 16, 4)
}

test "the nearest strike takes one window, or two if the strikes at its time begin before that one" {
  reader = open_bytes(with_crowd())
  (moment, position, reads) = each((50, 50, 1), (100, 99, 1), (999, 100, 1), (1001, 100, 2))
  earlier = Disk.read_at.calls.size
  expect reader.find_nearest(moment)?.position == position
  expect Disk.read_at.calls.size == earlier + reads
  for i in earlier..earlier + reads {
    expect Disk.read_at.calls[i].result is some(:ok(size)) and size <= (2 * 4 + 2) * 16
  }
}

test "a read for the nearest strike fails as a lookup's does" {
  reader = open_bytes(with_crowd())
  Disk.read_at.answer_next(:failed(:denied))
  expect reader.find_nearest(1001) fails io.Error { path: "storm", reason: :denied, .. }
}

test "whichever read fails, tasks that share a reader get the nearest strike or the disk's error" {
  reader = open_bytes(with_crowd())
  simulate(() => {
    _ = tasks.map([(100, 99), (1001, 100), (1500, 100)], ((moment, position)) => {
      found = reader.find_nearest(moment) catch io.Error(_) { return }
      expect found?.position == position
    })
  })
}

test "in a file that's cut short after it was opened, a nearest strike is right or refused" {
  bytes = with_crowd()
  reader = open_bytes(bytes)
  io.open_to_write("storm").resize(bytes.size - 1)
  expect reader.find_nearest(1001) fails Damaged.truncated
  expect reader.find_nearest(999)?.position == 100
}

test "a file whose index was made for other records gives no nearest strike" {
  var builder = strikes.Indexer(16, 1)
  builder.add(records_for(List.filled_by(100, i => 1000 + i), 16))
  reader = open_bytes(builder.finish() + squares(100))
  expect reader.find_nearest(each(500, 1500)) fails Damaged.wrong_index
}
