import crc
import system { FakeDisk }
import tasks

import /testing/samples { many_segments, mend_checksums, squares, with_segments }

with Fs, Disk, FileInfo, FileControl = FakeDisk.new()

test "opening a file reads its header and its index, and none of its records" {
  reader = open_bytes(strikes.encode(squares(5000), 16, 4))
  expect Disk.read_at.calls.size == 2
  expect Disk.read_at.calls[0].result == :ok(header_size)
  expect Disk.read_at.calls[1].result == :ok(reader.index.size)
}

test "a file that's cut short anywhere is refused" {
  bytes = strikes.encode(squares(5), 16, 1)
  for size in 0..bytes.size { expect open_bytes(bytes[..size]) fails Damaged.truncated }
}

test "a file with a damaged index is refused" {
  var bytes = strikes.encode(squares(5), 16, 1)
  bytes[60] ^= 1
  expect open_bytes(bytes) fails Damaged.bad_segments
}

test "any flipped bit in a file's index is refused, and so is a byte after its records" {
  bytes = strikes.encode(squares(5), 16, 1)
  for bit in 0..8 * (bytes.size - 5 * 16) {
    var damaged = copy bytes
    damaged[bit / 8] ^= u8(1) << (bit % 8)
    expect open_bytes(damaged) fails Damaged(_)
  }

  expect open_bytes(bytes + [0]) fails Damaged.trailing_bytes
}

fn open_in_10_mb() {
  tasks.isolated(limits: tasks.Limits { memory: 10_000_000 }, () => {
    _ = Reader.open(io.open("storm"))
  })
}

test "a good header before a hole that's larger than memory is refused" {
  var header = copy strikes.encode([], 16)[..header_size]
  header.store_le64(24, many_segments)
  header.store_le32(36, crc.crc32(0, header[..36]))
  io.save("storm", header)
  io.open_to_write("storm").resize(header_size + 24 * many_segments)
  expect open_in_10_mb() fails Damaged.bad_segments
}

test "a flipped bit or a hole anywhere in an index is refused, without the memory to hold it" {
  var bytes = with_segments(many_segments)
  at = each(header_size, bytes.size / 2, bytes.size - 4096)
  if each(true, false) {
    bytes[at] ^= 1
  } else {
    bytes[at..at + 4096].fill(0)
    mend_checksums(edit bytes)
  }

  io.save("storm", bytes)
  expect open_in_10_mb() fails Damaged.bad_segments
}

test "a sound index opens, wherever its last part ends" {
  count = each(1, 2) * segments_in_part + each(0, 1)
  expect open_bytes(with_segments(count)).index.segment_count() == count
}
