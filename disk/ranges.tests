import system { FakeDisk }

import /testing/samples { squares }

with Fs, Disk, FileInfo, FileControl = FakeDisk.new()

// The proofs about a Reader would say nothing if real reads didn't meet their condition.
fn find_in(reader: Reader, contents: [u8], moment: Int) {
  tested claim disk_holds(contents)

  _ = reader.find(moment) catch Damaged.truncated { none }
}

test "both ways to read a window agree with what the file holds, even after a cut" {
  bytes = strikes.encode(squares(500), 16, each(u32(49), 50))
  reader = open_bytes(bytes)
  size = bytes.size - each(0, 250 * 16, 400 * 16)
  io.open_to_write("storm").resize(size)
  find_in(reader, bytes[..size], 250 * 250)
}
