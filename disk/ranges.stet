// Reads a range of a file's bytes, and defines what a claim may suppose about such reads.

part of disk

import system { Disk }

// Whether every read so far has agreed with `contents`. Another program could write the file, so
// this is the condition of each claim about what was read.
pub spec fn file_holds(name: Str, contents: [u8]) -> Bool {
  io.holds(name, contents) and disk_holds(contents)
}

// The same for reads that go straight to the disk, which `io.holds` leaves out.
spec fn disk_holds(contents: [u8]) -> Bool {
  every Disk.read_at(_, at, into) returned outcome {
    if outcome is :ok(size) {
      0 <= at
        and 0 <= size <= into.size
        and into[..size] == contents[min(at, contents.size)..min(at + into.size, contents.size)]
    }
  }
}

// Whether these are a file's bytes from `start` up to `end`. An empty part may be past its end.
spec fn is_part(bytes: [u8], contents: [u8], start: Int, end: Int) -> Bool {
  bytes.size == end - start
    and (start == end or (0 <= start and end <= contents.size and bytes == contents[start..end]))
}

// The file may have been cut short since its size was checked.
fn read_range(file: io.File, start: Size, end: Size) -> List<u8> fails Damaged | io.Error {
  require start <= end
  claim if succeeds { result.size == end - start }
  claim every contents: List<u8> {
    if file_holds(file.name, contents) {
      if succeeds {
        is_part(result, contents, start, end)
      } else {
        fails io.Error or end > contents.size
      }
    }
  }

  claim never uses files except [io.File.read_exact]
  claim io.File.read_exact.calls.size <= 1
  claim before io.File.read_exact(_, at, size) { at == start and size == end - start }

  file.read_exact(start, end - start) else fail Damaged.truncated
}

// Does the same into the caller's buffer. Unlike `io.File.read_at`, this never suspends the task,
// so a shared type's method may call it.
inline fn read_into(file: io.File, start: Size, edit bytes: [u8]) fails Damaged | io.Error {
  spec end = start + old bytes.size

  claim every contents: List<u8> {
    if file_holds(file.name, contents) {
      if succeeds {
        is_part(bytes, contents, start, end)
      } else {
        fails io.Error or end > contents.size
      }
    }
  }

  claim never uses files except [Disk.read_at]
  claim Disk.read_at.calls.size <= 1
  claim before Disk.read_at(_, at, into) { at == start and at + into.size == end }

  match Disk.read_at(file.handle, start, edit bytes) {
    :ok(size) => if size < bytes.size { fail Damaged.truncated }
    :failed(reason) => fail file.error(reason)
  }
}
