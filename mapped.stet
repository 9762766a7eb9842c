// Archives in files that are mapped into memory, so that a lookup seldom needs a system call.
//
// This reader gives the same answers and failures as `disk.Reader`. It's a separate type because a
// program has to grant it `SharedMemory`, and have address space for the whole file.

pub module

import io
import shared_memory { Lost, Mapping, SharedMemory }

import ./disk { read_index, read_into, small_window }
import ./strikes { Damaged, Index, Strike }

const timestamp_size = 8

// More bytes than this are read from the file. If they aren't cached, a mapping would wait for the
// disk a page at a time.
const max_copied = 8192

// An open archive. A lookup copies its window out of the mapping.
pub type Reader { pub readonly index: Index, mapping: Mapping, name: Text }

// Reads and checks the index, and none of the records.
pub fn Reader.open(take file: io.File) -> Reader fails Damaged | io.Error
    uses files.read, SharedMemory {
  index = read_index(file)
  name = copy file.name
  mapping = shared_memory.map(file.into_handle(), index.file_size, :random) catch reason {
    fail io.Error { path: name, reason }
  }

  Reader { index, mapping, name }
}

// Returns the first strike at or after a moment, or none if they're all before it.
pub inline fn Reader.find(self, moment: Int) -> Strike? fails Damaged | io.Error
    uses files.read, SharedMemory {
  window = @index.window(moment)
  (start, end) = (@index.offset_of(window.first), @index.offset_of(window.end))
  if end - start > small_window {
    return @index.search(moment, window, @records(window.first, window.end))
  }

  var buffer = [u8(0); small_window]
  edit bytes = buffer[..end - start]
  @fetch(start, edit bytes)
  @index.search(moment, window, bytes)
}

// Reads the records from position `first` up to, but not including, `end`.
pub fn Reader.records(self, first: Size, end: Size) -> List<u8> fails Damaged | io.Error
    uses files.read, SharedMemory {
  require first <= end <= @index.record_count()

  start = @index.offset_of(first)
  var bytes = List.filled(@index.offset_of(end) - start, u8(0))
  @fetch(start, edit bytes)
  bytes
}

// Fills `bytes` with whole records. If the mapping can't vouch for them, a plain read either gives
// them or says what's wrong.
inline fn Reader.fetch(self, start: Size, edit bytes: [u8]) fails Damaged | io.Error {
  is_whole = bytes.size <= max_copied and (@copy_whole(start, edit bytes) catch _ { false })
  if not is_whole { read_into(@mapping.file, @name, start, edit bytes) }
}

// Copies records from the mapping, and returns whether they're sure to be whole.
//
// If the file has been cut short since it was opened, the rest of its last page reads as zeros. So
// the records are whole if the timestamp after them isn't zero.
inline fn Reader.copy_whole(self, start: Size, edit bytes: [u8]) -> Bool fails Lost {
  (all, end) = (@mapping.all(), start + bytes.size)
  if end + timestamp_size > all.size { return false }

  all.copy_to(start, edit bytes)
  all.load_le64(end) != 0
}
