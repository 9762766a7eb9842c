// Archives in files. Only the index is held in memory, so a file can be of any size.

pub module

import io

import ./strikes { Damaged, Index, Strike }

// An open archive. A lookup makes one read, of its window.
pub type Reader { pub readonly index: Index, file: io.File }

// Reads and checks the index, and none of the records.
pub fn Reader.open(take file: io.File) -> Reader fails Damaged | io.Error uses files.read {
  index = Index.decode(file.size(), (start, end) => {
    file.read_exact(start, end - start) else fail Damaged.truncated
  })

  Reader { index, file }
}

// Returns the first strike at or after a moment, or none if they're all before it.
pub fn Reader.find(self, moment: Int) -> Strike? fails Damaged | io.Error uses files.read {
  window = @index.window(moment)
  @index.search(moment, window, @records(window.first, window.end))
}

// Reads the records from position `first` up to, but not including, `end`.
pub fn Reader.records(self, first: Size, end: Size) -> List<u8> fails Damaged | io.Error
    uses files.read {
  require first <= end <= @index.record_count()

  // The file may have been cut short since it was opened.
  size = (end - first) * @index.record_size
  @file.read_exact(@index.offset_of(first), size) else fail Damaged.truncated
}
