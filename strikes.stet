// Archives of time-sorted lightning records, with a small learned index ahead of them.
//
// A record is a fixed number of bytes. Its first eight are a signed little-endian timestamp, in any
// unit, and the rest are the caller's. index/layout.stet describes the file.

pub module

import ./index/indexer { default_max_error }
import ./index/layout
import ./index/lookup
import ./index/model
import ./index/records

pub type BadRecords = indexer.BadRecords
pub type Damaged = layout.Damaged
pub type Index = lookup.Index
pub type Indexer = indexer.Indexer
pub type RecordSize = records.RecordSize
pub type Strike = lookup.Strike
pub type Window = model.Window

// Makes an archive in memory, from records that lie end to end in time order. Every prediction will
// be within `max_error` positions.
pub fn encode(all: [u8], record_size: RecordSize, max_error: u32 = default_max_error) -> List<u8>
    fails BadRecords {
  var builder = Indexer(record_size, max_error)
  builder.add(all)
  builder.finish() + all
}

// An archive whose bytes are in memory. It borrows them.
pub type Archive { pub readonly index: Index, bytes: [u8] } where bytes.size == index.file_size

pub fn Archive.open(bytes: [u8]) -> Archive fails Damaged {
  Archive { index: Index.decode(bytes, bytes.size), bytes }
}

// Returns the first strike at or after a moment, or none if they're all before it.
pub fn Archive.find(self, moment: Int) -> Strike? fails Damaged {
  window = @index.window(moment)
  @index.search(moment, window, @records(window.first, window.end))
}

// Returns the records from position `first` up to, but not including, `end`.
pub fn Archive.records(self, first: Size, end: Size) -> [u8] {
  require first <= end <= @index.record_count()

  @bytes[@index.offset_of(first)..@index.offset_of(end)]
}
