// Archives of time-sorted lightning records, with a small learned index ahead of them.
//
// A record is a fixed number of bytes. Its first eight are a signed little-endian timestamp, in any
// unit, and the rest are the caller's. index/layout.stet describes the file.

pub module

import ./index/indexer { default_max_error }
import ./index/layout { index_size_in, is_archive, segments_in }
import ./index/lookup
import ./index/model { covers_all_time, fits_up_to, rank }
import ./index/records { is_first_at_or_after, is_in_order, times_in }

pub type BadRecords = indexer.BadRecords
pub type Damaged = layout.Damaged
pub type Index = lookup.Index
pub type Indexer = indexer.Indexer
pub type RecordSize = records.RecordSize
pub type Strike = lookup.Strike
pub type Window = model.Window

// Makes an archive in memory, from records that lie end to end in time order. Every prediction will
// be within `max_error` positions.
pub fn encode(all: [u8], record_size: RecordSize, max_error: u32 = default_max_error) -> List<u8>
    fails BadRecords {
  spec times = times_in(all, record_size)

  claim never panics
  claim succeeds == (all.size % record_size == 0 and times.is_sorted())
  claim if succeeds { is_archive_of(result, all, record_size, max_error) }

  // A new fit starts at the earliest moment, so no first record is out of order.
  prove ([Int.min_value()] + times).is_sorted() == times.is_sorted()
  var builder = Indexer(record_size, max_error)
  builder.add(all)
  var bytes = builder.finish()
  bytes.reserve_exact(all.size)
  bytes.extend(all)
  bytes
}

// Whether a file opens, has these records unchanged after its index, and has segments that are
// within the error at every moment, as they're stored.
pub spec fn is_archive_of(file: [u8], all: [u8], record_size: RecordSize, max_error: u32) -> Bool {
  opaque

  size = index_size_in(file)
  if size + all.size != file.size { return false }

  segments = segments_in(file[layout.header_size..size])
  is_archive(file)
    and file.le32(8) == u32(record_size)
    and file.le32(12) == max_error
    and file[size..] == all
    and is_in_order(times_in(all, record_size))
    and covers_all_time(segments)
    and fits_up_to(segments, times_in(all, record_size), max_error, Int.max_value())
}

// An archive whose bytes are in memory. It borrows them.
pub type Archive { pub readonly index: Index, bytes: [u8] } where bytes.size == index.file_size

// Reads and checks the index, and none of the records.
pub fn Archive.open(bytes: [u8]) -> Archive fails Damaged {
  claim never panics
  claim terminates
  claim succeeds == is_archive(bytes)
  claim if succeeds { result.index.is_stored_in(bytes) and result.bytes == bytes }

  Archive { index: Index.decode(bytes, bytes.size), bytes }
}

// Returns the first strike at or after a moment, or none if they're all before it.
pub inline fn Archive.find(self, moment: Int) -> Strike? fails Damaged {
  spec all = @bytes[@index.size..]
  spec times = times_in(all, @index.record_size)

  claim never panics
  claim terminates

  // Whatever the index says, a lookup never gives the wrong strike.
  claim if times.is_sorted() and succeeds {
    match result {
      none => every time in times { time < moment }
      some(strike) =>
        strike.position < times.size and is_first_at_or_after(times, moment, strike.position)
    }
  }

  claim if succeeds and result is some(strike) {
    strike.time == times[strike.position]
      and strike.record == all.chunk(strike.position, @index.record_size)
  }

  // Even records that are out of order never give a strike from before the moment.
  claim if succeeds and result is some(strike) { strike.time >= moment }

  // It gives an answer whenever the prediction is within the error.
  claim if times.is_sorted()
      and (@index.predict(moment) - rank(times, moment)).abs() <= @index.max_error() {
    succeeds
  }

  window = @index.window(moment)
  proof records.times_in_part(all, @index.record_size, window.first, window.end)
  proof if times.is_sorted() { lookup.rank_is_first(times, moment) }
  bytes = @records(window.first, window.end)
  records.fetch_ahead(bytes, @index.record_size)
  @index.search(moment, window, bytes)
}

// Returns the records from position `first` up to, but not including, `end`.
pub fn Archive.records(self, first: Size, end: Size) -> [u8] {
  require first <= end <= @index.record_count()

  @bytes[@index.offset_of(first)..@index.offset_of(end)]
}
