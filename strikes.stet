// Archives of time-sorted lightning records, with a small learned index ahead of them.
//
// A record is a fixed number of bytes. Its first eight are a signed little-endian timestamp, in any
// unit, and the rest are the caller's. index/layout.stet describes the file.

pub module

import ./index/indexer { default_max_error }
import ./index/layout { index_size_in, is_archive, segments_in }
import ./index/lookup
import ./index/model { covers_all_time, fits_up_to, rank }
import ./index/records { is_first_at_or_after, times_in }

pub type BadRecords = indexer.BadRecords
pub type Damaged = layout.Damaged
pub type Index = lookup.Index
pub type Indexer = indexer.Indexer
pub type RecordSize = records.RecordSize
pub type Strike = lookup.Strike
pub type Window = model.Window

// Makes an archive in memory, from records that lie end to end in time order. Every prediction will
// be within `max_error` positions.
pub fn encode(all: [u8], record_size: RecordSize, max_error: u32 = default_max_error) -> List<u8>
    fails BadRecords {
  // The records follow the index unchanged, and its segments are within the error as stored.
  claim if succeeds {
    result.size == index_size_in(result) + all.size and result[index_size_in(result)..] == all
  }

  claim if succeeds {
    segments = segments_in(result[layout.header_size..result.size - all.size])
    covers_all_time(segments)
      and fits_up_to(segments, times_in(all, record_size), max_error, Int.max_value())
  }

  var builder = Indexer(record_size, max_error)
  builder.add(all)
  var bytes = builder.finish()
  bytes.reserve_exact(all.size)
  bytes.extend(all)
  bytes
}

// An archive whose bytes are in memory. It borrows them.
pub type Archive { pub readonly index: Index, bytes: [u8] } where bytes.size == index.file_size

// Reads and checks the index, and none of the records.
pub fn Archive.open(bytes: [u8]) -> Archive fails Damaged {
  claim never panics
  claim terminates
  claim succeeds == is_archive(bytes)

  Archive { index: Index.decode(bytes, bytes.size), bytes }
}

// Returns the first strike at or after a moment, or none if they're all before it.
pub inline fn Archive.find(self, moment: Int) -> Strike? fails Damaged {
  spec all = @bytes[@index.size..]
  spec times = times_in(all, @index.record_size)

  claim never panics
  claim terminates

  // Whatever the index says, a lookup never gives the wrong strike.
  claim if times.is_sorted() and succeeds {
    match result {
      none => every time in times { time < moment }
      some(strike) =>
        strike.position < times.size and is_first_at_or_after(times, moment, strike.position)
    }
  }

  claim if succeeds and result is some(strike) {
    strike.time == times[strike.position]
      and strike.record == all.chunk(strike.position, @index.record_size)
  }

  // Even records that are out of order never give a strike from before the moment.
  claim if succeeds and result is some(strike) { strike.time >= moment }

  // It gives an answer whenever the prediction is within the error.
  claim if times.is_sorted()
      and (@index.predict(moment) - rank(times, moment)).abs() <= @index.max_error() {
    succeeds
  }

  window = @index.window(moment)
  proof records.times_in_part(all, @index.record_size, window.first, window.end)
  proof if times.is_sorted() { lookup.rank_is_first(times, moment) }
  bytes = @records(window.first, window.end)
  records.fetch_ahead(bytes, @index.record_size)
  @index.search(moment, window, bytes)
}

// Returns the records from position `first` up to, but not including, `end`.
pub fn Archive.records(self, first: Size, end: Size) -> [u8] {
  require first <= end <= @index.record_count()

  @bytes[@index.offset_of(first)..@index.offset_of(end)]
}
