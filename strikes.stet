// Archives of time-sorted lightning records, with a small learned index ahead of them.
//
// A record is a fixed number of bytes. Its first eight are a signed little-endian timestamp, in any
// unit, and the rest are the caller's. index/layout.stet describes the file.

pub module

import ./index/indexer { default_max_error }
import ./index/layout { index_size_in, is_archive, segments_in }
import ./index/lookup
import ./index/model { covers_all_time, fits_up_to, rank }
import ./index/nearest { is_right_nearest, nearest_time }
import ./index/records { is_first_at_or_after, is_in_order, times_in }
import ./merging/merger { Merger, Part, Stored, place_of }
import ./merging/period
import ./saving/scratch { default_piece_size }

pub type BadRecords = indexer.BadRecords
pub type CantMerge = merger.CantMerge
pub type Damaged = layout.Damaged
pub type Index = lookup.Index
pub type Indexer = indexer.Indexer
pub type MergeCounts = merger.MergeCounts
pub type Nearest = nearest.Nearest
pub type Period = period.Period
pub type RecordSize = records.RecordSize
pub type Strike = lookup.Strike
pub type TargetChanged = merger.TargetChanged
pub type Window = model.Window

// Makes an archive in memory, from records that lie end to end in time order. Every prediction will
// be within `max_error` positions.
pub fn encode(all: [u8], record_size: RecordSize, max_error: u32 = default_max_error) -> List<u8>
    fails BadRecords {
  spec times = times_in(all, record_size)

  claim never panics
  claim succeeds == (all.size % record_size == 0 and times.is_sorted())
  claim if succeeds { is_archive_of(result, all, record_size, max_error) }

  // A new fit starts at the earliest moment, so no first record is out of order.
  prove ([Int.min_value()] + times).is_sorted() == times.is_sorted()
  var builder = Indexer(record_size, max_error)
  builder.add(all)
  var bytes = builder.finish()
  bytes.reserve_exact(all.size)
  bytes.extend(all)
  bytes
}

// Whether a file opens, has these records unchanged after its index, and has segments that are
// within the error at every moment, as they're stored.
pub spec fn is_archive_of(file: [u8], all: [u8], record_size: RecordSize, max_error: u32) -> Bool {
  opaque

  size = index_size_in(file)
  if size + all.size != file.size { return false }

  segments = segments_in(file[layout.header_size..size])
  is_archive(file)
    and file.le32(8) == u32(record_size)
    and file.le32(12) == max_error
    and file[size..] == all
    and is_in_order(times_in(all, record_size))
    and covers_all_time(segments)
    and fits_up_to(segments, times_in(all, record_size), max_error, Int.max_value())
}

// An archive whose bytes are in memory. It borrows them.
pub type Archive { pub readonly index: Index, bytes: [u8] } where bytes.size == index.file_size

// Reads and checks the index, and none of the records.
pub fn Archive.open(bytes: [u8]) -> Archive fails Damaged {
  claim never panics
  claim terminates
  claim succeeds == is_archive(bytes)
  claim if succeeds { result.index.is_stored_in(bytes) and result.bytes == bytes }

  Archive { index: Index.decode(bytes, bytes.size), bytes }
}

// Returns the first strike at or after a moment, or none if they're all before it.
pub inline fn Archive.find(self, moment: Int) -> Strike? fails Damaged {
  spec all = @bytes[@index.size..]
  spec times = times_in(all, @index.record_size)

  claim never panics
  claim terminates

  // Whatever the index says, a lookup never gives the wrong strike.
  claim if times.is_sorted() and succeeds {
    match result {
      none => every time in times { time < moment }
      some(strike) =>
        strike.position < times.size and is_first_at_or_after(times, moment, strike.position)
    }
  }

  claim if succeeds and result is some(strike) {
    strike.time == times[strike.position]
      and strike.record == all.chunk(strike.position, @index.record_size)
  }

  // Even records that are out of order never give a strike from before the moment.
  claim if succeeds and result is some(strike) { strike.time >= moment }

  // It gives an answer whenever the prediction is within the error.
  claim if times.is_sorted()
      and (@index.predict(moment) - rank(times, moment)).abs() <= @index.max_error() {
    succeeds
  }

  window = @index.window(moment)
  proof records.times_in_part(all, @index.record_size, window.first, window.end)
  proof if times.is_sorted() { lookup.rank_is_first(times, moment) }
  bytes = @records(window.first, window.end)
  records.fetch_ahead(bytes, @index.record_size)
  @index.search(moment, window, bytes)
}

// Returns the strike whose time is closest to a moment, or none if the archive is empty or that
// strike is farther away than `tolerance`. Of several that are as close, it's the first.
pub fn Archive.find_nearest(self, moment: Int, tolerance: u64? = none) -> Nearest? fails Damaged {
  spec all = @bytes[@index.size..]
  spec times = times_in(all, @index.record_size)

  claim never panics
  claim terminates

  // Whatever the index says, it never gives the wrong answer.
  claim if succeeds and is_in_order(times) {
    is_right_nearest(all, @index.record_size, moment, tolerance, result)
  }

  // Even records that are out of order never give a false offset, or one beyond the tolerance.
  claim if succeeds and result is some(strike) {
    strike.offset == times[strike.position] - moment
      and strike.offset.abs() <= (tolerance else u64.max_value())
  }

  // It gives an answer whenever the predictions are within the error.
  claim if @index.describes_all(@bytes) { succeeds }

  window = @index.window(moment)
  bytes = @records(window.first, window.end)
  records.fetch_ahead(bytes, @index.record_size)
  proof nearest.two_windows_are_enough(@index, @bytes, moment, tolerance)
  time = try nearest_time(@index, moment, tolerance, window, bytes)

  // The strikes at that time may begin before this window, and then it takes their own.
  first = @index.search(time, window, bytes) catch :wrong_index { @find(time) }
  Nearest(moment, time, first)
}

// Returns the records from position `first` up to, but not including, `end`.
pub fn Archive.records(self, first: Size, end: Size) -> [u8] {
  require first <= end <= @index.record_count()

  @bytes[@index.offset_of(first)..@index.offset_of(end)]
}

// The archive that a merge in memory made.
pub data Merged { bytes: List<u8>, counts: MergeCounts }

// Merges the target with the records that `fill` passes to the function that it's given, in time
// order and any number at a time. A call of that function that fails has added nothing.
//
// The result has the target's error, and at a shared moment the target's strikes come first. Those
// in the period that it's `replacing` are dropped, and a record outside that period is rejected.
pub fn merge<E>(
  target: Archive,
  record_size: RecordSize,
  replacing: Period? = none,
  fill: fn(fn([u8]) fails BadRecords | Damaged) fails E | BadRecords | Damaged,
) -> Merged fails E | BadRecords | CantMerge | Damaged {
  merge_in_pieces(target, [], record_size, replacing, fill)
}

// Does the same with other archives' records. At a shared moment, they're in the order listed.
pub fn merge_archives(target: Archive, archives: [Archive], replacing: Period? = none) -> Merged
    fails BadRecords | CantMerge | Damaged {
  merge_in_pieces(target, archives, none, replacing, _ => {})
}

// `batch_record_size` is none if there will be no batches. disk/merge.stet does the same in a file.
fn merge_in_pieces<E>(
  target: Archive,
  archives: [Archive],
  batch_record_size: RecordSize?,
  replacing: Period?,
  fill: fn(fn([u8]) fails BadRecords | Damaged) fails E | BadRecords | Damaged,
) -> Merged fails E | BadRecords | CantMerge | Damaged {
  stored = [Stored(target.index)] + archives.map(archive => Stored(archive.index))
  var merging = Merger(stored, batch_record_size, replacing, default_piece_size)
  var output = Output { builder: Indexer(target.index.record_size, target.index.max_error()) }
  fill(batch => {
    merging.add(batch, part => read_part(target, archives, part), piece => output.add(piece))
  })

  counts = merging.finish(part => read_part(target, archives, part), piece => output.add(piece))
  Merged { bytes: output.finish(), counts }
}

fn read_part(target: Archive, archives: [Archive], part: Part) -> List<u8> {
  match place_of(part.source) {
    none => target.records(part.first, part.end)
    some(place) => archives[place].records(part.first, part.end)
  }
}

// An archive that's being made in memory.
type Output { builder: Indexer, bytes: List<u8> = [] }

fn Output.add(edit self, piece: [u8]) fails BadRecords {
  @builder.add(piece)
  @bytes.extend(piece)
}

fn Output.finish(take self) -> List<u8> {
  // This moves the records up, where joining two lists would hold them twice.
  @bytes.replace_range(0, 0, @builder.finish())
  @bytes
}
