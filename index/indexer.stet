// Turns a stream of records into the index that goes ahead of them.

import ./fitter { Fitter }
import ./layout { header_size, is_index, segments_in }
import ./model { covers_all_time, fits_up_to }
import ./records { RecordSize, is_in_order, times_in }

// Why a batch of records was rejected. In a merge, a position counts within the delivery.
pub type BadRecords =
  | partial_record
  | out_of_order(Size)    // The record at this position in the archive is earlier than the last.
  | outside_period(Size)  // This one isn't in the period that a merge replaces.

pub BadRecords is Shown {
  fn text(self) -> Text {
    match self {
      :partial_record => "the bytes aren't a whole number of records"
      :out_of_order(position) => "record {position} is earlier than the one before it"
      :outside_period(position) => "record {position} is outside the period that's being replaced"
    }
  }
}

pub const default_max_error: u32 = 32

pub type Indexer { pub readonly record_size: RecordSize, fitter: Fitter }

pub spec fn Indexer.max_error(self) -> u32 { @fitter.max_error }

// Whether these are all of the records so far, as far as their timestamps can tell.
pub spec fn Indexer.has_added(self, all: [u8]) -> Bool {
  all.size % @record_size == 0
    and @fitter.times == times_in(all, @record_size)
    and is_in_order(@fitter.times)
}

// Whether the bytes are a sound index for these records, and are within the error at every moment.
pub spec fn is_index_of(index: [u8], all: [u8], record_size: RecordSize, max_error: u32) -> Bool {
  times = times_in(all, record_size)
  all.size % record_size == 0
    and is_in_order(times)
    and is_index(index, record_size, max_error, times.size)
    and fits_up_to(segments_in(index[header_size..]), times, max_error, Int.max_value())
}

pub fn Indexer.new(record_size: RecordSize, max_error: u32 = default_max_error) -> Indexer {
  claim result.has_added([])
    and result.record_size == record_size
    and result.max_error() == max_error

  Indexer { record_size, fitter: Fitter(max_error) }
}

// Adds any number of whole records. If it fails, it has added none of them.
pub fn Indexer.add(edit self, batch: [u8]) fails BadRecords {
  spec added = times_in(batch, old @record_size)

  claim succeeds == (batch.size % @record_size == 0 and ([old @fitter.latest] + added).is_sorted())
  claim if succeeds {
    @fitter.times == old @fitter.times + added
  } else {
    identical(self, old self)
  }

  // The next batch only has to follow the last record so far.
  claim if succeeds { @fitter.latest == (added.last() else old @fitter.latest) }

  claim if is_in_order(old @fitter.times) { is_in_order(@fitter.times) }
  claim @record_size == old @record_size and @fitter.max_error == old @fitter.max_error

  if batch.size % @record_size != 0 { fail :partial_record }
  if @fitter.add_all(batch, @record_size) is some(position) { fail :out_of_order(position) }
}

// Returns the index. An archive is these bytes, followed by every record that was added.
pub fn Indexer.finish(take self) -> List<u8> {
  claim is_index(result, old @record_size, old @fitter.max_error, (old @fitter.times).size)

  // The bytes that are stored have a segment for every moment, and it's within the error there.
  claim result.size >= header_size and covers_all_time(segments_in(result[header_size..]))
  claim fits_up_to(
    segments_in(result[header_size..]),
    old @fitter.times,
    old @fitter.max_error,
    Int.max_value(),
  )

  layout.encode_index(@fitter.finish(), @record_size)
}
