// A lookup, apart from fetching its window's bytes. Archives in memory and on disk share it.

must not panic

import ./layout { Damaged, file_size_in, has_header, has_segments, index_size_in, segments_in }
import ./model { Model, Window, fits_up_to, prediction_is_near, rank }
import ./records {
  RecordSize, count_before, is_first_at_or_after, is_in_order, time_at, times_in, times_in_part,
}

// A strike that a lookup found. `record` is all of its bytes, starting with the timestamp.
pub data Strike { position: Size, time: Int, record: List<u8> }

// An archive's index, once it has been read and checked.
pub type Index {
  pub readonly record_size: RecordSize,
  pub readonly size: Size,  // in bytes, so this is where the records start
  pub readonly file_size: Size,
  model: Model,
} where size + i128(model.record_count) * record_size == file_size

// Reads the index from a file's first bytes, which may run on into the records.
pub fn Index.decode(bytes: [u8], file_size: Size) -> Index fails Damaged {
  claim succeeds == (has_header(bytes) and has_segments(bytes) and file_size == file_size_in(bytes))
  claim if succeeds {
    result.file_size == file_size and result.size == index_size_in(bytes)
  }

  claim if succeeds {
    result.model.segments == segments_in(bytes[layout.header_size..result.size])
  }

  header = layout.decode_header(bytes, file_size)
  size = header.index_size()
  segments = bytes.slice(layout.header_size, size) else fail :truncated
  model = layout.decode_model(header, segments)
  Index { record_size: header.record_size, size, file_size, model }
}

// Whether this is the index that a file stores.
pub spec fn Index.is_stored_in(self, file: [u8]) -> Bool {
  @file_size == file.size
    and @size == index_size_in(file)
    and @record_size == (file.le32(8) else 0)
    and @model.max_error == (file.le32(12) else 0)
    and @model.segments == segments_in(file[layout.header_size..@size])
}

pub fn Index.record_count(self) -> Size { @model.record_count }
pub fn Index.segment_count(self) -> Size { @model.segments.size }
pub fn Index.max_error(self) -> u32 { @model.max_error }

// Predicts how many records come before a moment, to within `max_error`.
pub fn Index.predict(self, moment: Int) -> Size { @model.predict(moment) }

// The records that a lookup of this moment reads.
pub inline fn Index.window(self, moment: Int) -> Window { @model.window(moment) }

// Where in the file the record at a position starts.
pub fn Index.offset_of(self, position: Size) -> Size {
  require position <= @record_count()

  @size + position * @record_size
}

// Finds the first strike at or after a moment, given the bytes of its window.
pub inline fn Index.search(self, moment: Int, window: Window, bytes: [u8]) -> Strike?
    fails Damaged {
  require bytes.size == (window.end - window.first) * @record_size
  spec times = times_in(bytes, @record_size)

  claim if succeeds and result is some(strike) {
    at = strike.position - window.first
    0 <= at < times.size
      and strike.time == times[at]
      and strike.record == bytes[at * @record_size..(at + 1) * @record_size]
  }

  claim every at in 0..=times.size {
    if times.is_sorted() and is_first_at_or_after(times, moment, at) {
      succeeds
          == ((at > 0 or window.first == 0) and (at < times.size or window.end >= @record_count()))
        and if succeeds { (result?.position else window.end) == window.first + at }
    }
  }

  before = @rank_in_window(moment, window, bytes)
  if before == window.end - window.first { return none }

  Strike {
    position: window.first + before,
    time: time_at(bytes, @record_size, before),
    record: bytes[before * @record_size..(before + 1) * @record_size],
  }
}

// Returns how many of a window's records come before a moment.
pub inline fn Index.rank_in_window(self, moment: Int, window: Window, bytes: [u8]) -> Size
    fails Damaged {
  require bytes.size == (window.end - window.first) * @record_size

  count = window.end - window.first
  before = count_before(bytes, @record_size, count, moment)

  // A sound index puts the answer strictly inside the window, except at the archive's two ends.
  // Checksums can't catch an index that was made for other records, but this does.
  if before == 0 and window.first > 0 { fail :wrong_index }
  if before == count and window.end < @record_count() { fail :wrong_index }
  before
}

// Whether a lookup's answer is true of a whole file. A strike is the record at its position, and if
// the records are in order, that's the first at or after the moment.
pub spec fn Index.is_right(self, file: [u8], moment: Int, found: Strike?) -> Bool {
  opaque

  require file.size == @file_size

  all = file[@size..]
  times = times_in(all, @record_size)
  is_a_record = if found is some(strike) {
    strike.position < times.size
      and strike.time == times[strike.position]
      and strike.record == all[strike.position * @record_size..(strike.position + 1) * @record_size]
  } else {
    true
  }

  is_a_record
    and (not is_in_order(times)
      or is_first_at_or_after(times, moment, found?.position else times.size))
}

// Whether a file's records are in order, and a moment's prediction is within the error for them.
pub spec fn Index.describes(self, file: [u8], moment: Int) -> Bool {
  opaque

  require file.size == @file_size

  times = times_in(file[@size..], @record_size)
  is_in_order(times) and (@predict(moment) - rank(times, moment)).abs() <= @max_error()
}

pub spec fn Index.describes_all(self, file: [u8]) -> Bool {
  require file.size == @file_size

  every moment in Int.min_value()..=Int.max_value() { @describes(file, moment) }
}

// If a file's segments are within the error as they're stored, so is the index that's read from it.
pub proof fn stored_index_describes(index: Index, file: [u8], moment: Int) {
  require file.size == index.file_size, index.is_stored_in(file)

  spec times = times_in(file[index.size..], index.record_size)
  spec segments = segments_in(file[layout.header_size..index.size])

  require is_in_order(times), fits_up_to(segments, times, index.max_error(), Int.max_value())

  claim index.describes(file, moment)

  prediction_is_near(index.model, times, moment)
}

// Searching a moment's window is as good as searching the whole file.
pub proof fn window_is_enough(index: Index, file: [u8], moment: Int) {
  require file.size == index.file_size

  spec window = index.window(moment)
  spec bytes = file[index.offset_of(window.first)..index.offset_of(window.end)]

  claim if index.search(moment, window, bytes) returns found { index.is_right(file, moment, found) }
  claim if index.describes(file, moment) { index.search(moment, window, bytes) succeeds }

  window_has_rank(index, file, moment, window)
}

// Searching any other window may fail, but never gives a wrong answer.
pub proof fn any_window_is_safe(index: Index, file: [u8], moment: Int, window: Window) {
  require file.size == index.file_size, window.end <= index.record_count()

  spec bytes = file[index.offset_of(window.first)..index.offset_of(window.end)]

  claim if index.search(moment, window, bytes) returns found { index.is_right(file, moment, found) }

  window_has_rank(index, file, moment, window)
}

// A moment falls among a window's records where it does in the file, or else at the nearer edge.
pub proof fn window_has_rank(index: Index, file: [u8], moment: Int, window: Window) {
  require file.size == index.file_size, window.end <= index.record_count()

  spec times = times_in(file[index.size..], index.record_size)
  spec bytes = file[index.offset_of(window.first)..index.offset_of(window.end)]
  spec part = times_in(bytes, index.record_size)
  spec at = min(max(rank(times, moment), window.first), window.end) - window.first

  claim part == times[window.first..window.end]
  claim if is_in_order(times) {
    is_first_at_or_after(times, moment, rank(times, moment))
      and part.is_sorted()
      and is_first_at_or_after(part, moment, at)
  }

  // A window starts and ends between records, so it has the same times as that part of the file.
  times_in_part(file[index.size..], index.record_size, window.first, window.end)
  if is_in_order(times) { rank_is_first(times, moment) }
}

pub proof fn rank_is_first(times: [Int], moment: Int) {
  require is_in_order(times)
  claim is_first_at_or_after(times, moment, rank(times, moment))

  if times.size > 0 { rank_is_first(times[..times.size - 1], moment) }
}
