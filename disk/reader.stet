// Looks up strikes in a file.

part of disk

import ../index/layout { is_archive }
import ../index/lookup { window_is_enough }
import ../index/nearest { Nearest, is_right_nearest, nearest_time }
import ../index/records { is_in_order, times_in }

// A window of up to this many bytes is read onto the stack. With the default error, that's for
// records of up to 24 bytes.
const small_window = 1600

// An open archive. A lookup makes one read, of its window.
pub type Reader { pub readonly index: Index, file: io.File }

pub spec fn Reader.name(self) -> Str { @file.name }

// Whether the file holds what's `left` of the `whole` archive: all of it, or just its start.
spec fn Reader.has_start_of(self, whole: [u8], left: [u8]) -> Bool {
  whole.size == @index.file_size and left.is_prefix_of(whole) and file_holds(@file.name, left)
}

// Reads and checks the index, and none of the records.
pub fn Reader.open(take file: io.File) -> Reader fails Damaged | io.Error uses files.read {
  claim never panics
  claim if succeeds { result.name() == file.name }

  // Unless the disk fails, a file opens exactly when it's a whole archive with a sound index.
  claim every contents: List<u8> {
    if file_holds(file.name, contents) {
      if succeeds {
        is_archive(contents) and result.index.is_stored_in(contents)
      } else {
        fails io.Error or not is_archive(contents)
      }
    }
  }

  index = read_index(:opened(file))
  Reader { index, file }
}

// Returns the first strike at or after a moment, or none if they're all before it.
pub inline fn Reader.find(self, moment: Int) -> Strike? fails Damaged | io.Error uses files.read {
  spec window_start = @index.offset_of(@index.window(moment).first)
  spec window_end = @index.offset_of(@index.window(moment).end)

  claim never panics

  // Whatever the index says, it never gives the wrong strike, even if the file has been cut short.
  claim every whole: List<u8> {
    every left: List<u8> {
      if succeeds and @has_start_of(whole, left) { @index.is_right(whole, moment, result) }
    }
  } by {
    window_is_enough(@index, whole, moment)
  }

  // If the file is whole and the prediction is within the error, only the disk can make it fail.
  claim every whole: List<u8> {
    if whole.size == @index.file_size
        and file_holds(@file.name, whole)
        and @index.describes(whole, moment) {
      succeeds or fails io.Error
    }
  } by {
    window_is_enough(@index, whole, moment)
  }

  // It reads its window once, and nothing else.
  claim never uses files except [read_range, read_into]
  claim read_range.calls.size + read_into.calls.size <= 1
  claim before read_range(_, from, to) { from == window_start and to == window_end }
  claim before read_into(_, from, into) { from == window_start and from + into.size == window_end }

  window = @index.window(moment)
  (start, end) = (@index.offset_of(window.first), @index.offset_of(window.end))
  if end - start > small_window {
    return @index.search(moment, window, read_range(@file, start, end))
  }

  var buffer = [u8(0); small_window]
  edit bytes = buffer[..end - start]
  read_into(@file, start, edit bytes)
  @index.search(moment, window, bytes)
}

// Returns the strike whose time is closest to a moment, or none if the archive is empty or that
// strike is farther away than `tolerance`. Of several that are as close, it's the first.
pub fn Reader.find_nearest(self, moment: Int, tolerance: u64? = none) -> Nearest?
    fails Damaged | io.Error uses files.read {
  claim never panics

  // Whatever the index says, it never gives the wrong answer, even if the file has been cut short.
  claim every whole: List<u8> {
    every left: List<u8> {
      if succeeds
          and @has_start_of(whole, left)
          and is_in_order(times_in(whole[@index.size..], @index.record_size)) {
        is_right_nearest(whole[@index.size..], @index.record_size, moment, tolerance, result)
      }
    }
  } by {
    nearest.two_windows_are_enough(@index, whole, moment, tolerance)
  }

  // If the file is whole and the predictions are within the error, only the disk can make it fail.
  claim every whole: List<u8> {
    if whole.size == @index.file_size
        and file_holds(@file.name, whole)
        and @index.describes_all(whole) {
      succeeds or fails io.Error
    }
  } by {
    nearest.two_windows_are_enough(@index, whole, moment, tolerance)
  }

  // It reads its moment's window once, and makes at most one lookup.
  claim never uses files except [Reader.records, Reader.find]
  claim Reader.records.calls.size <= 1 and Reader.find.calls.size <= 1
  claim before Reader.records(_, first, end) {
    first == @index.window(moment).first and end == @index.window(moment).end
  }

  window = @index.window(moment)
  bytes = @records(window.first, window.end)
  time = try nearest_time(@index, moment, tolerance, window, bytes)

  // The strikes at that time may begin before this window, and then it takes their own.
  first = @index.search(time, window, bytes) catch :wrong_index { @find(time) }
  Nearest(moment, time, first)
}

// Reads the records from position `first` up to, but not including, `end`.
pub fn Reader.records(self, first: Size, end: Size) -> List<u8> fails Damaged | io.Error
    uses files.read {
  require first <= end <= @index.record_count()
  spec from = @index.size + first * @index.record_size
  spec to = @index.size + end * @index.record_size

  claim never panics
  claim every contents: List<u8> {
    if file_holds(@file.name, contents) {
      if succeeds {
        is_part(result, contents, from, to)
      } else {
        fails io.Error or to > contents.size
      }
    }
  }

  read_range(@file, @index.offset_of(first), @index.offset_of(end))
}
