// Claims about several of the package's calls together.

import io

import ./disk { Reader, file_holds }
import ./index/indexer { is_index_of }
import ./index/layout { header_size, index_starts_file, is_archive, start_is_enough }
import ./index/lookup { stored_index_describes }
import ./index/nearest { Nearest, is_right_nearest }
import ./index/records { is_first_at_or_after, times_in }
import ./strikes { Archive, Index, RecordSize, Strike, encode, is_archive_of }

// Any records in time order make an archive that opens, and that finds the right one of them.
pub fn round_trip(all: [u8], record_size: RecordSize, max_error: u32, moment: Int) -> Strike? {
  spec times = times_in(all, record_size)

  claim succeeds == (all.size % record_size == 0 and times.is_sorted())
  claim if succeeds {
    is_first_at_or_after(times, moment, result?.position else times.size)
  }

  claim if succeeds and result is some(strike) {
    strike.record == all.chunk(strike.position, record_size)
  }

  bytes = encode(all, record_size, max_error)
  archive = Archive.open(bytes)
  proof archive_is_described(archive.index, bytes, all, record_size, max_error)
  archive.find(moment)
}

// An archive that opens never does so once it's cut short.
pub fn opens_when_cut(bytes: [u8], size: Size) -> Bool {
  require size < bytes.size
  claim if succeeds { not result }

  _ = Archive.open(bytes)
  _ = Archive.open(bytes[..size]) catch _ { return false }
  true
}

// The index and the records that a save joins make an archive, just as `encode` does.
pub proof fn index_then_records(
  file: [u8],
  index: [u8],
  all: [u8],
  record_size: RecordSize,
  max_error: u32,
) {
  require file.size <= 1 << 48  // No list holds more.
  require file == index + all, is_index_of(index, all, record_size, max_error)
  claim is_archive_of(file, all, record_size, max_error)

  index_starts_file(file, index, all)  // The records don't change how the index reads.
}

// A file that holds such an archive opens, and finds the right strike, unless the disk fails.
pub fn find_in_file(
  take file: io.File,
  contents: [u8],
  all: [u8],
  record_size: RecordSize,
  max_error: u32,
  moment: Int,
) -> Strike? {
  spec times = times_in(all, record_size)

  proved require is_archive_of(contents, all, record_size, max_error)
  claim if file_holds(file.name, contents) { succeeds or fails io.Error }
  claim if succeeds and file_holds(file.name, contents) {
    is_first_at_or_after(times, moment, result?.position else times.size)
  }

  claim if succeeds and file_holds(file.name, contents) and result is some(strike) {
    strike.time == times[strike.position]
      and strike.record == all.chunk(strike.position, record_size)
  }

  reader = Reader.open(file)
  proof if reader.index.is_stored_in(contents) {
    archive_is_described(reader.index, contents, all, record_size, max_error)
  }

  reader.find(moment)
}

// A file that holds only the start of an archive never opens.
pub fn open_cut_file(take file: io.File, whole: [u8], size: Size) {
  require size < whole.size
  claim if is_archive(whole) and file_holds(file.name, whole[..size]) { fails }

  proof if size >= header_size { start_is_enough(whole, size) }
  _ = Reader.open(file)
}

// Any records in time order make an archive that gives the nearest of them.
pub fn nearest_round_trip(
  all: [u8],
  record_size: RecordSize,
  max_error: u32,
  moment: Int,
  tolerance: u64?,
) -> Nearest? {
  spec times = times_in(all, record_size)

  claim succeeds == (all.size % record_size == 0 and times.is_sorted())
  claim if succeeds {
    is_right_nearest(all, record_size, moment, tolerance, result)
  }

  // A trip is never matched to one strike when another is closer, nor to none without a reason.
  claim if succeeds and result is some(strike) {
    every time in times { (time - moment).abs() >= strike.offset.abs() }
  }

  claim if succeeds and tolerance is none { (result is none) == all.is_empty() }

  bytes = encode(all, record_size, max_error)
  archive = Archive.open(bytes)
  proof archive_is_described(archive.index, bytes, all, record_size, max_error)
  archive.find_nearest(moment, tolerance)
}

// Such an archive gives the same nearest strike in a file as in memory, unless the disk fails.
pub fn nearest_in_both(
  take file: io.File,
  contents: [u8],
  all: [u8],
  record_size: RecordSize,
  max_error: u32,
  moment: Int,
  tolerance: u64?,
) -> (Nearest?, Nearest?) {
  proved require is_archive_of(contents, all, record_size, max_error)
  claim if file_holds(file.name, contents) { succeeds or fails io.Error }
  claim if succeeds and file_holds(file.name, contents) {
    is_right_nearest(all, record_size, moment, tolerance, result.0) and result.0 == result.1
  }

  reader = Reader.open(file)
  proof if reader.index.is_stored_in(contents) {
    archive_is_described(reader.index, contents, all, record_size, max_error)
  }

  archive = Archive.open(contents)
  proof archive_is_described(archive.index, contents, all, record_size, max_error)
  (reader.find_nearest(moment, tolerance), archive.find_nearest(moment, tolerance))
}

// An opened archive has the same records, and the index that was fitted to them.
proof fn archive_is_described(
  index: Index,
  file: [u8],
  all: [u8],
  record_size: RecordSize,
  max_error: u32,
) {
  require is_archive_of(file, all, record_size, max_error), index.is_stored_in(file)
  claim file[index.size..] == all and index.record_size == record_size
  claim index.describes_all(file)

  prove every moment in Int.min_value()..=Int.max_value() { index.describes(file, moment) } by {
    stored_index_describes(index, file, moment)
  }
}
