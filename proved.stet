// Claims about several of the package's calls together.

import io

import ./disk { Reader, file_holds }
import ./index/indexer { is_index_of }
import ./index/layout { header_size, index_starts_file, is_archive, start_is_enough }
import ./index/lookup { stored_index_describes }
import ./index/records { is_first_at_or_after, times_in }
import ./strikes { Archive, RecordSize, Strike, encode, is_archive_of }

// Any records in time order make an archive that opens, and that finds the right one of them.
pub fn round_trip(all: [u8], record_size: RecordSize, max_error: u32, moment: Int) -> Strike? {
  spec times = times_in(all, record_size)

  claim succeeds == (all.size % record_size == 0 and times.is_sorted())
  claim if succeeds {
    is_first_at_or_after(times, moment, result?.position else times.size)
  }

  claim if succeeds and result is some(strike) {
    strike.record == all.chunk(strike.position, record_size)
  }

  bytes = encode(all, record_size, max_error)
  archive = Archive.open(bytes)

  // The opened archive has the same records, and the index that was fitted to them.
  prove bytes[archive.index.size..] == all and archive.index.record_size == record_size
  proof stored_index_describes(archive.index, bytes, moment)
  archive.find(moment)
}

// An archive that opens never does so once it's cut short.
pub fn opens_when_cut(bytes: [u8], size: Size) -> Bool {
  require size < bytes.size
  claim if succeeds { not result }

  _ = Archive.open(bytes)
  _ = Archive.open(bytes[..size]) catch _ { return false }
  true
}

// The index and the records that a save joins make an archive, just as `encode` does.
pub proof fn index_then_records(
  file: [u8],
  index: [u8],
  all: [u8],
  record_size: RecordSize,
  max_error: u32,
) {
  require file.size <= 1 << 48  // No list holds more.
  require file == index + all, is_index_of(index, all, record_size, max_error)
  claim is_archive_of(file, all, record_size, max_error)

  index_starts_file(file, index, all)  // The records don't change how the index reads.
}

// A file that holds such an archive opens, and finds the right strike, unless the disk fails.
pub fn find_in_file(
  take file: io.File,
  contents: [u8],
  all: [u8],
  record_size: RecordSize,
  max_error: u32,
  moment: Int,
) -> Strike? {
  spec times = times_in(all, record_size)

  proved require is_archive_of(contents, all, record_size, max_error)
  claim if file_holds(file.name, contents) { succeeds or fails io.Error }
  claim if succeeds and file_holds(file.name, contents) {
    is_first_at_or_after(times, moment, result?.position else times.size)
  }

  claim if succeeds and file_holds(file.name, contents) and result is some(strike) {
    strike.time == times[strike.position]
      and strike.record == all.chunk(strike.position, record_size)
  }

  reader = Reader.open(file)
  proof if reader.index.is_stored_in(contents) {
    prove contents[reader.index.size..] == all and reader.index.record_size == record_size
    stored_index_describes(reader.index, contents, moment)
  }

  reader.find(moment)
}

// A file that holds only the start of an archive never opens.
pub fn open_cut_file(take file: io.File, whole: [u8], size: Size) {
  require size < whole.size
  claim if is_archive(whole) and file_holds(file.name, whole[..size]) { fails }

  proof if size >= header_size { start_is_enough(whole, size) }
  _ = Reader.open(file)
}
