// Archives for the tests to start from. A record is written as "250b", as in merging/plain.tests.

import crc

import /index/layout { header_size }
import /index/timelines { records_for }
import /merging/plain { records }
import /strikes { MergeCounts }

pub const old_strikes = "100a 250b 250c 900d"

pub fn archive_of(text: Str, max_error: u32 = 32) -> List<u8> {
  strikes.encode(records(text), 12, max_error)
}

pub fn counted(kept: Size, dropped: Size, added: Size) -> MergeCounts {
  MergeCounts { kept, dropped, added }
}

pub fn squares(count: Size) -> List<u8> { records_for(List.filled_by(count, i => i * i), 16) }

// An index of this many segments takes 24 MB.
pub const many_segments = 1_000_000

// An empty archive whose index is sound, and has a flat segment for each of the earliest moments.
pub fn with_segments(count: Size) -> List<u8> {
  var bytes = strikes.encode([], 16)
  bytes.grow_to(header_size + 24 * count, 0)
  for i in 1..count {
    bytes.store_le64(header_size + 24 * i, u64.wrap(Int.min_value() + i))
  }

  bytes.store_le64(24, u64(count))
  mend_checksums(edit bytes)
  bytes
}

pub fn mend_checksums(edit index: [u8]) {
  index.store_le32(32, crc.crc32(0, index[header_size..]))
  index.store_le32(36, crc.crc32(0, index[..36]))
}
