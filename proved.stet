// Claims about several of the package's calls together.

import ./index/records { is_first_at_or_after, times_in }
import ./strikes { Archive, Damaged, RecordSize, Strike, encode }

// Any records in time order make an archive that opens, and that finds the right one of them.
pub fn round_trip(all: [u8], record_size: RecordSize, max_error: u32, moment: Int) -> Strike? {
  spec times = times_in(all, record_size)

  // That the lookup never fails depends on the fit of a run, which is only tested so far.
  tested claim succeeds == (all.size % record_size == 0 and times.is_sorted())
  claim (succeeds or fails Damaged.wrong_index)
    == (all.size % record_size == 0 and times.is_sorted())
  claim if succeeds {
    is_first_at_or_after(times, moment, result?.position else times.size)
  }

  claim if succeeds and result is some(strike) {
    strike.record == all.chunk(strike.position, record_size)
  }

  // A new fit starts at the earliest moment, so no first record is out of order.
  prove ([Int.min_value()] + times).is_sorted() == times.is_sorted()
  bytes = encode(all, record_size, max_error)
  archive = Archive.open(bytes)

  // The opened archive has the same records.
  prove bytes[archive.index.size..] == all and archive.index.record_size == record_size
  archive.find(moment)
}

// An archive that opens never does so once it's cut short.
pub fn opens_when_cut(bytes: [u8], size: Size) -> Bool {
  require size < bytes.size
  claim if succeeds { not result }

  _ = Archive.open(bytes)
  _ = Archive.open(bytes[..size]) catch _ { return false }
  true
}
