// Claims about several of the package's calls together.

import ./index/model { rank }
import ./index/records { is_first_at_or_after, times_in }
import ./strikes { Archive, RecordSize, Strike, encode }

// Any records in time order make an archive that opens, and that finds the right one of them.
pub fn round_trip(all: [u8], record_size: RecordSize, max_error: u32, moment: Int) -> Strike? {
  spec times = times_in(all, record_size)

  claim succeeds == (all.size % record_size == 0 and times.is_sorted())
  claim if succeeds {
    is_first_at_or_after(times, moment, result?.position else times.size)
  }

  claim if succeeds and result is some(strike) {
    strike.record == all.chunk(strike.position, record_size)
  }

  // A new fit starts at the earliest moment, so no first record is out of order.
  prove ([Int.min_value()] + times).is_sorted() == times.is_sorted()
  bytes = encode(all, record_size, max_error)
  archive = Archive.open(bytes)

  // The opened archive has the same records, and the index that was fitted to them.
  prove bytes[archive.index.size..] == all and archive.index.record_size == record_size
  prove (archive.index.predict(moment) - rank(times, moment)).abs() <= max_error
  archive.find(moment)
}

// An archive that opens never does so once it's cut short.
pub fn opens_when_cut(bytes: [u8], size: Size) -> Bool {
  require size < bytes.size
  claim if succeeds { not result }

  _ = Archive.open(bytes)
  _ = Archive.open(bytes[..size]) catch _ { return false }
  true
}
