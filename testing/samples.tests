// Archives for the tests to start from. A record is written as "250b", as in merging/plain.tests.

import /merging/plain { records }
import /strikes { MergeCounts }

pub const old_strikes = "100a 250b 250c 900d"

pub fn archive_of(text: Str, max_error: u32 = 32) -> List<u8> {
  strikes.encode(records(text), 12, max_error)
}

pub fn counted(kept: Size, dropped: Size, added: Size) -> MergeCounts {
  MergeCounts { kept, dropped, added }
}
