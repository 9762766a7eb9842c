// Reads fixed-width records that lie end to end.

must not panic

// A record has to hold its timestamp.
pub type RecordSize = Int where 8 <= it < 1 << 32

// The timestamp of the record at a position.
pub fn time_at(records: [u8], record_size: RecordSize, position: Int) -> Int {
  require position >= 0, (i128(position) + 1) * record_size <= records.size

  Int.wrap(records.load_le64(position * record_size))
}

// Returns how many of the `count` records, which are in time order, come before a moment.
pub fn count_before(records: [u8], record_size: RecordSize, count: Size, moment: Int) -> Size {
  require records.size == count * record_size
  claim result <= count

  var low = 0, high = count
  while low < high {
    middle = (low + high) / 2
    if time_at(records, record_size, middle) < moment { low = middle + 1 } else { high = middle }
  }

  low
}
