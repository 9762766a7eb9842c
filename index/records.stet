// Reads fixed-width records that lie end to end.

must not panic

// A record has to hold its timestamp.
pub type RecordSize = Int where 8 <= it < 1 << 32

// The timestamp of the record at a position.
pub fn time_at(records: [u8], record_size: RecordSize, position: Int) -> Int {
  require 0 <= position < records.size / record_size

  Int.wrap(records.load_le64(position * record_size))
}
