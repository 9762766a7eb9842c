// The period that a merge replaces: which records it drops, and which may take their place.

import ../index/indexer { BadRecords }
import ../index/records { RecordSize, time_at }

// The moments from `first` to `last`, both included.
pub data Period { first: Int, last: Int }

pub const all_time = Period { first: Int.min_value(), last: Int.max_value() }

pub fn Period.has(self, time: Int) -> Bool { @first <= time <= @last }

// Removes the records that are in the period. They needn't be in order.
pub fn Period.drop_from(self, edit batch: List<u8>, record_size: RecordSize) {
  var kept = 0
  for i in 0..batch.size / record_size {
    if @has(time_at(batch, record_size, i)) { continue }
    if kept < i {
      batch.copy_items(i * record_size, kept * record_size, record_size)
    }

    kept += 1
  }

  batch.truncate(kept * record_size)
}

// Checks that a batch is whole records in the period, which carry on in time order from `latest`,
// and returns the time that the next batch has to carry on from. `position` is its first record's.
pub fn Period.check(self, batch: [u8], record_size: RecordSize, latest: Int, position: Size) -> Int
    fails BadRecords {
  if batch.size % record_size != 0 { fail :partial_record }

  var previous = latest
  for i in 0..batch.size / record_size {
    time = time_at(batch, record_size, i)
    if not @has(time) { fail :outside_period(position + i) }
    if time < previous { fail :out_of_order(position + i) }
    previous = time
  }

  previous
}
