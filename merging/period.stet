// The period that a merge replaces: which records it drops, and which may take their place.

import ../index/indexer { BadRecords }
import ../index/records { RecordSize, is_in_order, time_at, times_in }

// The moments from `first` to `last`, both included.
pub data Period { first: Int, last: Int }

pub const all_time = Period { first: Int.min_value(), last: Int.max_value() }

pub fn Period.has(self, time: Int) -> Bool { @first <= time <= @last }

// The first `count` of these records, apart from those in the period.
pub spec fn Period.outside(self, all: [u8], record_size: RecordSize, count: Int) -> [u8] {
  require 0 <= count, count * record_size <= all.size

  if count == 0 { return [] }
  earlier = @outside(all, record_size, count - 1)
  if @first <= times_in(all, record_size)[count - 1] <= @last { return earlier }
  earlier + all[(count - 1) * record_size..count * record_size]
}

// Dropping records a batch at a time is the same as dropping them all at once.
pub proof fn Period.outside_both(self, a: [u8], b: [u8], record_size: RecordSize) {
  require a.size % record_size == 0, b.size % record_size == 0
  claim @outside(a + b, record_size, (a + b).size / record_size)
    == @outside(a, record_size, a.size / record_size)
      + @outside(b, record_size, b.size / record_size)

  @outside_up_to(
    a,
    b,
    record_size,
    a.size / record_size,
    a.size / record_size + b.size / record_size,
  )
}

proof fn Period.outside_up_to(
  self,
  a: [u8],
  b: [u8],
  record_size: RecordSize,
  middle: Int,
  count: Int,
) {
  require a.size == middle * record_size, b.size % record_size == 0
  require 0 <= count, count * record_size <= a.size + b.size
  claim @outside(a + b, record_size, count)
    == @outside(a, record_size, min(count, middle))
      + @outside(b, record_size, max(count - middle, 0))

  if count > 0 {
    records.times_in_both(a + b, a, b, record_size)
    @outside_up_to(a, b, record_size, middle, count - 1)
  }
}

// Removes the records that are in the period. They needn't be in order.
pub fn Period.drop_from(self, edit batch: List<u8>, record_size: RecordSize) {
  claim batch == @outside(old batch, record_size, old batch.size / record_size)
  claim batch.size % record_size == 0 and batch.size <= old batch.size

  var kept = 0
  for i in 0..batch.size / record_size {
    invariant 0 <= kept <= i and batch.size == old batch.size
    invariant batch[..kept * record_size] == @outside(old batch, record_size, i)
    invariant batch[i * record_size..] == (old batch)[i * record_size..]

    if @has(time_at(batch, record_size, i)) { continue }
    if kept < i {
      batch.copy_items(i * record_size, kept * record_size, record_size)
    }

    kept += 1
  }

  batch.truncate(kept * record_size)
}

// Whether a batch is whole records in the period, which carry on in time order from `latest`.
pub spec fn Period.admits(self, batch: [u8], record_size: RecordSize, latest: Int) -> Bool {
  times = times_in(batch, record_size)
  batch.size % record_size == 0
    and is_in_order([latest] + times)
    and every time in times { @first <= time <= @last }
}

// Rejects a batch that the period doesn't admit. `position` is its first record's.
pub fn Period.check(self, batch: [u8], record_size: RecordSize, latest: Int, position: Size)
    fails BadRecords {
  spec times = times_in(batch, record_size)

  claim succeeds == @admits(batch, record_size, latest)

  if batch.size % record_size != 0 { fail :partial_record }

  var previous = latest
  for i in 0..batch.size / record_size {
    invariant previous == ([latest] + times)[i] and is_in_order([latest] + times[..i])
    invariant every j in 0..i { @first <= times[j] <= @last }

    time = time_at(batch, record_size, i)
    if not @has(time) { fail :outside_period(position + i) }
    if time < previous { fail :out_of_order(position + i) }
    previous = time
  }
}
