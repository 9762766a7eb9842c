// What it means for records to be merged. Only proofs use this.

import ../index/records { RecordSize, times_in }

// A record in a merge's result, and the lane that it came from.
pub spec data Sent { lane: Int, time: Int, bytes: List<u8> }

// Whether it may come before a record at this time from this lane.
pub spec fn Sent.is_up_to(self, time: Int, lane: Int) -> Bool {
  @time < time or (@time == time and @lane <= lane)
}

// Whether these are whole records in time order, with lower lanes first at a shared moment.
pub spec fn is_merged(sent: [Sent], record_size: RecordSize) -> Bool {
  (every record in sent {
    record.bytes.size == record_size and record.time == Int.wrap(record.bytes.le64(0) else 0)
  })
    and every j in 0..sent.size {
      every i in 0..j { sent[i].is_up_to(sent[j].time, sent[j].lane) }
    }
}

// Whether these are in that order, and are each source's records in their own order, and no others.
pub spec fn is_merge_of(sent: [Sent], sources: [List<u8>], record_size: RecordSize) -> Bool {
  is_merged(sent, record_size)
    and (every record in sent { 0 <= record.lane < sources.size })
    and every lane in 0..sources.size { bytes_from(sent, lane) == sources[lane] }
}

// The time that the next of these records may not be earlier than.
pub spec fn latest_in(all: [u8], record_size: RecordSize) -> Int {
  times_in(all, record_size).last() else Int.min_value()
}

pub spec fn bytes_of(sent: [Sent]) -> [u8] { sent.flat_map(record => record.bytes) }

// The bytes of just one lane's records, in the order that they have in the result.
pub spec fn bytes_from(sent: [Sent], lane: Int) -> [u8] {
  sent.flat_map(record => if record.lane == lane { record.bytes } else { [] })
}

// The records of a lane's batch from position `first` up to `end`.
pub spec fn sent_from(
  lane: Int,
  batch: [u8],
  record_size: RecordSize,
  first: Int,
  end: Int,
) -> [Sent] {
  require 0 <= first <= end, end * record_size <= batch.size
  claim result.size == end - first
  claim every i in 0..result.size {
    result[i].lane == lane and result[i].time == times_in(batch, record_size)[first + i]
  }

  claim every record in result {
    record.bytes.size == record_size and record.time == Int.wrap(record.bytes.le64(0) else 0)
  }

  claim bytes_of(result) == batch[first * record_size..end * record_size]
  claim every other: Int {
    bytes_from(result, other) == if other == lane { bytes_of(result) } else { [] }
  }

  if first == end { return [] }
  bytes = batch[(end - 1) * record_size..end * record_size]
  last = Sent { lane, time: times_in(batch, record_size)[end - 1], bytes }
  sent_from(lane, batch, record_size, first, end - 1) + [last]
}
