// Interleaves several streams of records, each in time order, holding a batch of each at a time.
//
// The streams are called *lanes*. One of them leads, and its records are copied out for as long as
// they come before every other lane's. So lanes that don't overlap cost one comparison a record,
// however many there are.

import ../index/records { RecordSize, time_at }

// A lane's place in the queue. Its next record is at this time, or later if it has had none yet.
data Head { time: Int, lane: Size }

// At a shared moment, the lower lane goes first.
fn goes_before(a: Head, b: Head) -> Bool {
  a.time < b.time or (a.time == b.time and a.lane < b.lane)
}

// A lane's latest batch, of which the first `used` records have been copied out.
type Lane { batch: List<u8> = [], used: Size = 0 }

pub type Interleaver {
  pub readonly record_size: RecordSize,
  lanes: List<Lane>,
  pub readonly leader: Size?,  // This is none once every lane has ended.
  queue: Heap<Head>,           // The other lanes that haven't ended.
}

pub fn Interleaver.new(record_size: RecordSize, lane_count: Size) -> Interleaver {
  require lane_count > 0

  heads = List.filled_by(lane_count - 1, i => Head { time: Int.min_value(), lane: i + 1 })
  Interleaver {
    record_size,
    lanes: List.filled(lane_count, Lane {}),
    leader: 0,
    queue: Heap.of(heads, goes_before),
  }
}

// The lane that has to be refilled or ended before any more records can be copied out.
pub fn Interleaver.empty_lane(self) -> Size? {
  leader = try @leader
  if @lanes[leader].used * @record_size == @lanes[leader].batch.size { leader } else { none }
}

// Gives the empty lane its next records, which have to carry on in time order.
pub fn Interleaver.refill(edit self, take batch: List<u8>) {
  require batch.size % @record_size == 0

  @lanes[@empty_lane() else panic("a lane is empty")] = Lane { batch }
}

// Says that the empty lane has no more records.
pub fn Interleaver.end_lane(edit self) {
  @lanes[@empty_lane() else panic("a lane is empty")] = Lane {}
  @leader = @queue.pop(goes_before)?.lane
}

// Adds the next records to `out`, until it has `wanted` bytes or more, or a lane is empty.
pub fn Interleaver.copy_to(edit self, edit out: List<u8>, wanted: Size) {
  while out.size < wanted and @leader is some(leader) and @empty_lane() is none {
    edit lane = @lanes[leader]
    first = lane.used
    end = min(lane.batch.size / @record_size, first + (wanted - out.size).ceil_div(@record_size))
    while lane.used < end {
      head = Head { time: time_at(lane.batch, @record_size, lane.used), lane: leader }
      if @queue.peek() is some(rival) and goes_before(rival, head) {
        @leader = @queue.replace_first(head, goes_before).lane
        break
      }

      lane.used += 1
    }

    out.extend(lane.batch[first * @record_size..lane.used * @record_size])
  }
}
