// Interleaves several streams of records, each in time order, holding a batch of each at a time.
//
// The streams are called *lanes*. One of them leads, and its records are copied out for as long as
// they come before every other lane's. So lanes that don't overlap cost one comparison a record,
// however many there are.

import ../index/records { RecordSize, is_in_order, time_at, times_in, times_in_both }
import ./order { Sent, bytes_from, bytes_of, is_merged, latest_in, sent_from }

// A lane's place in the queue. Its next record is at this time, or later if it has had none yet.
data Head { time: Int, lane: Size }

// At a shared moment, the lower lane goes first.
fn goes_before(a: Head, b: Head) -> Bool {
  a.time < b.time or (a.time == b.time and a.lane < b.lane)
}

// A lane's newest batch, of which the first `used` records have been copied out.
type Lane {
  batch: List<u8> = [],
  used: Size = 0,
  latest: Int = Int.min_value(),  // The time of the last record that it was given.
  has_ended: Bool = false,
  given: ProofOnly<List<u8>> = proof_only([]),
}

spec fn Lane.is_sound(self, record_size: RecordSize) -> Bool {
  times = times_in(@batch, record_size)
  @batch.size == times.size * record_size
    and @used <= times.size
    and (not @has_ended or @used == times.size)
    and is_in_order(times)
    and (every time in times { time <= @latest })
    and @given.size % record_size == 0
    and @latest == latest_in(@given, record_size)
}

// None of the records that it has left, or may yet be given, is earlier than this.
spec fn Lane.next_time(self, record_size: RecordSize) -> Int {
  times_in(@batch, record_size).get(@used) else @latest
}

pub type Interleaver {
  pub readonly record_size: RecordSize,
  lanes: List<Lane>,
  pub readonly leader: Size?,  // This is none once every lane has ended.
  queue: Heap<Head>,           // The other lanes that haven't ended.
  pub readonly sent: ProofOnly<List<Sent>> = proof_only([]),
}
  claim every lane in @lanes { lane.is_sound(@record_size) }
  claim if @leader is some(leader) {
    leader < @lanes.size and not @lanes[leader].has_ended
  } else {
    @queue.size == 0
  }
  claim is_heap(@queue.items(), goes_before)
  claim every head: Head {
    @queue.items().count_of(head) == Int(is_queued(head, @lanes, @leader, @record_size))
  }
  // What was sent is in order, and goes before all that's still to come.
  claim is_merged(@sent, @record_size)
  claim every i in 0..@lanes.size {
    @lanes[i].has_ended
      or every record in @sent { record.is_up_to(@lanes[i].next_time(@record_size), i) }
  }
  // Each record that a lane was given has been sent once, or is waiting.
  claim every record in @sent { 0 <= record.lane < @lanes.size }
  claim every i in 0..@lanes.size {
    bytes_from(@sent, i) + @lanes[i].batch[@lanes[i].used * @record_size..] == @lanes[i].given
  }

spec fn is_queued(head: Head, lanes: [Lane], leader: Size?, record_size: RecordSize) -> Bool {
  head.lane < lanes.size
    and leader != head.lane
    and not lanes[head.lane].has_ended
    and head.time == lanes[head.lane].next_time(record_size)
}

pub spec fn Interleaver.lane_count(self) -> Int { @lanes.size }
pub spec fn Interleaver.has_ended(self, lane: Int) -> Bool { @lanes[lane].has_ended }

// Every record that a lane has been given.
pub spec fn Interleaver.given(self, lane: Int) -> [u8] { @lanes[lane].given }

// Whether each lane but the `changed` one has been given and told just what it had before.
pub spec fn Interleaver.is_like(self, before: Interleaver, changed: Size?) -> Bool {
  @record_size == before.record_size
    and @lanes.size == before.lanes.size
    and every i in 0..@lanes.size {
      changed == Size.of(i)
        or (@given(i) == before.given(i) and @has_ended(i) == before.has_ended(i))
    }
}

pub fn Interleaver.new(record_size: RecordSize, lane_count: Size) -> Interleaver {
  require lane_count > 0
  claim result.record_size == record_size and result.lane_count() == lane_count
  claim result.sent.size == 0
  claim every i in 0..lane_count {
    result.given(i).size == 0 and not result.has_ended(i) and result.latest(i) == Int.min_value()
  }

  var queue = Heap<Head>()
  for lane in 1..lane_count {
    invariant every head: Head {
      queue.items().count_of(head) == Int(head.time == Int.min_value() and 1 <= head.lane < lane)
    }

    queue.push(Head { time: Int.min_value(), lane }, goes_before)
  }

  Interleaver { record_size, lanes: List.filled(lane_count, Lane {}), leader: 0, queue }
}

// The lane that has to be refilled or ended before any more records can be copied out.
pub fn Interleaver.empty_lane(self) -> Size? {
  leader = try @leader
  if @lanes[leader].used * @record_size == @lanes[leader].batch.size { leader } else { none }
}

// The time that a lane's next batch has to carry on from.
pub fn Interleaver.latest(self, lane: Size) -> Int { @lanes[lane].latest }

// Gives the empty lane its next records.
pub fn Interleaver.refill(edit self, lane: Size, take batch: List<u8>) {
  require @empty_lane() == lane, batch.size % @record_size == 0
  proved require is_in_order([@latest(lane)] + times_in(batch, @record_size))
  claim @given(lane) == (old self).given(lane) + batch and not @has_ended(lane)
  claim @is_like(old self, changed: lane) and identical(@sent, old @sent)

  count = batch.size / @record_size
  latest = if count > 0 { time_at(batch, @record_size, count - 1) } else { @latest(lane) }
  spec given = @lanes[lane].given + batch
  proof times_in_both(given, @lanes[lane].given, batch, @record_size)
  @lanes[lane] = Lane { batch, latest, given: proof_only(given) }
}

// Says that the empty lane has no more records.
pub fn Interleaver.end_lane(edit self, lane: Size) {
  require @empty_lane() == lane
  claim @given(lane) == (old self).given(lane) and @has_ended(lane)
  claim @is_like(old self, changed: lane) and identical(@sent, old @sent)

  @lanes[lane] = Lane { ..@lanes[lane], batch: [], used: 0, has_ended: true }
  @leader = @queue.pop(goes_before)?.lane
}

// Once every lane has ended, all that each was given has been sent.
pub proof fn Interleaver.all_is_sent(self) {
  require @leader is none
  claim every i in 0..@lanes.size { @has_ended(i) and bytes_from(@sent, i) == @given(i) } by {
    prove @queue.items().count_of(Head { time: @lanes[i].next_time(@record_size), lane: i }) == 0
  }
}

// Adds the next records to `out`, until it has `wanted` bytes or more, or a lane is empty.
pub fn Interleaver.copy_to(edit self, edit out: List<u8>, wanted: Size) {
  claim (old out).is_prefix_of(out)
  claim bytes_of(@sent) == bytes_of(old @sent) + out[old out.size..]
  claim @is_like(old self, changed: none)
  claim out.size >= wanted or @leader is none or @empty_lane() is not none

  while out.size < wanted and @leader is some(leader) and @empty_lane() is none {
    count = @lanes[leader].batch.size / @record_size
    limit = min(count, @lanes[leader].used + (wanted - out.size).ceil_div(@record_size))
    end = @end_of_lead(leader, limit)
    @send(leader, end, edit out)
    if end < limit { @give_way(leader) }
  }
}

// Returns the position, up to `limit`, of the leader's first record that has to wait for another's.
inline fn Interleaver.end_of_lead(self, leader: Size, limit: Size) -> Size {
  spec times = times_in(@lanes[leader].batch, @record_size)

  proved require @leader == leader, @lanes[leader].used <= limit <= times.size
  claim @lanes[leader].used <= result <= limit
  claim result == limit or @queue.size > 0
  claim every at in @lanes[leader].used..result { @leads(times[at], leader) }

  rival = @queue.peek() else return limit
  proof heap_root_is_minimum(@queue.items(), goes_before)  // So one comparison stands for all.
  lane = @lanes[leader]
  for at in lane.used..limit {
    head = Head { time: time_at(lane.batch, @record_size, at), lane: leader }
    if goes_before(rival, head) { return at }
  }

  limit
}

// Whether no lane in the queue has to go before this record of the leader's.
spec fn Interleaver.leads(self, time: Int, leader: Size) -> Bool {
  every head in @queue.items() {
    time < head.time or (time == head.time and leader <= head.lane)
  }
}

// Copies out the leader's records up to position `end`.
inline fn Interleaver.send(edit self, leader: Size, end: Size, edit out: List<u8>) {
  spec times = times_in((old @lanes)[leader].batch, old @record_size)

  proved require @leader == leader, @lanes[leader].used <= end <= times.size
  proved require every at in @lanes[leader].used..end { @leads(times[at], leader) }
  claim (old out).is_prefix_of(out)
  claim bytes_of(@sent) == bytes_of(old @sent) + out[old out.size..]
  claim @is_like(old self, changed: none) and @leader == leader and @queue.size == old @queue.size
  claim @lanes[leader].used == end and @lanes[leader].batch == (old @lanes)[leader].batch

  spec run = sent_from(leader, @lanes[leader].batch, @record_size, @lanes[leader].used, end)
  prove every i in 0..@lanes.size {
    i == leader
      or @lanes[i].has_ended
      or every record in run { record.is_up_to(@lanes[i].next_time(@record_size), i) }
  } by {
    if i != leader and not @lanes[i].has_ended {
      prove @queue.items().count_of(Head { time: @lanes[i].next_time(@record_size), lane: i }) == 1
    }
  }

  edit lane = @lanes[leader]
  out.extend(lane.batch[lane.used * @record_size..end * @record_size])
  lane.used = end
  prove lane.next_time(@record_size) >= (old @lanes)[leader].next_time(@record_size)
  prove every record in run { record.is_up_to(lane.next_time(@record_size), leader) }
  @sent = proof_only(@sent + run)
}

// Puts the leader in the queue, and has the lane that was first there lead.
inline fn Interleaver.give_way(edit self, leader: Size) {
  proved require @leader == leader, @queue.size > 0, @empty_lane() is none
  claim @is_like(old self, changed: none) and identical(@sent, old @sent)

  time = time_at(@lanes[leader].batch, @record_size, @lanes[leader].used)
  @leader = @queue.replace_first(Head { time, lane: leader }, goes_before).lane
}
