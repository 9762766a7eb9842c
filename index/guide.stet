// Picks a moment's segment with about one wait for memory.
//
// A large archive's segments don't fit in the processor's cache, so a binary search of them waits
// at many of its steps. A guide is small enough to stay there. It keeps the start of each *group*
// of segments, and cuts the time between those into equal *slots*. A moment's slot leaves a few
// groups to search, and only the one that's found is fetched.
//
// Starts that crowd into one slot just make that search longer, up to a full binary search of the
// groups. A guide is made when an index is opened, and isn't stored.

must not panic

import ./model { Segment, covers_all_time, serves, ticks_between }

const group_size = 8

// With more slots than this, they'd push the groups' starts out of the cache.
const max_slot_bits = 13

type Shift = Int where 0 <= it < 64

pub type Guide {
  group_starts: List<Int>,
  // Slots are 2^shift ticks long, and are counted from `origin`. The first and the last also take
  // in all the moments beyond them.
  origin: Int,
  shift: Shift,
  // The moments of slot s belong to the groups from edges[s] to edges[s + 1], inclusive.
  edges: List<Size>,
}
  claim @group_starts.size > 0 and @group_starts[0] == Int.min_value()
  claim @group_starts.is_sorted()
  claim @edges.size >= 2 and @edges[0] == 0 and @edges[@edges.size - 1] == @group_starts.size - 1
  claim every slot in 1..@edges.size { @edges[slot - 1] <= @edges[slot] < @group_starts.size }
  claim every slot in 1..@edges.size - 1 {
    holds(@group_starts, @edges[slot], @origin + slot * (1 << @shift))
  }

// Whether a moment belongs to a group.
spec fn holds(group_starts: [Int], group: Int, moment: Int) -> Bool {
  0 <= group < group_starts.size
    and group_starts[group] <= moment
    and (group + 1 == group_starts.size or moment < group_starts[group + 1])
}

pub spec fn Guide.is_for(self, segments: [Segment]) -> Bool {
  @group_starts.size == (segments.size + group_size - 1) / group_size
    and every group in 0..@group_starts.size {
      @group_starts[group] == segments[group * group_size].start
    }
}

pub fn Guide.new(segments: [Segment]) -> Guide {
  proved require covers_all_time(segments)
  claim result.is_for(segments)

  group_starts =
    List.filled_by(segments.size.ceil_div(group_size), i => { segments[i * group_size].start })

  // The first group starts at the earliest moment of all, which would stretch the slots.
  last = group_starts.size - 1
  origin = group_starts[min(1, last)]
  span = ticks_between(origin, group_starts[last])
  shift = max(span.bit_width() - min(group_starts.size.bit_width(), max_slot_bits), 0)
  slot_count = Int(span >> shift) + 1

  var edges: List<Size> = [0], group = 0
  edges.reserve_exact(slot_count)
  for slot in 1..slot_count {
    invariant edges.size == slot and edges[0] == 0 and edges[slot - 1] == group and group <= last
    invariant group_starts[group] <= origin + (slot - 1) * (1 << shift)

    slot_start = origin + (i128(slot) << shift)
    while group < last and group_starts[group + 1] <= slot_start { group += 1 }
    edges.push(group)
  }

  edges.push(last)
  Guide { group_starts, origin, shift, edges }
}

// Returns the index of the last segment that starts at or before a moment.
pub inline fn Guide.find(self, segments: [Segment], moment: Int) -> Size {
  proved require covers_all_time(segments), @is_for(segments)
  claim serves(segments, result, moment)

  first = @find_group(moment) * group_size

  // Counting has no branch, and asks for all of the group's memory at once.
  var found = first
  if first + group_size <= segments.size {
    group = segments[first..first + group_size]
    for i in 1..group_size { found += Int(group[i].start <= moment) }
  } else {
    for i in first + 1..segments.size { found += Int(segments[i].start <= moment) }
  }

  found
}

inline fn Guide.find_group(self, moment: Int) -> Size {
  claim holds(@group_starts, result, moment)

  ticks = ticks_between(@origin, max(moment, @origin))
  slot = Int(min(ticks >> @shift, u64(@edges.size - 2)))
  var low = @edges[slot], left = @edges[slot + 1] - low + 1
  while left > 1 {
    invariant left >= 1 and low + left <= @group_starts.size and @group_starts[low] <= moment
    invariant every i in low + left..@group_starts.size { moment < @group_starts[i] }

    half = left >> 1
    if @group_starts[low + half] <= moment { low += half }
    left -= half
  }

  low
}
