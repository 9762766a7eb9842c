import ./plain { FewMoments, in_time_order, records, stream }

fn interleave(streams: [List<u8>], batch_count: Size, wanted: Size) -> List<u8> {
  var lanes = Interleaver(12, streams.size), left = copy streams, all = List<u8>()
  while lanes.leader is not none {
    var out = List<u8>()
    lanes.copy_to(edit out, wanted)
    expect out.size < wanted + 12
    all.append(out)
    lane = lanes.empty_lane() else continue
    if left[lane].is_empty() {
      lanes.end_lane(lane)
    } else {
      size = min(left[lane].size, batch_count * 12)
      lanes.refill(lane, left[lane][..size])
      left[lane].remove_range(0, size)
    }
  }

  all
}

test "at a shared moment, lower lanes go first, and each keeps its own order" {
  streams = ["100a 250b 250c 900d", "250x 900y", "", "100z 250b"].map(text => records(text))
  expect interleave(streams, each(1, 2, 9), each(1, 30, 999))
    == records("100a 100z 250b 250c 250x 250b 900d 900y")
}

test "any lanes come out as a stable sort would have them" (
  first: List<FewMoments>,
  others: List<List<FewMoments>>,
  batch_count: u8,
  wanted: u8,
) {
  all_moments = [first] + others
  streams = List.filled_by(all_moments.size, i => stream(all_moments[i], i))
  expect interleave(streams, Int(batch_count) + 1, Int(wanted) + 1)
    == in_time_order(streams.flat_map(all => all))
}
