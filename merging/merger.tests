import ./plain { FewMoments, Plan, records }

fn part_of(sources: [List<u8>], part: Part, size: RecordSize) -> List<u8> {
  sources[part.source][part.first * size..part.end * size]
}

fn merger_of(sources: [List<u8>], size: RecordSize, period: Period?, piece_size: Size) -> Merger {
  stored = sources.map(all => Stored { record_size: size, record_count: all.size / size })
  Merger(stored, size, period, piece_size)
}

test "archives or batches agree with a plain merge, whatever the size of a piece" (
  plan: Plan,
  piece_size: u8,
  batch_count: u8,
  is_in_batches: Bool,
) {
  size = plan.record_size
  sources = [plan.target_records()] + if is_in_batches { [] } else { plan.archives_records() }
  batches = if is_in_batches { plan.batch_records() } else { [] }
  period = plan.period().map(((first, last)) => Period { first, last })
  var merging = merger_of(sources, size, period, Int(piece_size) + 1), all = List<u8>()
  for batch in batches.chunks((Int(batch_count) + 1) * size) {
    merging.add(batch, part => part_of(sources, part, size), piece => all.extend(piece))
    merging.add([], part => part_of(sources, part, size), piece => all.extend(piece))
  }

  counts = merging.finish(part => part_of(sources, part, size), piece => all.extend(piece))
  expected = plan.expected()
  expect all == expected.records
  expect (counts.kept, counts.dropped, counts.added)
    == (expected.kept, expected.dropped, expected.added)
}

fn merge_all(texts: [Str], period: Period?, piece_size: Size) -> List<u8> {
  sources = texts.map(text => records(text))
  var all = List<u8>()
  var merging = merger_of(sources, 12, period, piece_size)
  _ = merging.finish(part => part_of(sources, part, 12), piece => all.extend(piece))
  all
}

test "stored records that are out of order are damage, within one read or across two" {
  piece_size = each(12, 24, 999)
  expect merge_all(["1a 3b 2c 4d", "5e"], none, piece_size) fails Damaged.unsorted_target
  expect merge_all(["1a", "5e", "1a 3b 2c"], none, piece_size) fails Damaged.unsorted_delivery(1)
}

test "only the target's records that are kept have to be in order" {
  piece_size = each(12, 24, 999)
  period = Period { first: 4, last: 6 }
  expect merge_all(["1a 6b 4c 9d 5e", "5f"], period, piece_size) == records("1a 5f 9d")
  expect merge_all(["2a 5b 1c 6d 9e"], period, piece_size) fails Damaged.unsorted_target
}

test "a position runs on from one delivered archive to the next" {
  expect merge_all(
    ["1a", "4b 6c", "", "5d 7e"],
    Period { first: 4, last: 6 },
    each(12, 999),
  ) fails BadRecords.outside_period(3)
}

test "a record that's named as outside the period is the first such, whatever else is wrong" (
  delivery: List<List<FewMoments>>,
  ends: (FewMoments, FewMoments),
  piece_count: u8,
  is_sorted: Bool,
) {
  period = Period { first: min(ends.0, ends.1), last: max(ends.0, ends.1) }
  days = delivery.map(times => if is_sorted { times.sorted() } else { copy times })
  first = days.flatten().find_where(time => time < period.first or period.last < time)
  texts = ["0a"] + days.map(times => times.map(time => "{time}b").join(" "))
  _ = merge_all(texts.map(text => text[..]), period, 12 * (Int(piece_count) % 4 + 1)) catch e {
    match e {
      BadRecords.outside_period(position) => expect position == first
      Damaged.unsorted_delivery(place) => expect not days[place].is_sorted()
      else => expect false
    }

    return
  }

  expect first is none
}
