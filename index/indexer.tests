import ./timelines { Timeline, binary_search, moments_around, records_for }

fn index_of(batch: [u8], record_size: RecordSize, max_error: u32 = 2) -> List<u8> {
  var indexer = Indexer(record_size, max_error)
  indexer.add(batch)
  indexer.finish()
}

// Follows the layout's description, and calls none of the code that reads an index.
fn stored_prediction(index: [u8], moment: Int) -> i128 {
  var at = index.size - 24
  while Int.wrap(index.load_le64(at)) > moment { at -= 24 }
  ticks = i128(moment) - Int.wrap(index.load_le64(at))
  index.load_le64(at + 8) + ticks * index.load_le64(at + 16) / (1 << 48)
}

test "the error holds for the bytes that are stored" (timeline: Timeline, max_error: u8) {
  times = timeline.times()
  index = index_of(records_for(times, 11), 11, max_error)
  for moment in moments_around(times) {
    expect (stored_prediction(index, moment) - binary_search(times, moment)).abs() <= max_error
  }
}

test "the index is the same however the records are batched" (timeline: Timeline, extra: u8) {
  all = records_for(timeline.times(), 9)
  var indexer = Indexer(9, 2)
  for batch in all.chunks(9 * (Int(extra) + 1)) {
    indexer.add(batch)
    indexer.add([])
  }

  expect indexer.finish() == index_of(all, 9)
}

test "a rejected batch changes nothing" {
  var indexer = Indexer(8, 2)
  indexer.add(records_for([-5, 10], 8))
  expect indexer.add(records_for([9], 8)) fails :out_of_order(2)
  expect indexer.add(records_for([10, 30, 29], 8)) fails :out_of_order(4)
  expect indexer.add(records_for([40, 50], 8)[..15]) fails :partial_record
  indexer.add(records_for([10, 11], 8))
  expect indexer.finish() == index_of(records_for([-5, 10, 10, 11], 8), 8)
}
