// Records to merge, and the plain answer to a merge. Nothing here calls the package.

// Records of 12 bytes, where "250b" is one at moment 250 whose other bytes are the letter b.
pub fn records(text: Str) -> List<u8> {
  var all = List<u8>()
  for word in text.words() {
    all.put_le_i64(word[..word.size - 1].to_int() else panic("a moment comes first"))
    all.grow_by(4, word[word.size - 1])
  }

  all
}

// With so few moments, strikes often share one, and often fall on a period's edge.
pub type FewMoments = Int where -4 <= it <= 4

pub fn moment_for(few: FewMoments) -> Int {
  match few {
    -4 => Int.min_value()
    4 => Int.max_value()
    else => few
  }
}

// Records at these moments, in time order. The bytes after each say whose it is, and which.
pub fn stream(moments: [FewMoments], owner: Int, record_size: Int = 12) -> List<u8> {
  var all = List<u8>()
  for position, few in moments.sorted() {
    all.put_le_i64(moment_for(few))
    all.push(u8.wrap(owner))
    all.grow_by(record_size - 9, u8.wrap(position))
  }

  all
}

pub fn time_of(record: [u8]) -> Int { Int.wrap(record.load_le64(0)) }

// The sort is stable, so records that share a moment keep the order that they have here.
pub fn in_time_order(all: [u8], record_size: Int = 12) -> List<u8> {
  var each_record = all.chunks(record_size).map(record => copy record)
  each_record.sort_by(record => time_of(record))
  each_record.flat_map(record => record)
}

expect in_time_order(records("2a 1b 2c -1d 1e")) == records("-1d 1b 1e 2a 2c")

pub data PlainMerge { records: List<u8>, kept: Int, dropped: Int, added: Int }

// A merge as README.md words it. `period` is its first and last moment, and `delivered` is each of
// the delivery's archives or batches in turn.
pub fn plain_merge(target: [u8], delivered: [u8], period: (Int, Int)?, size: Int) -> PlainMerge {
  var kept = List<u8>()
  for record in target.chunks(size) {
    if period is some((first, last)) and first <= time_of(record) <= last { continue }
    kept.extend(record)
  }

  PlainMerge {
    records: in_time_order(kept + delivered, size),
    kept: kept.size / size,
    dropped: (target.size - kept.size) / size,
    added: delivered.size / size,
  }
}

// A merge with anything in its archives and batches, as long as it's in the period.
pub data Plan {
  target: List<FewMoments>,
  delivery: List<List<FewMoments>>,
  period_ends: (FewMoments, FewMoments)?,
  record_size: PlanRecordSize,
  max_error: u8,
}

pub type PlanRecordSize = Int where 10 <= it <= 40

pub fn Plan.period(self) -> (Int, Int)? {
  (a, b) = try @period_ends
  (moment_for(min(a, b)), moment_for(max(a, b)))
}

pub fn Plan.target_records(self) -> List<u8> { stream(@target, 0, @record_size) }

pub fn Plan.archives_records(self) -> List<List<u8>> {
  (a, b) = @period_ends else (-4, 4)
  List.filled_by(@delivery.size, i => {
    stream(@delivery[i].filter(few => min(a, b) <= few <= max(a, b)), i + 1, @record_size)
  })
}

// The same records as one stream, which has to give the same result.
pub fn Plan.batch_records(self) -> List<u8> {
  in_time_order(@archives_records().flatten(), @record_size)
}

pub fn Plan.expected(self) -> PlainMerge {
  plain_merge(@target_records(), @archives_records().flatten(), @period(), @record_size)
}
