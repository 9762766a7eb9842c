import ./index/timelines {
  SmallRecord, Timeline, binary_search, moments_around, plain_nearest, records_for,
}
import ./merging/plain { Plan, records }
import ./testing/answers {
  expect_binary_search, expect_four_strikes, expect_plain_nearest, strike_at,
}
import ./testing/samples { archive_of, counted, old_strikes }

fn position_of(archive: Archive, moment: Int) -> Int? { archive.find(moment)?.position }

test "a moment on a strike, between strikes, shared by several, and past the last" {
  bytes = encode(records_for([-7, 100, 250, 250, 250, 900], 9), 9, each(u32(0), 1, 32, 0xffff_ffff))
  archive = Archive.open(bytes)
  expect [-99, -7, 101, 250, 251, 900].map(moment => position_of(archive, moment))
    == [0, 0, 2, 2, 5, 5]
  expect archive.find(901) is none
  expect archive.find(200)
    == Strike { position: 2, time: 250, record: [250, 0, 0, 0, 0, 0, 0, 0, 2] }
}

test "an empty archive has no strike at any moment" {
  bytes = encode([], 16)
  expect Archive.open(bytes).find(each(Int.min_value(), 0, Int.max_value())) is none
}

test "a lookup agrees with a full binary search" (
  timeline: Timeline,
  size: SmallRecord,
  max_error: u8,
) {
  times = timeline.times()
  all = records_for(times, size)
  bytes = encode(all, size, max_error)
  archive = Archive.open(bytes)
  expect archive.records(0, times.size) == all
  expect_binary_search(times, all, size, moment => archive.find(moment))
}

test "an archive that's cut short anywhere is refused" {
  bytes = encode(records_for([1, 2, 3, 50, 50, 51, 900], 12), 12, 1)
  for size in 0..bytes.size { expect Archive.open(bytes[..size]) fails :truncated }
  expect Archive.open(bytes + [0]) fails :trailing_bytes
  expect Archive.open("time,latitude,longitude") fails :not_an_archive
}

// The bytes of an archive of `times`, whose index was made for as many `others`.
fn with_index_of(others: [Int], times: [Int]) -> List<u8> {
  var builder = Indexer(8, 1)
  builder.add(records_for(others, 8))
  builder.finish() + records_for(times, 8)
}

test "an index that points too early or too late is refused" {
  bytes = with_index_of(List.filled_by(100, i => 1000 + i), List.filled_by(100, i => 21 * i))
  archive = Archive.open(bytes)
  expect archive.find(500) fails :wrong_index
  expect archive.find(1500) fails :wrong_index
}

test "an index for other records never gives a wrong strike" (real: Timeline, other: Timeline) {
  count = min(real.times().size, other.times().size)
  times = copy real.times()[..count]
  bytes = with_index_of(other.times()[..count], times)
  archive = Archive.open(bytes)
  for moment in moments_around(times) {
    position = position_of(archive, moment) catch :wrong_index { continue }
    expect (position else count) == binary_search(times, moment)
  }
}

fn merged(text: Str, kept: Size, dropped: Size, added: Size) -> Merged {
  Merged { bytes: archive_of(text), counts: counted(kept, dropped, added) }
}

test "archives that overlap, and have other errors, merge in the order listed" {
  bytes = archive_of(old_strikes)
  others = [archive_of("250x 900y", 0), archive_of(""), archive_of("100z 250b", 500)]
  expect merge_archives(Archive.open(bytes), others.map(other => Archive.open(other)))
    == merged("100a 100z 250b 250c 250x 250b 900d 900y", 4, 0, 4)
  expect merge_archives(Archive.open(bytes), []) == merged(old_strikes, 4, 0, 0)
}

test "a merge in memory can carry on after a rejected batch" {
  bytes = archive_of(old_strikes)
  result = merge(Archive.open(bytes), 12, Period { first: 200, last: 500 }, add => {
    add(records("300e"))
    expect add(records("400f 350g")) fails BadRecords.out_of_order(2)
    expect add(records("450h 501i")) fails BadRecords.outside_period(2)
    add(records("310j"))
  })

  expect result == merged("100a 300e 310j 900d", 2, 2, 2)
}

test "a merge in memory refuses other record sizes, and a period that ends before it starts" {
  (bytes, wide) = (archive_of(old_strikes), encode([], 16))
  target = Archive.open(bytes)
  expect merge(target, 16, _ => panic("asked")) fails :different_record_sizes(12, 16)
  expect merge_archives(target, [Archive.open(wide)]) fails :different_record_sizes(12, 16)
  expect merge(
    target,
    12,
    Period { first: 900, last: 250 },
    _ => panic("asked"),
  ) fails :backward_period
}

test "a merge in memory gives the archive of a plain merge, with the target's error" (plan: Plan) {
  size = plan.record_size
  bytes = encode(plan.target_records(), size, plan.max_error)
  others = plan.archives_records().map(all => encode(all, size, 1))
  period = plan.period().map(((first, last)) => Period { first, last })
  plain = plan.expected()
  expected = Merged {
    bytes: encode(plain.records, size, plan.max_error),
    counts: counted(plain.kept, plain.dropped, plain.added),
  }

  target = Archive.open(bytes)
  expect merge_archives(target, others.map(other => Archive.open(other)), period) == expected
  expect merge(target, size, period, add => add(plan.batch_records())) == expected
}

test "the nearest strike: before, after, halfway, beyond the ends, and within a tolerance" {
  bytes = archive_of(old_strikes, each(u32(32), 0, 1, 0xffff_ffff))
  archive = Archive.open(bytes)
  expect_four_strikes((moment, tolerance) => archive.find_nearest(moment, tolerance))
  expect archive.find(5000) is none
}

test "an empty archive has no nearest strike" {
  bytes = archive_of("")
  archive = Archive.open(bytes)
  expect archive.find_nearest(0) is none
  expect archive.find_nearest(0, each(0, u64.max_value())) is none
}

test "the nearest strike after a merge" {
  bytes = archive_of(old_strikes)
  result = merge(Archive.open(bytes), 12, add => add(records("250f 600g")))
  archive = Archive.open(result.bytes)
  expect archive.find_nearest(260) == strike_at(1, "250b", -10)
  expect archive.find_nearest(575) == strike_at(4, "600g", 25)
}

test "an offset is exact from one end of time to the other" {
  (earliest, latest, whole) = (Int.min_value(), Int.max_value(), u64.max_value())
  (first, last) = ("{earliest}a", "{latest}b")
  (early, late, both) = (archive_of(first), archive_of(last), archive_of("{first} {last}"))
  expect Archive.open(early).find_nearest(latest) == strike_at(0, first, -i128(whole))
  expect Archive.open(late).find_nearest(earliest, whole) == strike_at(0, last, whole)
  expect Archive.open(late).find_nearest(earliest, whole - 1) is none
  expect Archive.open(both).find_nearest(-1) == strike_at(0, first, -latest)
  expect Archive.open(both).find_nearest(0) == strike_at(1, last, latest)
}

test "the nearest strike is the one that comparing with every strike chooses" (
  timeline: Timeline,
  size: SmallRecord,
  max_error: u8,
) {
  (times, all) = (timeline.times(), timeline.noisy_records(size))
  bytes = encode(all, size, max_error)
  archive = Archive.open(bytes)
  expect_plain_nearest(times, all, size, (moment, limit) => archive.find_nearest(moment, limit))
}

test "an index for other records never gives a wrong nearest strike" (
  real: Timeline,
  other: Timeline,
) {
  count = min(real.times().size, other.times().size)
  times = copy real.times()[..count]
  bytes = with_index_of(other.times()[..count], times)
  archive = Archive.open(bytes)
  for moment in moments_around(times) {
    found = archive.find_nearest(moment) catch :wrong_index { continue }
    expect found?.position == plain_nearest(times, moment)
  }
}

test "records that hide the nearest time from its own lookup are refused" {
  bytes = with_index_of([10, 20, 30, 40], each([10, 20, 15, 40], [20, 15, 40, 50]))
  expect Archive.open(bytes).find_nearest(21) fails :wrong_index
}
