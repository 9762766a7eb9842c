// In order: what a merge gives, why it may not begin, and how it may fail once it has begun.

import cores
import file_details
import sim
import system { FakeDisk }
import tasks

import /index/timelines { records_for }
import /merging/plain { Plan, records }
import /testing/samples { archive_of, counted, many_segments, old_strikes, with_segments }

with Fs, Disk, FileInfo, FileControl = FakeDisk.new()

test "late strikes fall among the target's, and a reader that's open keeps the old archive" {
  set_target()
  earlier = Reader.open(io.open("storm"))
  expect deliver("50e 250f 900g 1000h") == counted(4, 0, 4)
  expect holds("storm", "50e 100a 250b 250c 250f 900d 900g 1000h")

  later = Reader.open(io.open("storm"))
  expect later.find(250) == Strike { position: 2, time: 250, record: records("250b") }
  expect later.find(251) == Strike { position: 5, time: 900, record: records("900d") }
  expect earlier.find(250) == Strike { position: 1, time: 250, record: records("250b") }
}

test "delivered archives merge in the order listed, and are left unchanged" {
  set_target()
  expect merge_archives(grants.writable("."), "storm", []) == counted(4, 0, 0)
  expect holds("storm", old_strikes)

  days = [archive_of("250x 900y", 0), archive_of(""), archive_of("100z 250b", 500)]
  readers = List.filled_by(3, i => open_bytes(days[i], "./day{i}"))
  expect merge_archives(grants.writable("."), "storm", readers) == counted(4, 0, 4)
  expect holds("storm", "100a 100z 250b 250c 250x 250b 900d 900y")
  for i, day in days { expect io.read("./day{i}") == day }
}

test "a target that's delivered to itself has its strikes added again, in a file and in memory" {
  doubled = "100a 100a 250b 250c 250b 250c 900d 900d"
  set_target()
  itself = [Reader.open(io.open("storm"))]
  expect merge_archives(grants.writable("."), "storm", itself) == counted(4, 0, 4)
  expect holds("storm", doubled)

  bytes = archive_of(old_strikes)
  expect strikes.merge_archives(strikes.Archive.open(bytes), [strikes.Archive.open(bytes)])
    == strikes.Merged { bytes: archive_of(doubled), counts: counted(4, 0, 4) }
}

test "a delivered archive is what its reader opened, even if its name has been saved again" {
  set_target()
  folder = grants.writable(".")
  save(folder, "day", 12, add => add(records("300e")))
  days = [Reader.open(io.open("day"))]
  save(folder, "day", 12, add => add(records("400f")))
  expect merge_archives(folder, "storm", days) == counted(4, 0, 1)
  expect holds("storm", "100a 250b 250c 300e 900d")
}

test "replacing a period twice is the same as once, and an archive has to be inside it" {
  set_target()
  period = Period { first: 250, last: 899 }
  for _ in 0..2 {
    expect deliver("250p 899q", period) == counted(2, 2, 2)
    expect holds("storm", "100a 250p 899q 900d")
  }

  day = open_bytes(archive_of("250p 900q"), "day")
  expect merge_archives(
    grants.writable("."),
    "storm",
    [day],
    period,
  ) fails BadRecords.outside_period(1)
  expect holds("storm", "100a 250p 899q 900d")
}

test "an empty delivery removes a period, even at the ends of time" {
  (earliest, latest) = (Int.min_value(), Int.max_value())
  set_target("{earliest}a 0b {latest}c")
  expect deliver("", Period { first: 0, last: latest }) == counted(1, 2, 0)
  expect holds("storm", "{earliest}a")
  expect deliver("", Period { first: earliest, last: earliest }) == counted(0, 1, 0)
  expect holds("storm", "")
  expect Reader.open(io.open("storm")).find(each(earliest, 0, latest)) is none
}

test "replacing a period mends the records that are out of order in it, in a file and in memory" {
  var bytes = archive_of(old_strikes)
  bytes.store_le64(bytes.size - 3 * 12, 260)
  io.save("storm", bytes)
  expect deliver("255e") fails Damaged.unsorted_target
  expect io.read("storm") == bytes

  (period, mended) = (Period { first: 250, last: 260 }, "100a 255e 900d")
  expect deliver("255e", period) == counted(2, 2, 1)
  save(grants.writable("."), "saved", 12, add => add(records(mended)))
  expect holds("storm", mended) and io.read("storm") == io.read("saved")
  expect strikes.merge(strikes.Archive.open(bytes), 12, period, add => add(records("255e")))
    == strikes.Merged { bytes: archive_of(mended), counts: counted(2, 2, 1) }
}

test "a merge in a file gives the archive of a plain merge, with the target's error" (
  plan: Plan,
  piece_size: u8,
  is_in_batches: Bool,
) {
  (size, expected) = (plan.record_size, plan.expected())
  io.save("storm", strikes.encode(plan.target_records(), size, plan.max_error))
  days = if is_in_batches { [] } else { plan.archives_records() }
  readers = List.filled_by(days.size, i => open_bytes(strikes.encode(days[i], size, 1), "./day{i}"))
  batches = if is_in_batches { plan.batch_records() } else { [] }
  period = plan.period().map(((first, last)) => Period { first, last })
  counts = merge_in_pieces(
    grants.writable("."),
    "storm",
    readers,
    size,
    period,
    Int(piece_size) + 1,
    add => for batch in batches.chunks(3 * size) { add(batch) },
  )

  expect io.read("storm") == strikes.encode(expected.records, size, plan.max_error)
  expect counts == counted(expected.kept, expected.dropped, expected.added)
}

test "a merge works with the longest name that a save does, and with a limit on a file's size" {
  (folder, name) = (grants.writable(".").with_max_file_size(999), "é".repeat(127) + "x")
  save(folder, name, 12, add => add(records("1a")))
  expect merge(folder, name, 12, add => add(records("2b"))) == counted(1, 0, 1)
}

test "a merge that can't begin says why, takes no records, and changes nothing" {
  expect merge_unasked("storm") fails CantMerge.missing_target
  expect io.list_names(".") == []

  whole = archive_of(old_strikes)
  var flipped = copy whole
  flipped[60] ^= 1
  for (bytes, problem) in [
    (copy whole[..whole.size - 1], Damaged.truncated),
    (List<u8>(), Damaged.truncated),
    (flipped, Damaged.bad_segments),
  ] {
    io.save("storm", bytes)
    expect merge_unasked("storm") fails Damaged(found) and found == problem
    expect io.read("storm") == bytes
  }

  set_target()
  expect merge_unasked("storm", 16) fails CantMerge.different_record_sizes(12, 16)
  expect merge_unasked("storm", 12, Period {
    first: 900,
    last: 250,
  }) fails CantMerge.backward_period

  days = [open_bytes(archive_of("5e"), "narrow"), open_bytes(strikes.encode([], 16), "wide")]
  expect merge_archives(grants.writable("."), "storm", days) fails CantMerge.different_record_sizes(
    12,
    16,
  )
  expect holds("storm", old_strikes)
}

test "a target of an unknown version, or with a byte after its records, is refused and left alone" {
  whole = archive_of(old_strikes)
  var newer = copy whole
  newer[7] = 2
  (bytes, problem) =
    each((newer, Damaged.unknown_version(2)), (whole + [0], Damaged.trailing_bytes))

  io.save("storm", bytes)
  expect merge_unasked("storm") fails Damaged(found) and found == problem
  expect io.read("storm") == bytes
}

test "a target whose header claims a huge index is refused without the memory to hold it" {
  var bytes = with_segments(many_segments)
  bytes[bytes.size / 2] ^= 1
  io.save("storm", bytes)
  expect tasks.isolated(limits: tasks.Limits { memory: 10_000_000 }, () => {
    merge_unasked("storm", 16)
  }) fails Damaged.bad_segments
}

test "a merge into a name that can't be saved fails as a save does, and takes no records" {
  set_target()
  io.make_folders("2026")
  file_details.make_symlink("storm", "link")
  io.save("locked", archive_of(old_strikes))
  Fs.denied.push("locked")
  name = each("2026", "2027/july", "storm/july", "link", "locked", "", ".", "./storm", "../storm")
  before = copy Fs.files
  var refusal: io.Error? = none
  save(grants.writable("."), name, 12, _ => {}) catch io.Error(e) { refusal = e }
  expect merge_unasked(name) fails io.Error(e) and e == refusal
  expect Fs.files == before
}

fn archive_from(first: Int, last: Int) -> List<u8> {
  strikes.encode(records_for(List.filled_by(last - first + 1, i => first + i), 8), 8)
}

test "the first record outside the period is named, however large the archives are" {
  (spans, last, position) = each(
    ([(0, 39_999), (40_000, 40_009)], 34_999, 35_000),
    ([(0, 39_999), (40_000, 40_009)], 40_004, 40_005),
    ([(40_000, 40_009), (0, 39_999)], 34_999, 0),
    ([(0, 99_999), (-5, -5)], 99_998, 99_999),
  )

  (days, period) = (spans.map(((from, to)) => archive_from(from, to)), Period { first: 0, last })
  target = strikes.encode(records_for([100, 250, 250, 900], 8), 8)
  io.save("storm", target)
  readers = List.filled_by(2, i => open_bytes(days[i], "./day{i}"))
  expect merge_archives(
    grants.writable("."),
    "storm",
    readers,
    period,
  ) fails BadRecords.outside_period(found) and found == position
  expect io.read("storm") == target

  archives = days.map(day => strikes.Archive.open(day))
  expect strikes.merge_archives(
    strikes.Archive.open(target),
    archives,
    period,
  ) fails BadRecords.outside_period(found) and found == position
}

test "a merge can carry on after rejected batches, or else end and change nothing" {
  set_target()
  period = Period { first: 200, last: 500 }
  expect merge(grants.writable("."), "storm", 12, period, add => {
    add(records("300e"))
    add(records(each("400f 350g", "450h 501i")))
  }) fails BadRecords(_)

  expect holds("storm", old_strikes)
  counts = merge(grants.writable("."), "storm", 12, period, add => {
    add(records("300e"))
    expect add(records("400f 350g")) fails BadRecords.out_of_order(2)
    expect add(records("450h 501i")) fails BadRecords.outside_period(2)
    expect add(records("450h")[..11]) fails BadRecords.partial_record
    add(records("310j"))
  })

  expect counts == counted(2, 2, 2) and holds("storm", "100a 300e 310j 900d")
}

test "a merge can carry on after a failed read or write, which adds none of that batch" {
  set_target()
  var failures = 0
  counts = merge_in_pieces(grants.writable("."), "storm", [], 12, none, 12, add => {
    add(records("50e 250f 260g"))
    if each(true, false) {
      Disk.write_at.answer_next(:failed(:full))
    } else {
      Disk.read_at.answer_next(:failed(:other))
    }

    add(records("950x")) catch io.Error(_) { failures += 1 }
    add(records("270h"))
  })

  expect failures == 1 and counts == counted(4, 0, 4)
  expect holds("storm", "50e 100a 250b 250c 250f 260g 270h 900d")
}

test "stored records that are out of order fail a merge as damage, even if it carries on" {
  var bytes = archive_of(old_strikes)
  bytes.store_le64(bytes.size - 24, 50)
  io.save("storm", bytes)
  expect deliver("1000h") fails Damaged.unsorted_target
  expect merge(
    grants.writable("."),
    "storm",
    12,
    add => add(records("1000h")) catch _ {},
  ) fails Damaged.unsorted_target
  expect io.read("storm") == bytes

  set_target()
  expect merge_archives(grants.writable("."), "storm", [
    open_bytes(bytes, "day"),
  ]) fails Damaged.unsorted_delivery(0)
  expect holds("storm", old_strikes)
}

test "a delivered archive that's cut short after it was opened fails the merge, and leaves nothing" {
  set_target()
  folder = grants.writable(".")
  save(folder, "day", 12, add => add(records("300e 400f")))
  days = [Reader.open(io.open("day"))]
  io.open_to_write("day").resize(io.read("day").size - 1)
  expect merge_archives(folder, "storm", days) fails Damaged.truncated
  expect holds("storm", old_strikes)
  expect io.list_names(".") == [".storm.lock", "day", "storm"]
}

test "a merge that lets other tasks run gives back the caller's own failure, and can be repeated" {
  set_target()
  expect tasks.uncanceled(forever, () => cores.without_blocking(() => {
    merge(grants.writable("."), "storm", 12, add => {
      add(records("500e"))
      fail SensorLost {}
    })
  })) fails SensorLost {}

  expect holds("storm", old_strikes) and io.list_names(".") == [".storm.lock", "storm"]
  counts = tasks.uncanceled(forever, () => cores.without_blocking(() => deliver("500e")))
  expect counts == counted(4, 0, 1) and holds("storm", "100a 250b 250c 500e 900d")
}

test "whatever fails, a merge leaves the old archive or the new one, and the next one works" {
  set_target()
  period = Period { first: 200, last: 500 }
  is_merged = simulate(() => sim.with_crashes(() => {
    _ = merge_in_pieces(grants.writable("."), "storm", [], 12, period, 30, add => {
      for record in records("300e 310f 320g").chunks(12) { add(record) }
    }) catch _ {
      return false
    }

    true
  }))

  Disk.restart(Sim.below(9))
  expect holds("storm", "100a 300e 310f 320g 900d")
    or (not is_merged and holds("storm", old_strikes))
  expect deliver("", period).kept == 2
}

test "whenever it's canceled or runs out of time, a merge leaves a whole archive and its lock file" {
  set_target()
  deadline = 1ms * each(0..5)
  is_merged = simulate(only: [:cancel], () => {
    _ = tasks.isolated(
      () => tasks.limit_waits(deadline, () => deliver_slowly("50e 250f 950g"))
    ) catch _ {
      return false
    }

    true
  })

  expect io.list_names(".").filter(name => name != ".storm.lock") == ["storm"]
  expect holds("storm", "50e 100a 250b 250c 250f 900d 950g")
    or (not is_merged and holds("storm", old_strikes))
  expect deliver("") succeeds
}
