// In order: what a save writes, the names that it refuses, its failures, saves at the same time,
// and killed saves' hidden files.

import file_changes
import sim
import system { FakeDisk, OpenFile }
import tasks

import /index/timelines { Burst, SmallRecord, Timeline, records_for }
import /testing/samples { squares }

with Fs, Disk, FileInfo, FileControl = FakeDisk.new()

// Saves "storm". Small pieces reach the scratch file with few records, which keeps a simulation's
// runs short. With a `pause` after each batch, the records come as they would from a sensor.
fn save_batches(
  all: [u8],
  record_size: RecordSize = 16,
  max_error: u32 = default_max_error,
  batch_count: Size = 2,
  piece_size: PieceSize = 40,
  pause: Duration? = none,
) {
  save_in_pieces(grants.writable("."), "storm", record_size, max_error, piece_size, add => {
    for batch in all.chunks(batch_count * record_size) {
      add(batch)
      if pause is some(time) { _ = tasks.sleep(time) }
    }
  })
}

test "a saved file is the archive that encode makes, and nothing else is left" {
  // The largest is several pieces.
  all = squares(each(0, 1, 150_000))
  batch_size = each(16 * 1000, 1 << 24)
  save(grants.writable("."), "storm", 16, add => for batch in all.chunks(batch_size) { add(batch) })
  expect io.read("storm") == strikes.encode(all, 16)
  expect io.list_names(".") == ["storm"]
}

test "the pieces may end anywhere in the index or the records" {
  all = squares(20)
  save_batches(all, max_error: 1, batch_count: 3, piece_size: each(1, 7, 16, 40, 100, 300, 999))
  expect io.read("storm") == strikes.encode(all, 16, 1)
}

fn expect_exact_save(all: [u8], size: RecordSize, batch_count: Size, piece_size: PieceSize) {
  save_batches(all, size, 2, batch_count, piece_size)
  saved = io.read("storm")
  expect saved.ends_with(all)
  expect saved == strikes.encode(all, size, 2)
}

test "a save keeps every byte, whatever the sizes of its records, batches and pieces" (
  timeline: Timeline,
  size: SmallRecord,
  batch_count: u8,
  piece_size: u8,
) {
  expect_exact_save(timeline.noisy_records(size), size, Int(batch_count) + 1, Int(piece_size) + 32)
}

test "every size of piece, including those that span the index, the scratch file and the rest" {
  timeline = Timeline { start: -9, bursts: [Burst { strikes: 17, gap_bits: 4 }], seed: 1 }
  all = timeline.noisy_records(13)
  batch_count = each(1, 4, 16)
  for piece_size in 1..=strikes.encode(all, 13, 2).size + 1 {
    expect_exact_save(all, 13, batch_count, piece_size)
  }
}

test "a record may be larger than a piece, and than a small window" {
  timeline = Timeline { start: 0, bursts: [Burst { strikes: 3, gap_bits: 30 }], seed: 2 }
  size = default_piece_size + 1
  all = timeline.noisy_records(size)
  expect_exact_save(all, size, 1, default_piece_size)
  expect Reader.open(io.open("storm")).find(timeline.times()[1])?.record == all[size..2 * size]
}

test "a save holds less than a piece and a batch of its records in memory" {
  var added = 0
  save_in_pieces(grants.writable("."), "storm", 16, 2, 100, add => {
    for batch in squares(90).chunks(48) {
      add(batch)
      added += batch.size
      expect added - Disk.write_at.calls.sum(call => call.args.data.size) < 100 + 48
    }
  })

  expect Disk.read_at.calls.all(call => call.result is some(:ok(size)) and size <= 100)
}

test "a save to a folder that's missing fails before it takes any records" {
  var is_asked = false
  expect save(grants.writable("."), "2027/july", 16, add => {
    is_asked = true
    add(squares(9))
  }) fails io.Error { path: "2027/july", reason: :missing, .. }

  expect not is_asked
}

test "a save takes records only if its name can be saved, and then writes just that name" {
  io.make_folders("2026")
  io.save("old", "old")
  io.save("locked", "old")
  Fs.denied.push("locked")
  name = each(
    "new",
    "old",
    " spaced ",
    "2026/july",
    "2026",
    "2027/july",
    "old/july",
    "locked",
    "",
    ".",
    "./july",
    "../july",
    "/tmp/july",
    "x".repeat(256),
  )

  (folder, all) = (grants.writable("."), squares(9))
  var expected = copy Fs.files, is_asked = false, failure: io.Error? = none
  save(folder, name, 16, add => {
    is_asked = true
    add(all)
  }) catch io.Error(e) {
    failure = e
  }

  expect is_asked == (failure is none)
  if is_asked { expected[name] = strikes.encode(all, 16) }
  expect Fs.files == expected

  // It refuses no name that a plain save would accept.
  if failure is some(refusal) {
    expect folder.save(name, "") fails io.Error(e) and e == refusal
  }
}

test "a caller can carry on after a rejected batch or a failed write" {
  all = squares(70_000)
  (most, rest) = (all[..16 * 69_000], all[16 * 69_000..])
  save(grants.writable("."), "storm", 16, add => {
    expect add(all[..17]) fails BadRecords.partial_record
    add(most)
    Disk.write_at.answer_next(:failed(:full))
    expect add(rest) fails io.Error { reason: :full, .. }
    expect add(most) fails BadRecords.out_of_order(69_000)
    add(rest)
  })

  expect io.read("storm") == strikes.encode(all, 16)
}

test "a scratch file that can't all be read back leaves the old file as it was" {
  io.save("storm", "old")
  Disk.read_at.answer_next(:ok(0))
  expect save_batches(squares(9)) fails io.Error { reason: :changed, .. }
  expect io.read_text("storm") == "old" and io.list_names(".") == ["storm"]
}

test "records that are out of order leave the old file as it was" {
  io.save("storm", "old")
  all = squares(10) + squares(1)
  expect save_batches(all, piece_size: default_piece_size) fails BadRecords.out_of_order(10)
  expect io.read_text("storm") == "old" and io.list_names(".") == ["storm"]
}

test "the caller's own failure leaves the old file as it was" {
  io.save("storm", "old")
  expect save(grants.writable("."), "storm", 16, add => {
    add(squares(10))
    fail SensorLost {}
  }) fails SensorLost {}

  expect io.read_text("storm") == "old" and io.list_names(".") == ["storm"]
}

test "whatever fails, the file is the old archive or the new one" {
  (before, after) = (squares(3), squares(9))
  save_batches(before)
  is_saved = simulate(() => sim.with_crashes(() => {
    save_batches(after) catch _ { return false }
    true
  }))

  Disk.restart(Sim.below(9))
  found = io.read("storm")
  expect found == strikes.encode(after, 16)
    or (not is_saved and found == strikes.encode(before, 16))
}

test "a save that starts after its deadline takes no records, and leaves nothing behind" {
  io.save("storm", "old")
  var is_asked = false
  expect tasks.limit_waits(0s, () => save(grants.writable("."), "storm", 16, add => {
    is_asked = true
    add(squares(9))
  })) fails io.Error(_)

  expect not is_asked
  expect io.read_text("storm") == "old"
  expect io.list_names(".") == ["storm"]
}

test "whenever its task is canceled or runs out of time, a save leaves only a whole archive" {
  (before, after) = (squares(3), squares(9))
  save_batches(before)
  deadline = 1ms * each(0..6)

  // A disk that fails or stalls may refuse the removal itself, and then the file has to stay.
  is_saved = simulate(only: [:cancel], () => {
    tasks.isolated(() => tasks.limit_waits(deadline, () => {
      _ = tasks.sleep(1ms)
      save_batches(after, batch_count: 3, pause: 1ms)
    })) catch _ {
      return false
    }

    true
  })

  expect io.list_names(".") == ["storm"]
  found = io.read("storm")
  expect found == strikes.encode(after, 16)
    or (not is_saved and found == strikes.encode(before, 16))
}

test "lookups at the same time as a save keep to the archive that was opened" {
  save_batches(squares(9))
  reader = Reader.open(io.open("storm"))
  found = simulate(only: [], () => tasks.map_index(3, i => {
    if i == 1 { save_batches(squares(2)) } else { _ = tasks.sleep(1ms * i) }
    reader.find(20 * i)?.time else -1
  }))

  expect found == [0, 25, 49]
}

test "saves at the same time don't mix their records" {
  versions = [1, 2].map(gap => records_for(List.filled_by(9, i => i * gap), 16))
  simulate(only: [], () => { _ = tasks.map(versions, all => save_batches(all)) })

  found = io.read("storm")
  expect versions.any(all => found == strikes.encode(all, 16))
  expect io.list_names(".") == ["storm"]
}

// Makes the hidden file of a save that's being written. Dropping it is the same as a kill.
fn hidden_file(folder: io.Folder, name: Str) -> OpenFile {
  :ok(file) = Disk.draft(folder.handle, name, :writable, none) else panic("it can be made")
  expect Disk.write_at(file, 0, "part of an archive") is :done
  file
}

test "of two saves that were killed together, one's hidden file needs README.md's way to clear it" {
  here = io.Folder.open_to_edit(".")
  _ = [hidden_file(here, "storm"), hidden_file(here, "storm")]
  expect io.list_names(".").size == 2
  save_batches(squares(9))
  expect file_changes.remove_temps(".") == 1
  expect io.list_names(".") == ["storm"]
}

type Fate = killed | given_up | still_writing

test "whatever became of overlapping saves, clearing leaves just the files that are in use" (
  fates: List<Fate>,
  is_merge: Bool,
) {
  name = each("storm", ".a-3.b", "é".repeat(127) + "x")
  (folder, path) = if each(true, false) {
    (grants.writable("2027"), copy name)
  } else {
    (grants.writable("."), "2027/{name}")
  }

  io.make_folders("2027")
  save(folder, path, 16, _ => {})
  place = io.Folder.open_to_edit("2027")
  var writing = List<OpenFile>()
  for i, file in take List.filled_by(min(fates.size, 12), _ => hidden_file(place, name)) {
    match fates[i] {
      :killed => {}
      :given_up => expect Disk.unlink(file) is :done
      :still_writing => writing.push(file)
    }
  }

  if is_merge {
    _ = merge(folder, path, 16, _ => {})
  } else {
    save(folder, path, 16, _ => {})
  }

  // The first save had no other beside it as it began, so its file never needs clearing.
  expect file_changes.remove_temps("2027")
    <= fates.first_items(12).count(fate => fate is :killed) - Int(fates.first() == :killed)
  expect io.list_names("2027").count(found => found.ends_with(".saving~")) == writing.size
  for file in writing { expect Disk.publish(file, false, false) is :done }
}
