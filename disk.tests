import cores
import file_details
import sim
import system { At, FakeDisk, FileAccess, OpenFile, OpenMode, Overwrite }
import tasks

import ./index/timelines { records_for }
import ./merging/plain { Plan, records }
import ./testing/samples { archive_of, counted, many_segments, old_strikes, with_segments }

with Fs, Disk, FileInfo, FileControl = FakeDisk.new()

fn open_bytes(bytes: [u8], path: Path = "storm") -> Reader {
  io.save(path, bytes)
  Reader.open(io.open(path))
}

// Saves "storm". Small pieces reach the scratch file with few records, which keeps a simulation's
// runs short. With a `pause` after each batch, the records come as they would from a sensor.
fn save_batches(
  all: [u8],
  record_size: RecordSize = 16,
  max_error: u32 = default_max_error,
  batch_count: Size = 2,
  piece_size: PieceSize = 40,
  pause: Duration? = none,
) {
  save_in_pieces(grants.writable("."), "storm", record_size, max_error, piece_size, add => {
    for batch in all.chunks(batch_count * record_size) {
      add(batch)
      if pause is some(time) { _ = tasks.sleep(time) }
    }
  })
}

type SensorLost {}

fn set_target(text: Str = old_strikes) { io.save("storm", archive_of(text)) }

fn holds(name: Str, text: Str) -> Bool { Fs.files.get(name) == archive_of(text) }

fn deliver(text: Str, replacing: Period? = none) -> MergeCounts {
  merge(grants.writable("."), "storm", 12, replacing, add => add(records(text)))
}

test "late strikes fall among the target's, and a reader that's open keeps the old archive" {
  set_target()
  earlier = Reader.open(io.open("storm"))
  expect deliver("50e 250f 900g 1000h") == counted(4, 0, 4)
  expect holds("storm", "50e 100a 250b 250c 250f 900d 900g 1000h")

  later = Reader.open(io.open("storm"))
  expect later.find(250) == Strike { position: 2, time: 250, record: records("250b") }
  expect later.find(251) == Strike { position: 5, time: 900, record: records("900d") }
  expect earlier.find(250) == Strike { position: 1, time: 250, record: records("250b") }
}

test "delivered archives merge in the order listed, and are left unchanged" {
  set_target()
  expect merge_archives(grants.writable("."), "storm", []) == counted(4, 0, 0)
  expect holds("storm", old_strikes)

  days = [archive_of("250x 900y", 0), archive_of(""), archive_of("100z 250b", 500)]
  readers = List.filled_by(3, i => open_bytes(days[i], "./day{i}"))
  expect merge_archives(grants.writable("."), "storm", readers) == counted(4, 0, 4)
  expect holds("storm", "100a 100z 250b 250c 250x 250b 900d 900y")
  for i, day in days { expect io.read("./day{i}") == day }
}

test "replacing a period twice is the same as once, and an archive has to be inside it" {
  set_target()
  period = Period { first: 250, last: 899 }
  for _ in 0..2 {
    expect deliver("250p 899q", period) == counted(2, 2, 2)
    expect holds("storm", "100a 250p 899q 900d")
  }

  day = open_bytes(archive_of("250p 900q"), "day")
  expect merge_archives(
    grants.writable("."),
    "storm",
    [day],
    period,
  ) fails BadRecords.outside_period(1)
  expect holds("storm", "100a 250p 899q 900d")
}

fn archive_from(first: Int, last: Int) -> List<u8> {
  strikes.encode(records_for(List.filled_by(last - first + 1, i => first + i), 8), 8)
}

test "the first record outside the period is named, however large the archives are" {
  (spans, last, position) = each(
    ([(0, 39_999), (40_000, 40_009)], 34_999, 35_000),
    ([(0, 39_999), (40_000, 40_009)], 40_004, 40_005),
    ([(40_000, 40_009), (0, 39_999)], 34_999, 0),
    ([(0, 99_999), (-5, -5)], 99_998, 99_999),
  )

  (days, period) = (spans.map(((from, to)) => archive_from(from, to)), Period { first: 0, last })
  target = strikes.encode(records_for([100, 250, 250, 900], 8), 8)
  io.save("storm", target)
  readers = List.filled_by(2, i => open_bytes(days[i], "./day{i}"))
  expect merge_archives(
    grants.writable("."),
    "storm",
    readers,
    period,
  ) fails BadRecords.outside_period(found) and found == position
  expect io.read("storm") == target

  archives = days.map(day => strikes.Archive.open(day))
  expect strikes.merge_archives(
    strikes.Archive.open(target),
    archives,
    period,
  ) fails BadRecords.outside_period(found) and found == position
}

test "an empty delivery removes a period, even at the ends of time" {
  (earliest, latest) = (Int.min_value(), Int.max_value())
  set_target("{earliest}a 0b {latest}c")
  expect deliver("", Period { first: 0, last: latest }) == counted(1, 2, 0)
  expect holds("storm", "{earliest}a")
  expect deliver("", Period { first: earliest, last: earliest }) == counted(0, 1, 0)
  expect holds("storm", "")
  expect Reader.open(io.open("storm")).find(each(earliest, 0, latest)) is none
}

test "a merge can carry on after rejected batches, or else end and change nothing" {
  set_target()
  period = Period { first: 200, last: 500 }
  expect merge(grants.writable("."), "storm", 12, period, add => {
    add(records("300e"))
    add(records(each("400f 350g", "450h 501i")))
  }) fails BadRecords(_)

  expect holds("storm", old_strikes)
  counts = merge(grants.writable("."), "storm", 12, period, add => {
    add(records("300e"))
    expect add(records("400f 350g")) fails BadRecords.out_of_order(2)
    expect add(records("450h 501i")) fails BadRecords.outside_period(2)
    expect add(records("450h")[..11]) fails BadRecords.partial_record
    add(records("310j"))
  })

  expect counts == counted(2, 2, 2) and holds("storm", "100a 300e 310j 900d")
}

fn merge_unasked(name: Str, record_size: RecordSize = 12, replacing: Period? = none) {
  _ = merge(grants.writable("."), name, record_size, replacing, _ => panic("asked for records"))
}

test "a merge that can't begin says why, takes no records, and changes nothing" {
  expect merge_unasked("storm") fails CantMerge.missing_target
  expect io.list_names(".") == []

  whole = archive_of(old_strikes)
  var flipped = copy whole
  flipped[60] ^= 1
  for (bytes, problem) in [
    (copy whole[..whole.size - 1], Damaged.truncated),
    (List<u8>(), Damaged.truncated),
    (flipped, Damaged.bad_segments),
  ] {
    io.save("storm", bytes)
    expect merge_unasked("storm") fails Damaged(found) and found == problem
    expect io.read("storm") == bytes
  }

  set_target()
  expect merge_unasked("storm", 16) fails CantMerge.different_record_sizes(12, 16)
  expect merge_unasked("storm", 12, Period {
    first: 900,
    last: 250,
  }) fails CantMerge.backward_period

  days = [open_bytes(archive_of("5e"), "narrow"), open_bytes(strikes.encode([], 16), "wide")]
  expect merge_archives(grants.writable("."), "storm", days) fails CantMerge.different_record_sizes(
    12,
    16,
  )
  expect holds("storm", old_strikes)
}

test "a merge into a name that can't be saved fails as a save does, and takes no records" {
  set_target()
  io.make_folders("2026")
  file_details.make_symlink("storm", "link")
  io.save("locked", archive_of(old_strikes))
  Fs.denied.push("locked")
  name = each("2026", "2027/july", "storm/july", "link", "locked", "", ".", "./storm", "../storm")
  before = copy Fs.files
  var refusal: io.Error? = none
  save(grants.writable("."), name, 12, _ => {}) catch io.Error(e) { refusal = e }
  expect merge_unasked(name) fails io.Error(e) and e == refusal
  expect Fs.files == before
}

test "a target whose header claims a huge index is refused without the memory to hold it" {
  var bytes = with_segments(many_segments)
  bytes[bytes.size / 2] ^= 1
  io.save("storm", bytes)
  expect tasks.isolated(limits: tasks.Limits { memory: 10_000_000 }, () => {
    merge_unasked("storm", 16)
  }) fails Damaged.bad_segments
}

test "stored records that are out of order fail a merge as damage, even if it carries on" {
  var bytes = archive_of(old_strikes)
  bytes.store_le64(bytes.size - 24, 50)
  io.save("storm", bytes)
  expect deliver("1000h") fails Damaged.unsorted_target
  expect merge(
    grants.writable("."),
    "storm",
    12,
    add => add(records("1000h")) catch _ {},
  ) fails Damaged.unsorted_target
  expect io.read("storm") == bytes

  set_target()
  expect merge_archives(grants.writable("."), "storm", [
    open_bytes(bytes, "day"),
  ]) fails Damaged.unsorted_delivery(0)
  expect holds("storm", old_strikes)
}

test "a merge in a file gives the archive of a plain merge, with the target's error" (
  plan: Plan,
  piece_size: u8,
  is_in_batches: Bool,
) {
  (size, expected) = (plan.record_size, plan.expected())
  io.save("storm", strikes.encode(plan.target_records(), size, plan.max_error))
  days = if is_in_batches { [] } else { plan.archives_records() }
  readers = List.filled_by(days.size, i => open_bytes(strikes.encode(days[i], size, 1), "./day{i}"))
  batches = if is_in_batches { plan.batch_records() } else { [] }
  period = plan.period().map(((first, last)) => Period { first, last })
  counts = merge_in_pieces(
    grants.writable("."),
    "storm",
    readers,
    size,
    period,
    Int(piece_size) + 1,
    add => for batch in batches.chunks(3 * size) { add(batch) },
  )

  expect io.read("storm") == strikes.encode(expected.records, size, plan.max_error)
  expect counts == counted(expected.kept, expected.dropped, expected.added)
}

test "while a merge has its target, another is told that it's busy, and nothing else is held up" {
  io.make_folders("2027")
  for month in ["july", "june"] { io.save("2027/{month}", archive_of("1a")) }
  _ = merge(grants.writable("."), "2027/july", 12, add => {
    add(records("2b"))
    expect merge_unasked("2027/july") fails CantMerge.busy
    expect merge_archives(grants.writable("2027"), "july", []) fails CantMerge.busy
    expect merge_archives(grants.writable("2027"), "june", []) == counted(1, 0, 0)
    expect Reader.open(io.open("2027/july")).find(2) is none
  })

  expect merge_archives(grants.writable("2027"), "july", []) == counted(2, 0, 0)
  expect io.list_names("2027") == [".july.lock", ".june.lock", "july", "june"]
  expect io.read("2027/.july.lock") == []
}

test "a merge works with the longest name that a save does, and with a limit on a file's size" {
  (folder, name) = (grants.writable(".").with_max_file_size(999), "é".repeat(127) + "x")
  save(folder, name, 12, add => add(records("1a")))
  expect merge(folder, name, 12, add => add(records("2b"))) == counted(1, 0, 1)
}

// Small pieces make a merge of few records read, write and wait several times.
fn deliver_slowly(text: Str) -> MergeCounts {
  merge_in_pieces(grants.writable("."), "storm", [], 12, none, 30, add => {
    for record in records(text).chunks(12) {
      add(record)
      _ = tasks.sleep(1ms)
    }
  })
}

// Returns none if it's still busy after 20 seconds.
fn deliver_in_turn(text: Str) -> MergeCounts? {
  for _ in 0..20 {
    return deliver_slowly(text) catch CantMerge.busy {
      _ = tasks.sleep(1s)
      continue
    }
  }

  none
}

test "merges at the same time act as if they ran one after another" {
  set_target()
  texts = ["50e 300f", "60g 310h", "70i 320j"]
  counts = simulate(only: [], () => tasks.map(texts, text => deliver_in_turn(text)))

  expect counts.map(each_one => each_one?.kept else -1).sorted() == [4, 6, 8]
  expect holds("storm", "50e 60g 70i 100a 250b 250c 300f 310h 320j 900d")
}

test "whatever fails, no merge loses the strikes of another that succeeded" {
  set_target("100a")
  texts = ["50e 300f", "60g 310h"]
  are_merged = simulate(() => tasks.map(texts, text => {
    tasks.isolated(() => deliver_in_turn(text) is not none) catch _ { false }
  }))

  Disk.restart(Sim.below(9))
  expect holds("storm", "50e 60g 100a 300f 310h")
    or (holds("storm", "50e 100a 300f") and not are_merged[1])
    or (holds("storm", "60g 100a 310h") and not are_merged[0])
    or (holds("storm", "100a") and not are_merged.has(true))
}

test "whatever fails, a merge leaves the old archive or the new one, and the next one works" {
  set_target()
  period = Period { first: 200, last: 500 }
  is_merged = simulate(() => sim.with_crashes(() => {
    _ = merge_in_pieces(grants.writable("."), "storm", [], 12, period, 30, add => {
      for record in records("300e 310f 320g").chunks(12) { add(record) }
    }) catch _ {
      return false
    }

    true
  }))

  Disk.restart(Sim.below(9))
  expect holds("storm", "100a 300e 310f 320g 900d")
    or (not is_merged and holds("storm", old_strikes))
  expect deliver("", period).kept == 2
}

test "whenever it's canceled or runs out of time, a merge leaves a whole archive and its lock file" {
  set_target()
  deadline = 1ms * each(0..5)
  is_merged = simulate(only: [:cancel], () => {
    _ = tasks.isolated(
      () => tasks.limit_waits(deadline, () => deliver_slowly("50e 250f 950g"))
    ) catch _ {
      return false
    }

    true
  })

  expect io.list_names(".").filter(name => name != ".storm.lock") == ["storm"]
  expect holds("storm", "50e 100a 250b 250c 250f 900d 950g")
    or (not is_merged and holds("storm", old_strikes))
  expect deliver("") succeeds
}

test "a merge can carry on after a failed read or write, which adds none of that batch" {
  set_target()
  var failures = 0
  counts = merge_in_pieces(grants.writable("."), "storm", [], 12, none, 12, add => {
    add(records("50e 250f 260g"))
    if each(true, false) {
      Disk.write_at.answer_next(:failed(:full))
    } else {
      Disk.read_at.answer_next(:failed(:other))
    }

    add(records("950x")) catch io.Error(_) { failures += 1 }
    add(records("270h"))
  })

  expect failures == 1 and counts == counted(4, 0, 4)
  expect holds("storm", "50e 100a 250b 250c 250f 260g 270h 900d")
}

// Merges 500 into an archive, and calls `meanwhile` before it says that there are no more records.
fn merge_500(folder: grants.Writable, name: Str, meanwhile: fn() fails io.Error) -> MergeCounts {
  merge(folder, name, 12, add => {
    add(records("500e"))
    meanwhile()
  })
}

const next_season = "5000x 6000y"

// This leaves out lock files, and open files that have lost their names.
fn all_archives() -> Map<Text, List<u8>> {
  Fs.files.filter((name, bytes) => not bytes.is_empty() and not name.has(0))
}

// Makes 2026/s and 2027/s, and a link to 2026 that's called current.
fn set_seasons() {
  for (season, text) in [("2026", old_strikes), ("2027", next_season)] {
    io.make_folders("./{season}")
    io.save("./{season}/s", archive_of(text))
  }

  file_details.make_symlink("2026", "current")
}

// The link may be the granted folder, or part of the name.
fn current_target() -> (grants.Writable, Text) {
  if each(true, false) {
    (grants.writable("current"), "s")
  } else {
    (grants.writable("."), "current/s")
  }
}

fn switch_to(season: Path) {
  file_details.make_symlink(season, "next")
  io.rename("next", "current")
}

test "a change of season during a merge leaves each archive its own strikes" {
  set_seasons()
  (folder, name) = current_target()
  expect merge_500(folder, name, () => {
    switch_to("2027")
    expect merge(folder, name, 12, add => add(records("7000z"))) succeeds
  }) fails TargetChanged {}

  expect holds("2026/s", old_strikes) and holds("2027/s", "{next_season} 7000z")
}

test "a merge doesn't replace an archive that was renamed into its target's place" {
  set_target()
  io.save("other", archive_of(next_season))
  expect merge_500(grants.writable("."), "storm", () => {
    io.rename("storm", "old")
    io.rename("other", "storm")
  }) fails TargetChanged {}

  expect holds("old", old_strikes) and holds("storm", next_season)
}

test "a merge doesn't bring back a target that was deleted" {
  set_target()
  expect merge_500(grants.writable("."), "storm", () => io.remove("storm")) fails TargetChanged {}
  expect io.list_names(".") == [".storm.lock"]
}

test "a merge fails as changed, whatever else its name has come to mean" {
  set_seasons()
  io.save("/tmp/s", archive_of(next_season))
  way = each(0..7)
  var before = all_archives()
  expect merge_500(grants.writable("."), "current/s", () => {
    match way {
      0 => switch_to("nowhere")
      1 => switch_to("current")
      2 => switch_to("2027/s")
      3 => switch_to("/tmp")
      4 => io.remove_tree("2026")
      5 => {
        io.rename("2026/s", "2026/old")
        file_details.make_symlink("old", "2026/s")
      }
      else => io.open_to_write("2026/s").add("more")
    }

    before = all_archives()
  }) fails TargetChanged {}

  expect all_archives() == before
}

test "a merge goes ahead if its link is made again, and leads to the same folder" {
  set_seasons()
  (folder, name) = current_target()
  expect merge_500(folder, name, () => switch_to("2026")) == counted(4, 0, 1)
  expect holds("2026/s", "100a 250b 250c 500e 900d")
}

test "a save during a merge stands, and the merge can be delivered again" {
  (saved, kept, merged) =
    each(("600w", 1, "500e 600w"), ("100a 250b 250c 901d", 4, "100a 250b 250c 500e 901d"))

  set_target()
  folder = grants.writable(".")
  expect merge_500(folder, "storm", () => {
    expect save(folder, "storm", 12, add => add(records(saved))) succeeds
  }) fails TargetChanged {}

  expect holds("storm", saved)
  expect deliver("500e") == counted(kept, 0, 1) and holds("storm", merged)
}

test "a save that finishes after a merge replaces its result" {
  set_target()
  save(grants.writable("."), "storm", 12, add => {
    add(records("600w"))
    expect deliver("500e") == counted(4, 0, 1)
  })

  expect holds("storm", "600w")
}

// Another program, which renames things just before one of this one's calls on files.
type Meddler {
  move: Move,
  calls_left: Int,
  // It may undo the move, just before one of the reads that follow.
  reads_left: Int? = none,
}

fn Meddler.step(edit self) {
  @calls_left -= 1
  if @calls_left == -1 {
    for (from, to) in @move.renames() { rename_now(from, to) }
  }
}

fn Meddler.step_to_read(edit self) {
  if @calls_left < 0 and @reads_left is some(left) {
    if left == 0 {
      for (from, to) in @move.renames().reversed() { rename_now(to, from) }
    }

    @reads_left = left - 1
  }

  @step()
}

fn Meddler.came_last(self) -> Bool { @calls_left == -1 }

fn rename_now(from: Path, to: Path) { expect Fs.rename(:path(from), :path(to)) is :done }

port Meddling = Meddler { step, step_to_read, came_last }

// A disk that lets the meddler go first. It leaves out a merge's last write, sync and rename, which
// README.md gives as the limit.
type Watched {}

Watched is Disk {
  fn open(self, at: At, mode: OpenMode, access: FileAccess) -> Disk.open {
    Meddling.step()
    Disk.open(at, mode, access)
  }

  fn open_to_change(self, at: At) -> Disk.open_to_change {
    Meddling.step()
    Disk.open_to_change(at)
  }

  fn draft(self, folder: OpenFile, name: [u8], how: Overwrite, mode: Int?) -> Disk.draft {
    Meddling.step()
    Disk.draft(folder, name, how, mode)
  }

  fn read_at(self, f: OpenFile, at: Int, edit into: [u8]) -> Disk.read_at {
    Meddling.step_to_read()
    Disk.read_at(f, at, edit into)
  }

  forward open_like,
    open_above,
    save_target,
    draft_in_turn,
    draft_like,
    create_to_replace,
    publish,
    copy_range,
    read_at_yielding,
    write_at,
    sync,
    sync_yielding,
    resize,
    reserve,
    truncate_and_reopen,
    size,
    stat_file,
    lock,
    is_locked,
    sync_parent,
    unlink,
    keep_open,
    free_space,
    close,
    real_path
}

Watched is FileInfo {
  fn open_parent(self, path: Path, how: OpenMode) -> FileInfo.open_parent {
    Meddling.step()
    FileInfo.open_parent(path, how)
  }

  forward stat,
    stat_of,
    id_of,
    read_folder,
    read_names,
    read_link_in,
    disk_space,
    get_attribute,
    read_attributes,
    check_access,
    has_writer_in,
    real_path_of,
    take_cause,
    forget_causes,
    are_new_files_private
}

Watched is Fs {
  fn stat_path(self, at: At) -> Fs.stat_path {
    Meddling.step()
    Fs.stat_path(at)
  }

  forward begin, read, write, list, list_with_stat, prefetch, mkdir, mkdir_above, rename, remove
}

fn swapping(a: Path, b: Path) -> List<(Path, Path)> { [(a, "aside"), (b, a), ("aside", b)] }

// Ways to give current/s another meaning, if the link `next` leads to 2027.
type Move =
  | swap_links
  | swap_folders
  | swap_archives
  | swap_archives_and_links  // The name leads to the same archive, but in the other folder.
  | take_away_archive
  | take_away_folder
  | take_away_link

table Move.renames(self) -> List<(Path, Path)> {
  :swap_links              => swapping("current", "next")
  :swap_folders            => swapping("2026", "2027")
  :swap_archives           => swapping("2026/s", "2027/s")
  :swap_archives_and_links => swapping("2026/s", "2027/s") + swapping("current", "next")
  :take_away_archive       => [("2026/s", "2026/old")]
  :take_away_folder        => [("2026", "old")]
  :take_away_link          => [("current", "old")]
}

fn Move.leaves_no_archive(self) -> Bool {
  self is :take_away_archive | :take_away_folder | :take_away_link
}

// A merge in these tests makes fewer calls than this.
const enough_calls = 40

// Whether there are just these archives, whatever their names are now.
fn archives_are(texts: [Str]) -> Bool {
  all_archives().values().sorted() == texts.map(text => archive_of(text)).sorted()
}

// Merges 500 into current/s, and checks that one archive gained it, or else that none changed.
fn expect_no_harm(take other: Meddler) {
  set_seasons()
  file_details.make_symlink("2027", "next")
  (folder, name) = current_target()
  move = other.move
  var is_merged = true
  with Meddling = other, Disk, FileInfo, Fs = Watched {} {
    _ = merge_in_pieces(folder, name, [], 12, none, 30, add => add(records("500e"))) catch e {
      is_merged = false
      if move.leaves_no_archive() {
        expect e is TargetChanged(_) | CantMerge.missing_target | io.Error { reason: :missing, .. }
      } else {
        expect e is TargetChanged(_)
      }
    }

    expect Meddling.step.calls.size + Meddling.step_to_read.calls.size < enough_calls

    // The limit begins with the last check, which looks at the folder and then at the archive. So
    // it can miss an archive that changes folders between the two.
    if move is :swap_archives_and_links and Meddling.came_last() { return }
  }

  if is_merged {
    expect archives_are(["100a 250b 250c 500e 900d", next_season])
      or archives_are([old_strikes, "500e {next_season}"])
  } else {
    expect archives_are([old_strikes, next_season])
  }
}

test "whenever files, folders or links move, a merge adds to one archive or changes none" {
  expect_no_harm(Meddler { move: each(Move.all), calls_left: each(0..enough_calls) })
}

test "if a swap is undone while a merge reads or copies, it adds to one archive or changes none" {
  expect_no_harm(Meddler {
    move: each(Move.swap_links, :swap_folders, :swap_archives),
    calls_left: each(0..enough_calls),
    reads_left: each(0, 2, 5),
  })
}

test "whenever its link is switched, a merge only succeeds if it had that archive's turn" {
  set_seasons()
  file_details.make_symlink("2027", "next")
  (folder, name) = current_target()
  other = Meddler { move: :swap_links, calls_left: each(0..enough_calls) }
  var has_turn = false
  with Meddling = other, Disk, FileInfo, Fs = Watched {} {
    _ = merge(folder, name, 12, _ => {
      _ = merge(folder, name, 99, _ => {}) catch e { has_turn = e is CantMerge.busy }
    }) catch TargetChanged(_) {
      return
    }
  }

  expect has_turn
}

test "a target that's delivered to itself has its strikes added again, in a file and in memory" {
  doubled = "100a 100a 250b 250c 250b 250c 900d 900d"
  set_target()
  itself = [Reader.open(io.open("storm"))]
  expect merge_archives(grants.writable("."), "storm", itself) == counted(4, 0, 4)
  expect holds("storm", doubled)

  bytes = archive_of(old_strikes)
  expect strikes.merge_archives(strikes.Archive.open(bytes), [strikes.Archive.open(bytes)])
    == strikes.Merged { bytes: archive_of(doubled), counts: counted(4, 0, 4) }
}

test "a delivered archive is what its reader opened, even if its name has been saved again" {
  set_target()
  folder = grants.writable(".")
  save(folder, "day", 12, add => add(records("300e")))
  days = [Reader.open(io.open("day"))]
  save(folder, "day", 12, add => add(records("400f")))
  expect merge_archives(folder, "storm", days) == counted(4, 0, 1)
  expect holds("storm", "100a 250b 250c 300e 900d")
}

test "a delivered archive that's cut short after it was opened fails the merge, and leaves nothing" {
  set_target()
  folder = grants.writable(".")
  save(folder, "day", 12, add => add(records("300e 400f")))
  days = [Reader.open(io.open("day"))]
  io.open_to_write("day").resize(io.read("day").size - 1)
  expect merge_archives(folder, "storm", days) fails Damaged.truncated
  expect holds("storm", old_strikes)
  expect io.list_names(".") == [".storm.lock", "day", "storm"]
}

test "replacing a period mends the records that are out of order in it, in a file and in memory" {
  var bytes = archive_of(old_strikes)
  bytes.store_le64(bytes.size - 3 * 12, 260)
  io.save("storm", bytes)
  expect deliver("255e") fails Damaged.unsorted_target
  expect io.read("storm") == bytes

  (period, mended) = (Period { first: 250, last: 260 }, "100a 255e 900d")
  expect deliver("255e", period) == counted(2, 2, 1)
  save(grants.writable("."), "saved", 12, add => add(records(mended)))
  expect holds("storm", mended) and io.read("storm") == io.read("saved")
  expect strikes.merge(strikes.Archive.open(bytes), 12, period, add => add(records("255e")))
    == strikes.Merged { bytes: archive_of(mended), counts: counted(2, 2, 1) }
}

test "a target of an unknown version, or with a byte after its records, is refused and left alone" {
  whole = archive_of(old_strikes)
  var newer = copy whole
  newer[7] = 2
  (bytes, problem) =
    each((newer, Damaged.unknown_version(2)), (whole + [0], Damaged.trailing_bytes))

  io.save("storm", bytes)
  expect merge_unasked("storm") fails Damaged(found) and found == problem
  expect io.read("storm") == bytes
}

test "a merge that lets other tasks run gives back the caller's own failure, and can be repeated" {
  set_target()
  expect tasks.uncanceled(forever, () => cores.without_blocking(() => {
    merge(grants.writable("."), "storm", 12, add => {
      add(records("500e"))
      fail SensorLost {}
    })
  })) fails SensorLost {}

  expect holds("storm", old_strikes) and io.list_names(".") == [".storm.lock", "storm"]
  counts = tasks.uncanceled(forever, () => cores.without_blocking(() => deliver("500e")))
  expect counts == counted(4, 0, 1) and holds("storm", "100a 250b 250c 500e 900d")
}

test "a merge whose lock file is deleted doesn't undo the merge that then takes a turn" {
  set_target()
  expect merge_500(grants.writable("."), "storm", () => {
    io.remove(".storm.lock")
    expect deliver("600f") == counted(4, 0, 1)
  }) fails TargetChanged {}

  expect holds("storm", "100a 250b 250c 600f 900d")
}

test "two targets share their turns if their names start with the same 249 bytes, but not 248" {
  (shared_bytes, is_busy) = each((249, true), (248, false))
  (first, second) = ("x".repeat(shared_bytes) + "a", "x".repeat(shared_bytes) + "b")
  folder = grants.writable(".")
  for name in [first, second] { save(folder, name, 12, add => add(records(old_strikes))) }
  expect merge_500(folder, first, () => if is_busy {
    expect merge_unasked(second) fails CantMerge.busy
  } else {
    expect merge_500(folder, second, () => {}) == counted(4, 0, 1)
  }) == counted(4, 0, 1)

  merged = "100a 250b 250c 500e 900d"
  expect holds(first, merged) and holds(second, if is_busy { old_strikes } else { merged })
}
