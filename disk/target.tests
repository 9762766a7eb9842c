// In order: taking turns, a save during a merge, and names that come to mean other files.

import file_details
import sim
import system { FakeDisk }
import tasks

import /merging/plain { records }
import /testing/meddler { Meddler, Meddling, Move, Watched }
import /testing/samples { archive_of, counted, old_strikes }

with Fs, Disk, FileInfo, FileControl = FakeDisk.new()

// Merges 500 into an archive, and calls `meanwhile` before it says that there are no more records.
fn merge_500(folder: grants.Writable, name: Str, meanwhile: fn() fails io.Error) -> MergeCounts {
  merge(folder, name, 12, add => {
    add(records("500e"))
    meanwhile()
  })
}

test "while a merge has its target, another is told that it's busy, and nothing else is held up" {
  io.make_folders("2027")
  for month in ["july", "june"] { io.save("2027/{month}", archive_of("1a")) }
  _ = merge(grants.writable("."), "2027/july", 12, add => {
    add(records("2b"))
    expect merge_unasked("2027/july") fails CantMerge.busy
    expect merge_archives(grants.writable("2027"), "july", []) fails CantMerge.busy
    expect merge_archives(grants.writable("2027"), "june", []) == counted(1, 0, 0)
    expect Reader.open(io.open("2027/july")).find(2) is none
  })

  expect merge_archives(grants.writable("2027"), "july", []) == counted(2, 0, 0)
  expect io.list_names("2027") == [".july.lock", ".june.lock", "july", "june"]
  expect io.read("2027/.july.lock") == []
}

test "two targets share their turns if their names start with the same 249 bytes, but not 248" {
  (shared_bytes, is_busy) = each((249, true), (248, false))
  (first, second) = ("x".repeat(shared_bytes) + "a", "x".repeat(shared_bytes) + "b")
  folder = grants.writable(".")
  for name in [first, second] { save(folder, name, 12, add => add(records(old_strikes))) }
  expect merge_500(folder, first, () => if is_busy {
    expect merge_unasked(second) fails CantMerge.busy
  } else {
    expect merge_500(folder, second, () => {}) == counted(4, 0, 1)
  }) == counted(4, 0, 1)

  merged = "100a 250b 250c 500e 900d"
  expect holds(first, merged) and holds(second, if is_busy { old_strikes } else { merged })
}

// Returns none if it's still busy after 20 seconds.
fn deliver_in_turn(text: Str) -> MergeCounts? {
  for _ in 0..20 {
    return deliver_slowly(text) catch CantMerge.busy {
      _ = tasks.sleep(1s)
      continue
    }
  }

  none
}

test "merges at the same time act as if they ran one after another" {
  set_target()
  texts = ["50e 300f", "60g 310h", "70i 320j"]
  counts = simulate(only: [], () => tasks.map(texts, text => deliver_in_turn(text)))

  expect counts.map(each_one => each_one?.kept else -1).sorted() == [4, 6, 8]
  expect holds("storm", "50e 60g 70i 100a 250b 250c 300f 310h 320j 900d")
}

test "whatever fails, no merge loses the strikes of another that succeeded" {
  set_target("100a")
  texts = ["50e 300f", "60g 310h"]
  are_merged = simulate(() => tasks.map(texts, text => {
    tasks.isolated(() => deliver_in_turn(text) is not none) catch _ { false }
  }))

  Disk.restart(Sim.below(9))
  expect holds("storm", "50e 60g 100a 300f 310h")
    or (holds("storm", "50e 100a 300f") and not are_merged[1])
    or (holds("storm", "60g 100a 310h") and not are_merged[0])
    or (holds("storm", "100a") and not are_merged.has(true))
}

test "a merge whose lock file is deleted doesn't undo the merge that then takes a turn" {
  set_target()
  expect merge_500(grants.writable("."), "storm", () => {
    io.remove(".storm.lock")
    expect deliver("600f") == counted(4, 0, 1)
  }) fails TargetChanged {}

  expect holds("storm", "100a 250b 250c 600f 900d")
}

test "a save during a merge stands, and the merge can be delivered again" {
  (saved, kept, merged) =
    each(("600w", 1, "500e 600w"), ("100a 250b 250c 901d", 4, "100a 250b 250c 500e 901d"))

  set_target()
  folder = grants.writable(".")
  expect merge_500(folder, "storm", () => {
    expect save(folder, "storm", 12, add => add(records(saved))) succeeds
  }) fails TargetChanged {}

  expect holds("storm", saved)
  expect deliver("500e") == counted(kept, 0, 1) and holds("storm", merged)
}

test "a save that finishes after a merge replaces its result" {
  set_target()
  save(grants.writable("."), "storm", 12, add => {
    add(records("600w"))
    expect deliver("500e") == counted(4, 0, 1)
  })

  expect holds("storm", "600w")
}

const next_season = "5000x 6000y"

// This leaves out lock files, and open files that have lost their names.
fn all_archives() -> Map<Text, List<u8>> {
  Fs.files.filter((name, bytes) => not bytes.is_empty() and not name.has(0))
}

// Makes 2026/s and 2027/s, and a link to 2026 that's called current.
fn set_seasons() {
  for (season, text) in [("2026", old_strikes), ("2027", next_season)] {
    io.make_folders("./{season}")
    io.save("./{season}/s", archive_of(text))
  }

  file_details.make_symlink("2026", "current")
}

// The link may be the granted folder, or part of the name.
fn current_target() -> (grants.Writable, Text) {
  if each(true, false) {
    (grants.writable("current"), "s")
  } else {
    (grants.writable("."), "current/s")
  }
}

fn switch_to(season: Path) {
  file_details.make_symlink(season, "next")
  io.rename("next", "current")
}

test "a change of season during a merge leaves each archive its own strikes" {
  set_seasons()
  (folder, name) = current_target()
  expect merge_500(folder, name, () => {
    switch_to("2027")
    expect merge(folder, name, 12, add => add(records("7000z"))) succeeds
  }) fails TargetChanged {}

  expect holds("2026/s", old_strikes) and holds("2027/s", "{next_season} 7000z")
}

test "a merge doesn't replace an archive that was renamed into its target's place" {
  set_target()
  io.save("other", archive_of(next_season))
  expect merge_500(grants.writable("."), "storm", () => {
    io.rename("storm", "old")
    io.rename("other", "storm")
  }) fails TargetChanged {}

  expect holds("old", old_strikes) and holds("storm", next_season)
}

test "a merge doesn't bring back a target that was deleted" {
  set_target()
  expect merge_500(grants.writable("."), "storm", () => io.remove("storm")) fails TargetChanged {}
  expect io.list_names(".") == [".storm.lock"]
}

test "a merge fails as changed, whatever its name has come to mean" {
  set_seasons()
  io.save("/tmp/s", archive_of(next_season))
  way = each(0..7)
  var before = all_archives()
  expect merge_500(grants.writable("."), "current/s", () => {
    match way {
      0 => switch_to("nowhere")
      1 => switch_to("current")
      2 => switch_to("2027/s")
      3 => switch_to("/tmp")
      4 => io.remove_tree("2026")
      5 => {
        io.rename("2026/s", "2026/old")
        file_details.make_symlink("old", "2026/s")
      }
      else => io.open_to_write("2026/s").add("more")
    }

    before = all_archives()
  }) fails TargetChanged {}

  expect all_archives() == before
}

test "a merge goes ahead if its link is made again, and leads to the same folder" {
  set_seasons()
  (folder, name) = current_target()
  expect merge_500(folder, name, () => switch_to("2026")) == counted(4, 0, 1)
  expect holds("2026/s", "100a 250b 250c 500e 900d")
}

// A merge in these tests makes fewer calls than this.
const enough_calls = 40

// Whether there are just these archives, whatever their names are now.
fn archives_are(texts: [Str]) -> Bool {
  all_archives().values().sorted() == texts.map(text => archive_of(text)).sorted()
}

// Merges 500 into current/s, and checks that one archive gained it, or else that none changed.
fn expect_no_harm(take other: Meddler) {
  set_seasons()
  file_details.make_symlink("2027", "next")
  (folder, name) = current_target()
  move = other.move
  var is_merged = true
  with Meddling = other, Disk, FileInfo, Fs = Watched {} {
    _ = merge_in_pieces(folder, name, [], 12, none, 30, add => add(records("500e"))) catch e {
      is_merged = false
      if move.leaves_no_archive() {
        expect e is TargetChanged(_) | CantMerge.missing_target | io.Error { reason: :missing, .. }
      } else {
        expect e is TargetChanged(_)
      }
    }

    expect Meddling.step.calls.size + Meddling.step_to_read.calls.size < enough_calls

    // The limit begins with the last check, which looks at the folder and then at the archive. So
    // it can miss an archive that changes folders between the two.
    if move is :swap_archives_and_links and Meddling.came_last() { return }
  }

  if is_merged {
    expect archives_are(["100a 250b 250c 500e 900d", next_season])
      or archives_are([old_strikes, "500e {next_season}"])
  } else {
    expect archives_are([old_strikes, next_season])
  }
}

test "whenever files, folders or links move, a merge adds to one archive or changes none" {
  expect_no_harm(Meddler { move: each(Move.all), calls_left: each(0..enough_calls) })
}

test "if a swap is undone while a merge reads or copies, it adds to one archive or changes none" {
  expect_no_harm(Meddler {
    move: each(Move.swap_links, :swap_folders, :swap_archives),
    calls_left: each(0..enough_calls),
    reads_left: each(0, 2, 5),
  })
}

test "whenever its link is switched, a merge only succeeds if it had that archive's turn" {
  set_seasons()
  file_details.make_symlink("2027", "next")
  (folder, name) = current_target()
  other = Meddler { move: :swap_links, calls_left: each(0..enough_calls) }
  var has_turn = false
  with Meddling = other, Disk, FileInfo, Fs = Watched {} {
    _ = merge(folder, name, 12, _ => {
      _ = merge(folder, name, 99, _ => {}) catch e { has_turn = e is CantMerge.busy }
    }) catch TargetChanged(_) {
      return
    }
  }

  expect has_turn
}
