// Saves, merges, lists or clears up after the archive "storm" in the current folder. test/turns.sh
// and test/hidden_files.sh run several of these at once, and kill some of them.

import cli
import file_changes
import grants
import io
import strikes { CantMerge }
import tasks
import strikes/disk

type Command =
  | create              // save the four strikes to start from
  | deliver(owner: u8)  // make 25 merges of one strike each, from five tasks
  | stall               // deliver a strike, say so, and wait to be killed
  | hold(mark: Text)    // begin to write the archive again, make that file, and wait till it's gone
  | clear               // remove the hidden files of killed saves
  | list                // print each strike's moment and owner

Command is cli.Cli

fn main() -> u8 {
  match cli.read<Command>("shared_archive") catch e { return cli.report(e) } {
    :create => disk.save(grants.writable("."), "storm", 12, add => {
      for time in [100, 250, 251, 900] { add(record(time, 0)) }
    })
    :deliver(owner) => {
      _ = tasks.map_index(5, task => for i in 0..5 { deliver(record(40 * (5 * task + i), owner)) })
    }
    :stall => {
      _ = disk.merge(grants.writable("."), "storm", 12, add => {
        add(record(500, 99))
        io.save("stalled", "")
        _ = tasks.sleep(60s)
        panic("it wasn't killed")
      })
    }
    :hold(mark) => grants.writable(".").save_with("storm", add => {
      add(io.read("storm"))
      io.save("./{mark}", "")
      for _ in 0..600 {
        if io.exists("./{mark}") { _ = tasks.sleep(100ms) }
      }
    })
    :clear => { _ = file_changes.remove_temps(".") }
    :list => {
      archive = disk.Reader.open(io.open("storm"))
      for each_one in archive.records(0, archive.index.record_count()).chunks(12) {
        Console.print("{each_one.load_le64(0)} {each_one.load_le32(8)}")
      }
    }
  }

  0
}

fn record(time: Int, owner: u32) -> List<u8> { concat([u64(time).le_bytes(), owner.le_bytes()]) }

// Tries again for up to a minute, while it's told that the target is busy.
fn deliver(strike: [u8]) {
  give_up = Clock.monotonic() + 60s
  while tasks.sleep(1ms * Random.below(20)) is :woke and Clock.monotonic() < give_up {
    _ = disk.merge(grants.writable("."), "storm", 12, add => add(strike)) catch CantMerge.busy {
      continue
    }

    return
  }

  fail CantMerge.busy
}
