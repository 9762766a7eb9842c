// The program of test/stopping.sh. It merges as README.md advises for letting other tasks run, in a
// task that's canceled or runs out of time, and panics if that leaves anything that it shouldn't.

import cli
import cores
import grants
import io
import strikes { MergeCounts }
import tasks
import strikes/disk

// Makes that many merges into the archive "storm" in the current folder, each of that many strikes.
data Options { merges: Size, strikes: Size }

Options is cli.Cli { merges as "MERGES", strikes as "STRIKES" }

const batch_count = 4000

fn main() -> u8 {
  options = cli.read<Options>("stopped_merges") catch e { return cli.report(e) }
  start = Clock.monotonic()
  check(() => merge_as_advised(options.strikes))
  whole = Clock.monotonic() - start
  for i in 0..options.merges {
    delay = whole * Random.below(1000) / 1000
    check(() => if i % 2 == 0 {
      tasks.limit_waits(delay, () => merge_as_advised(options.strikes))
    } else {
      tasks.cancel_when(() => merge_as_advised(options.strikes), () => { _ = tasks.sleep(delay) })
    })
  }

  0
}

fn merge_as_advised(count: Size) -> MergeCounts {
  tasks.uncanceled(forever, () => cores.without_blocking(() => {
    disk.merge(grants.writable("."), "storm", 8, add => {
      for first in 0..count by batch_count {
        var batch = List<u8>()
        for time in first..min(first + batch_count, count) { batch.put_le_i64(500 + time) }
        add(batch)
      }
    })
  }))
}

// The target has to be as it was, unless `merge` returns its counts.
fn check<E>(merge: fn() -> MergeCounts fails E) {
  disk.save(grants.writable("."), "storm", 8, add => {
    for time in [100, 250, 250, 900] { add(u64(time).le_bytes()) }
  })

  added = merge().added catch _ { 0 }
  found = disk.Reader.open(io.open("storm")).index.record_count()
  names = io.list_names(".").filter(name => name != ".storm.lock")
  if found != 4 + added or names != ["storm"] {
    Console.print("it reported {added} added, and left {found} strikes, and the files {names}")
    panic("a stopped merge left something behind")
  }
}
