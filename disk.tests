// Helpers that the tests of the parts in disk/ share. Their archive is "storm", on a fake disk.

import system { FakeDisk }
import tasks

import ./merging/plain { records }
import ./testing/samples { archive_of, old_strikes }

with Fs, Disk, FileInfo, FileControl = FakeDisk.new()

fn open_bytes(bytes: [u8], path: Path = "storm") -> Reader {
  io.save(path, bytes)
  Reader.open(io.open(path))
}

// A failure of the caller's own.
type SensorLost {}

fn set_target(text: Str = old_strikes) { io.save("storm", archive_of(text)) }

fn holds(name: Str, text: Str) -> Bool { Fs.files.get(name) == archive_of(text) }

fn deliver(text: Str, replacing: Period? = none) -> MergeCounts {
  merge(grants.writable("."), "storm", 12, replacing, add => add(records(text)))
}

fn merge_unasked(name: Str, record_size: RecordSize = 12, replacing: Period? = none) {
  _ = merge(grants.writable("."), name, record_size, replacing, _ => panic("asked for records"))
}

// Small pieces make a merge of few records read, write and wait several times.
fn deliver_slowly(text: Str) -> MergeCounts {
  merge_in_pieces(grants.writable("."), "storm", [], 12, none, 30, add => {
    for record in records(text).chunks(12) {
      add(record)
      _ = tasks.sleep(1ms)
    }
  })
}
