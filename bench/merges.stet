// Times merges of the demo's storms. test/large_merges.sh runs it, and checks what it makes.

import cli
import grants
import io
import unix { Process }
import strikes/disk { Reader }

import /src/demo/storms { Weather, record_size }

// Saves or merges archives in FOLDER, and prints the time and the memory that it took.
data Options { folder: cli.File, command: Command }

type Command =
  | simulate(strikes: Size)  // save the archives to merge, and the right results
  | save(name: Text, source: Text)  // save an archive's records again, to compare with
  | batches(target: Text, source: Text)  // deliver an archive's records in batches
  | archives(target: Text, sources: List<Text>)  // deliver archives

Options is cli.Cli { folder as "FOLDER", command as "COMMAND" }

const batch_count = 4000
const day_count = 365
const strikes_per_late_one = 200

fn main() -> u8 {
  options = cli.read<Options>("merges") catch e { return cli.report(e) }
  path = options.folder.path()
  (folder, start) = (grants.writable(path), Clock.monotonic())
  match options.command {
    :simulate(count) => simulate_archives(folder, count)
    :save(name, source) =>
      disk.save(folder, name, record_size, add => read_batches(open(path, source), add))
    :batches(target, source) => {
      counts = disk.merge(folder, target, record_size, add => read_batches(open(path, source), add))
      Console.print("{counts}")
    }
    :archives(target, sources) => {
      counts = disk.merge_archives(folder, target, sources.map(source => open(path, source)))
      Console.print("{counts}")
    }
  }

  seconds = (Clock.monotonic() - start).float_seconds()
  :ok(_, _, peak) = Process.resource_usage() else panic("the system reports memory")
  Console.print("{seconds.to_fixed(2)} s, {peak / 1_000_000} MB")
  0
}

fn open(folder: Path, name: Str) -> Reader { Reader.open(io.open("{folder}/{name}")) }

fn read_batches<E>(archive: Reader, add: fn([u8]) fails E) {
  count = archive.index.record_count()
  for first in 0..count by batch_count {
    add(archive.records(first, min(first + batch_count, count)))
  }
}

fn simulate_archives(folder: grants.Writable, count: Size) {
  var weather = Weather(1, 3), all = List<u8>(), late = List<u8>()
  var days = List.filled(day_count, List<u8>()), sensors = List.filled(day_count, List<u8>())
  for position in 0..count {
    stroke = weather.next()
    stroke.write_to(edit all)
    stroke.write_to(edit days[position * day_count / count])

    // Sensors overlap as much as archives can. Strikes that share a moment stay together.
    stroke.write_to(edit sensors[stroke.time % day_count])
    if position % strikes_per_late_one == 0 {
      late.put_le_i64(stroke.time)
      late.put_le_i64(position)
    }
  }

  save(folder, "empty", [])
  save(folder, "storms", all)
  save(folder, "late", late)
  save(folder, "storms-then-late", plain_merge(all, late))
  save(folder, "late-then-storms", plain_merge(late, all))
  for i in 0..day_count {
    save(folder, "day-{i.zero_pad(3)}", days[i])
    save(folder, "sensor-{i.zero_pad(3)}", sensors[i])
  }
}

fn save(folder: grants.Writable, name: Str, all: [u8]) {
  disk.save(folder, name, record_size, add => add(all))
}

// At a shared moment, the records of `first` come first.
fn plain_merge(first: [u8], second: [u8]) -> List<u8> {
  var all = List<u8>(), rest = second
  for record in first.chunks(record_size) {
    while not rest.is_empty() and Int.wrap(rest.load_le64(0)) < Int.wrap(record.load_le64(0)) {
      all.extend(rest[..record_size])
      rest = rest[record_size..]
    }

    all.extend(record)
  }

  all.extend(rest)
  all
}
