// Saves an archive of simulated strikes, and times and checks lookups in it.

import cli
import grants
import io
import random
import strikes
import strikes/disk

import ./storms { Burstiness, Weather, record_size }

// Indexes simulated lightning in FOLDER/storms.strikes, and looks up moments in it.
data Options {
  folder: cli.File,
  strikes: Count = 20_000_000,  // how many strikes to simulate
  lookups: Size = 1_000_000,    // how many moments to look up
  max_error: u32 = 32,          // the furthest that a prediction may be off
  burstiness: Burstiness = 3,   // from 0 (steady) to 10
  seed: Int = 1,                // which storms
  compare: Bool,                // also load the file, and race a full binary search
}

type Count = Int where it >= 1

Options is cli.Cli { folder as "FOLDER" }

const file_name = "storms.strikes"
const batch_size = 4096 * record_size

// A moment to look up, and the position of the first strike at or after it. That comes from the
// simulation, and not from the archive.
data Probe { moment: Int, position: Size }

type WrongAnswer { moment: Int }

WrongAnswer is Shown {
  fn text(self) -> Text { "the lookup of moment {@moment} gave the wrong strike" }
}

fn main() -> u8 {
  options = cli.read<Options>("demo") catch e { return cli.report(e) }
  io.make_folders(options.folder.path())
  path: Path = "{options.folder.path()}/{file_name}"

  start = Clock.monotonic()
  var probes = List<Probe>()
  folder = grants.writable(options.folder.path())
  disk.save(folder, file_name, record_size, options.max_error, add => {
    probes = simulate_storms(options, add)
  })

  Console.print(
    "Simulated, indexed and saved {options.strikes.with_commas()} strikes in {since(start)}"
  )

  reader = disk.Reader.open(io.open(path))
  describe(reader.index, probes)
  time_lookups("in the file", probes, moment => reader.find(moment)?.position else options.strikes)
  if options.compare { compare_in_memory(io.read(path), probes) }
  0
}

// Passes the simulated records to `add`, and returns probes from all through them, in random order.
// Half are at a strike, half are in the gap before one, and one is after the last.
fn simulate_storms<E>(options: Options, add: fn([u8]) fails E) -> List<Probe> fails E {
  var weather = Weather(options.seed, options.burstiness), rng = random.stream(options.seed, 1)
  var probes = List<Probe>(), batch = List<u8>()
  var time = 0, gap = 1, first_at_time = 0
  for position in 0..options.strikes {
    stroke = weather.next()
    if stroke.time > time {
      (time, gap, first_at_time) = (stroke.time, stroke.time - time, position)
    }

    while i128(probes.size) * options.strikes < i128(position + 1) * (options.lookups - 1) {
      early_by = if probes.size % 2 == 0 { 0 } else { rng.below(gap) }
      probes.push(Probe { moment: time - early_by, position: first_at_time })
    }

    stroke.write_to(edit batch)
    if batch.size >= batch_size {
      add(batch)
      batch.clear()
    }
  }

  add(batch)
  if options.lookups > 0 {
    probes.push(Probe { moment: time + 1, position: options.strikes })
  }

  rng.shuffle(edit probes)
  probes
}

fn describe(index: strikes.Index, probes: [Probe]) {
  percent = 100.0 * F64(index.size) / F64(index.file_size)
  Console.print(
    "The index has {index.segment_count().with_commas()} segments in "
      + "{index.size.with_commas()} bytes, which is {percent.to_fixed(3)}% of the file"
  )

  var worst = 0
  for probe in probes {
    worst = max(worst, (index.predict(probe.moment) - probe.position).abs())
  }

  Console.print("The worst prediction was off by {worst}, and the limit is {index.max_error()}")
}

fn compare_in_memory(bytes: [u8], probes: [Probe]) {
  archive = strikes.Archive.open(bytes)
  count = archive.index.record_count()
  time_lookups("in memory", probes, moment => archive.find(moment)?.position else count)

  records = archive.records(0, count)
  time_lookups("by binary search in memory", probes, moment => binary_search(records, moment))
}

fn binary_search(records: [u8], moment: Int) -> Int {
  var low = 0, high = records.size / record_size
  while low < high {
    middle = (low + high) / 2
    time = Int.wrap(records.load_le64(middle * record_size))
    if time < moment { low = middle + 1 } else { high = middle }
  }

  low
}

fn time_lookups<E>(how: Str, probes: [Probe], position_of: fn(Int) -> Int fails E)
    fails E | WrongAnswer {
  start = Clock.monotonic()
  for probe in probes {
    if position_of(probe.moment) != probe.position { fail WrongAnswer { moment: probe.moment } }
  }

  Console.print("{probes.size.with_commas()} lookups {how} were all right, and took {since(start)}")
}

fn since(start: MonotonicTime) -> Text {
  "{(Clock.monotonic() - start).float_seconds().to_fixed(2)} s"
}
