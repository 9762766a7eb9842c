// Times a season's archive: saving it, encoding it, and looking up moments in both.

import cli
import grants
import io
import random
import strikes
import strikes/disk

import /src/demo/storms { Burstiness, Weather }

// Times saves and lookups of simulated lightning, in FOLDER/season.strikes and in memory.
data Options {
  folder: cli.File,
  strikes: Count = 100_000_000,          // how many strikes to simulate
  lookups: Size = 5_000_000,             // how many moments to look up
  batch: Count = 4000,                   // how many strikes to save at a time
  record_size: strikes.RecordSize = 16,  // the bytes in a record
  max_error: u32 = 32,                   // the furthest that a prediction may be off
  burstiness: Burstiness = 3,            // from 0 (steady) to 10
}

type Count = Int where it >= 1

Options is cli.Cli { folder as "FOLDER" }

const file_name = "season.strikes"

fn main() -> u8 {
  options = cli.read<Options>("season") catch e { return cli.report(e) }
  (size, max_error) = (options.record_size, options.max_error)
  all = simulate_storms(options)
  moments = pick_moments(all, options)

  var lap = Clock.monotonic()
  disk.save(grants.writable(options.folder.path()), file_name, size, max_error, add => {
    for batch in all.chunks(options.batch * size) { add(batch) }
  })

  report("save", edit lap)
  bytes = strikes.encode(all, size, max_error)
  report("encode", edit lap)

  reader = disk.Reader.open(io.open("{options.folder.path()}/{file_name}"))
  archive = strikes.Archive.open(bytes)
  report("open", edit lap)

  in_file = digest(moments, moment => reader.find(moment))
  report("find in the file", edit lap)
  in_memory = digest(moments, moment => archive.find(moment))
  report("find in memory", edit lap)

  Console.print("{archive.index.segment_count()} segments, answers {in_file} and {in_memory}")
  u8(in_file != in_memory)
}

fn simulate_storms(options: Options) -> List<u8> {
  var weather = Weather(1, options.burstiness), all = List<u8>()
  all.reserve_exact(options.strikes * options.record_size)
  for position in 0..options.strikes {
    all.put_le_i64(weather.next().time)
    all.grow_by(options.record_size - 8, u8.wrap(position))
  }

  all
}

// Half are at a strike, and half are between one and the next.
fn pick_moments(all: [u8], options: Options) -> List<Int> {
  var rng = random.new(2)
  List.filled_by(options.lookups, _ => {
    position = rng.below(options.strikes)
    time = Int.wrap(all.load_le64(position * options.record_size))
    next = Int.wrap(all.load_le64(min(position + 1, options.strikes - 1) * options.record_size))
    if rng.chance(0.5) { time } else { time + 1 + rng.below(max(next - time - 1, 1)) }
  })
}

// Uses every part of every answer, so that none of the work can be dropped.
fn digest<E>(moments: [Int], find: fn(Int) -> strikes.Strike? fails E) -> Int fails E {
  var sum = 0
  for moment in moments {
    if find(moment) is some(strike) {
      sum = sum *% 31 +% strike.position +% strike.time +% Int(strike.record.last() else 0)
    }
  }

  sum
}

fn report(step: Str, edit lap: MonotonicTime) {
  now = Clock.monotonic()
  io.print_error("{step}: {(F64((now - lap).micros()) / 1000.0).to_fixed(3)} ms")
  lap = Clock.monotonic()
}
