// Times and checks the nearest strikes to random moments. test/twenty_million.sh runs it.

import cli
import io
import random
import strikes { Archive, Nearest }
import strikes/disk { Reader }

// Compares ARCHIVE's nearest strikes, in the file and in memory, with those of a binary search.
data Options {
  archive: cli.File,
  moments: Size = 1_000_000,  // how many moments to draw, from its first strike to its last
}

Options is cli.Cli { archive as "ARCHIVE" }

data Probe { moment: Int, expected: Nearest }

type Problem = no_strikes | wrong_answer(Int)

Problem is Shown {
  fn text(self) -> Text {
    match self {
      :no_strikes => "the archive is empty"
      :wrong_answer(moment) => "moment {moment} gave the wrong nearest strike"
    }
  }
}

fn main() -> u8 {
  options = cli.read<Options>("nearest") catch e { return cli.report(e) }
  reader = Reader.open(io.open(options.archive.path()))
  bytes = io.read(options.archive.path())
  archive = Archive.open(bytes)
  probes = draw_probes(bytes[archive.index.size..], archive.index.record_size, options.moments)
  time_probes("in the file", probes, moment => reader.find_nearest(moment))
  time_probes("in memory", probes, moment => archive.find_nearest(moment))
  0
}

fn draw_probes(all: [u8], record_size: Size, count: Size) -> List<Probe> {
  times = all.chunks(record_size).map(record => Int.wrap(record.load_le64(0)))
  first = times.first() else fail Problem.no_strikes
  span = times[times.size - 1] - first
  var rng = random.new(3)
  List.filled_by(count, _ => {
    moment = first + rng.below(span + 1)
    position = search_nearest(times, moment)
    (time, record) = (times[position], all.chunk(position, record_size))
    Probe { moment, expected: Nearest { position, time, record, offset: time - moment } }
  })
}

// The moment is never after the last time.
fn search_nearest(times: [Int], moment: Int) -> Size {
  after = times.partition_point(time => time < moment)
  if after == 0 or times[after] - moment < moment - times[after - 1] { return after }
  times.partition_point(time => time < times[after - 1])
}

fn time_probes<E>(how: Str, probes: [Probe], find: fn(Int) -> Nearest? fails E) fails E | Problem {
  start = Clock.monotonic()
  for probe in probes {
    if find(probe.moment) != probe.expected { fail Problem.wrong_answer(probe.moment) }
  }

  seconds = (Clock.monotonic() - start).float_seconds().to_fixed(2)
  Console.print(
    "{probes.size.with_commas()} nearest strikes {how} were all right, and took {seconds} s"
  )
}
