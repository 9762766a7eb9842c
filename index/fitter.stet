// Fits a model to timestamps as they arrive, keeping nothing but its segments.
//
// Rank is a staircase over time. Each new timestamp adds one flat step, made of the moments after
// the previous timestamp and up to this one. A rising line is near all of a step if it's high
// enough at the step's start and low enough at its end. So the fitter keeps the range of slopes
// that suit every step of the open segment (a "shrinking cone"), and starts a new segment when a
// step would leave none. Those slopes are the very integers that are stored.
//
// The cone only ever narrows. So of a short *run* of steps, just two matter: the one that needs the
// steepest slope, and the one that allows the gentlest. Finding those takes no branch or division.

import parallel

import ./model {
  Model, Segment, Slope, covers_all_time, fits_up_to, height, rank, slope_one, ticks_between,
}
import ./records { RecordSize, time_at, times_in }

// A longer run has less to do for each record, but more to do again when a segment ends in it.
const run_size = 32

// How many records a core fits at a time. It's enough for a guess to be of use, even if segments
// are thousands of records long.
type PartSize = Int where 1 <= it <= default_part_size

const default_part_size = 1 << 18

pub type Fitter {
  pub readonly max_error: u32,
  closed: List<Segment> = [],
  // The segment that's being fitted. It has the lowest slope that suits all of its steps.
  open: Segment = Segment { start: Int.min_value(), position: 0, slope: 0 },
  highest_slope: Slope = Int.max_value(),
  // The segments cover the moments up to this one, which is the latest timestamp.
  pub readonly latest: Int = Int.min_value(),
  pub readonly count: Size = 0,
  pub readonly times: ProofOnly<List<Int>> = proof_only([]),
}
  claim @times.size == @count
  claim every time in @times { time <= @latest }
  claim @open.start <= @latest and @open.position <= @count and @open.slope <= @highest_slope
  claim covers_all_time(@closed + [@open])
  claim fits_up_to(@closed, @times, @max_error, @open.start - 1)
  // The cone's lowest line is never too low, and its highest is never too high.
  claim every moment in @open.start..=@latest {
    height(@open, moment) >= rank(@times, moment) - @max_error
  }
  claim every moment in @open.start..=@latest {
    height(Segment { ..@open, slope: @highest_slope }, moment) <= rank(@times, moment) + @max_error
  }

pub fn Fitter.new(max_error: u32) -> Fitter { Fitter { max_error } }

pub fn Fitter.add(edit self, time: Int) {
  require time >= @latest
  claim @times == old @times + [time] and @latest == time and @max_error == old @max_error

  if time > @latest { @add_step(time) }
  @count += 1
  @times = proof_only(@times + [time])
}

// Does what `add` would for each of these records, which are in time order.
pub fn Fitter.add_all(edit self, records: [u8], record_size: RecordSize) {
  require records.size % record_size == 0

  @add_in_parts(records, record_size, default_part_size)
}

// Fits the records in parts of `part_size`, on several cores.
//
// A part's fit has to guess at the segment that's open when the part begins. But a new segment
// depends on nothing before it, so once the guess and the true fit start the same one, they agree
// from there on. That seldom takes more than a few segments. If it never happens, the guess is just
// wasted.
fn Fitter.add_in_parts(edit self, records: [u8], record_size: RecordSize, part_size: PartSize) {
  require records.size % record_size == 0

  part_bytes = part_size * record_size
  if records.size < 2 * part_bytes {
    @add_runs(records, record_size)
    return
  }

  (max_error, count) = (@max_error, @count)
  guesses = parallel.filled_by(records.size.ceil_div(part_bytes), i => {
    // The guess is that all the earlier records came at the earliest moment.
    var guess = Fitter { max_error, count: count + i * part_size }
    guess.add_runs(records.chunk_up_to(i, part_bytes), record_size)
    guess
  })

  for i, guess in take guesses {
    @catch_up(guess, records.chunk_up_to(i, part_bytes), record_size)
  }
}

// Adds the records that `guess` has fitted, and takes its segments as soon as the two agree.
fn Fitter.catch_up(edit self, guess: Fitter, records: [u8], record_size: RecordSize) {
  require records.size % record_size == 0

  closed_before = @closed.size
  var next = 0
  for run in records.chunks(run_size * record_size) {
    @add_runs(run, record_size)
    while next < guess.closed.size and guess.closed[next].start < @open.start { next += 1 }
    theirs = guess.closed.get(next) else guess.open
    if @closed.size > closed_before
        and theirs.start == @open.start
        and theirs.position == @open.position {
      @closed.extend(guess.closed[next..])
      (@open, @highest_slope) = (guess.open, guess.highest_slope)
      (@latest, @count) = (guess.latest, guess.count)
      return
    }
  }
}

fn Fitter.add_runs(edit self, records: [u8], record_size: RecordSize) {
  require records.size % record_size == 0

  for run in records.chunks(run_size * record_size) {
    if not @extend_open(run, record_size) {
      for i in 0..run.size / record_size { @add(time_at(run, record_size, i)) }
    }
  }
}

// A slope, as a fraction that hasn't been rounded.
data Gradient { rise: Int, ticks: Int }

// Adds a run of records to the open segment. Returns false, and changes nothing, if they don't all
// fit there, or if comparing their gradients would take more than 64 bits.
fn Fitter.extend_open(edit self, run: [u8], record_size: RecordSize) -> Bool {
  count = run.size / record_size
  last = time_at(run, record_size, count - 1)
  first_rise = @count - @open.position
  top = first_rise + count + @max_error
  if (i128(ticks_between(@open.start, last)) + 1) * top > Int.max_value() { return false }

  // Each slope has to be at least `needed`, and under `limit`.
  var needed = Gradient { rise: 0, ticks: 1 }
  var limit = Gradient { rise: top, ticks: last - @open.start }
  var previous = @latest - @open.start
  for i in 0..count {
    ticks = time_at(run, record_size, i) - @open.start

    // A record that shares a moment adds no step. Its limit is looser than one that's been applied.
    low = Gradient {
      rise: if ticks > previous { first_rise + i - @max_error } else { 0 },
      ticks: previous + 1,
    }

    high = Gradient { rise: first_rise + i + @max_error + 1, ticks }
    if is_steeper(low, needed) { needed = low }
    if is_steeper(limit, high) { limit = high }
    previous = ticks
  }

  lowest = raise_slope(@open.slope, u64(needed.ticks), needed.rise)
  highest = lower_slope(@highest_slope, u64(limit.ticks), limit.rise - 1)
  if lowest > highest { return false }

  @open.slope = Int(lowest)
  @highest_slope = highest
  @latest = last
  @count += count
  @times = proof_only(@times + times_in(run, record_size))
  true
}

inline fn is_steeper(a: Gradient, b: Gradient) -> Bool { a.rise * b.ticks > b.rise * a.ticks }

pub fn Fitter.finish(take self) -> Model {
  claim result.record_count == old @count and result.max_error == old @max_error
  claim fits_up_to(result.segments, old @times, old @max_error, Int.max_value())

  // The last step is the moments after every record.
  if @latest < Int.max_value() { @add_step(Int.max_value()) }
  proof closing_fits(@closed, @open, @highest_slope, @times, @max_error, @latest)
  Model(@closed + [@open], @count, @max_error)
}

// Covers the moments after `latest` and up to `last`, whose rank is `count`.
fn Fitter.add_step(edit self, last: Int) {
  require last > @latest
  claim @latest == last and @times == old @times and @max_error == old @max_error

  first = @latest + 1
  rise = @count - @open.position
  low = raise_slope(@open.slope, ticks_between(@open.start, first), rise - @max_error)
  high = lower_slope(@highest_slope, ticks_between(@open.start, last), rise + @max_error)
  if low <= high {
    @open.slope = Int(low)
    @highest_slope = high
  } else {
    // A flat line at the step's own height always suits it.
    @closed.push(@open)
    @open = Segment { start: first, position: @count, slope: 0 }
    @highest_slope = lower_slope(Int.max_value(), ticks_between(first, last), @max_error)
  }

  @latest = last
}

// Returns the lowest slope, from `slope` up, whose rounded rise over `ticks` is at least `rise`.
// It may be too steep to store.
fn raise_slope(slope: Slope, ticks: u64, rise: Int) -> i128 {
  require ticks > 0
  claim result >= slope and ticks * result >= rise * slope_one

  // Most steps change nothing, and a product shows that far sooner than a quotient would.
  needed = i128(rise) * slope_one
  if i128(ticks) * slope >= needed { slope } else { (needed - 1) / ticks + 1 }
}

// Returns the highest slope, from `slope` down, whose rounded rise over `ticks` is at most `rise`.
fn lower_slope(slope: Slope, ticks: u64, rise: Int) -> Slope {
  require rise >= 0
  claim result <= slope and ticks * result < (rise + 1) * slope_one

  allowed = (i128(rise) + 1) * slope_one - 1
  if i128(ticks) * slope <= allowed { slope } else { Int(allowed / ticks) }
}

// The open segment is between the two lines of its cone, so it can join the closed ones.
proof fn closing_fits(
  closed: [Segment],
  open: Segment,
  highest: Slope,
  times: [Int],
  max_error: Int,
  last: Int,
) {
  require covers_all_time(closed + [open]), open.slope <= highest
  require fits_up_to(closed, times, max_error, open.start - 1)
  require every moment in open.start..=last {
    height(open, moment) >= rank(times, moment) - max_error
  }

  require every moment in open.start..=last {
    height(Segment { ..open, slope: highest }, moment) <= rank(times, moment) + max_error
  }

  claim fits_up_to(closed + [open], times, max_error, last)

  // The lowest line is under the highest, so it's never too high either.
  prove every moment in open.start..=last {
    height(open, moment) <= height(Segment { ..open, slope: highest }, moment)
  }
}
