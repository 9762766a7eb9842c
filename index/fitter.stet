// Fits a model to timestamps as they arrive, keeping nothing but its segments.
//
// Rank is a staircase over time. Each new timestamp adds one flat step, made of the moments after
// the previous timestamp and up to this one. A rising line is near all of a step if it's high
// enough at the step's start and low enough at its end. So the fitter keeps the range of slopes
// that suit every step of the open segment (a "shrinking cone"), and starts a new segment when a
// step would leave none. Those slopes are the very integers that are stored.
//
// `add` does that plainly. `add_all` gives the very same segments, but takes most records a run at
// a time (runs.stet).

part proofs/fitter

import ./lookup { rank_is_first }
import ./model {
  Model, Segment, Slope, covers_all_time, fits_up_to, height, rank, slope_one, ticks_between,
}
import ./records { RecordSize, cache_line, is_in_order, time_at, times_in, times_in_part }
import ./runs { Cone, Line, cone_for, run_size }

// Each run asks for some memory that a later one will read, this many bytes ahead.
const prefetch_lead = 2048
const prefetch_lines = 8

pub type Fitter {
  pub readonly max_error: u32,
  closed: List<Segment> = [],
  // The segment that's being fitted. It has the lowest slope that suits all of its steps.
  open: Segment = Segment { start: Int.min_value(), position: 0, slope: 0 },
  highest_slope: Slope = Int.max_value(),
  // The segments cover the moments up to this one, which is the latest timestamp.
  pub readonly latest: Int = Int.min_value(),
  pub readonly count: Size = 0,
  pub readonly times: ProofOnly<List<Int>> = proof_only([]),
}
  claim @times.size == @count
  claim every time in @times { time <= @latest }
  claim @open.start <= @latest and @open.position <= @count and @open.slope <= @highest_slope
  claim covers_all_time(@closed + [@open])
  claim fits_up_to(@closed, @times, @max_error, @open.start - 1)
  // The cone's lowest line is never too low, and its highest is never too high.
  claim is_never_low(@open, @times, @max_error, @latest)
  claim is_never_high(Segment { ..@open, slope: @highest_slope }, @times, @max_error, @latest)

spec fn is_never_low(line: Segment, times: [Int], max_error: Int, last: Int) -> Bool {
  every moment in line.start..=last { height(line, moment) >= rank(times, moment) - max_error }
}

spec fn is_never_high(line: Segment, times: [Int], max_error: Int, last: Int) -> Bool {
  every moment in line.start..=last { height(line, moment) <= rank(times, moment) + max_error }
}

pub fn Fitter.new(max_error: u32) -> Fitter { Fitter { max_error } }

pub fn Fitter.add(edit self, time: Int) {
  require time >= @latest
  claim @times == old @times + [time] and @latest == time and @max_error == old @max_error
  claim @closed.starts_with(old @closed)

  if time > @latest { @add_step(time) }
  @count += 1
  @times = proof_only(@times + [time])
}

// Does what `add` would for each of these records. If one is earlier than the last, this adds none
// of them, and returns the position that it would have had.
pub fn Fitter.add_all(edit self, records: [u8], record_size: RecordSize) -> Size? {
  require records.size % record_size == 0
  spec added = times_in(records, record_size)

  claim (result is none) == ([old @latest] + added).is_sorted()
  claim if result is none { @times == old @times + added } else { identical(self, old self) }
  claim if result is none { @latest == (added.last() else old @latest) }
  claim @max_error == old @max_error

  closed_count = @closed.size
  (open, highest_slope, latest, count, times) = (@open, @highest_slope, @latest, @count, @times)
  if @add_runs(records, record_size) { return none }

  position = @count
  @closed.truncate(closed_count)
  (@open, @highest_slope, @latest, @count, @times) = (open, highest_slope, latest, count, times)
  position
}

// Adds records until one is out of order, and returns whether it added them all.
simd fn Fitter.add_runs(edit self, records: [u8], record_size: RecordSize) -> Bool {
  require records.size % record_size == 0
  spec added = times_in(records, record_size)

  claim result == ([old @latest] + added).is_sorted()
  claim if result {
    @times == old @times + added and @latest == ([old @latest] + added)[added.size]
  }

  claim @max_error == old @max_error and @closed.starts_with(old @closed)

  run_bytes = run_size * record_size
  var at: Size = 0, are_segments_long = true
  spec var done = 0
  while at <= records.size - run_bytes {
    invariant 0 <= done <= added.size and at == done * record_size
    invariant @times == old @times + added[..done] and @latest == ([old @latest] + added)[done]
    invariant ([old @latest] + added[..done]).is_sorted()

    proof times_in_part(records, record_size, done, done + run_size)
    spec done += run_size
    for line in 0..prefetch_lines { records.prefetch(at + prefetch_lead + line * cache_line) }
    run = records[at..at + run_bytes]
    at += run_bytes
    if are_segments_long and @extend_open(run, record_size) { continue }

    // If several segments end in this run, the next is unlikely to fit in one.
    closed_count = @closed.size
    if not @add_each(run, record_size) { return false }
    are_segments_long = @closed.size <= closed_count + 1
  }

  proof times_in_part(records, record_size, done, added.size)
  @add_each(records[at..], record_size)
}

// Does the same a step at a time.
inline fn Fitter.add_each(edit self, records: [u8], record_size: RecordSize) -> Bool {
  require records.size % record_size == 0
  spec added = times_in(records, record_size)

  claim result == ([old @latest] + added).is_sorted()
  claim if result {
    @times == old @times + added and @latest == ([old @latest] + added)[added.size]
  }

  claim @max_error == old @max_error and @closed.starts_with(old @closed)

  for i in 0..records.size / record_size {
    invariant @times == old @times + added[..i] and @latest == ([old @latest] + added)[i]
    invariant ([old @latest] + added[..i]).is_sorted()

    time = time_at(records, record_size, i)
    if time < @latest { return false }
    @add(time)
  }

  true
}

// Adds a whole run to the open segment, or else returns false and changes nothing. The cone only
// ever narrows, so if some slopes are left after the run, there were some after each of its steps.
inline fn Fitter.extend_open(edit self, run: [u8], record_size: RecordSize) -> Bool {
  require run.size == run_size * record_size
  spec added = times_in(run, record_size)

  claim if result {
    ([old @latest] + added).is_sorted()
      and @times == old @times + added
      and @latest == added[run_size - 1]
  } else {
    identical(self, old self)
  }

  claim @max_error == old @max_error and @closed == old @closed

  so_far = Cone { lowest: @open.slope, highest: @highest_slope }
  cone = cone_for(run, record_size, @latest, @line(), so_far) else return false
  if cone.lowest > cone.highest { return false }

  @narrow_to(cone, run, record_size)
  true
}

// The open segment, as the next run sees it.
inline fn Fitter.line(self) -> Line {
  Line { start: @open.start, rise: @count - @open.position, max_error: @max_error }
}

// Adds a run to the open segment, given some of its slopes that suit the run too.
inline fn Fitter.narrow_to(edit self, cone: Cone, run: [u8], record_size: RecordSize) {
  require run.size == run_size * record_size
  spec added = times_in(run, record_size)
  spec steps = [old @latest] + added

  proved require steps.is_sorted(), @open.slope <= cone.lowest <= cone.highest <= @highest_slope
  proved require @line().is_high_enough(steps, cone.lowest)
  proved require @line().is_low_enough(steps, cone.highest)
  claim @times == old @times + added and @latest == added[run_size - 1]
  claim @max_error == old @max_error and @closed == old @closed

  spec highest_line = Segment { ..@open, slope: @highest_slope }
  proof run_is_never_low(@open, cone.lowest, @line(), @times, @latest, added)
  proof run_is_never_high(highest_line, cone.highest, @line(), @times, @latest, added)
  proof run_leaves_closed(@closed, @times, @max_error, @open.start, @latest, added)
  @open.slope = cone.lowest
  @highest_slope = cone.highest
  @latest = time_at(run, record_size, run_size - 1)
  @count += run_size
  @times = proof_only(@times + added)
}

pub fn Fitter.finish(take self) -> Model {
  claim result.record_count == old @count and result.max_error == old @max_error
  claim fits_up_to(result.segments, old @times, old @max_error, Int.max_value())

  // The last step is the moments after every record.
  if @latest < Int.max_value() { @add_step(Int.max_value()) }
  proof closing_fits(@closed, @open, @highest_slope, @times, @max_error, @latest)
  Model(@closed + [@open], @count, @max_error)
}

// Covers the moments after `latest` and up to `last`, whose rank is `count`.
fn Fitter.add_step(edit self, last: Int) {
  require last > @latest
  claim @latest == last and @times == old @times and @max_error == old @max_error
  claim @closed.starts_with(old @closed)

  first = @latest + 1
  rise = @count - @open.position
  low = raise_slope(@open.slope, ticks_between(@open.start, first), rise - @max_error)
  high = lower_slope(@highest_slope, ticks_between(@open.start, last), rise + @max_error)
  if low <= high {
    @open.slope = Int(low)
    @highest_slope = high
  } else {
    proof closing_fits(@closed, @open, @highest_slope, @times, @max_error, @latest)

    // A flat line at the step's own height always suits it.
    @closed.push(@open)
    @open = Segment { start: first, position: @count, slope: 0 }
    @highest_slope = lower_slope(Int.max_value(), ticks_between(first, last), @max_error)
  }

  @latest = last
}

// Returns the lowest slope, from `slope` up, whose rounded rise over `ticks` is at least `rise`.
// It may be too steep to store.
fn raise_slope(slope: Slope, ticks: u64, rise: Int) -> i128 {
  require ticks > 0
  claim result >= slope and ticks * result >= rise * slope_one

  // Most steps change nothing, and a product shows that far sooner than a quotient would.
  needed = i128(rise) * slope_one
  if i128(ticks) * slope >= needed { slope } else { (needed - 1) / ticks + 1 }
}

// Returns the highest slope, from `slope` down, whose rounded rise over `ticks` is at most `rise`.
fn lower_slope(slope: Slope, ticks: u64, rise: Int) -> Slope {
  require rise >= 0
  claim result <= slope and ticks * result < (rise + 1) * slope_one

  allowed = (i128(rise) + 1) * slope_one - 1
  if i128(ticks) * slope <= allowed { slope } else { Int(allowed / ticks) }
}
