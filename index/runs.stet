// Finds the slopes that suit a short *run* of records, with vectors and no branch for each one.
//
// Each step of the run needs a slope of at least one quotient, and under another. This divides in
// floats, and yet gives exactly the integers that fitter.stet would reach a step at a time. The
// true quotient is within a small margin of the rounded one, and nearly always all of that margin
// lies between the same two slopes. If it doesn't, and that matters, the run is left to the fitter.

part proofs/runs

import ./model { Slope, slope_one, ticks_between }
import ./records { RecordSize, time_at, times_in }

// A longer run has less to do for each record, but more to do again when a segment ends in it.
pub const run_size = 32

const lanes = 4

// An F64 holds every whole number up to twice this, so a run's sums are exact too.
const exact_limit = 1 << 52

// These turn a quotient into slope units, with a margin of four times what a rounding can change.
const just_under_one: F64 = slope_one - 0.125
const just_over_one: F64 = slope_one + 0.125

// The slopes from `lowest` to `highest`, inclusive. There may be none.
pub data Cone { lowest: Slope, highest: Slope }

// The moment before a run, and then its timestamps. Step i is the moments after times[i] and up to
// times[i + 1], so a record that shares a moment has an empty one.
type Times = [Int; run_size + 1]

// A line whose slope isn't chosen yet. It starts at the moment `start`, and `rise + i` records
// below step i, and has to stay within `max_error` of each step.
pub data Line { start: Int, rise: Size, max_error: u32 }

// Whether the line, with this slope, is high enough at the start of every step.
pub spec fn Line.is_high_enough(self, times: [Int], slope: Int) -> Bool {
  every i in 0..times.size - 1 {
    times[i] == times[i + 1]
      or (times[i] + 1 - @start) * slope >= (@rise + i - @max_error) * slope_one
  }
}

// Whether it's low enough at the end of every step, once it's rounded down.
pub spec fn Line.is_low_enough(self, times: [Int], slope: Int) -> Bool {
  every i in 0..times.size - 1 {
    (times[i + 1] - @start) * slope < (@rise + i + @max_error + 1) * slope_one
  }
}

// Returns the slopes of `so_far` that keep a line within its error of a run, which follows the
// moment `latest`. Returns none if the run is out of order, or floats can't give the exact answer.
pub inline fn cone_for(
  run: [u8],
  record_size: RecordSize,
  latest: Int,
  line: Line,
  so_far: Cone,
) -> Cone? {
  require run.size == run_size * record_size, line.start <= latest
  spec steps = [latest] + times_in(run, record_size)

  claim if result is not none { steps.is_sorted() }

  // Each edge of the cone suits the run, and has moved no further than it had to.
  claim if result is some(cone) {
    cone.lowest >= so_far.lowest
      and line.is_high_enough(steps, cone.lowest)
      and (cone.lowest == so_far.lowest or not line.is_high_enough(steps, cone.lowest - 1))
  }

  claim if result is some(cone) {
    cone.highest <= so_far.highest
      and line.is_low_enough(steps, cone.highest)
      and (cone.highest == so_far.highest or not line.is_low_enough(steps, cone.highest + 1))
  }

  var times = [latest; run_size + 1], falls = 0
  for i in 0..run_size { times[i + 1] = time_at(run, record_size, i) }

  for i in 0..run_size {
    invariant 0 <= falls <= 1 and (falls == 1 or every j in 0..i { times[j] <= times[j + 1] })

    falls |= Int(times[i + 1] < times[i])
  }

  if falls != 0 or line.rise >= exact_limit { return none }
  if ticks_between(line.start, times[run_size]) >= exact_limit { return none }

  prove times[..] == steps
  (low, high) = line.tightest_quotients(times)
  lowest = try raise_to(so_far.lowest, low)
  highest = try lower_to(so_far.highest, high)
  proof high_enough_by_quotient(line, times, low, lowest)
  proof low_enough_by_quotient(line, times, high, highest)
  Cone { lowest, highest }
}

// Returns the largest quotient that a step needs, or 0, and the smallest that one allows.
inline fn Line.tightest_quotients(self, times: Times) -> (F64, F64) {
  proved require @fits_floats(times)
  claim @is_most_needed(times, result.0) and @is_least_allowed(times, result.1)

  var ticks = [F64(times[0] - @start); run_size + 1]
  for i in 0..run_size { ticks[i + 1] = F64(times[i + 1] - @start) }

  var needed = [0.0; lanes], limit = [F64.infinity(); lanes], least_rise = [0.0; lanes]
  for lane in 0..lanes { least_rise[lane] = F64(@rise - @max_error) + F64(lane) }

  width = F64(2 * Int(@max_error) + 1)
  for row in 0..run_size / lanes {
    for lane in 0..lanes {
      invariant every k in 0..lanes {
        @is_lane(times, k, if k < lane { row + 1 } else { row }, least_rise[k], needed[k], limit[k])
      }

      proof next_row(self, times, lane, row, least_rise[lane], needed[lane], limit[lane])

      // An empty step needs no rise, and its limit is looser than the one before it.
      first = ticks[row * lanes + lane] + 1.0
      last = ticks[row * lanes + lane + 1]
      low = (if first <= last { least_rise[lane] } else { 0.0 }) / first
      high = (least_rise[lane] + width) / last
      needed[lane] = larger(low, needed[lane])
      limit[lane] = smaller(high, limit[lane])
      least_rise[lane] += F64(lanes)
    }
  }

  low = larger(larger(needed[0], needed[1]), larger(needed[2], needed[3]))
  high = smaller(smaller(limit[0], limit[1]), smaller(limit[2], limit[3]))
  proof join_lanes(self, times, least_rise, needed, limit)
  (low, high)
}

// Returns the lowest slope, from `slope` up, that reaches a quotient, or none if its rounding could
// have changed that.
inline fn raise_to(slope: Slope, quotient: F64) -> Slope? {
  proved require not quotient.is_nan()
  claim if result is some(raised) {
    raised >= slope
      and (quotient <= 0.0 or is_over(raised, quotient))
      and (raised == slope or (quotient > 0.0 and is_under(raised - 1, quotient)))
  }

  if quotient <= 0.0 { return slope }

  (under, over) = try slopes_around(quotient)
  raised = max(slope, over)
  if raised == max(slope, under + 1) { raised } else { none }
}

// Returns the highest slope, from `slope` down, that's under a quotient, or none if its rounding
// could have changed that.
inline fn lower_to(slope: Slope, quotient: F64) -> Slope? {
  proved require quotient > 0.0
  claim if result is some(lowered) {
    lowered <= slope
      and is_under(lowered, quotient)
      and (lowered == slope or is_over(lowered + 1, quotient))
  }

  (under, over) = try slopes_around(quotient)
  lowered = min(slope, under)
  if lowered == min(slope, over - 1) { lowered } else { none }
}

// Returns a slope that's under the true quotient and one that's over it, however that was rounded.
inline fn slopes_around(quotient: F64) -> (Slope, Slope)? {
  proved require quotient > 0.0
  claim if result is some((under, over)) { is_under(under, quotient) and is_over(over, quotient) }

  under = try (quotient * just_under_one).to_int(0, exact_limit)
  last_in_doubt = try (quotient * just_over_one).to_int(0, exact_limit)
  (under, last_in_doubt + 1)
}

// These are one instruction each. `max` and `min` take more, to look for a NaN, which can't occur.
inline fn larger(a: F64, b: F64) -> F64 {
  if a > b { a } else { b }
}

inline fn smaller(a: F64, b: F64) -> F64 {
  if a < b { a } else { b }
}
