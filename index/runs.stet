// Finds the slopes that suit a short *run* of records, with vectors and no branch for each one.
//
// Each step of the run needs a slope of at least one quotient, and under another. This divides in
// floats, and yet gives exactly the integers that fitter.stet would reach a step at a time. The
// operands are exact, and a quotient's rounding keeps its order with any other quotient or whole
// number, unless it makes them equal. So if the tightest quotient isn't a whole number of slope
// units, the true one lies between the same two. If it is, the run is left to the fitter.

import ./model { Slope, slope_one, ticks_between }
import ./records { RecordSize, time_at, times_in }

// A longer run has less to do for each record, but more to do again when a segment ends in it.
pub const run_size = 32

const lanes = 4

// An F64 holds every whole number up to twice this, so a run's sums are exact too.
const exact_limit = 1 << 52

// The slopes from `lowest` to `highest`, inclusive. There may be none.
pub data Cone { lowest: Slope, highest: Slope }

// Returns the slopes that keep a line within `max_error` of a run. The line starts at the moment
// `start`, and `rise` records below the run, and has been fitted up to the moment `latest`. Returns
// none if the run is out of order, or floats can't give the exact answer.
pub inline fn cone_for(
  run: [u8],
  record_size: RecordSize,
  start: Int,
  latest: Int,
  rise: Size,
  max_error: u32,
) -> Cone? {
  require run.size == run_size * record_size, start <= latest
  claim if result is not none { ([latest] + times_in(run, record_size)).is_sorted() }

  var times = [latest; run_size + 1], falls = 0
  for i in 0..run_size {
    invariant every j in 0..=i { times[j] == ([latest] + times_in(run, record_size))[j] }

    times[i + 1] = time_at(run, record_size, i)
  }

  for i in 0..run_size {
    invariant 0 <= falls <= 1 and (falls == 1 or every j in 0..i { times[j] <= times[j + 1] })

    falls |= Int(times[i + 1] < times[i])
  }

  if falls != 0 or rise >= exact_limit or ticks_between(start, times[run_size]) >= exact_limit {
    return none
  }

  var ticks = [F64(latest - start); run_size + 1]
  for i in 0..run_size { ticks[i + 1] = F64(times[i + 1] - start) }

  var needed = [0.0; lanes], limit = [F64.infinity(); lanes], least_rise = [0.0; lanes]
  for lane in 0..lanes { least_rise[lane] = F64(rise - max_error) + F64(lane) }
  width = F64(2 * Int(max_error) + 1)
  for row in 0..run_size / lanes {
    for lane in 0..lanes {
      // A step is the moments from `first` to `last`. A record that shares a moment has none, so it
      // needs no rise, and its limit is looser than the one before it.
      first = ticks[row * lanes + lane] + 1.0
      last = ticks[row * lanes + lane + 1]
      low = (if first <= last { least_rise[lane] } else { 0.0 }) / first
      high = (least_rise[lane] + width) / last
      needed[lane] = larger(low, needed[lane])
      limit[lane] = smaller(high, limit[lane])
      least_rise[lane] += F64(lanes)
    }
  }

  low = larger(larger(needed[0], needed[1]), larger(needed[2], needed[3]))
  high = smaller(smaller(limit[0], limit[1]), smaller(limit[2], limit[3]))
  Cone {
    lowest: if low > 0.0 { (try slope_under(low)) + 1 } else { 0 },
    highest: try slope_under(high),
  }
}

// Returns the steepest slope that's under a quotient, or none if its rounding could have changed
// that.
inline fn slope_under(quotient: F64) -> Slope? {
  units = quotient * F64(slope_one)
  whole = try units.to_int(0, exact_limit)
  if F64(whole) == units { none } else { whole }
}

// These are one instruction each. `max` and `min` take more, to look for a NaN, which can't occur.
inline fn larger(a: F64, b: F64) -> F64 {
  if a > b { a } else { b }
}

inline fn smaller(a: F64, b: F64) -> F64 {
  if a < b { a } else { b }
}
