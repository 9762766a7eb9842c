// Why a run's floats give the same slopes as integers would.

part of runs

// Whether the run is in order, and all of its ticks and rises are exact as floats.
spec fn Line.fits_floats(self, times: Times) -> Bool {
  @rise < exact_limit
    and (every i in 0..=run_size { 0 <= times[i] - @start < exact_limit })
    and every i in 0..run_size { times[i] <= times[i + 1] }
}

// The rounded quotient that step i needs.
spec fn Line.needed_by(self, times: Times, i: Int) -> F64 {
  require 0 <= i < run_size

  rise = if times[i] < times[i + 1] { @rise + i - @max_error } else { 0 }
  F64(rise) / F64(times[i] + 1 - @start)
}

// The rounded quotient that it allows. That's infinite if it ends at the line's start.
spec fn Line.allowed_by(self, times: Times, i: Int) -> F64 {
  require 0 <= i < run_size

  F64(@rise + i + @max_error + 1) / F64(times[i + 1] - @start)
}

spec fn Line.is_most_needed(self, times: Times, quotient: F64) -> Bool {
  (every i in 0..run_size { @needed_by(times, i) <= quotient })
    and (quotient == 0.0 or any i in 0..run_size { @needed_by(times, i) == quotient })
}

spec fn Line.is_least_allowed(self, times: Times, quotient: F64) -> Bool {
  quotient > 0.0
    and (every i in 0..run_size { quotient <= @allowed_by(times, i) })
    and (quotient == F64.infinity() or any i in 0..run_size { @allowed_by(times, i) == quotient })
}

// What a lane holds once it has been through some rows.
spec fn Line.is_lane(
  self,
  times: Times,
  lane: Int,
  rows: Int,
  least_rise: F64,
  needed: F64,
  limit: F64,
) -> Bool {
  opaque

  least_rise == F64(@rise + rows * lanes + lane - @max_error)
    and needed >= 0.0
    and limit > 0.0
    and (every i in 0..run_size {
      if i % lanes == lane and i < rows * lanes {
        @needed_by(times, i) <= needed and limit <= @allowed_by(times, i)
      }
    })
    and (needed == 0.0 or any i in 0..run_size { @needed_by(times, i) == needed })
    and (limit == F64.infinity() or any i in 0..run_size { @allowed_by(times, i) == limit })
}

// Whether a slope is beyond the margin around a rounded quotient, on one side or the other.
spec fn is_over(slope: Int, quotient: F64) -> Bool {
  slope >= 1 and quotient * just_over_one < F64(min(slope, exact_limit + 1))
}

spec fn is_under(slope: Int, quotient: F64) -> Bool {
  0 <= slope <= exact_limit and F64(slope) <= quotient * just_under_one
}

proof fn sum_is_exact(float: F64, whole: Int, more: Int) {
  require -exact_limit <= whole, 0 <= more <= exact_limit, whole + more < 2 * exact_limit
  require float == F64(whole)
  claim float + F64(more) == F64(whole + more)

  prove F64(whole) + F64(more) == F64(whole + more)
}

// The floats of one step are its two quotients.
proof fn step_quotients(line: Line, times: Times, i: Int, least_rise: F64) {
  require line.fits_floats(times), 0 <= i < run_size
  require least_rise == F64(line.rise + i - line.max_error)

  spec first = F64(times[i] - line.start) + 1.0
  spec last = F64(times[i + 1] - line.start)

  claim (if first <= last { least_rise } else { 0.0 }) / first == line.needed_by(times, i)
  claim (least_rise + F64(2 * Int(line.max_error) + 1)) / last == line.allowed_by(times, i)
  claim line.allowed_by(times, i) > 0.0

  sum_is_exact(F64(times[i] - line.start), times[i] - line.start, 1)
  sum_is_exact(least_rise, line.rise + i - line.max_error, 2 * Int(line.max_error) + 1)
  prove (first <= last) == (times[i] < times[i + 1])
  quotient_is_positive(line.rise + i + line.max_error + 1, times[i + 1] - line.start)
}

// One pass of the vector loop takes a lane through another row.
proof fn next_row(
  line: Line,
  times: Times,
  lane: Int,
  row: Int,
  least_rise: F64,
  needed: F64,
  limit: F64,
) {
  require line.fits_floats(times), 0 <= lane < lanes, 0 <= row < run_size / lanes
  require line.is_lane(times, lane, row, least_rise, needed, limit)

  spec i = row * lanes + lane
  spec first = F64(times[i] - line.start) + 1.0
  spec last = F64(times[i + 1] - line.start)

  claim line.is_lane(
    times,
    lane,
    row + 1,
    least_rise + F64(lanes),
    larger((if first <= last { least_rise } else { 0.0 }) / first, needed),
    smaller((least_rise + F64(2 * Int(line.max_error) + 1)) / last, limit),
  )

  step_quotients(line, times, i, least_rise)
  sum_is_exact(least_rise, line.rise + i - line.max_error, lanes)
}

// Each step is in one of the lanes.
proof fn join_lanes(
  line: Line,
  times: Times,
  least_rise: [F64; lanes],
  needed: [F64; lanes],
  limit: [F64; lanes],
) {
  require every k in 0..lanes {
    line.is_lane(times, k, run_size / lanes, least_rise[k], needed[k], limit[k])
  }

  claim line.is_most_needed(
    times,
    larger(larger(needed[0], needed[1]), larger(needed[2], needed[3])),
  )
  claim line.is_least_allowed(
    times,
    smaller(smaller(limit[0], limit[1]), smaller(limit[2], limit[3])),
  )
}

proof fn quotient_is_positive(rise: Int, ticks: Int) {
  require 1 <= rise < 2 * exact_limit, 0 <= ticks <= exact_limit
  claim F64(rise) / F64(ticks) > 0.0
  claim ticks > 0 or F64(rise) / F64(ticks) == F64.infinity()
}

// The margin covers the rounding of a division, and of the product that applies it. The floats
// have names of their own, so that the prover doesn't allow for a rounding in each conversion.
proof fn margin_is_enough(rise: Int, ticks: Int, slope: Int, x: F64, y: F64, z: F64) {
  require 1 <= rise < 2 * exact_limit, 1 <= ticks <= exact_limit, 1 <= slope <= exact_limit + 1
  require x == F64(rise), y == F64(ticks), z == F64(slope)
  require Int(x) == rise, Int(y) == ticks, Int(z) == slope
  claim if x / y * just_over_one < z { ticks * slope > rise * slope_one }
  claim if x / y * just_under_one >= z { ticks * slope < rise * slope_one }
}

proof fn slope_beyond_margin(rise: Int, ticks: Int, slope: Int) {
  require 1 <= rise < 2 * exact_limit, 1 <= ticks <= exact_limit, 1 <= slope <= exact_limit + 1

  spec quotient = F64(rise) / F64(ticks)

  claim if quotient * just_over_one < F64(slope) { ticks * slope > rise * slope_one }
  claim if quotient * just_under_one >= F64(slope) { ticks * slope < rise * slope_one }

  margin_is_enough(rise, ticks, slope, F64(rise), F64(ticks), F64(slope))
}

proof fn over_true_quotient(rise: Int, ticks: Int, quotient: F64, slope: Int) {
  require 1 <= rise < 2 * exact_limit, 1 <= ticks <= exact_limit
  require F64(rise) / F64(ticks) <= quotient, is_over(slope, quotient)
  claim ticks * slope > rise * slope_one

  over = min(slope, exact_limit + 1)
  prove F64(rise) / F64(ticks) * just_over_one < F64(over)
  slope_beyond_margin(rise, ticks, over)
}

proof fn under_true_quotient(rise: Int, ticks: Int, quotient: F64, slope: Int) {
  require 1 <= rise < 2 * exact_limit, 1 <= ticks <= exact_limit
  require quotient <= F64(rise) / F64(ticks), is_under(slope, quotient)
  claim ticks * slope < rise * slope_one

  prove F64(slope) <= F64(rise) / F64(ticks) * just_under_one

  if slope > 0 { slope_beyond_margin(rise, ticks, slope) }
}

// A slope that's over the largest quotient suits every step, and one that's under it fails a step.
proof fn high_enough_by_quotient(line: Line, times: Times, quotient: F64, slope: Slope) {
  require line.fits_floats(times), line.is_most_needed(times, quotient)
  claim if quotient <= 0.0 or is_over(slope, quotient) { line.is_high_enough(times, slope) } by {
    prove every i in 0..run_size {
      if times[i] < times[i + 1] and line.rise + i > line.max_error {
        (times[i] + 1 - line.start) * slope >= (line.rise + i - line.max_error) * slope_one
      }
    } by {
      quotient_is_positive(line.rise + i - line.max_error, times[i] + 1 - line.start)
      over_true_quotient(line.rise + i - line.max_error, times[i] + 1 - line.start, quotient, slope)
    }
  }

  claim if quotient > 0.0 and is_under(slope - 1, quotient) {
    not line.is_high_enough(times, slope - 1)
  } by {
    prove every i in 0..run_size {
      if line.needed_by(times, i) == quotient { not line.is_high_enough(times, slope - 1) }
    } by {
      prove times[i] < times[i + 1] and line.rise + i > line.max_error
      under_true_quotient(
        line.rise + i - line.max_error,
        times[i] + 1 - line.start,
        quotient,
        slope - 1,
      )
    }
  }
}

// The same for the smallest quotient, the other way around.
proof fn low_enough_by_quotient(line: Line, times: Times, quotient: F64, slope: Slope) {
  require line.fits_floats(times), line.is_least_allowed(times, quotient)
  claim if is_under(slope, quotient) { line.is_low_enough(times, slope) } by {
    prove every i in 0..run_size {
      if times[i + 1] > line.start {
        (times[i + 1] - line.start) * slope < (line.rise + i + line.max_error + 1) * slope_one
      }
    } by {
      under_true_quotient(
        line.rise + i + line.max_error + 1,
        times[i + 1] - line.start,
        quotient,
        slope,
      )
    }
  }

  claim if is_over(slope + 1, quotient) { not line.is_low_enough(times, slope + 1) } by {
    prove every i in 0..run_size {
      if line.allowed_by(times, i) == quotient { not line.is_low_enough(times, slope + 1) }
    } by {
      quotient_is_positive(line.rise + i + line.max_error + 1, times[i + 1] - line.start)
      over_true_quotient(
        line.rise + i + line.max_error + 1,
        times[i + 1] - line.start,
        quotient,
        slope + 1,
      )
    }
  }
}
