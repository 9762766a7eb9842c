// Fits a model to timestamps as they arrive, keeping nothing but its segments.
//
// Rank is a staircase over time. Each new timestamp adds one flat step, made of the moments after
// the previous timestamp and up to this one. A rising line is near all of a step if it's high
// enough at the step's start and low enough at its end. So the fitter keeps the range of slopes
// that suit every step of the open segment (a "shrinking cone"), and starts a new segment when a
// step would leave none. Those slopes are the very integers that are stored.

import ./model { Model, Segment, Slope, slope_one, ticks_between }

pub type Fitter {
  max_error: u32,
  closed: List<Segment> = [],
  // The segment that's being fitted. It has the lowest slope that suits all of its steps.
  open: Segment = Segment { start: Int.min_value(), position: 0, slope: 0 },
  highest_slope: Slope = Int.max_value(),
  // The segments cover the moments up to this one, which is the latest timestamp.
  pub readonly latest: Int = Int.min_value(),
  pub readonly count: Size = 0,
}

pub fn Fitter.new(max_error: u32) -> Fitter { Fitter { max_error } }

pub fn Fitter.add(edit self, time: Int) {
  require time >= @latest

  if time > @latest { @add_step(time) }
  @count += 1
}

pub fn Fitter.finish(take self) -> Model {
  // The last step is the moments after every record.
  if @latest < Int.max_value() { @add_step(Int.max_value()) }
  @closed.push(@open)
  Model { segments: @closed, record_count: @count, max_error: @max_error }
}

// Covers the moments after `latest` and up to `last`, whose rank is `count`.
fn Fitter.add_step(edit self, last: Int) {
  require last > @latest

  first = @latest + 1
  rise = @count - @open.position
  low = raise_slope(@open.slope, ticks_between(@open.start, first), rise - @max_error)
  high = lower_slope(@highest_slope, ticks_between(@open.start, last), rise + @max_error)
  if low <= high {
    @open.slope = Int(low)
    @highest_slope = high
  } else {
    // A flat line at the step's own height always suits it.
    @closed.push(@open)
    @open = Segment { start: first, position: @count, slope: 0 }
    @highest_slope = lower_slope(Int.max_value(), ticks_between(first, last), @max_error)
  }

  @latest = last
}

// Returns the lowest slope, from `slope` up, whose rounded rise over `ticks` is at least `rise`.
// It may be too steep to store.
fn raise_slope(slope: Slope, ticks: u64, rise: Int) -> i128 {
  require ticks > 0

  // Most steps change nothing, and a product shows that far sooner than a quotient would.
  needed = i128(rise) * slope_one
  if i128(ticks) * slope >= needed { slope } else { (needed - 1) / ticks + 1 }
}

// Returns the highest slope, from `slope` down, whose rounded rise over `ticks` is at most `rise`.
fn lower_slope(slope: Slope, ticks: u64, rise: Int) -> Slope {
  require rise >= 0

  allowed = (i128(rise) + 1) * slope_one - 1
  if i128(ticks) * slope <= allowed { slope } else { Int(allowed / ticks) }
}
