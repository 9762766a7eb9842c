// Why the fitter's segments stay within the error, when one is closed and when one takes a run.

part of fitter

// The open segment is between the two lines of its cone, so it can join the closed ones.
proof fn closing_fits(
  closed: [Segment],
  open: Segment,
  highest: Slope,
  times: [Int],
  max_error: Int,
  last: Int,
) {
  require covers_all_time(closed + [open]), open.slope <= highest
  require fits_up_to(closed, times, max_error, open.start - 1)
  require is_never_low(open, times, max_error, last)
  require is_never_high(Segment { ..open, slope: highest }, times, max_error, last)
  claim fits_up_to(closed + [open], times, max_error, last)

  // The lowest line is under the highest, so it's never too high either.
  prove every moment in open.start..=last {
    height(open, moment) <= height(Segment { ..open, slope: highest }, moment)
  }
}

// Whether the times that are `added` may come next, and `line` is the open segment as they see it.
spec fn is_next_run(open: Segment, line: Line, times: [Int], latest: Int, added: [Int]) -> Bool {
  line.start == open.start
    and open.start <= latest
    and line.rise == times.size - open.position
    and (every time in times { time <= latest })
    and added.size > 0
    and is_in_order([latest] + added)
}

// A run leaves the ranks of earlier moments alone, and each later moment is on one of its steps.
proof fn rank_with_run(times: [Int], latest: Int, added: [Int], moment: Int) {
  spec steps = [latest] + added
  spec i = rank(added, moment)

  require every time in times { time <= latest }
  require is_in_order(steps), moment <= steps[added.size]

  claim if moment <= latest {
    rank(times + added, moment) == rank(times, moment)
  } else {
    rank(times + added, moment) == times.size + i
      and 0 <= i < added.size
      and steps[i] < moment <= steps[i + 1]
  }

  rank_is_first(added, moment)  // The moment's rank in the run picks its step.
}

// The closed segments serve the moments before `end`, which no run changes the rank of.
proof fn run_leaves_closed(
  closed: [Segment],
  times: [Int],
  max_error: Int,
  end: Int,
  latest: Int,
  added: [Int],
) {
  require fits_up_to(closed, times, max_error, end - 1),
    end <= latest,
    is_in_order([latest] + added)
  claim fits_up_to(closed, times + added, max_error, end - 1)
}

// A line that's high enough at the start of each step is high enough all along it.
proof fn run_is_never_low(
  open: Segment,
  slope: Slope,
  line: Line,
  times: [Int],
  latest: Int,
  added: [Int],
) {
  require is_next_run(open, line, times, latest, added)
  require is_never_low(open, times, line.max_error, latest)
  require slope >= open.slope, line.is_high_enough([latest] + added, slope)

  spec narrowed = Segment { ..open, slope }
  spec last = added[added.size - 1]

  claim is_never_low(narrowed, times + added, line.max_error, last)

  prove every moment in open.start..=last {
    height(narrowed, moment) >= rank(times + added, moment) - line.max_error
  } by {
    rank_with_run(times, latest, added, moment)
  }
}

// A line that's low enough at the end of each step is low enough all along it.
proof fn run_is_never_high(
  open: Segment,
  slope: Slope,
  line: Line,
  times: [Int],
  latest: Int,
  added: [Int],
) {
  require is_next_run(open, line, times, latest, added)
  require is_never_high(open, times, line.max_error, latest)
  require slope <= open.slope, line.is_low_enough([latest] + added, slope)

  spec narrowed = Segment { ..open, slope }
  spec last = added[added.size - 1]

  claim is_never_high(narrowed, times + added, line.max_error, last)

  prove every moment in open.start..=last {
    height(narrowed, moment) <= rank(times + added, moment) + line.max_error
  } by {
    rank_with_run(times, latest, added, moment)
  }
}
