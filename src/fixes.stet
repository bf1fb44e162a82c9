// Leaves out the slowdowns that have been fixed since.
import ./criteria { Percent, is_slower }
import ./history { median_time }
import ./search { Outcome, Slowed }
import ./sides { Sides }

pub fn leave_out(take outcome: Outcome, min_rise: Percent) -> Outcome {
  // **Just the fixed slowdowns are left out,** and counted. All else is as it was.
  claim result.slowed == (old outcome).slowed.filter(slowed => not is_fixed(slowed, min_rise))
  claim result.fixed_count == (old outcome).slowed.count(slowed => is_fixed(slowed, min_rise))
  claim identical(result, Outcome {
    ..old outcome,
    slowed: result.slowed,
    fixed_count: result.fixed_count,
  })

  found_count = outcome.slowed.size
  outcome.slowed.retain(slowed => not is_fixed(slowed, min_rise))
  outcome.fixed_count = found_count - outcome.slowed.size
  outcome
}

// Whether a time is less than `min_rise` above the time before the slowdown, and below halfway to
// the time after it.
spec fn is_fast_again(time: Int, sides: Sides, min_rise: Int) -> Bool {
  100 * (time - sides.time_before()) < min_rise * sides.time_before()
    and 2 * time < sides.time_before() + sides.time_after()
}

// Returns whether the time now is less than `min_rise` above the time before the slowdown, and
// nearer to that than to the time after it.
pub fn is_fixed(slowed: Slowed, min_rise: Percent) -> Bool {
  // **One fast measurement is never enough,** and two of the three newest always are.
  claim result
    == (slowed.newest.count(newer => is_fast_again(newer.time, slowed.slowdown.sides, min_rise))
      >= 2)

  // **A shader that's still as slow is never called fixed,** whatever one stray time says.
  claim if slowed.newest.count(newer => newer.time >= slowed.slowdown.sides.time_after()) >= 2 {
    not result
  }

  now = median_time(slowed.newest)
  (before, after) = (slowed.slowdown.sides.time_before(), slowed.slowdown.sides.time_after())
  not is_slower(now, before, min_rise) and (now - before).abs() < (now - after).abs()
}
