// Leaves out the slowdowns that have been fixed since.
import ./history { median_time }
import ./search { Outcome, Slowed }
import ./slowdown { Percent, is_slower }

pub fn leave_out(take outcome: Outcome, min_rise: Percent) -> Outcome {
  found_count = outcome.slowed.size
  outcome.slowed.retain(slowed => not is_fixed(slowed, min_rise))
  outcome.fixed_count = found_count - outcome.slowed.size
  outcome
}

// Returns whether the time now is less than `min_rise` above the time before the slowdown, and
// nearer to that than to the time after it.
fn is_fixed(slowed: Slowed, min_rise: Percent) -> Bool {
  now = median_time(slowed.newest)
  (before, after) = (slowed.slowdown.time_before(), slowed.slowdown.time_after())
  not is_slower(now, before, min_rise) and (now - before).abs() < (now - after).abs()
}
