// Which slowdowns have been fixed since.
import ./history { median_time }
import ./search { Slowed }
import ./slowdown { Percent, is_slower }

// Returns whether the time now is less than `min_rise` above the time before the slowdown, and
// nearer to that than to the time after it.
fn is_fixed(slowed: Slowed, min_rise: Percent) -> Bool {
  now = median_time(slowed.newest)
  (before, after) = (slowed.slowdown.time_before(), slowed.slowdown.time_after())
  not is_slower(now, before, min_rise) and (now - before).abs() < (now - after).abs()
}
