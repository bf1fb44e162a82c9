// The evidence that a slowdown needs, and the builds that it lets us blame. The search can propose
// anything, since only `establish` can make a Slowdown.
import ./criteria { Percent, is_slower, min_builds }
import ./history { Measurement, median_time }
import ./sides { Sides }

// The builds from `first` to `last`, including both.
pub data Range { first: Size, last: Size } where first <= last

pub fn Range.size(self) -> Int { @last - @first + 1 }

pub fn Range.overlaps(self, other: Range) -> Bool { @first <= other.last and other.first <= @last }

// The measurements on both sides of a jump.
pub type Slowdown { pub readonly sides: Sides }
  claim @sides.before.size >= 3 and @sides.after.size >= 3
  claim is_in_build_order(@sides.before) and is_in_build_order(@sides.after)
  claim @sides.before[@sides.before.size - 1].build < @sides.after[0].build
  claim median_time(@sides.before) < median_time(@sides.after)

// No build is there twice, so a count of measurements is a count of builds.
fn is_in_build_order(series: [Measurement]) -> Bool {
  every i in 1..series.size { series[i - 1].build < series[i].build }
}

pub spec fn Slowdown.has_three_slow_builds(self, min_rise: Percent) -> Bool {
  @sides.after.count(later => later.time * 100 >= median_time(@sides.before) * (100 + min_rise))
    >= 3
}

// Returns a Slowdown if at least three of the later builds, and their median, are slower than the
// earlier builds' median by `min_rise`.
pub fn establish(sides: Sides, min_rise: Percent) -> Slowdown? {
  claim if result is some(found) { found.sides == sides }

  // **One slow sample is never enough.** Three different builds are slower than the earlier median.
  claim if result is some(found) { found.has_three_slow_builds(min_rise) }

  // Evidence isn't refused if every later build is slower than every earlier one.
  claim if sides.before.size >= 3
      and sides.after.size >= 3
      and is_in_build_order(sides.before)
      and is_in_build_order(sides.after)
      and sides.before[sides.before.size - 1].build < sides.after[0].build
      and sides.before.all(
        earlier => sides.after.all(later => later.time * 100 >= earlier.time * (100 + min_rise))
      ) {
    result is not none
  }

  (before, after) = (sides.before[..], sides.after[..])
  if not sides.has_enough_builds() { return none }
  if not (is_in_build_order(before) and is_in_build_order(after)) { return none }
  if before[before.size - 1].build >= after[0].build { return none }

  baseline = sides.time_before()
  if not sides.is_large(min_rise) { return none }
  if after.count(later => is_slower(later.time, baseline, min_rise)) < min_builds { return none }
  Slowdown { sides }
}

// Returns the builds that may have caused it: those after the last one that's known to be fast, up
// to the first that's known to be slow.
pub fn Slowdown.suspects(self) -> Range {
  // **One build is blamed only if it and the build just before it were measured.**
  claim if result.first == result.last {
    @sides.after.any(later => later.build == result.last)
      and @sides.before.any(earlier => earlier.build == result.last - 1)
  }

  // No build between the two sides is let off, and none that was seen to be fast is a suspect.
  claim every build: Size {
    (result.first <= build <= result.last)
      == (@sides.before.all(earlier => earlier.build < build)
        and @sides.after.all(later => build <= later.build))
  }

  Range { first: @sides.before[@sides.before.size - 1].build + 1, last: @sides.after[0].build }
}
