// A series with its blips taken out: the spikes and dips that are known not to have lasted.
import ./coverage { Coverage }
import ./history { Measurement, median_time }
import ./levels { Level, find_levels, log_time }
import ./slowdown { Percent, min_builds }

// A slowdown counts if it's at least `min_rise`, and isn't over within `lasting` builds.
pub data Criteria { min_rise: Percent, lasting: BuildCount }
pub type BuildCount = Int where min_builds <= it <= 1_000_000

// Returns `min_rise` as a difference between logarithms of times.
pub fn Criteria.log_rise(self) -> F64 { (1.0 + F64(@min_rise) / 100.0).ln() }

pub data Shape { series: List<Measurement>, levels: List<Level>, noise: F64 }

pub fn without_blips(
  series: [Measurement],
  noise: F64,
  coverage: Coverage,
  criteria: Criteria,
) -> Shape {
  claim every measurement in result.series { series.has(measurement) }

  var kept = copy series
  loop {
    shape = Shape { series: kept, levels: find_levels(kept, noise), noise }
    blips = shape.least_blips(coverage, criteria)
    if blips.is_empty() { return shape }
    for _, blip in reverse blips { kept.remove_range(blip.start, blip.end) }
  }
}

// The ordinary builds between two spikes look like a dip, and stop looking like one when the spikes
// are gone. So the smallest blips go first, and among those the spikes, which are more common.
fn Shape.least_blips(self, coverage: Coverage, criteria: Criteria) -> List<Level> {
  var blips = List<(Level, (Size, Bool))>()
  for index, level in @levels {
    if @is_blip(index, coverage, criteria) {
      is_dip = @height(index) < @height(index - 1)
      blips.push((level, (level.size(), is_dip)))
    }
  }

  least = blips.map(((_, rank)) => rank).min() else return []
  blips.filter(((_, rank)) => rank == least).map(((level, _)) => level)
}

fn Shape.is_blip(self, index: Size, coverage: Coverage, criteria: Criteria) -> Bool {
  if not @is_interior(index) { return false }

  // The level can have held only for these builds.
  level = @levels[index]
  start = @series[level.start - 1].build + 1
  end = @series[level.end].build
  if level.size() < min_builds and coverage.bisect(start, end) is none { return true }
  end - start < criteria.lasting and @is_detour(index, criteria)
}

fn Shape.is_interior(self, index: Size) -> Bool { 0 < index < @levels.size - 1 }

// Returns whether a level is a peak or a dip that leaves the shader about as fast as it found it,
// or faster.
pub fn Shape.is_detour(self, index: Size, criteria: Criteria) -> Bool {
  if not @is_interior(index) { return false }

  rise = @height(index) - @height(index - 1)
  net_rise = @height(index + 1) - @height(index - 1)
  if net_rise >= max(criteria.log_rise(), 2.0 * @noise) { return false }
  if rise > 0.0 { return net_rise < rise / 2.0 }

  // One or two slow builds at the start may be a spike, and so don't make a dip of what follows.
  net_rise > rise and @levels[index].start >= min_builds
}

fn Shape.height(self, index: Size) -> F64 {
  log_time(median_time(@series[@levels[index].start..@levels[index].end]))
}
