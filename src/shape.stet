// A series split into levels, and how to take out its blips: the spikes and dips that are known not
// to have lasted.
import ./coverage { Coverage }
import ./criteria { Criteria, min_builds }
import ./drift { fit_lines }
import ./history { Measurement, log_time, median_time }
import ./levels { Level, find_levels }
import ./report { Nanoseconds }
import ./sides { Sides }

// `noise` is what the levels were fitted with.
pub data Shape { series: List<Measurement>, levels: List<Level>, noise: F64 }

pub fn Shape.of(series: [Measurement], noise: F64) -> Shape {
  Shape { series: copy series, levels: find_levels(series, noise), noise }
}

pub fn without_blips(
  series: [Measurement],
  noise: F64,
  coverage: Coverage,
  criteria: Criteria,
) -> Shape {
  claim every measurement in result.series { series.has(measurement) }

  var shape = Shape.of(series, noise)
  loop {
    blips = shape.next_blips(coverage, criteria)
    if blips.is_empty() { return shape }
    for _, blip in reverse blips { shape.series.remove_range(blip.start, blip.end) }
    shape.levels = find_levels(shape.series, noise)
  }
}

// Strays go first, so that one fast build doesn't pass for the end of a slowdown.
fn Shape.next_blips(self, coverage: Coverage, criteria: Criteria) -> List<Level> {
  strays = @least_strays(coverage)
  if not strays.is_empty() { return strays }

  @detours(criteria).filter(detour => @is_brief(detour, criteria))
}

pub fn Shape.is_brief(self, detour: Level, criteria: Criteria) -> Bool {
  (start, end) = @reach(detour)
  end - start < criteria.lasting
}

// The ordinary builds between two spikes look like a dip, and stop looking like one when the spikes
// are gone. So the smallest strays go first, and among those the spikes, which are more common.
fn Shape.least_strays(self, coverage: Coverage) -> List<Level> {
  var strays = List<(Level, (Size, Bool))>()
  for index in 1..@levels.size - 1 {
    level = @levels[index]
    (start, end) = @reach(level)
    if level.size() < min_builds and coverage.bisect(start, end) is none {
      is_dip = @height(index) < @height(index - 1)
      strays.push((level, (level.size(), is_dip)))
    }
  }

  least = strays.map(((_, rank)) => rank).min() else return []
  strays.filter(((_, rank)) => rank == least).map(((level, _)) => level)
}

// Returns the start and end of the builds that a level between two others can have held for.
fn Shape.reach(self, level: Level) -> (Size, Size) {
  (@series[level.start - 1].build + 1, @series[level.end].build)
}

// Returns the peaks and dips that aren't known to have lasted. Each may span several levels. The
// level that one comes back to can't begin another, or the ordinary builds after a brief slowdown
// would pass for a dip, and join it to the next slowdown.
pub fn Shape.detours(self, criteria: Criteria) -> List<Level> {
  var detours = List<Level>()
  for index in 1..@levels.size {
    if detours.last() is some(earlier) and @levels[index].start <= earlier.end { continue }
    detours.push(@detour_from(index, criteria) else continue)
  }

  detours
}

pub fn Shape.detour_from(self, index: Size, criteria: Criteria) -> Level? {
  start = @levels[index].start
  for later in index + 1..@levels.size {
    end = @levels[later].start
    if @series[end - 1].build - @series[start].build + 1 >= criteria.lasting { break }
    if @is_undone(index, later, criteria) { return Level { start, end } }
  }

  none
}

// Returns whether the change into the level at `index` is over by the level at `later`. A rise
// is over once the shader is about as fast as it was, or faster. A fall is over only once it's
// about as slow as it was.
fn Shape.is_undone(self, index: Size, later: Size, criteria: Criteria) -> Bool {
  rise = @height(index) - @height(index - 1)
  net_rise = @height(later) - @height(index - 1)
  tolerance = max(criteria.log_rise(), 2.0 * @noise)
  if net_rise >= tolerance { return false }
  if rise > 0.0 { return net_rise < rise / 2.0 }

  // One or two slow builds at the start may be a spike, and so don't make a dip of what follows.
  net_rise > max(rise, -tolerance)
    and @levels[index].start >= min_builds
    and not @is_gradual_fall(index)
}

// A steady fall is fitted with one level after another, but none of them is a speedup that could
// end.
fn Shape.is_gradual_fall(self, index: Size) -> Bool {
  sides = @sides(index)
  sides.size() >= 3 and fit_lines(sides, @noise).is_gradual_fall()
}

// Returns the two whole levels on each side of the change into the level at `index`.
pub fn Shape.sides(self, index: Size) -> Sides {
  claim result.is_drawn_from(@series)

  Sides { before: copy @measurements(index - 1), after: copy @measurements(index) }
}

pub fn Shape.measurements(self, index: Size) -> [Measurement] {
  @series[@levels[index].start..@levels[index].end]
}

// Returns whether there's a level at `index`, and it's slower than one before it.
pub fn Shape.rises_at(self, index: Size) -> Bool {
  0 < index < @levels.size and @height(index) > @height(index - 1)
}

pub fn Shape.time(self, index: Size) -> Nanoseconds { median_time(@measurements(index)) }

fn Shape.height(self, index: Size) -> F64 { log_time(@time(index)) }
