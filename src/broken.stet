// Sets aside the builds that seem to fix a slowdown only because they're broken, as when a shader
// draws nothing. Those are fewer than `lasting` builds in a row, each under half of the time before
// the slowdown, after which the slow time returns.
import ./coverage { Coverage, Probe }
import ./criteria { Criteria, is_slower, min_builds }
import ./history { Measurement, log_time, median_time }
import ./noise { noise_amid_jumps, noise_floor }
import ./report { Nanoseconds }
import ./shape { Shape }
import ./sides { Sides }

// A series without its broken builds. It's final only when there are no probes.
pub data SoundBuilds { series: List<Measurement>, probes: List<Probe> = [] }

// A level that isn't broken, and what the shader took just before it.
data SoundLevel { time_before: Nanoseconds, time: Nanoseconds, size: Size }

type Inspection {
  shape: Shape,
  allowance: F64,  // how far a rise may fall short of `min_rise`, and still count
  coverage: read Coverage,
  criteria: Criteria,
}

pub fn set_aside(series: [Measurement], coverage: Coverage, criteria: Criteria) -> SoundBuilds {
  claim every measurement in result.series { series.has(measurement) }

  if not any i in 1..series.size { is_under_half(series[i].time, series[i - 1].time) } {
    return SoundBuilds { series: copy series }
  }

  inspection = Inspection.new(series, coverage, criteria)
  shape = inspection.shape
  var sound = SoundBuilds { series: copy shape.measurements(0) }, sound_levels = List<SoundLevel>()
  var index = 1, time_before = inspection.time_at_end(0)
  while index < shape.levels.size {
    baselines = inspection.slowdowns_before(index, sound_levels)
    if inspection.probe(index, baselines, time_before) is some(probe) { sound.probes.push(probe) }
    if baselines.filter_map(baseline => inspection.broken_until(index, baseline)).first()
        is some(end) {
      index = end
      continue
    }

    measurements = shape.measurements(index)
    sound_levels.push(SoundLevel { time_before, time: shape.time(index), size: measurements.size })
    sound.series.extend(measurements)
    time_before = inspection.time_at_end(index)
    index += 1
  }

  sound
}

// Returns whether the builds before a rise are fast enough that they could be broken ones.
pub fn may_end_broken_builds(rise: Sides) -> Bool {
  is_under_half(rise.time_before(), rise.time_after())
}

fn is_under_half(time: Nanoseconds, baseline: Nanoseconds) -> Bool { 2 * time < baseline }

fn Inspection.new(series: [Measurement], coverage: Coverage, criteria: Criteria) -> Inspection {
  noise = noise_amid_jumps(without_falls(series, criteria))
  shape = Shape.of(series, max(noise, noise_floor(criteria)))
  Inspection { shape, allowance: min(2.0 * noise, criteria.log_rise() / 2.0), coverage, criteria }
}

// Broken builds can vary so wildly that a slowdown would be lost in their noise. So that's
// estimated without any build that may be broken.
fn without_falls(series: [Measurement], criteria: Criteria) -> List<Measurement> {
  var kept = copy series[..1]
  for measurement in series[1..] {
    last = kept[kept.size - 1]
    if not is_under_half(measurement.time, last.time)
        or measurement.build - last.build > criteria.lasting {
      kept.push(measurement)
    }
  }

  kept
}

// Returns the time before each slowdown that was still there when the level at `index` began, if
// that level starts under half of it. A stray fast time on the way is no fix.
fn Inspection.slowdowns_before(self, index: Size, earlier: [SoundLevel]) -> List<Nanoseconds> {
  first = @shape.measurements(index)[0]
  var fastest = earlier.last()?.time else return []
  var baselines = List<Nanoseconds>()
  for _, level in reverse earlier {
    if level.size >= min_builds { fastest = min(fastest, level.time) }
    if not is_under_half(first.time, fastest) { break }
    if is_under_half(first.time, level.time_before)
        and @is_slow(min(fastest, level.time), level.time_before) {
      baselines.push(level.time_before)
    }
  }

  baselines
}

// After such a fall, any one build could make it a fix, or show that the slow time returned. And if
// a shader is slower after a fall than before it, a slowdown may have begun just before the fall.
fn Inspection.probe(
  self,
  index: Size,
  baselines: [Nanoseconds],
  time_before: Nanoseconds,
) -> Probe? {
  start = @shape.levels[index].start
  (previous, first) = (@shape.series[start - 1], @shape.series[start])
  if baselines.is_empty() {
    _ = try @slow_return(index, time_before)
    return @coverage.bisect(previous.build + 1, first.build)
  }

  rebound = @shape.series[start..].first_where(later => not is_under_half(later.time, baselines[0]))
  end = rebound?.build else @coverage.statuses.size
  @coverage.bisect(previous.build + 1, min(end, first.build + @criteria.lasting))
}

// If broken builds begin with the level at `index`, this returns the index of the level after them.
fn Inspection.broken_until(self, index: Size, baseline: Nanoseconds) -> Size? {
  end = try @slow_return(index, baseline)
  first = @shape.series[@shape.levels[index].start]
  last = @shape.series[@shape.levels[end].start - 1]
  if last.build + 1 - first.build < @criteria.lasting { end } else { none }
}

// If the levels from `index` on are under half of `baseline`, and the next is slower than it, this
// returns the index of that one.
fn Inspection.slow_return(self, index: Size, baseline: Nanoseconds) -> Size? {
  count = try @shape.levels[index..].find_where(level => {
    not @shape.series[level.start..level.end].all(other => is_under_half(other.time, baseline))
  })

  if count > 0 and @is_slow(@shape.time(index + count), baseline) { index + count } else { none }
}

// These times may rest on one measurement each, so noise gets the benefit of the doubt.
fn Inspection.is_slow(self, time: Nanoseconds, baseline: Nanoseconds) -> Bool {
  shortfall = @criteria.log_rise() - (log_time(time) - log_time(baseline))
  is_slower(time, baseline, @criteria.min_rise) or shortfall < @allowance
}

// A level takes in small changes, so this goes by its last few measurements, if they're recent.
fn Inspection.time_at_end(self, index: Size) -> Nanoseconds {
  latest = @shape.measurements(index).last_items(min_builds)
  end = latest[latest.size - 1].build
  median_time(latest.filter(measurement => end - measurement.build < @criteria.lasting))
}
