// Sets aside the builds that seem to fix a slowdown only because they're broken, as when a shader
// draws nothing. Those are fewer than `lasting` builds in a row, each under half of the time before
// the slowdown, after which the slow time returns.
import ./coverage { Coverage, Probe }
import ./criteria { Criteria, is_slower, min_builds }
import ./history { Measurement, log_time, median_time }
import ./levels { Level, find_levels }
import ./noise { noise_amid_jumps, noise_floor }
import ./report { Nanoseconds }

// A series without its broken builds. It's final only when there are no probes.
pub data Working { series: List<Measurement>, probes: List<Probe> = [] }

// A level that isn't broken, and what the shader took just before it.
data Spell { time_before: Nanoseconds, time: Nanoseconds, size: Size }

type Inspection {
  series: [Measurement],
  levels: List<Level>,
  noise: F64,
  coverage: read Coverage,
  criteria: Criteria,
}

pub fn set_aside(series: [Measurement], coverage: Coverage, criteria: Criteria) -> Working {
  claim every measurement in result.series { series.has(measurement) }

  if not any i in 1..series.size { is_under_half(series[i], series[i - 1].time) } {
    return Working { series: copy series }
  }

  noise = noise_amid_jumps(without_falls(series, criteria))
  levels = find_levels(series, max(noise, noise_floor(criteria)))
  inspection = Inspection { series, levels, noise, coverage, criteria }

  var working = Working { series: copy series[..levels[0].end] }, spells = List<Spell>(), index = 1
  var time_before = inspection.time_at_end(0)
  while index < levels.size {
    baselines = inspection.slowdowns_before(index, spells)
    if inspection.probe(index, baselines, time_before) is some(probe) { working.probes.push(probe) }
    if baselines.filter_map(baseline => inspection.broken_until(index, baseline)).first()
        is some(end) {
      index = end
      continue
    }

    spells.push(Spell { time_before, time: inspection.time(index), size: levels[index].size() })
    working.series.extend(series[levels[index].start..levels[index].end])
    time_before = inspection.time_at_end(index)
    index += 1
  }

  working
}

fn is_under_half(measurement: Measurement, time: Nanoseconds) -> Bool {
  2 * measurement.time < time
}

// Broken builds can vary so wildly that a slowdown would be lost in their noise. So that's
// estimated without any build that may be broken.
fn without_falls(series: [Measurement], criteria: Criteria) -> List<Measurement> {
  var kept = copy series[..1]
  for measurement in series[1..] {
    last = kept[kept.size - 1]
    if not is_under_half(measurement, last.time)
        or measurement.build - last.build > criteria.lasting {
      kept.push(measurement)
    }
  }

  kept
}

// Returns the time before each slowdown that was still there when the level at `index` began, if
// that level starts under half of it. A stray fast time on the way is no fix.
fn Inspection.slowdowns_before(self, index: Size, spells: [Spell]) -> List<Nanoseconds> {
  first = @series[@levels[index].start]
  var fastest = spells.last()?.time else return []
  var baselines = List<Nanoseconds>()
  for _, spell in reverse spells {
    if spell.size >= min_builds { fastest = min(fastest, spell.time) }
    if not is_under_half(first, fastest) { break }
    if is_under_half(first, spell.time_before)
        and @is_slow(min(fastest, spell.time), spell.time_before) {
      baselines.push(spell.time_before)
    }
  }

  baselines
}

// After such a fall, any one build could make it a fix, or show that the slow time returned. And if
// a shader is slower after a fall than before it, a slowdown may have begun just before the fall.
fn Inspection.probe(
  self,
  index: Size,
  baselines: [Nanoseconds],
  time_before: Nanoseconds,
) -> Probe? {
  start = @levels[index].start
  (previous, first) = (@series[start - 1], @series[start])
  if baselines.is_empty() {
    _ = try @slow_return(index, time_before)
    return @coverage.bisect(previous.build + 1, first.build)
  }

  end = @series[start..].first_where(later => not is_under_half(later, baselines[0]))?.build
    else @coverage.statuses.size
  @coverage.bisect(previous.build + 1, min(end, first.build + @criteria.lasting))
}

// If broken builds begin with the level at `index`, this returns the index of the level after them.
fn Inspection.broken_until(self, index: Size, baseline: Nanoseconds) -> Size? {
  end = try @slow_return(index, baseline)
  length = @series[@levels[end].start - 1].build + 1 - @series[@levels[index].start].build
  if length < @criteria.lasting { end } else { none }
}

// If the levels from `index` on are under half of `baseline`, and the next is slower than it, this
// returns the index of that one.
fn Inspection.slow_return(self, index: Size, baseline: Nanoseconds) -> Size? {
  count = try @levels[index..].find_where(level => {
    not @series[level.start..level.end].all(measurement => is_under_half(measurement, baseline))
  })

  if count > 0 and @is_slow(@time(index + count), baseline) { index + count } else { none }
}

// These times may rest on one measurement each, so noise gets the benefit of the doubt.
fn Inspection.is_slow(self, time: Nanoseconds, baseline: Nanoseconds) -> Bool {
  shortfall = @criteria.log_rise() - (log_time(time) - log_time(baseline))
  is_slower(time, baseline, @criteria.min_rise)
    or shortfall < min(2.0 * @noise, @criteria.log_rise() / 2.0)
}

fn Inspection.time(self, index: Size) -> Nanoseconds { median_time(@measurements(index)) }

// A level takes in small changes, so this goes by its last few measurements, if they're recent.
fn Inspection.time_at_end(self, index: Size) -> Nanoseconds {
  latest = @measurements(index).last_items(min_builds)
  end = latest[latest.size - 1].build
  median_time(latest.filter(measurement => end - measurement.build < @criteria.lasting))
}

fn Inspection.measurements(self, index: Size) -> [Measurement] {
  @series[@levels[index].start..@levels[index].end]
}
