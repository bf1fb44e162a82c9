// Decides what one series shows, and which further reports would settle its doubts.
import ./broken
import ./coverage { Coverage, Probe }
import ./criteria { Criteria, is_slower }
import ./drift { fit_lines }
import ./extent { find_extent }
import ./fitted_series { FittedSeries, fit }
import ./flips { Explanation, TwoTimes }
import ./history { Measurement, log_step, log_time }
import ./noise { jitter, noise_floor, noise_near }
import ./probing {
  detour_probe, duration_probe, evidence_probe, lookback_probe, narrowing_probe, nearby_probe,
  recovery_probe, short_series_probe, speedup_probe, step_probe,
}
import ./sides { Sides, max_side_size }
import ./slowdown { Slowdown, establish }

// How many standard errors a jump has to be. It's high, since thousands of series are tried.
const min_standard_errors = 5.0

// A borderline rise is looked into if it's this share of `min_rise`, and this many standard errors.
// Among thousands of series, noise would often pass a lower bar.
const likely_share = 0.75
const likely_errors = 3.0

// How much a single step may understate a jump, in standard deviations of the noise.
const step_allowance = 4.0

// A run of slow builds isn't believed if a series' spikes would line up like that more often.
const max_chance_of_spikes = 0.0001

// The slowdowns and the undecided rises are final only when there are no probes.
pub data Findings {
  slowdowns: List<Slowdown> = [],
  undecided: List<Sides> = [],
  probes: List<Probe> = [],
}

type Verdict = no_slowdown | slowed(Slowdown) | undecided(Sides) | needs(Probe)

type Examination { fitted: FittedSeries, coverage: read Coverage, criteria: Criteria }

// `has_run` says whether the series' machine timed any shader at all in a build.
pub fn examine(
  series: [Measurement],
  coverage: Coverage,
  criteria: Criteria,
  has_run: fn(Size) -> Bool,
) -> Findings {
  require not series.is_empty()

  // All of the evidence for a slowdown or an undecided rise comes from this one series.
  claim every found in result.slowdowns { found.sides.is_drawn_from(series) }
  claim every rise in result.undecided { rise.is_drawn_from(series) }
  claim every found in result.slowdowns { found.has_three_slow_builds(criteria.min_rise) }

  // Seeking a machine takes a round for each build, and judging the series in each would be slow.
  extent = find_extent(series, coverage, criteria, has_run)
  if extent.is_seeking_machine { return Findings { probes: extent.probes } }

  working = broken.set_aside(series, coverage, criteria)
  var findings = judge_series(working.series, coverage, criteria)
  var probes = extent.probes + working.probes + findings.probes

  // One fast result at the end may be a stray, so it mustn't clear anything. But it can't just be
  // dropped, since in a noisy series it may be one of the slow builds that a slowdown needs.
  if working.series.last_items(2) is [previous, last] and looks_faster(last, previous, criteria) {
    without_last = judge_series(working.series[..working.series.size - 1], coverage, criteria)
    probes.extend(without_last.probes)
    if without_last.gravity() > findings.gravity() { findings = without_last }
  }

  Findings { ..findings, probes }
}

// Taking back half of the smallest rise is enough to pass for a fix.
fn looks_faster(measurement: Measurement, other: Measurement, criteria: Criteria) -> Bool {
  log_step(measurement, other) >= criteria.log_rise() / 2.0
}

// Slowdowns count first, and then undecided rises that are more than one spike.
fn Findings.gravity(self) -> (Int, Int) {
  (@slowdowns.size, @undecided.count(rise => rise.after.size > 1))
}

fn judge_series(series: [Measurement], coverage: Coverage, criteria: Criteria) -> Findings {
  claim every found in result.slowdowns { found.sides.is_drawn_from(series) }
  claim every rise in result.undecided { rise.is_drawn_from(series) }
  claim every found in result.slowdowns { found.has_three_slow_builds(criteria.min_rise) }

  var findings = Findings {}
  if series.size == 1 { return findings }

  if short_series_probe(series, coverage, criteria) is some(probe) { findings.probes.push(probe) }

  examination = Examination { fitted: fit(series, coverage, criteria), coverage, criteria }
  for index in 1..examination.fitted.shape.levels.size {
    match examination.judge_change(index) {
      :no_slowdown => {}
      :slowed(slowdown) => findings.slowdowns.push(slowdown)
      :undecided(rise) => findings.undecided.push(rise)
      :needs(probe) => findings.probes.push(probe)
    }
  }

  if findings.probes.is_empty()
      and step_probe(examination.fitted, coverage, criteria) is some(probe) {
    findings.probes.push(probe)
  }

  findings
}

// Judges the change into the level at `index`. Narrowing costs the most downloads, so it waits
// until the rise is known to be lasting and more than noise.
fn Examination.judge_change(self, index: Size) -> Verdict {
  claim if result is :slowed(found) { found.sides.is_drawn_from(@fitted.shape.series) }
  claim if result is :undecided(rise) { rise.is_drawn_from(@fitted.shape.series) }
  claim if result is :slowed(found) { found.has_three_slow_builds(@criteria.min_rise) }

  window = @window(index)
  noise =
    noise_near(@fitted.around(window.first_after()), @fitted.usual_noise, @coverage, @criteria)
  sides = @steady(window, noise)
  if @is_speedup(sides) and speedup_probe(index, @fitted, @coverage) is some(probe) {
    return :needs(probe)
  }

  if not @deserves_a_look(sides, noise) { return :no_slowdown }
  if duration_probe(index, @fitted, @coverage) is some(probe) { return :needs(probe) }

  // A peak stays in the shape if it overlaps a detour that couldn't be settled.
  if @fitted.shape.detour_from(index, @criteria) is some(peak) {
    if @fitted.shape.is_brief(peak, @criteria) { return :no_slowdown }
    if detour_probe([peak], @fitted.shape, @coverage) is some(probe) { return :needs(probe) }
  }

  if not @stands_out(sides, noise) or @may_be_spikes(sides) { return @strengthen(sides) }

  clear = sides.without_blur(@fitted.shape.noise)
  if narrowing_probe(clear, @coverage) is some(probe) { return :needs(probe) }
  if not clear.has_enough_builds() { return @strengthen(sides) }

  near = @near(clear)
  if @objection(index, near, noise) is some(verdict) { return verdict }
  if recovery_probe(near, @fitted.series, @coverage, @criteria) is some(probe) {
    return :needs(probe)
  }

  if lookback_probe(near, @fitted.series, @coverage, @criteria) is some(probe) {
    return :needs(probe)
  }

  match @explain_rise(index, TwoTimes { fast: sides.time_before(), slow: sides.time_after() }) {
    :flips => return @strengthen(window)
    :likely_jump => if @strengthen(window) is :needs(probe) { return :needs(probe) }
    :jump => {}
  }

  :slowed(establish(near, @criteria.min_rise) else return @strengthen(sides))
}

// Returns the measurements that are weighed for the change at `index`.
fn Examination.window(self, index: Size) -> Sides {
  @fitted.shape.sides(index).nearest(max_side_size)
}

// Levels are fitted with at least the floor's noise. With less than that, they may hide changes.
fn Examination.steady(self, sides: Sides, noise: F64) -> Sides {
  claim result.is_part_of(sides)

  if noise < @fitted.shape.noise { sides.steady(noise, @coverage) } else { sides }
}

fn Examination.near(self, sides: Sides) -> Sides {
  claim result.is_part_of(sides)

  sides.near(@criteria.lasting, @coverage)
}

fn Examination.is_speedup(self, sides: Sides) -> Bool {
  is_slower(sides.time_before(), sides.time_after(), @criteria.min_rise)
}

// One or two measurements can understate a rise, so half the minimum is enough to ask for more.
// So can the medians of long sides, since noise hides the small changes in them.
fn Examination.deserves_a_look(self, sides: Sides, noise: F64) -> Bool {
  if not sides.has_enough_builds() { return sides.log_rise() >= @criteria.log_rise() / 2.0 }
  if sides.is_large(@criteria.min_rise) { return true }

  near = @near(sides)
  near.log_rise() >= likely_share * @criteria.log_rise()
    and (near.is_large(@criteria.min_rise) or near.is_borderline(noise, @criteria))
    and (near.log_rise() >= likely_errors * near.error(noise)
      or sides.log_rise() >= likely_errors * sides.error(noise))
}

// Weighs a rise that's been narrowed by the builds next to it. Returns none if they bear it out.
fn Examination.objection(self, index: Size, near: Sides, noise: F64) -> Verdict? {
  claim result is not some(:slowed(_))
  claim if result is some(:undecided(rise)) { rise == near }

  is_large = near.is_large(@criteria.min_rise)
  may_be_creep = @may_be_creep(index, noise)
  may_be_gradual = may_be_creep or not @has_large_step(near, 0.0)
  is_in_doubt = near.is_borderline(noise, @criteria) or (is_large and may_be_gradual)
  if is_in_doubt and nearby_probe(near, @coverage) is some(probe) { return :needs(probe) }
  if not is_large { return :no_slowdown }
  if not may_be_gradual { return none }

  allowance = step_allowance * jitter(@fitted.around(near.first_after()), @coverage)
  if not may_be_creep and @has_large_step(near, allowance) { return none }
  :undecided(near)
}

// A creep is fitted with one level after another, and noise can make any of those steps look sharp.
fn Examination.may_be_creep(self, index: Size, noise: F64) -> Bool {
  is_among_rises = @fitted.shape.rises_at(index - 1) or @fitted.shape.rises_at(index + 1)
  fit_lines(@window(index), noise).is_gradual_rise(is_among_rises)
}

// Several small rises in a row can add up to a large one. So one of the suspects has to be slower
// than the measurement before it by `min_rise`, or to fall short of that by less than `allowance`.
fn Examination.has_large_step(self, sides: Sides, allowance: F64) -> Bool {
  span = @fitted.between(sides.last_before(), sides.first_after())
  any i in 1..span.size {
    is_slower(span[i].time, span[i - 1].time, @criteria.min_rise)
      or @criteria.log_rise() - log_step(span[i - 1], span[i]) < allowance
  }
}

fn Examination.stands_out(self, sides: Sides, noise: F64) -> Bool {
  error = sides.error(max(noise, noise_floor(@criteria)))
  sides.has_enough_builds() and cautious_rise(sides) >= min_standard_errors * error
}

// The run of slow builds doesn't end with `after`, if whatever follows is slow too.
fn Examination.may_be_spikes(self, sides: Sides) -> Bool {
  (baseline, after) = (sides.time_before(), sides.after)
  rest = @fitted.after(after[after.size - 1].build)
  still_slow =
    rest.find_where(later => not is_slower(later.time, baseline, @criteria.min_rise)) else rest.size
  @fitted.blip_rate().pow(F64(after.size + still_slow)) > max_chance_of_spikes
}

fn Examination.explain_rise(self, index: Size, times: TwoTimes) -> Explanation {
  flips.explain(@fitted.series, @fitted.with_blips(@fitted.shape.sides(index)), times)
}

// A median is the faster of two middle times, which would flatter a rise from a few earlier builds.
// This starts from the slower.
fn cautious_rise(sides: Sides) -> F64 {
  times = sides.before.map(measurement => measurement.time).sorted()
  log_time(sides.time_after()) - log_time(times[times.size / 2])
}

// If no further measurement could help, a large rise stays undecided.
fn Examination.strengthen(self, sides: Sides) -> Verdict {
  if evidence_probe(sides, @fitted.shape, @coverage, @criteria) is some(probe) {
    return :needs(probe)
  }

  if sides.is_large(@criteria.min_rise) { :undecided(sides) } else { :no_slowdown }
}
