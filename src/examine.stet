// Decides what one series shows, and which further reports would settle its doubts.
import ./broken
import ./coverage { Coverage, Probe }
import ./criteria { Criteria, is_slower, min_builds }
import ./drift { estimate_drift, fit_lines }
import ./extent { find_extent }
import ./fitted_series { FittedSeries, fit }
import ./flips { Explanation, TwoTimes }
import ./history { Measurement, log_step, log_time, position }
import ./levels { Level }
import ./noise { jitter, noise_floor, noise_near, overall_noise, seems_noiseless, step_scatter }
import ./sides { Sides, max_side_size }
import ./slowdown { Slowdown, establish }

// How many measurements the noise is estimated from, if the archive has them. A high estimate gets
// more, since a few jumps in a short series look like noise.
const steady_series_size = 8
const noisy_series_size = 24

// About how many of a slowdown's first `lasting` builds are checked to see that it wasn't fixed.
const recovery_checks = 8

// How many standard errors a jump has to be. It's high, since thousands of series are tried.
const min_standard_errors = 5.0

// A rise that's within this many standard errors of `min_rise` could be on either side of it.
const borderline_errors = 2.0

// A borderline rise is looked into if it's this share of `min_rise`, and this many standard errors.
// Among thousands of series, noise would often pass a lower bar.
const likely_share = 0.75
const likely_errors = 3.0

// A step between two measurements is unusual if it's this many standard deviations of such steps.
const unusual_step = 6.0

// How much a single step may understate a jump, in standard deviations of the noise.
const step_allowance = 4.0

// A run of slow builds isn't believed if a series' spikes would line up like that more often.
const max_chance_of_spikes = 0.0001

// The slowdowns and the undecided rises are final only when there are no probes.
pub data Findings {
  slowdowns: List<Slowdown> = [],
  undecided: List<Sides> = [],
  probes: List<Probe> = [],
}

type Verdict = no_slowdown | slowed(Slowdown) | undecided(Sides) | needs(Probe)

type Examination { fitted: FittedSeries, coverage: read Coverage, criteria: Criteria }

// `has_run` says whether the series' machine timed any shader at all in a build.
pub fn examine(
  series: [Measurement],
  coverage: Coverage,
  criteria: Criteria,
  has_run: fn(Size) -> Bool,
) -> Findings {
  require not series.is_empty()

  // All of the evidence for a slowdown or an undecided rise comes from this one series.
  claim every found in result.slowdowns { found.sides.is_drawn_from(series) }
  claim every rise in result.undecided { rise.is_drawn_from(series) }
  claim every found in result.slowdowns { found.has_three_slow_builds(criteria.min_rise) }

  // Seeking a machine takes a round for each build, and judging the series in each would be slow.
  extent = find_extent(series, coverage, criteria, has_run)
  if extent.is_seeking_machine { return Findings { probes: extent.probes } }

  working = broken.set_aside(series, coverage, criteria)
  var findings = judge_series(working.series, coverage, criteria)
  var probes = extent.probes + working.probes + findings.probes

  // One fast result at the end may be a stray, so it mustn't clear anything. But it can't just be
  // dropped, since in a noisy series it may be one of the slow builds that a slowdown needs.
  if working.series.last_items(2) is [previous, last] and looks_faster(last, previous, criteria) {
    without_last = judge_series(working.series[..working.series.size - 1], coverage, criteria)
    probes.extend(without_last.probes)
    if without_last.gravity() > findings.gravity() { findings = without_last }
  }

  Findings { ..findings, probes }
}

// Taking back half of the smallest rise is enough to pass for a fix.
fn looks_faster(measurement: Measurement, other: Measurement, criteria: Criteria) -> Bool {
  log_step(measurement, other) >= criteria.log_rise() / 2.0
}

// Slowdowns count first, and then undecided rises that are more than one spike.
fn Findings.gravity(self) -> (Int, Int) {
  (@slowdowns.size, @undecided.count(rise => rise.after.size > 1))
}

fn judge_series(series: [Measurement], coverage: Coverage, criteria: Criteria) -> Findings {
  claim every found in result.slowdowns { found.sides.is_drawn_from(series) }
  claim every rise in result.undecided { rise.is_drawn_from(series) }
  claim every found in result.slowdowns { found.has_three_slow_builds(criteria.min_rise) }

  var findings = Findings {}
  if series.size == 1 { return findings }

  is_noisy = overall_noise(series) > noise_floor(criteria)
  wanted_size = if is_noisy { noisy_series_size } else { steady_series_size }
  if series.size < wanted_size and widest_gap(series, coverage) is some(probe) {
    findings.probes.push(probe)
  }

  examination = Examination { fitted: fit(series, coverage, criteria), coverage, criteria }
  for index in 1..examination.fitted.shape.levels.size {
    match examination.judge_change(index) {
      :no_slowdown => {}
      :slowed(slowdown) => findings.slowdowns.push(slowdown)
      :undecided(rise) => findings.undecided.push(rise)
      :needs(probe) => findings.probes.push(probe)
    }
  }

  if findings.probes.is_empty() and examination.step_probe() is some(probe) {
    findings.probes.push(probe)
  }

  findings
}

// Small changes and drift can keep a jump from getting a level of its own while the series is
// sparse. So a step between two measurements is narrowed too, if it's unusual and may be large
// enough. It's one at a time, since the builds there may show that such steps are only noise.
fn Examination.step_probe(self) -> Probe? {
  series = @fitted.shape.series[..]
  if series.size < 2 { return none }

  drift = estimate_drift(series)
  is_exact =
    @fitted.shape.noise <= @criteria.log_rise() and seems_noiseless(@fitted.series, @coverage)
  scatter = if is_exact {
    0.0
  } else {
    min(step_scatter(series, drift), 2.0.sqrt() * @fitted.usual_noise)
  }

  for i in 1..series.size {
    rise = drift.possible_rise(series[i - 1], series[i])
    may_be_large = is_slower(series[i].time, series[i - 1].time, @criteria.min_rise)
      or rise + borderline_errors * scatter >= @criteria.log_rise()
    if may_be_large and rise >= unusual_step * scatter {
      step = Sides {
        before: copy series[..i].last_items(min_builds),
        after: copy series[i..].first_items(min_builds),
      }

      if @narrowing_probe(step) is some(probe) { return probe }
    }
  }

  none
}

// Judges the change into the level at `index`. Narrowing costs the most downloads, so it waits
// until the rise is known to be lasting and more than noise.
fn Examination.judge_change(self, index: Size) -> Verdict {
  claim if result is :slowed(found) { found.sides.is_drawn_from(@fitted.shape.series) }
  claim if result is :undecided(rise) { rise.is_drawn_from(@fitted.shape.series) }
  claim if result is :slowed(found) { found.has_three_slow_builds(@criteria.min_rise) }

  window = @window(index)
  noise =
    noise_near(@fitted.around(window.first_after()), @fitted.usual_noise, @coverage, @criteria)
  sides = @steady(window, noise)
  if @is_speedup(sides) and @speedup_probe(index) is some(probe) { return :needs(probe) }
  if not @deserves_a_look(sides, noise) { return :no_slowdown }
  if @duration_probe(index) is some(probe) { return :needs(probe) }

  // A peak stays in the shape if it overlaps a detour that couldn't be settled.
  if @fitted.shape.detour_from(index, @criteria) is some(peak) {
    if @fitted.shape.is_brief(peak, @criteria) { return :no_slowdown }
    if @ends_probe([peak]) is some(probe) { return :needs(probe) }
  }

  if not @stands_out(sides, noise) or @may_be_spikes(sides) { return @strengthen(sides) }

  clear = sides.without_blur(@fitted.shape.noise)
  if @narrowing_probe(clear) is some(probe) { return :needs(probe) }
  if not clear.has_enough_builds() { return @strengthen(sides) }

  near = @near(clear)
  if @objection(index, near, noise) is some(verdict) { return verdict }
  if @recovery_probe(near.first_after()) is some(probe) { return :needs(probe) }
  if @lookback_probe(near) is some(probe) { return :needs(probe) }

  match @explain_rise(index, TwoTimes { fast: sides.time_before(), slow: sides.time_after() }) {
    :flips => return @strengthen(window)
    :likely_jump => if @strengthen(window) is :needs(probe) { return :needs(probe) }
    :jump => {}
  }

  :slowed(establish(near, @criteria.min_rise) else return @strengthen(sides))
}

// Returns the measurements that are weighed for the change at `index`.
fn Examination.window(self, index: Size) -> Sides {
  @fitted.shape.sides(index).nearest(max_side_size)
}

// Levels are fitted with at least the floor's noise. With less than that, they may hide changes.
fn Examination.steady(self, sides: Sides, noise: F64) -> Sides {
  claim result.is_part_of(sides)

  if noise < @fitted.shape.noise { sides.steady(noise, @coverage) } else { sides }
}

fn Examination.near(self, sides: Sides) -> Sides {
  claim result.is_part_of(sides)

  sides.near(@criteria.lasting, @coverage)
}

fn Examination.is_speedup(self, sides: Sides) -> Bool {
  is_slower(sides.time_before(), sides.time_after(), @criteria.min_rise)
}

// One or two measurements can understate a rise, so half the minimum is enough to ask for more.
// So can the medians of long sides, since noise hides the small changes in them.
fn Examination.deserves_a_look(self, sides: Sides, noise: F64) -> Bool {
  if not sides.has_enough_builds() { return sides.log_rise() >= @criteria.log_rise() / 2.0 }
  if sides.is_large(@criteria.min_rise) { return true }

  near = @near(sides)
  near.log_rise() >= likely_share * @criteria.log_rise()
    and (near.is_large(@criteria.min_rise) or @is_borderline(near, noise))
    and (near.log_rise() >= likely_errors * near.error(noise)
      or sides.log_rise() >= likely_errors * sides.error(noise))
}

// Weighs a rise that's been narrowed by the builds next to it. Returns none if they bear it out.
fn Examination.objection(self, index: Size, near: Sides, noise: F64) -> Verdict? {
  claim result is not some(:slowed(_))
  claim if result is some(:undecided(rise)) { rise == near }

  is_large = near.is_large(@criteria.min_rise)
  may_be_creep = @may_be_creep(index, noise)
  may_be_gradual = may_be_creep or not @has_large_step(near, 0.0)
  is_in_doubt = @is_borderline(near, noise) or (is_large and may_be_gradual)
  if is_in_doubt and @closer_look(near) is some(probe) { return :needs(probe) }
  if not is_large { return :no_slowdown }
  if not may_be_gradual { return none }

  allowance = step_allowance * jitter(@fitted.around(near.first_after()), @coverage)
  if not may_be_creep and @has_large_step(near, allowance) { return none }
  :undecided(near)
}

// A creep is fitted with one level after another, and noise can make any of those steps look sharp.
fn Examination.may_be_creep(self, index: Size, noise: F64) -> Bool {
  is_among_rises = @fitted.shape.rises_at(index - 1) or @fitted.shape.rises_at(index + 1)
  fit_lines(@window(index), noise).is_gradual_rise(is_among_rises)
}

fn Examination.is_borderline(self, sides: Sides, noise: F64) -> Bool {
  (sides.log_rise() - @criteria.log_rise()).abs() < borderline_errors * sides.error(noise)
}

// Several small rises in a row can add up to a large one. So one of the suspects has to be slower
// than the measurement before it by `min_rise`, or to fall short of that by less than `allowance`.
fn Examination.has_large_step(self, sides: Sides, allowance: F64) -> Bool {
  span = @fitted.between(sides.last_before(), sides.first_after())
  any i in 1..span.size {
    is_slower(span[i].time, span[i - 1].time, @criteria.min_rise)
      or @criteria.log_rise() - log_step(span[i - 1], span[i]) < allowance
  }
}

// Asks for the nearest unasked build, on the side that has fewer measurements if it can. It fills
// the whole window in the end, since a few distant measurements would flatten the slope of a creep.
fn Examination.closer_look(self, sides: Sides) -> Probe? {
  earlier = @coverage.fill_before(sides.last_before(), max_side_size)
  later = @coverage.fill_after(sides.first_after(), max_side_size)
  if sides.before.size < sides.after.size { earlier else later } else { later else earlier }
}

fn Examination.stands_out(self, sides: Sides, noise: F64) -> Bool {
  error = sides.error(max(noise, noise_floor(@criteria)))
  sides.has_enough_builds() and cautious_rise(sides) >= min_standard_errors * error
}

// The run of slow builds doesn't end with `after`, if whatever follows is slow too.
fn Examination.may_be_spikes(self, sides: Sides) -> Bool {
  (baseline, after) = (sides.time_before(), sides.after)
  rest = @fitted.after(after[after.size - 1].build)
  still_slow =
    rest.find_where(later => not is_slower(later.time, baseline, @criteria.min_rise)) else rest.size
  @fitted.blip_rate().pow(F64(after.size + still_slow)) > max_chance_of_spikes
}

fn Examination.explain_rise(self, index: Size, times: TwoTimes) -> Explanation {
  flips.explain(@fitted.series, @fitted.with_blips(@fitted.shape.sides(index)), times)
}

// A median is the faster of two middle times, which would flatter a rise from a few earlier builds.
// This starts from the slower.
fn cautious_rise(sides: Sides) -> F64 {
  times = sides.before.map(measurement => measurement.time).sorted()
  log_time(sides.time_after()) - log_time(times[times.size / 2])
}

// A peak or a dip that isn't yet known to have lasted needs a closer look at its ends, if it
// touches the level that this change starts from.
fn Examination.duration_probe(self, index: Size) -> Probe? {
  earlier = @fitted.shape.levels[index - 1]
  @ends_probe(
    @fitted.detours.filter(detour => detour.start <= earlier.end and earlier.start <= detour.end)
  )
}

fn Examination.ends_probe(self, detours: [Level]) -> Probe? {
  detours
    .flat_map(detour => [detour.start, detour.end])
    .filter_map(position => widest_gap(@fitted.shape.series[position - 1..position + 1], @coverage))
    .max_by(probe => probe.end - probe.start)
}

// A speedup masks any smaller slowdown that follows it before the next measurement. So it's
// bisected too, until there's no room for one. If it may only be part of a blip, that's settled
// first.
fn Examination.speedup_probe(self, index: Size) -> Probe? {
  split = @fitted.shape.levels[index].start
  (start, end) = (@fitted.shape.series[split - 1].build + 1, @fitted.shape.series[split].build)
  if end - start < min_builds { return none }
  @duration_probe(index) else @coverage.bisect(start, end)
}

// Asks for another measurement, on the side that has fewer if it can. If nothing more could help,
// the rise stays undecided.
fn Examination.strengthen(self, sides: Sides) -> Verdict {
  for side in [sides.before[..], sides.after[..]].sorted_by(side => side.size) {
    if side.size >= max_side_size { break }

    // A side may reach into the gaps next to it.
    start = position(@fitted.shape.series, side[0].build)
    reach =
      @fitted.shape.series[max(start - 1, 0)..min(start + side.size + 1, @fitted.shape.series.size)]
    if widest_gap(reach, @coverage) is some(probe) { return :needs(probe) }
    if side.size < min_builds { break }
  }

  if not sides.is_large(@criteria.min_rise) { return :no_slowdown }

  // If the last fast time was a stray, the rise began earlier, and has more builds to show it.
  if latest_gap(sides.before.last_items(2), @coverage) is some(probe) { return :needs(probe) }

  :undecided(sides)
}

// Bisects the suspect builds. Then it fills in the nearest few on each side, since one stray
// measurement on the way may have sent the bisection to the wrong place.
fn Examination.narrowing_probe(self, sides: Sides) -> Probe? {
  @coverage.bisect(sides.last_before() + 1, sides.first_after())
    else earliest_gap(sides.after.first_items(min_builds), @coverage)
    else latest_gap(sides.before.last_items(min_builds), @coverage)
}

// Returns a probe for the oldest unasked build between these measurements.
fn earliest_gap(stretch: [Measurement], coverage: Coverage) -> Probe? {
  probe = try coverage.bisect(stretch[0].build, stretch[stretch.size - 1].build)
  Probe { ..probe, aim: probe.start }
}

// Returns a probe for the newest unasked build between these measurements.
fn latest_gap(stretch: [Measurement], coverage: Coverage) -> Probe? {
  probe = try coverage.bisect(stretch[0].build, stretch[stretch.size - 1].build)
  Probe { ..probe, aim: probe.end - 1 }
}

// A slowdown that was soon fixed looks lasting if another began before the next measurement. So
// the builds where a fix would show are checked at short intervals.
fn Examination.recovery_probe(self, first_slow: Size) -> Probe? {
  end = min(
    first_slow + @criteria.lasting + min_builds - 1,
    @fitted.series[@fitted.series.size - 1].build,
  )
  @coverage.sample(first_slow, end, @check_stride()).first()
}

// A time that more than doubles may be a return from broken builds. They, and a slowdown that came
// before them, could each fit between two surveyed builds. So those are checked in the same way.
fn Examination.lookback_probe(self, sides: Sides) -> Probe? {
  if 2 * sides.time_before() >= sides.time_after() { return none }

  end = sides.first_after()
  start = max(end - 2 * @criteria.lasting, @fitted.series[0].build)
  @coverage.sample(start, end, @check_stride()).first()
}

fn Examination.check_stride(self) -> Size {
  max(@criteria.lasting.ceil_div(recovery_checks), min_builds)
}

// Returns a probe for the widest gap between these measurements that has builds left to ask about.
fn widest_gap(series: [Measurement], coverage: Coverage) -> Probe? {
  var gaps = List<Probe>()
  for i in 1..series.size {
    if coverage.bisect(series[i - 1].build + 1, series[i].build) is some(gap) { gaps.push(gap) }
  }

  gaps.max_by(gap => gap.end - gap.start)
}
