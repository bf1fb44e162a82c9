// Chooses the report that would do most to settle a doubt about a series, or about a change in it.
// Each of these returns none once the archive has nothing more to offer.
import ./broken { may_end_broken_builds }
import ./coverage { Coverage, Probe }
import ./criteria { Criteria, is_slower, min_builds }
import ./drift { estimate_drift }
import ./fitted_series { FittedSeries }
import ./history { Measurement, position }
import ./levels { Level }
import ./noise { noise_floor, overall_noise, seems_noiseless, step_scatter }
import ./shape { Shape }
import ./sides { Sides, borderline_errors, max_side_size }

// How many measurements the noise is estimated from, if the archive has them. A high estimate gets
// more, since a few jumps in a short series look like noise.
const steady_series_size = 8
const noisy_series_size = 24

// A step between two measurements is unusual if it's this many standard deviations of such steps.
const unusual_step = 6.0

// About how many of a slowdown's first `lasting` builds are checked to see that it wasn't fixed.
const recovery_checks = 8

// ## Whether a series has shown all of its changes

// Fills out a series that has too few measurements to estimate its noise from.
pub fn short_series_probe(series: [Measurement], coverage: Coverage, criteria: Criteria) -> Probe? {
  is_noisy = overall_noise(series) > noise_floor(criteria)
  wanted_size = if is_noisy { noisy_series_size } else { steady_series_size }
  if series.size < wanted_size { widest_gap(series, coverage) } else { none }
}

// Small changes and drift can keep a jump from getting a level of its own while the series is
// sparse. So a step between two measurements is narrowed too, if it's unusual and may be large
// enough. It's one at a time, since the builds there may show that such steps are only noise.
pub fn step_probe(fitted: FittedSeries, coverage: Coverage, criteria: Criteria) -> Probe? {
  series = fitted.shape.series[..]
  if series.size < 2 { return none }

  drift = estimate_drift(series)
  is_exact = fitted.shape.noise <= criteria.log_rise() and seems_noiseless(fitted.series, coverage)
  max_scatter = 2.0.sqrt() * fitted.usual_noise
  scatter = if is_exact { 0.0 } else { min(step_scatter(series, drift), max_scatter) }
  for i in 1..series.size {
    rise = drift.possible_rise(series[i - 1], series[i])
    may_be_large = is_slower(series[i].time, series[i - 1].time, criteria.min_rise)
      or rise + borderline_errors * scatter >= criteria.log_rise()
    if may_be_large and rise >= unusual_step * scatter {
      step = Sides {
        before: copy series[..i].last_items(min_builds),
        after: copy series[i..].first_items(min_builds),
      }

      if narrowing_probe(step, coverage) is some(probe) { return probe }
    }
  }

  none
}

// A speedup into the level at `index` masks any smaller slowdown that follows it before the next
// measurement. So it's bisected too, until there's no room for one. If it may only be part of a
// blip, that's settled first.
pub fn speedup_probe(index: Size, fitted: FittedSeries, coverage: Coverage) -> Probe? {
  split = fitted.shape.levels[index].start
  (start, end) = (fitted.shape.series[split - 1].build + 1, fitted.shape.series[split].build)
  if end - start < min_builds { return none }
  duration_probe(index, fitted, coverage) else coverage.bisect(start, end)
}

// ## Whether a rise lasted

// A peak or a dip that isn't yet known to have lasted needs a closer look at its ends, if it
// touches the level before the one at `index`.
pub fn duration_probe(index: Size, fitted: FittedSeries, coverage: Coverage) -> Probe? {
  earlier = fitted.shape.levels[index - 1]
  touching =
    fitted.detours.filter(detour => detour.start <= earlier.end and earlier.start <= detour.end)
  detour_probe(touching, fitted.shape, coverage)
}

// Bisects the widest gap at either end of any of these detours.
pub fn detour_probe(detours: [Level], shape: Shape, coverage: Coverage) -> Probe? {
  detours
    .flat_map(detour => [detour.start, detour.end])
    .filter_map(end => widest_gap(shape.series[end - 1..end + 1], coverage))
    .max_by(probe => probe.end - probe.start)
}

// A slowdown that was soon fixed looks lasting if another began before the next measurement. So
// the builds where a fix would show are checked at short intervals.
pub fn recovery_probe(
  sides: Sides,
  series: [Measurement],
  coverage: Coverage,
  criteria: Criteria,
) -> Probe? {
  start = sides.first_after()
  end = min(start + criteria.lasting + min_builds - 1, series[series.size - 1].build)
  coverage.sample(start, end, check_stride(criteria)).first()
}

// A very large rise may be a return from broken builds. They, and a slowdown that came before them,
// could each fit between two surveyed builds. So those are checked in the same way.
pub fn lookback_probe(
  sides: Sides,
  series: [Measurement],
  coverage: Coverage,
  criteria: Criteria,
) -> Probe? {
  if not may_end_broken_builds(sides) { return none }

  end = sides.first_after()
  start = max(end - 2 * criteria.lasting, series[0].build)
  coverage.sample(start, end, check_stride(criteria)).first()
}

fn check_stride(criteria: Criteria) -> Size {
  max(criteria.lasting.ceil_div(recovery_checks), min_builds)
}

// ## Whether a rise is real, where it was, and how large

// Asks for another measurement of a rise that has too few, on the side with fewer if it can.
pub fn evidence_probe(
  sides: Sides,
  shape: Shape,
  coverage: Coverage,
  criteria: Criteria,
) -> Probe? {
  for side in [sides.before[..], sides.after[..]].sorted_by(side => side.size) {
    if side.size >= max_side_size { break }

    // A side may reach into the gaps next to it.
    start = position(shape.series, side[0].build)
    reach = shape.series[max(start - 1, 0)..min(start + side.size + 1, shape.series.size)]
    if widest_gap(reach, coverage) is some(probe) { return probe }
    if side.size < min_builds { break }
  }

  if not sides.is_large(criteria.min_rise) { return none }

  // If the last fast time was a stray, the rise began earlier, and has more builds to show it.
  latest_gap(sides.before.last_items(2), coverage)
}

// Bisects the suspect builds. Then it fills in the nearest few on each side, since one stray
// measurement on the way may have sent the bisection to the wrong place.
pub fn narrowing_probe(sides: Sides, coverage: Coverage) -> Probe? {
  coverage.bisect(sides.last_before() + 1, sides.first_after())
    else earliest_gap(sides.after.first_items(min_builds), coverage)
    else latest_gap(sides.before.last_items(min_builds), coverage)
}

// Asks for the nearest unasked build, on the side that has fewer measurements if it can. It fills
// both sides in the end, since a few distant measurements would flatten the slope of a creep.
pub fn nearby_probe(sides: Sides, coverage: Coverage) -> Probe? {
  earlier = coverage.fill_before(sides.last_before(), max_side_size)
  later = coverage.fill_after(sides.first_after(), max_side_size)
  if sides.before.size < sides.after.size { earlier else later } else { later else earlier }
}

// ## Gaps between measurements

// Returns a probe for the oldest unasked build between these measurements.
fn earliest_gap(stretch: [Measurement], coverage: Coverage) -> Probe? {
  probe = try coverage.bisect(stretch[0].build, stretch[stretch.size - 1].build)
  Probe { ..probe, aim: probe.start }
}

// Returns a probe for the newest unasked build between these measurements.
fn latest_gap(stretch: [Measurement], coverage: Coverage) -> Probe? {
  probe = try coverage.bisect(stretch[0].build, stretch[stretch.size - 1].build)
  Probe { ..probe, aim: probe.end - 1 }
}

// Returns a probe for the widest gap between these measurements that has builds left to ask about.
fn widest_gap(stretch: [Measurement], coverage: Coverage) -> Probe? {
  var gaps = List<Probe>()
  for i in 1..stretch.size {
    if coverage.bisect(stretch[i - 1].build + 1, stretch[i].build) is some(gap) { gaps.push(gap) }
  }

  gaps.max_by(gap => gap.end - gap.start)
}
