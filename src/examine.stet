// Decides what one series shows, and which further reports would settle its doubts.
import ./broken
import ./change { judge_change }
import ./coverage { Coverage, Probe }
import ./criteria { Criteria }
import ./extent { find_extent }
import ./fitted_series { fit }
import ./history { Measurement, log_step }
import ./probing { short_series_probe, step_probe }
import ./sides { Sides }
import ./slowdown { Slowdown }

// The slowdowns and the undecided rises are final only when there are no probes.
pub data Findings {
  slowdowns: List<Slowdown> = [],
  undecided: List<Sides> = [],
  newest: List<Measurement> = [],  // the three newest that aren't of broken builds
  probes: List<Probe> = [],
}

// `has_run` says whether the series' machine timed any shader at all in a build.
pub fn examine(
  series: [Measurement],
  coverage: Coverage,
  criteria: Criteria,
  has_run: fn(Size) -> Bool,
) -> Findings {
  require not series.is_empty()

  // All of the evidence for a slowdown or an undecided rise comes from this one series.
  claim every found in result.slowdowns { found.sides.is_drawn_from(series) }
  claim every rise in result.undecided { rise.is_drawn_from(series) }
  claim every found in result.slowdowns { found.has_three_slow_builds(criteria.min_rise) }
  claim if not result.slowdowns.is_empty() {
    result.newest == broken.set_aside(series, coverage, criteria).series.last_items(3)
  }

  // Seeking a machine takes a round for each build, and judging the series in each would be slow.
  extent = find_extent(series, coverage, criteria, has_run)
  if extent.is_seeking_machine { return Findings { probes: extent.probes } }

  sound = broken.set_aside(series, coverage, criteria)
  var findings = judge_series(sound.series, coverage, criteria)
  var probes = extent.probes + sound.probes + findings.probes

  // One fast result at the end may be a stray, so it mustn't clear anything. But it can't just be
  // dropped, since in a noisy series it may be one of the slow builds that a slowdown needs.
  if sound.series.last_items(2) is [previous, last] and looks_faster(last, previous, criteria) {
    without_last = judge_series(sound.series[..sound.series.size - 1], coverage, criteria)
    probes.extend(without_last.probes)
    if without_last.gravity() > findings.gravity() { findings = without_last }
  }

  Findings { ..findings, newest: copy sound.series.last_items(3), probes }
}

// Taking back half of the smallest rise is enough to pass for a fix.
fn looks_faster(measurement: Measurement, other: Measurement, criteria: Criteria) -> Bool {
  log_step(measurement, other) >= criteria.log_rise() / 2.0
}

// Slowdowns count first, and then undecided rises that are more than one spike.
fn Findings.gravity(self) -> (Int, Int) {
  (@slowdowns.size, @undecided.count(rise => rise.after.size > 1))
}

fn judge_series(series: [Measurement], coverage: Coverage, criteria: Criteria) -> Findings {
  claim every found in result.slowdowns { found.sides.is_drawn_from(series) }
  claim every rise in result.undecided { rise.is_drawn_from(series) }
  claim every found in result.slowdowns { found.has_three_slow_builds(criteria.min_rise) }

  var findings = Findings {}
  if series.size == 1 { return findings }

  if short_series_probe(series, coverage, criteria) is some(probe) { findings.probes.push(probe) }

  fitted = fit(series, coverage, criteria)
  for index in 1..fitted.shape.levels.size {
    match judge_change(index, fitted, coverage, criteria) {
      :no_slowdown => {}
      :slowed(slowdown) => findings.slowdowns.push(slowdown)
      :undecided(rise) => findings.undecided.push(rise)
      :needs(probe) => findings.probes.push(probe)
    }
  }

  if findings.probes.is_empty() and step_probe(fitted, coverage, criteria) is some(probe) {
    findings.probes.push(probe)
  }

  findings
}
