// Finds the builds that a series spans: where it starts, breaks off, resumes and ends.
import ./coverage { Coverage, Probe }
import ./criteria { Criteria, min_builds }
import ./history { Measurement }

// How many reports in a row have to lack a series to show that it has broken off. Fewer may only
// mean that its machine skipped a build.
const break_size = 3

// What's left to find out about a series' extent. It's known once there are no probes.
pub data Extent { probes: List<Probe>, is_seeking_machine: Bool = false }

// Each kind of probe waits until there are none of the kinds before it. `has_run` says whether the
// series' machine timed any shader at all in a build.
pub fn find_extent(
  series: [Measurement],
  coverage: Coverage,
  criteria: Criteria,
  has_run: fn(Size) -> Bool,
) -> Extent {
  // A report that lacks the whole setup doesn't end a series, since its machine may be idle.
  var probes = resumption_probes(series, coverage, criteria, build => not has_run(build))
  if not probes.is_empty() { return Extent { probes, is_seeking_machine: true } }

  probes = edge_probes(series, coverage, criteria)
  if not probes.is_empty() { return Extent { probes } }

  // Nor does any other report end a series that's often missing from one.
  if is_intermittent(series, coverage) {
    probes = resumption_probes(series, coverage, criteria, _ => true)
  }

  if not probes.is_empty() or series.size == 1 { return Extent { probes } }

  // Now that its ends are known, the builds there are filled in.
  if opening_probe(series, coverage, criteria) is some(probe) { probes.push(probe) }
  if closing_probe(series, coverage, criteria) is some(probe) { probes.push(probe) }
  Extent { probes }
}

// A series breaks off where its source or its setup changes, and nothing beyond can be compared
// with it. So a slowdown just before the break shows only if we find where the break is.
fn edge_probes(series: [Measurement], coverage: Coverage, criteria: Criteria) -> List<Probe> {
  var probes = List<Probe>()
  for i, measurement in series {
    build = measurement.build
    if is_break(series, i, criteria)
        and coverage.report_before(build) is some(other)
        and (i == 0 or series[i - 1].build < other)
        and (coverage.bisect(other + 1, build) else coverage.fill_before(build, break_size))
          is some(probe) {
      probes.push(probe)
    }

    if is_break(series, i + 1, criteria)
        and coverage.report_after(build) is some(other)
        and (i + 1 == series.size or other < series[i + 1].build)
        and (coverage.bisect(build + 1, other) else coverage.fill_after(build, break_size))
          is some(probe) {
      probes.push(probe)
    }
  }

  probes
}

// Returns whether a series is often missing from the report after one that has it, as when its
// shader is only timed at night.
fn is_intermittent(series: [Measurement], coverage: Coverage) -> Bool {
  var lapses = 0
  for i in 1..series.size {
    if coverage.report_after(series[i - 1].build) != series[i].build { lapses += 1 }
  }

  lapses > 0 and 4 * lapses >= series.size - 1
}

// Looks for a series beyond each break, across a gap of up to `lasting` builds, farthest first.
// It waits until the next report there is known. `may_be_pause` is given that one's build, and says
// whether to look.
fn resumption_probes(
  series: [Measurement],
  coverage: Coverage,
  criteria: Criteria,
  may_be_pause: fn(Size) -> Bool,
) -> List<Probe> {
  var probes = List<Probe>()
  reach = criteria.lasting + 1
  for i, measurement in series {
    build = measurement.build
    start = max(build - reach, 0)
    end = min(build + 1 + reach, coverage.statuses.size)
    if is_break(series, i, criteria)
        and coverage.report_before(build) is some(other)
        and coverage.are_neighbors(build, other)
        and may_be_pause(other)
        and coverage.bisect(start, build) is some(probe) {
      probes.push(Probe { ..probe, aim: start })
    }

    if is_break(series, i + 1, criteria)
        and coverage.report_after(build) is some(other)
        and coverage.are_neighbors(build, other)
        and may_be_pause(other)
        and coverage.bisect(build + 1, end) is some(probe) {
      probes.push(Probe { ..probe, aim: end - 1 })
    }
  }

  probes
}

// Returns whether this position is at an end, or follows a gap that could hide a lasting slowdown.
fn is_break(series: [Measurement], position: Size, criteria: Criteria) -> Bool {
  if position == 0 or position == series.size { return true }
  series[position].build - series[position - 1].build > criteria.lasting
}

// Nothing comes before a series' first measurement to show that it's a spike, and as a baseline a
// spike would hide an early slowdown. So the builds after it are filled in until three are
// measured. That's given up once `lasting` reports have been seen there, or a series that breaks
// off at once would cost every report until it resumed.
fn opening_probe(series: [Measurement], coverage: Coverage, criteria: Criteria) -> Probe? {
  opening = series.first_items(min_builds)
  (start, end) = (opening[0].build, opening[opening.size - 1].build)
  if coverage.statuses[start..end].count(status => status is :reported) >= criteria.lasting {
    return none
  }

  Probe { ..try coverage.bisect(start, end), aim: start }
}

// A stray fast time in a series' last measurement would hide a slowdown that began since the one
// before. So the result just before it is measured too, unless the series had broken off there.
fn closing_probe(series: [Measurement], coverage: Coverage, criteria: Criteria) -> Probe? {
  last = series.size - 1
  if is_break(series, last, criteria) { return none }

  probe = try coverage.bisect(series[last - 1].build + 1, series[last].build)
  Probe { ..probe, aim: probe.end - 1 }
}
