// Surveys the archive, and then downloads whatever the series ask for until none has a doubt left.
import tasks
import ./coverage { Coverage, Probe }
import ./examine { Undecided, is_drawn_from }
import ./history { History, Measurement }
import ./report { Report, Subject }
import ./shape { Criteria }
import ./slowdown { Slowdown, min_builds }

// This also limits how many whole reports are in memory.
const parallel_downloads = 8

// `latest` is the subject's newest measurement, which shows whether it has recovered since.
pub data Slowed { subject: Subject, slowdown: Slowdown, latest: Measurement }
pub data Doubtful { subject: Subject, rise: Undecided }

pub data Outcome {
  coverage: Coverage,
  slowed: List<Slowed> = [],
  doubtful: List<Doubtful> = [],
  series_count: Size,
  short_series_count: Size,  // those that have too few measurements to show any slowdown
}

type Search { coverage: Coverage, history: History, criteria: Criteria }

// `download` returns none for a build that the archive has no report of.
pub fn run<E>(
  build_count: Size,
  criteria: Criteria,
  download: concurrent fn(Size) -> Report? fails E,
) -> Outcome {
  var search = Search { coverage: Coverage.new(build_count), history: History.new(), criteria }
  loop {
    probes = search.coverage.survey(criteria.lasting)
    if probes.is_empty() { break }
    search.fetch(probes, download)
  }

  // A report that one series asked for may raise a doubt in any other. But examining them all is
  // slow, so that waits until the doubts at hand are settled.
  loop {
    var (doubters, probes) = search.doubts(search.history.series.keys())
    if probes.is_empty() { return search.outcome() }
    while not probes.is_empty() {
      search.fetch(probes, download)
      (doubters, probes) = search.doubts(doubters)
    }
  }
}

// Returns those of the subjects that need more reports, and their probes.
fn Search.doubts(self, subjects: [Subject]) -> (List<Subject>, List<Probe>) {
  var doubters = List<Subject>(), probes = Set<Probe>()
  for subject in subjects {
    series = @history.series.get(subject) else panic("each subject came from the history")
    findings = examine.examine(series, @coverage, @criteria)
    if not findings.probes.is_empty() { doubters.push(subject) }
    probes.extend(findings.probes)
  }

  (doubters, probes.keys())
}

// Gets a report for each probe, trying its builds in turn until one has results.
fn Search.fetch<E>(edit self, probes: [Probe], download: concurrent fn(Size) -> Report? fails E) {
  var unmet = copy probes
  while not unmet.is_empty() {
    builds = @coverage.plan(unmet)
    if builds.is_empty() { return }

    for batch in builds.chunks(parallel_downloads) {
      for i, report in tasks.map(batch, build => download(build)) {
        has_results = report is some(found) and @history.record(batch[i], found)
        @coverage.mark(batch[i], has_results)
        if has_results { unmet.retain(probe => not probe.covers(batch[i])) }
      }
    }
  }
}

fn Search.outcome(self) -> Outcome {
  // Each finding is named after the series that its measurements came from.
  claim every slowed in result.slowed {
    @history.series.get(slowed.subject) is some(series)
      and is_drawn_from(slowed.slowdown.before, slowed.slowdown.after, series)
      and series.last() == slowed.latest
  }

  claim every doubtful in result.doubtful {
    @history.series.get(doubtful.subject) is some(series)
      and is_drawn_from(doubtful.rise.before, doubtful.rise.after, series)
  }

  claim every slowed in result.slowed { slowed.slowdown.has_three_slow_builds(@criteria.min_rise) }

  var outcome = Outcome {
    coverage: @coverage,
    series_count: @history.series.size,
    short_series_count: @history.series.count((_, series) => series.size < 2 * min_builds),
  }

  for subject, series in @history.series {
    findings = examine.examine(series, @coverage, @criteria)
    for slowdown in findings.slowdowns {
      outcome.slowed.push(Slowed { subject, slowdown, latest: series[series.size - 1] })
    }

    for rise in findings.undecided { outcome.doubtful.push(Doubtful { subject, rise }) }
  }

  outcome
}
