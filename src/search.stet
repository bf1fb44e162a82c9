// Surveys the archive, and then downloads whatever the series ask for until none has a doubt left.
import tasks
import ./broken
import ./coverage { Coverage, Probe }
import ./criteria { Criteria, min_builds }
import ./examine { Findings }
import ./history { History, Measurement }
import ./report { Report, Subject }
import ./sides { Sides }
import ./slowdown { Slowdown }

// This also limits how many whole reports are in memory.
const parallel_downloads = 8

// `newest` has the subject's three newest measurements that aren't of broken builds, which show
// whether it has recovered since.
pub data Slowed { subject: Subject, slowdown: Slowdown, newest: List<Measurement> }
  where newest.size == 3 and newest[0].build < newest[1].build < newest[2].build

pub fn Slowed.latest(self) -> Measurement { @newest[2] }

// A rise that the archive has too few results to confirm or to dismiss.
pub data Doubtful { subject: Subject, rise: Sides }

pub data Outcome {
  coverage: Coverage,
  slowed: List<Slowed> = [],
  doubtful: List<Doubtful> = [],
  series_count: Size,
  short_series_count: Size,    // those that have too few measurements to show any slowdown
  newest_with_results: Size?,  // none only if there are no series
  fixed_count: Size? = none,   // how many were left out of `slowed`, if fixed ones have been
}

type Search { coverage: Coverage, history: History, criteria: Criteria }

// Whether the report that was downloaded for this measurement's build has its time, for this
// subject.
spec fn was_measured(subject: Subject, measurement: Measurement) -> Bool {
  any ask(build, _) returned some(report) {
    build == measurement.build and report.has_sample(subject, measurement.time)
  }
}

spec fn were_measured(subject: Subject, measurements: [Measurement]) -> Bool {
  every measurement in measurements { was_measured(subject, measurement) }
}

// Whether a report with a sample was downloaded for the build at `start`, or for a later one.
pub spec fn has_results_from(start: Int) -> Bool {
  any ask(build, _) returned some(report) {
    build >= start and any run in report.runs {
      any timing in run.shaders { not timing.nanoseconds.is_empty() }
    }
  }
}

spec fn is_faithful(history: History) -> Bool {
  every subject, series in history.series { were_measured(subject, series) }
}

// Whether all that `history` has gained since it was `earlier` was measured.
spec fn has_grown_faithfully(history: History, earlier: History) -> Bool {
  every subject, series in history.series {
    every measurement in series {
      (earlier.series.get(subject) is some(had) and had.has(measurement))
        or was_measured(subject, measurement)
    }
  }
}

// Whether every build that has been asked for is marked.
spec fn is_up_to_date(coverage: Coverage) -> Bool {
  every ask(build, _) returned _ { not coverage.is_unasked(build) }
}

// `download` returns none for a build that the archive has no report of.
pub fn run<E>(
  build_count: Size,
  criteria: Criteria,
  download: concurrent fn(Size) -> Report? fails E,
) -> Outcome {
  // **Every time in the outcome is from its own build's report,** for that setup, shader and
  // source.
  claim if succeeds {
    every slowed in result.slowed {
      were_measured(slowed.subject, slowed.slowdown.sides.before)
        and were_measured(slowed.subject, slowed.slowdown.sides.after)
        and were_measured(slowed.subject, slowed.newest)
    }
  }

  claim if succeeds {
    every doubtful in result.doubtful {
      were_measured(doubtful.subject, doubtful.rise.before)
        and were_measured(doubtful.subject, doubtful.rise.after)
    }
  }

  claim if succeeds {
    every slowed in result.slowed { slowed.slowdown.has_three_slow_builds(criteria.min_rise) }
  }

  claim if succeeds and result.newest_with_results is some(newest) { has_results_from(newest) }

  // **No report is downloaded twice.** A batch has no build that an earlier one asked for.
  claim before Search.fetch_batch(_, batch, _) {
    every ask(build, _) returned _ { not batch.has(build) }
  }

  claim never uses ask except [Search.fetch_batch]

  // **There's no outcome if a download fails.**
  claim if succeeds { ask never failed }

  var search = Search { coverage: Coverage.new(build_count), history: History.new(), criteria }
  loop {
    probes = search.coverage.survey(criteria.lasting)
    if probes.is_empty() { break }
    search.fetch(probes, download)
  }

  // A report that one series asked for may raise a doubt in any other. But examining them all is
  // slow, so that waits until the doubts at hand are settled.
  loop {
    invariant is_faithful(search.history) and is_up_to_date(search.coverage)

    var (doubters, probes) = search.doubts(search.history.series.keys())
    if probes.is_empty() { return search.outcome() }
    while not probes.is_empty() {
      search.fetch(probes, download)
      (doubters, probes) = search.doubts(doubters)
    }
  }
}

// Returns those of the subjects that need more reports, and their probes.
fn Search.doubts(self, subjects: [Subject]) -> (List<Subject>, List<Probe>) {
  var doubters = List<Subject>(), probes = Set<Probe>()
  for subject in subjects {
    series = @history.series.get(subject) else panic("each subject came from the history")
    wanted = @examine(subject, series).probes
    if not wanted.is_empty() { doubters.push(subject) }
    probes.extend(wanted)
  }

  (doubters, probes.keys())
}

fn Search.examine(self, subject: Subject, series: [Measurement]) -> Findings {
  examine.examine(series, @coverage, @criteria, build => @history.has_run(subject.setup, build))
}

// Gets a report for each probe, trying its builds in turn until one has results.
fn Search.fetch<E>(edit self, probes: [Probe], download: concurrent fn(Size) -> Report? fails E) {
  claim if succeeds { has_grown_faithfully(@history, old @history) }
  claim @criteria == old @criteria
  claim if succeeds { ask never failed }
  claim if succeeds {
    is_up_to_date(@coverage) and @coverage.keeps_marks_of(old @coverage)
  }

  claim before Search.fetch_batch(_, batch, _) {
    (every build in batch { (old @coverage).is_unasked(build) })
      and every ask(build, _) returned _ { not batch.has(build) }
  }

  var unmet = copy probes
  while not unmet.is_empty() {
    invariant is_up_to_date(@coverage) and @coverage.keeps_marks_of(old @coverage)
    invariant has_grown_faithfully(@history, old @history)

    builds = @coverage.plan(unmet)
    if builds.is_empty() { return }

    for start in 0..builds.size by parallel_downloads {
      invariant is_up_to_date(@coverage) and @coverage.keeps_marks_of(old @coverage)
      invariant every i in start..builds.size { @coverage.is_unasked(builds[i]) }
      invariant has_grown_faithfully(@history, old @history)

      @fetch_batch(builds[start..].first_items(parallel_downloads), download)
    }

    reported = builds.filter(build => @coverage.statuses[build] is :reported)
    unmet.retain(probe => not reported.any(build => probe.covers(build)))
  }
}

// Downloads these builds' reports at once, and files each under its build.
fn Search.fetch_batch<E>(
  edit self,
  batch: [Size],
  download: concurrent fn(Size) -> Report? fails E,
) {
  proved require every i in 0..batch.size {
    every j in 0..i { batch[i] != batch[j] }
  }

  claim if succeeds { has_grown_faithfully(@history, old @history) }
  claim @criteria == old @criteria
  claim if succeeds { ask never failed }

  // Each build is asked for once, and is then marked.
  claim if succeeds { ask.calls.size == batch.size }
  claim every ask(build, _) returned _ { batch.has(build) }
  claim if succeeds {
    every build in batch { ask(build) called }
  }

  claim if succeeds {
    every build: Size {
      @coverage.is_unasked(build) == ((old @coverage).is_unasked(build) and not batch.has(build))
    }
  }

  reports = tasks.map(batch, build => ask(build, download))
  prove every i in 0..batch.size {
    any ask(build, _) returned sent { build == batch[i] and identical(sent, reports[i]) }
  }

  for i, report in reports {
    invariant has_grown_faithfully(@history, old @history)

    invariant every build: Size {
      @coverage.is_unasked(build)
        == ((old @coverage).is_unasked(build) and not batch[..i].has(build))
    }

    has_results = report is some(found) and @history.record(batch[i], found)
    @coverage.mark(batch[i], has_results)
  }
}

// A claim can't name a parameter's calls, so every download goes through here.
fn ask<E>(build: Size, download: concurrent fn(Size) -> Report? fails E) -> Report? {
  download(build)
}

fn Search.outcome(self) -> Outcome {
  // Each finding is named after the series that its measurements came from.
  claim every slowed in result.slowed {
    @history.series.get(slowed.subject) is some(series)
      and slowed.slowdown.sides.is_drawn_from(series)
      and slowed.newest.all(measurement => series.has(measurement))
      and broken.set_aside(series, @coverage, @criteria).series.last_items(3) == slowed.newest
  }

  claim every doubtful in result.doubtful {
    @history.series.get(doubtful.subject) is some(series) and doubtful.rise.is_drawn_from(series)
  }

  claim every slowed in result.slowed { slowed.slowdown.has_three_slow_builds(@criteria.min_rise) }
  claim if result.newest_with_results is some(newest) {
    any _, series in @history.series { series.any(measurement => measurement.build == newest) }
  }

  var outcome = Outcome {
    coverage: @coverage,
    series_count: @history.series.size,
    short_series_count: @history.series.count((_, series) => series.size < 2 * min_builds),
    newest_with_results: @history.series.map((_, series) => series[series.size - 1].build).max(),
  }

  for subject, series in @history.series {
    findings = @examine(subject, series)
    for slowdown in findings.slowdowns {
      outcome.slowed.push(Slowed { subject, slowdown, newest: findings.newest })
    }

    for rise in findings.undecided { outcome.doubtful.push(Doubtful { subject, rise }) }
  }

  outcome
}
