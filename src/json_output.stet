// The outcome of a search, for another program to read. `builds` has the id of each build.
import json { Json }
import ./groups
import ./history { Measurement, median_time }
import ./recap { Recap }
import ./report { Nanoseconds, Subject }
import ./search { Outcome, Slowed }
import ./sides { Sides }
import ./slowdown { Range }

data Output is Json { groups: List<Group>, undecided: List<Change>, summary: Summary }

data Group { suspects: Suspects, slowed: List<Change>, perhaps_slowed: List<Change> }
data Suspects { first: Text, last: Text, count: Int }

data Change {
  shader: Text,
  source: Text,
  setup: Map<Text, Text>,
  suspects: Suspects? = none,
  before: Side,
  after: Side,
  latest: Point? = none,
  known: Bool? = none,
}

data Side { median_nanoseconds: Nanoseconds, measurements: List<Point> }
data Point { build: Text, nanoseconds: Nanoseconds, samples: Int }

data Summary {
  builds: Int,
  reports: Int,
  builds_without_results: Int,
  newest_with_results: Text,
  series: Int,
  series_too_short: Int,
  fixed: Int?,
  new: Int?,
  known: Int?,
  downloaded: Int?,
  remembered: Int?,
}

// Without a recap, the fields about memory are left out.
pub fn render(outcome: Outcome, builds: [Text], recap: Recap?) -> Text {
  output = Output {
    groups: groups.group(outcome.slowed).map(group => Group {
      suspects: suspects_of(group.suspects, builds),
      slowed: group.members.map(slowed => established_change(slowed, builds, recap)),
      perhaps_slowed: group.possible_members.map(
        slowed => established_change(slowed, builds, recap)
      ),
    }),
    undecided: outcome.doubtful.map(doubtful => change_of(doubtful.subject, doubtful.rise, builds)),
    summary: Summary {
      builds: builds.size,
      reports: outcome.coverage.count(:reported),
      builds_without_results: outcome.coverage.count(:missing),
      newest_with_results: builds[outcome.newest_with_results else panic("an answer has results")],
      series: outcome.series_count,
      series_too_short: outcome.short_series_count,
      fixed: outcome.fixed_count,
      new: recap?.new_count,
      known: recap?.known_count,
      downloaded: recap?.downloaded_count,
      remembered: recap?.remembered_count,
    },
  }

  json.encode(output) + "\n"
}

fn established_change(slowed: Slowed, builds: [Text], recap: Recap?) -> Change {
  Change {
    ..change_of(slowed.subject, slowed.slowdown.sides, builds),
    suspects: suspects_of(slowed.slowdown.suspects(), builds),
    latest: point_of(slowed.latest(), builds),
    known: recap?.known.has(slowed, builds),
  }
}

fn change_of(subject: Subject, sides: Sides, builds: [Text]) -> Change {
  Change {
    shader: subject.shader,
    source: subject.source,
    setup: Map.of_pairs(subject.setup),
    before: side_of(sides.before, builds),
    after: side_of(sides.after, builds),
  }
}

fn suspects_of(range: Range, builds: [Text]) -> Suspects {
  Suspects { first: builds[range.first], last: builds[range.last], count: range.size() }
}

fn side_of(series: [Measurement], builds: [Text]) -> Side {
  measurements = series.map(measurement => point_of(measurement, builds))
  Side { median_nanoseconds: median_time(series), measurements }
}

fn point_of(measurement: Measurement, builds: [Text]) -> Point {
  Point {
    build: builds[measurement.build],
    nanoseconds: measurement.time,
    samples: measurement.sample_count,
  }
}
