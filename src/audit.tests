// Checks all that the command printed against a made-up archive. It has its own types for the JSON,
// and shares no code with the program.
import json { Json }
import ./made_up_archive { MadeUpArchive, Series }

pub data Output is Json { groups: List<Group>, undecided: List<Change>, summary: Summary }
pub data Group { suspects: Suspects, slowed: List<Change>, perhaps_slowed: List<Change> }
pub data Suspects { first: Text, last: Text, count: Int }

pub data Change {
  shader: Text,
  source: Text,
  setup: Map<Text, Text>,
  suspects: Suspects?,
  before: Side,
  after: Side,
  latest: Point?,
}

pub data Side { median_nanoseconds: Int, measurements: List<Point> }
pub data Point { build: Text, nanoseconds: Int, samples: Int }

pub data Summary {
  builds: Int,
  reports: Int,
  builds_without_results: Int,
  newest_with_results: Text,
  series: Int,
  series_too_short: Int,
  fixed: Int?,
}

pub fn number(id: Str) -> Int { id.trim_prefix("b").to_int() else panic("no such build") }

fn middle(times: [Int]) -> Int { times.sorted()[(times.size + 1) / 2 - 1] }

fn Change.series(self) -> Series {
  setup = @setup.map((name, value) => "{name}={value}").join(", ")
  Series { setup, shader: @shader, source: @source }
}

fn Change.range(self) -> Suspects { @suspects else panic("a slowdown has suspects") }

pub fn Output.slowdowns(self) -> List<Change> {
  @groups.flat_map(group => group.slowed + group.perhaps_slowed)
}

// `downloaded` has the builds whose reports were asked for.
pub fn check_evidence(output: Output, archive: MadeUpArchive, downloaded: [Int]) {
  for change in output.slowdowns() + output.undecided {
    points = change.before.measurements + change.after.measurements
    builds = points.map(point => number(point.build))
    expect builds.is_sorted() and Set.of(builds).size == builds.size
    expect builds.all(build => downloaded.has(build))
    for point in points {
      expect point == true_point(archive, change, number(point.build))
    }

    for side in [change.before, change.after] {
      expect side.median_nanoseconds == middle(side.measurements.map(point => point.nanoseconds))
    }
  }

  for change in output.slowdowns() {
    (before, after) = (change.before.measurements, change.after.measurements)
    baseline = change.before.median_nanoseconds
    expect before.size >= 3 and after.count(point => point.nanoseconds * 100 >= baseline * 105) >= 3
    newest = archive.measured(change.series(), downloaded).max() else panic("it was measured")
    expect change.latest == true_point(archive, change, newest)

    (first, last) = (number(before[before.size - 1].build) + 1, number(after[0].build))
    expect change.range()
      == Suspects { first: "b{first}", last: "b{last}", count: last - first + 1 }
  }

  expect output.undecided.all(change => change.suspects is none)
  for group in output.groups {
    expect group.slowed.all(change => change.range() == group.suspects)
    for change in group.perhaps_slowed {
      expect number(change.range().first) <= number(group.suspects.last)
      expect number(group.suspects.first) <= number(change.range().last)
    }
  }

  sizes = archive.all_series().map(series => archive.measured(series, downloaded).size)
  expect output.summary.reports == downloaded.count(build => archive.has_results(build))
  expect output.summary.series == sizes.count(size => size > 0)
  expect output.summary.series_too_short == sizes.count(size => 0 < size < 6)
}

fn true_point(archive: MadeUpArchive, change: Change, build: Int) -> Point {
  times = archive.times(change.series(), build)
  expect not times.is_empty()
  Point { build: "b{build}", nanoseconds: middle(times), samples: times.size }
}

// Compares the slowdowns with those that a reader of all the `searched` builds' reports would find.
pub fn check_slowdowns(
  slowdowns: [Change],
  archive: MadeUpArchive,
  searched: [Int],
  downloaded: [Int],
) {
  for series in archive.all_series() {
    measured = archive.measured(series, searched)
    fast = measured.filter(build => build < archive.culprit(series))
    slow = measured.filter(build => build >= archive.culprit(series))
    found = slowdowns.filter(change => change.series() == series)
    ranges = found.map(change => (number(change.range().first), number(change.range().last)))

    if fast.size < 3 or slow.size < 3 {
      expect ranges.is_empty()
      continue
    }

    // Only a stretch that's in none of the downloaded reports can go unseen.
    seen = stretches(archive, measured, searched)
      .filter(stretch => stretch.any(build => downloaded.has(build)))
      .join([])
    if (fast.last_items(3) + slow.first_items(3)).all(build => seen.has(build)) {
      expect ranges == [(fast[fast.size - 1] + 1, slow[0])]
    } else {
      expect ranges.size <= 1
      expect ranges.all(((first, last)) => first <= archive.culprit(series) <= last)
    }
  }
}

// Splits a series' builds wherever three reports in a row lack it.
fn stretches(archive: MadeUpArchive, measured: [Int], searched: [Int]) -> List<List<Int>> {
  var found = List<List<Int>>(), lacking = 3
  for build in searched {
    if measured.has(build) {
      if lacking >= 3 { found.push([]) }
      found[found.size - 1].push(build)
      lacking = 0
    } else if archive.has_results(build) {
      lacking += 1
    }
  }

  found
}

// `times` has the series' time in each report that the run used, oldest first.
pub fn is_fixed(change: Change, times: [Int], min_rise: Int) -> Bool {
  now = middle(times.last_items(3))
  (before, after) = (change.before.median_nanoseconds, change.after.median_nanoseconds)
  100 * (now - before) < min_rise * before and 2 * now < before + after
}

// Returns the lines that the text should have for these groups. All times are under 10,000 ns.
pub fn expected_lines(output: Output) -> List<Text> {
  var lines = List<Text>()
  for group in output.groups {
    count = Set.of(group.slowed.map(change => change.shader)).size
    lines.push("{count.with_noun("shader", "shaders")} slowed at {blame(group.suspects)}:")
    for change in group.slowed { lines.append(slowdown_lines(change)) }
    for change in group.perhaps_slowed {
      lines.push(" Perhaps with them, at {blame(change.range())}:")
      lines.append(slowdown_lines(change))
    }

    lines.push("")
  }

  if not lines.is_empty() { return lines }
  ["No {if output.summary.fixed is none { "lasting" } else { "unfixed" }} slowdown was found.", ""]
}

fn blame(suspects: Suspects) -> Text {
  if suspects.count == 1 { return "build {suspects.last}" }
  "one of the {suspects.count} builds from {suspects.first} to {suspects.last}"
}

fn slowdown_lines(change: Change) -> List<Text> {
  (from, to) = (change.before.median_nanoseconds, change.after.median_nanoseconds)
  percent = (F64(100 * (to - from)) / F64(from)).to_fixed(1)
  name = "{change.shader} (source {change.source}) on {change.series().setup}"
  [
    "  {name}: {from} ns -> {to} ns (+{percent}%)",
    "    before: {listed(change.before.measurements.last_items(3))}",
    "    after:  {listed(change.after.measurements.first_items(3))}",
    "    latest: {listed([change.latest else panic("a slowdown has a latest time")])}",
  ]
}

fn listed(points: [Point]) -> Text {
  points.map(point => "{point.build} {point.nanoseconds} ns").join(", ")
}
