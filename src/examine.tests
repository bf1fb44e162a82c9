import random
import ./samples { coverage_of, flipping_times, series_of }

fn findings_of(times: [Int]) -> Findings {
  examine(series_of(times), coverage_of(times), Criteria { min_rise: 5, lasting: 5 }, _ => true)
}

fn suspects(times: [Int]) -> List<(Size, Size)> {
  findings = findings_of(times)
  expect findings.probes.is_empty()
  findings.slowdowns.map(slowdown => (slowdown.suspects().first, slowdown.suspects().last))
}

fn aims(times: [Int]) -> List<Size> { findings_of(times).probes.map(probe => probe.aim) }

test suspects {
  [100, 100, 100, 120, 120, 120]                     => [(3, 3)]
  [100, 100, 100, 0, 0, 120, 120, 120]               => [(3, 5)]
  [100, 100, 100, 120, 120, 120, 150, 150, 150]      => [(3, 3), (6, 6)]
  [100, 100, 100, 120, 120, 120, 120, 120, 100, 100] => [(3, 3)]
  [100, 100, 100, 120, 120, 120, 120, 100, 100, 100] => []
  [100, 100, 100, 104, 104, 104]                     => []
  [120, 120, 120, 100, 100, 100]                     => []
  [100, 100, 100, 100, 100, 50, 100, 100, 100, 100]  => []
  [100, 115, 90, 108, 120, 98, 125, 110]             => []
}

test "a build that fits neither side widens the range" {
  expect suspects([100, 100, 100, 100, 100, each(120, 300), 150, 150, 150, 150, 150]) == [(5, 6)]
}

test "a rise in the newest one or two builds is undecided" {
  findings = findings_of([100, 100, 100, 100, 100, each(100, 150), 150])
  expect findings.slowdowns.is_empty() and findings.undecided.size == 1
}

test "a shader that often spikes needs more than three slow builds" {
  spiky: List<Int> = [100, 100, 100, 100, 100, 150, 100, 100, 100, 100, 100, 100, 100]
  expect suspects(spiky + [150, 150, 150]).is_empty()
  expect suspects(spiky + [150, 150, 150, 150]) == [(13, 13)]
}

test "a jump is bisected, and then the builds on each side are checked" {
  expect aims([100, 100, 100, 100, -1, -1, -1, 120, 120, 120, 120]) == [5]
  expect findings_of([100, 100, 100, 120, -1, -1, 120, 120, 120, 120]).probes
    == [Probe { start: 3, end: 7, aim: 3 }]
  expect findings_of([100, 100, 100, -1, -1, 100, 120, 120, 120, 120, 120]).probes
    == [Probe { start: 1, end: 5, aim: 4 }]
}

test "the builds beside a spike are asked for only while it may have lasted" {
  steady: List<Int> = [100, 100, 100, 100, 100]
  expect aims(steady + [-1, -1, -1, 150, -1] + steady) == [6]
  expect aims(steady + [-1, -1, 150, -1] + steady).is_empty()
}

test "a series with few measurements asks for more" {
  expect aims([100, 100, 100, -1, 100, -1, -1, -1, 100, 100]) == [6]
}

test "a series' first three measurements are filled in" {
  rest: List<Int> = [100, 100, 100, 100, 100, 100, 100, 100]
  expect findings_of([100, 0, -1, -1] + rest).probes == [Probe { start: 0, end: 5, aim: 0 }]
  expect findings_of([100, 0, 100, 0, 100, -1] + rest).probes.is_empty()
}

test "a gap is filled before a series' last measurement, and before an undecided rise's last fast one" {
  steady: List<Int> = [100, 100, 100, 100, 100, 100, 100, 100, -1, -1, -1]
  expect aims(steady + [100]) == [10]
  expect aims(steady + [100, 100]).is_empty()
  expect aims(steady + [100, 150]) == [10]
}

test "a fast last result doesn't clear an undecided rise, but it does end a spike" {
  steady = List.filled(12, 100)
  expect findings_of(steady + [150, 150, 100]).undecided.size == 1
  expect findings_of(steady + [150, 100]).undecided.is_empty()
}

test "a last result that's only a little faster still counts as a slow build" {
  var times = List<Int>()
  for _ in 0..10 { times.extend([1000, 1030, 1000, 970]) }
  expect suspects(times + [1500, 1540, 1460]) == [(40, 40)]
}

test "the ends of a series are sought between it and the reports that lack it" {
  // Builds 0 and 8 have reports, but of another source.
  coverage = coverage_of([100, -1, -1, -1, 100, -1, -1, -1, 100])
  findings =
    examine(series_of([0, 0, 0, 0, 100]), coverage, Criteria { min_rise: 5, lasting: 5 }, _ => true)
  expect findings.probes.map(probe => probe.aim) == [2, 6]
}

test "two fast builds among the first four aren't a baseline" {
  var times: List<Int> = [960, 870, 960, 870]
  for _ in 0..20 { times.extend([1090, 1030, 970, 1030]) }
  expect suspects(times).is_empty()
}

test "a shader that has grown noisy isn't judged by its quiet past" {
  var times = List.filled(200, 1000)
  for _ in 0..10 { times.extend([1000, 1035, 1000, 965]) }
  times.extend([1050, 1085, 1050, 1085, 1050])
  expect suspects(times).is_empty()
}

// In a large archive, other shaders' doubts can have every report downloaded.
test "with every build measured, fewer than 1 in 200 flipping shaders get a build blamed" {
  set_time_limit(120s)
  var rng = random.new(1), blamed = 0
  slow_share = each(0.1, 0.5, 0.9)
  for _ in 0..400 {
    times = flipping_times(edit rng, 1000, slow_share)
    findings = examine(
      series_of(times),
      coverage_of(times),
      Criteria { min_rise: 5, lasting: 23 },
      _ => true,
    )
    if not findings.slowdowns.is_empty() { blamed += 1 }
  }

  expect blamed * 200 < 400
}
