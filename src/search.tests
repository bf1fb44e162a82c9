// These tests check the ranges that a search finds, and what it costs in downloads and memory.
import random
import ./report { Run }
import ./samples { jittered }
import ./searches { defaults, download_count, ranges_of, report_on, search_times, timing, water }

// ## Ranges

test "a jump is pinned to its build, wherever it is, with few more downloads" {
  culprit = each(3..198)
  outcome = run(200, defaults, build => water(if build < culprit { 100 } else { 105 }))
  expect ranges_of(outcome) == [(culprit, culprit)]
  expect download_count(outcome) <= 28
}

type Culprit = Int where 3 <= it <= 96

test "the range is from the last fast result to the first slow one" (
  culprit: Culprit,
  seed: u32,
  hole_size: u8,
) {
  var rng = random.new(seed)
  hole = rng.below(100)
  present = List.filled_by(100, build => {
    build < 3 or build > 96 or (rng.chance(0.7) and not (0 <= build - hole < hole_size))
  })

  outcome = run(100, defaults, build => {
    if present[build] {
      water(if build < culprit { 100 } else { 130 })
    } else {
      none
    }
  })

  var first = Int(culprit), last = Int(culprit)
  while not present[first - 1] { first -= 1 }
  while not present[last] { last += 1 }
  expect ranges_of(outcome) == [(first, last)]
}

// Shaders 0 to 9 get 20% slower at build 333. One timing in a hundred is a spike, and one build in
// ten has no results.
fn noisy_report(seed: Int, build: Size, noise: F64) -> Report? {
  var rng = random.stream(seed, build)
  if rng.chance(0.1) { return none }
  report_on("A", List.filled_by(100, shader => {
    usual = if shader < 10 and build >= 333 { 120_000 } else { 100_000 }
    spike = if rng.chance(0.01) { 2 } else { 1 }
    timing("{shader}", jittered(edit rng, usual * spike, noise))
  }))
}

test "in noise, spikes and missing builds, a search finds the real slowdowns and no others" {
  (seed, noise) = (each(0..5), each(0.005, 0.02, 0.04))
  outcome = run(1000, defaults, build => noisy_report(seed, build, noise))
  expect outcome.slowed.map(slowed => slowed.subject.shader) == List.filled_by(10, i => "{i}")
  expect ranges_of(outcome).all(((first, last)) => first <= 333 <= last and last - first < 10)
  expect download_count(outcome) < 200
}

type Stretch = Int where 1 <= it <= 6

test "any timings at all end in an answer that keeps the rules" (stretches: List<(u8, Stretch)>) {
  times = stretches.flat_map(((time, length)) => List.filled(length, Int(time)))
  outcome = search_times(times, Criteria { min_rise: 5, lasting: 3 })
  for (first, last) in ranges_of(outcome) {
    expect times[first - 1] != 0 and times[last] != 0
    expect times[first - 1] < times[last]
    fastest = times[..first].filter(time => time != 0).min() else panic("one was measured")
    expect times[last..].count(time => time > fastest) >= 3
  }
}

// ## Costs

test "a steady history costs only the survey, the two builds after its first and one before its last" {
  outcome = run(1000, defaults, _ => water(100))
  expect ranges_of(outcome).is_empty() and download_count(outcome) == 45 + 3
}

test "a little noise in the newest builds costs a steady shader at most 50 downloads in all" {
  newest = List.filled_by(5, _ => each(985, 1000, 1015))
  outcome = run(1000, defaults, build => water(newest.get(build - 995) else 1000))
  expect download_count(outcome) <= 50
}

test "a source edit costs up to seven more downloads" {
  costs = List.filled_by(23, i => {
    download_count(
      run(400, defaults, build => water(100, if build < 200 + i { "s1" } else { "s2" }))
    )
  })

  steady = download_count(run(400, defaults, _ => water(100)))
  expect costs.max() == steady + 7
}

test "a source that's back after one build and a long break doesn't cost the reports between" {
  outcome = run(1000, defaults, build => water(100, if 0 < build < 700 { "s2" } else { "s1" }))
  expect download_count(outcome) == 58
}

test "a source or a shader that's in just one build costs few downloads, wherever it is" {
  (only, lasting) = (each(0, 1, 100, 115, 399), each(23, 100))
  odd_one = each(water(100, "s2"), report_on("A", [timing("water", 100), timing("fog", 100)]))
  criteria = Criteria { min_rise: 5, lasting }
  outcome = run(400, criteria, build => if build == only { odd_one } else { water(100) })
  expect download_count(outcome) <= download_count(run(400, criteria, _ => water(100))) + 2 * 8
}

// Each download takes a second. The survey gets its two ends last, and three more follow in two
// rounds.
test "eight reports are downloaded at once" {
  (surveyed, batches) = each((16 + 2, 2 + 1), (17 + 2, 3 + 1))
  start = Clock.monotonic()
  outcome = run(23 * (surveyed - 1) + 1, defaults, _ => {
    _ = tasks.sleep(1s)
    water(100)
  })

  expect download_count(outcome) == surveyed + 3
  expect (Clock.monotonic() - start).seconds() == batches + 2
}

// The limit leaves room for the series, but not for a copy of the setup in each one.
test "memory doesn't grow with a setup's properties times its shaders" {
  set_time_limit(120s)
  (property_count, shader_count) = each((300, 5000), (5000, 300))
  setup = Map.of_pairs(List.filled_by(property_count, i => ("property-{i}", "value-{i}")))
  shaders = List.filled_by(shader_count, i => timing("shader-{i}", 1000))
  report = Report { build: "", runs: [Run { setup, shaders }] }

  outcome = tasks.isolated(limits: tasks.Limits { memory: 32 << 20 }, () => {
    run(200, defaults, _ => some(report))
  })

  expect outcome.series_count == shader_count and outcome.slowed.is_empty()
}
