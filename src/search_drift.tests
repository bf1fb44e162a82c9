// These tests check that small changes neither hide a slowdown nor add up to one.
import random
import ./criteria { Criteria }
import ./samples { drifting, jittered, stepping }
import ./search { run }
import ./searches {
  arrows_of, count_in_noise, defaults, has_suspect, ranges_of, search_times, water,
}

fn drawn_criteria(edit rng: random.Rng) -> Criteria {
  Criteria { min_rise: [3, 5, 5, 20][rng.below(4)], lasting: [8, 23, 23, 40][rng.below(4)] }
}

// Makes `build` and all after it slower by this many parts in 10,000, rounding up.
fn slow_down(edit times: List<Int>, build: Int, parts: Int) {
  for edit time in times[build..] { time = (time * (10_000 + parts)).ceil_div(10_000) }
}

// Returns a change of either sign that's under `min_rise`, in parts in 10,000.
fn small_change(edit rng: random.Rng, min_rise: Int) -> Int {
  (1 + rng.below(100 * min_rise - 2)) * if rng.chance(0.5) { 1 } else { -1 }
}

// ## Small changes

test "without noise, rises under the minimum get no build blamed, however they add up" (seed: u32) {
  var rng = random.new(seed), times = List.filled(200, 1_000_000)
  criteria = drawn_criteria(edit rng)
  (first, spread) = (10 + rng.below(80), [4, 10, 100][rng.below(3)])
  for build in Set.of(List.filled_by(2 + rng.below(6), _ => first + rng.below(spread))) {
    change = small_change(edit rng, criteria.min_rise)
    slow_down(edit times, build, if rng.chance(0.7) { change.abs() } else { change })
  }

  expect search_times(times, criteria).slowed.is_empty()
}

// Returns the times of a shader that gets `parts` in 10,000 slower at `culprit`, and has a few
// small changes `lasting` or more builds away.
fn amid_small_changes(
  edit rng: random.Rng,
  criteria: Criteria,
  culprit: Int,
  parts: Int,
) -> List<Int> {
  var times = List.filled(300, 1_000_000)
  for build in Set.of(List.filled_by(1 + rng.below(10), _ => 1 + rng.below(299))) {
    if (build - culprit).abs() < criteria.lasting { continue }
    slow_down(edit times, build, small_change(edit rng, criteria.min_rise))
  }

  slow_down(edit times, culprit, parts)
  times
}

test "an arrow has the times just before and after the jump, whatever came long before" (
  seed: u32,
) {
  var rng = random.new(seed)
  (criteria, culprit) = (drawn_criteria(edit rng), 50 + rng.below(200))
  times = amid_small_changes(edit rng, criteria, culprit, 10_000)
  expect arrows_of(search_times(times, criteria)) == [(culprit, times[culprit - 1], times[culprit])]
}

test "a slowdown is found, whatever small changes come long before or after it" (seed: u32) {
  var rng = random.new(seed)
  (criteria, culprit) = (drawn_criteria(edit rng), 50 + rng.below(200))
  parts = 100 * criteria.min_rise + if rng.chance(0.3) { 0 } else { rng.below(300) }
  times = amid_small_changes(edit rng, criteria, culprit, parts)
  expect arrows_of(search_times(times, criteria)) == [(culprit, times[culprit - 1], times[culprit])]
}

// ## A steady fall

// Each jump leaves the shader at least 5% slower for 23 builds.
test "a slowdown is found wherever it is in a steady fall" {
  (factor, jump) = each((0.9997, 1.06), (0.999, 1.08), (0.998, 1.11), (0.997, 1.15))
  culprit = each(92..115)
  expect ranges_of(search_times(drifting(200, factor, culprit, jump))) == [(culprit, culprit)]
}

test "in noise, a slowdown amid speedups is found at least 95 times in 100" {
  set_time_limit(120s)
  (times, noise) = each(
    (List.filled_by(200, i => 10_000 - 3 * i + if i < 100 { 0 } else { 700 }), 0.005),
    (drifting(200, 0.999, 100, 1.09), 0.005),
    (stepping([(0, 10_000), (60, 9800), (100, 10_450)]), 0.01),
  )
  expect count_in_noise(times, noise, outcome => has_suspect(outcome, 100)) >= 95
}

// ## A creep

test "a slow creep isn't a jump" {
  expect ranges_of(run(500, defaults, build => water(100_000 + 150 * build))).is_empty()
}

test "without noise, a creep gets no build blamed, even with a small jump on top" {
  (creep, culprit) = (each(5, 20, 200, 400), each(90, 101, 115))
  var times = List.filled(200, 1_000_000)
  for build in 80..120 {
    slow_down(edit times, build, if build == culprit { 490 } else { creep })
  }

  expect search_times(times).slowed.is_empty()
}

test "a slow creep with ordinary noise gets no build blamed" {
  var rng = random.new(2)
  times = drifting(500, 1.002).map(time => jittered(edit rng, time, 0.02))
  expect ranges_of(search_times(times)).is_empty()
}

test "at most 5 in 100 noisy creeps get a build blamed" {
  set_time_limit(120s)
  (factor, noise) = each((1.002, 0.02), (1.001, 0.02), (1.004, 0.01))
  expect count_in_noise(drifting(500, factor), noise, outcome => not outcome.slowed.is_empty()) <= 5
}

test "at most 5 in 100 noisy creeps that start and stop get a build blamed" {
  set_time_limit(120s)
  creep = drifting(each(60, 150), 1.002)
  times = List.filled(100, creep[0]) + creep + List.filled(100, creep[creep.size - 1])
  expect count_in_noise(times, 0.02, outcome => not outcome.slowed.is_empty()) <= 5
}

test "a clear jump on top of a noisy creep is found at least 95 times in 100" {
  set_time_limit(120s)
  expect count_in_noise(drifting(500, 1.002, 250, 1.2), 0.02, outcome => has_suspect(outcome, 250))
    >= 95
}
