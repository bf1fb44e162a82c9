// These tests check that stray times neither hide a slowdown nor pass for one.
import random
import ./samples { flipping_times, jittered, stepping }
import ./search { Outcome, run }
import ./searches { defaults, download_count, ranges_of, report_on, search_times, timing, water }

// ## Spikes

test "a spike doesn't draw the blame from a later jump" {
  spike = each(40..58)
  outcome =
    run(400, defaults, build => water(if build == spike or build >= 60 { 130 } else { 100 }))
  expect ranges_of(outcome) == [(60, 60)]
}

test "one spike, wherever it is, neither hides a slowdown nor moves the blame" {
  (culprit, spike) = (each(4, 14, 24, 46, 55), each(0..60))
  outcome = run(60, defaults, build => {
    water(if build == spike { 2000 } else if build < culprit { 1000 } else { 1300 })
  })

  // This leaves three slow builds at the end, which are too few for a shader that has just spiked.
  if culprit == 55 and spike == 56 {
    expect ranges_of(outcome).is_empty() and outcome.doubtful.size == 1
    return
  }

  // A spike is evidence for neither side, so one that borders on the jump stays a suspect. So
  // does a lone slow build before a spike, which may be part of it.
  first = if spike == culprit - 1 { spike } else { culprit }
  last = if spike == culprit or spike == culprit + 1 { spike + 1 } else { culprit }
  expect ranges_of(outcome) == [(first, last)]
}

test "three spikes far from a slowdown don't hide it" {
  outcome = run(500, defaults, build => {
    water(if build is 46 | 138 | 391 { 2000 } else if build < 250 { 1000 } else { 1300 })
  })

  expect ranges_of(outcome) == [(250, 250)]
}

test "a shader that slows down again and again isn't just noisy" {
  outcome = run(600, defaults, build => water(if build / 50 % 2 == 0 { 1000 } else { 1300 }))
  expect ranges_of(outcome)
    == [(50, 50), (150, 150), (250, 250), (350, 350), (450, 450), (550, 550)]
}

// The survey takes every 23rd build. Each of the first few spans of 69 builds gets a jump, or else
// a spike in a surveyed build.
test "no mix of jumps and spikes hides a slowdown, while most of a series is steady" (seed: u32) {
  var rng = random.new(seed), times = List.filled(700, 100_000), expected = List<(Size, Size)>()
  for span in 0..1 + rng.below(7) {
    if rng.chance(0.5) {
      times[69 * span + 46] *= 2
      continue
    }

    (jump, is_rise) = (69 * span + 24 + rng.below(23), rng.chance(0.7))
    for edit time in times[jump..] {
      time = if is_rise { time * 5 / 4 } else { time * 4 / 5 }
    }

    if is_rise { expected.push((jump, jump)) }
  }

  for edit time in times { time = jittered(edit rng, time, 0.003) }
  expect ranges_of(search_times(times)) == expected
}

// ## Slow times at the start of a series

test "a spike in a series' first builds doesn't hide a slowdown" {
  (spike, length, culprit) = (each(1100, 1300, 1400, 3000), each(1, 2), each(5, 14, 23, 24, 40))
  outcome = search_times(stepping([(0, spike), (length, 1000), (culprit, 1300)]))
  expect ranges_of(outcome) == [(culprit, culprit)]
}

test "a spike in the first build of a new source or setup doesn't hide a slowdown" {
  (start, spike) = (each(69..92), each(1300, 1400))
  (source, gpu) = each(("s2", "A"), ("s1", "B"))
  times = stepping([(start, spike), (start + 1, 1000), (start + 5, 1300)])
  outcome = run(200, defaults, build => {
    if build < start { water(700) } else { water(times[build], source, gpu) }
  })

  expect ranges_of(outcome) == [(start + 5, start + 5)]
}

test "a first spike that's followed by a long run of missing results doesn't hide a slowdown" {
  (hole, spike) = (each(1, 10, 30, 60), each(1300, 1400))
  outcome = search_times(stepping([(0, spike), (1, 0), (hole + 1, 1000), (hole + 5, 1300)]))
  expect ranges_of(outcome) == [(hole + 5, hole + 5)]
}

test "three slow builds at the start are a baseline, so a short speedup after them just ends" {
  outcome = search_times(stepping([(0, 1300), (3, 1000), (14, 1300)]))
  expect ranges_of(outcome).is_empty()
}

// ## A fast time at the end of a series

// Searches 300 builds, where only those in `times` have a result for the shader. Of the others,
// those before `report_count` still have a report.
fn search_series(times: Map<Int, Int>, report_count: Int) -> Outcome {
  run(300, defaults, build => {
    if times.get(build) is some(time) {
      return report_on("A", [timing("fog", 50), timing("water", time)])
    }

    if build < report_count { report_on("A", [timing("fog", 50)]) } else { none }
  })
}

test "however a series ends, one more fast result leaves its slowdown as it was" (seed: u32) {
  var rng = random.new(seed)
  (last, report_count) = (if rng.chance(0.5) { 299 } else { 250 + rng.below(50) }, each(0, 300))
  skip_chance = if rng.chance(0.5) { 0.0 } else { 0.3 }
  builds = List
    .filled_by(last, build => build)
    .filter(build => build % 2 == 0 or not rng.chance(skip_chance))
  first_slow = builds.size - 3 - rng.below(30)
  slow_time = 110_000 + rng.below(100_000)

  var times = Map<Int, Int>()
  for i, build in builds {
    times[build] = jittered(edit rng, if i < first_slow { 100_000 } else { slow_time }, 0.003)
  }

  expected: List<(Size, Size)> = [(builds[first_slow - 1] + 1, builds[first_slow])]
  expect ranges_of(search_series(times, report_count)) == expected

  times[last] = each(50_000, 100_000, 104_000)
  outcome = search_series(times, report_count)
  expect ranges_of(outcome) == expected and outcome.slowed[0].latest().build == last
}

// The steady shader has the builds before the newest downloaded, whatever the other one shows.
test "a stray fast time in any of the newest few builds doesn't hide a young slowdown" {
  (culprit, stray) = (each(277..292), each(294..300))
  times = Map.of_pairs(List.filled_by(300, build => {
    (Int(build), if build < culprit or build == stray { 1000 } else { 1300 })
  }))

  expect ranges_of(search_series(times, 300)) == [(culprit, culprit)]
}

// ## Shaders that flip between two times

test "a shader that flips between two times hasn't slowed" {
  var rng = random.new(each(0..20))
  times = List.filled_by(500, _ => if rng.chance(0.5) { 1000 } else { 1200 })
  expect ranges_of(search_times(times)).is_empty()
}

test "fewer than 1 in 200 flipping shaders get a build blamed, whatever share is slow" {
  set_time_limit(120s)
  var rng = random.new(1), blamed = 0
  slow_share = each(0.1, 0.3, 0.5, 0.7, 0.8, 0.9)
  for _ in 0..600 {
    times = flipping_times(edit rng, 300, slow_share)
    if not search_times(times).slowed.is_empty() { blamed += 1 }
  }

  expect blamed * 200 < 600
}

test "a flipping shader whose times triple has just that slowdown" {
  var rng = random.new(each(0..10))
  times = flipping_times(edit rng, 300, each(0.1, 0.3, 0.5, 0.7, 0.8, 0.9))
  culprit = 100 + rng.below(100)
  outcome = run(300, defaults, build => water(times[build] * if build < culprit { 1 } else { 3 }))
  expect ranges_of(outcome) is [(first, last)] and first <= culprit <= last
}

test "ruling out flips costs nothing for a long slowdown that was fixed" {
  culprit = each(184..207)
  unfixed = run(400, defaults, build => water(if culprit <= build { 1300 } else { 1000 }))
  fixed = run(400, defaults, build => water(if culprit <= build < 300 { 1300 } else { 1000 }))

  // Any speedup costs three.
  expect ranges_of(fixed) == [(culprit, culprit)]
    and download_count(fixed) <= download_count(unfixed) + 3
}

test "one stray time isn't flipping, even in a short series" {
  stray = each(0, 1, 2, 3, 4, 9, 10)
  outcome =
    run(12, defaults, build => water(if (build < 6) == (build == stray) { 1300 } else { 1000 }))
  expect ranges_of(outcome) == [(6, 6)]
}
