// These tests check that a slowdown is blamed only if it lasted, counting any broken builds in it.
import random
import ./samples { stepping }
import ./search { run }
import ./searches {
  arrows_of, count_in_noise, defaults, has_suspect, ranges_of, search_times, water,
}

fn ranges_with(steps: [(Int, Int)]) -> List<(Size, Size)> {
  ranges_of(search_times(stepping(steps, 400)))
}

test "a slowdown that was fixed is found if it lasted, and only then" {
  (start, length) = (each(50..75), each(1, 2, 3, 22, 23, 60))
  outcome = run(400, defaults, build => water(if 0 <= build - start < length { 130 } else { 100 }))
  expect ranges_of(outcome) == if length >= 23 { [(start, start)] } else { List<(Size, Size)>() }
}

// ## Several changes close together

test "a slowdown that was soon fixed doesn't take the blame for the next one" {
  (start, first_try) = (each(184..207), each(1300, 2000))
  changes = [(start, first_try), (start + 20, 1000), (start + 30, 1300)]
  expect ranges_with(changes) == [(start + 30, start + 30)]
}

test "a slowdown that was soon fixed in two steps didn't last" {
  start = each(184..207)
  expect ranges_with([(start, 2000), (start + 10, 1300), (start + 20, 1000)]).is_empty()
}

test "a slowdown soon after a larger one was fixed is found" {
  (fix, delay) = (each(184..207), each(3, 15, 22))
  changes = [(100, 2000), (fix, 1000), (fix + delay, 1300)]
  expect ranges_with(changes) == [(100, 100), (fix + delay, fix + delay)]
}

test "a slowdown that soon gets worse for a while isn't taken for a run of spikes" {
  expect ranges_with([(200, 1300), (203, 2200), (222, 1300)]) == [(200, 200)]
  expect ranges_with([(48, 500), (80, 1000), (83, 1300), (104, 700), (136, 1700)])
    == [(80, 80), (136, 136)]
}

test "a rise that didn't last isn't blamed for ending a speedup that followed a brief slowdown" {
  (start, length) = (each(184..207), each(10, 22))
  changes = [(start, 2200), (start + 13, 500), (start + 31, 1000), (start + 31 + length, 500)]
  expect ranges_with(changes).is_empty()
}

// ## Broken builds

test "broken builds count towards a slowdown, wherever they are in it, and are never blamed" (
  seed: u32,
) {
  var rng = random.new(seed), times = List.filled(30 + rng.below(50), 1000)
  (culprit, slow) = (times.size, [1060, 1300, 3000][rng.below(3)])
  for _ in 0..1 + rng.below(3) {
    times.grow_by(1 + rng.below(if rng.chance(0.5) { 3 } else { 30 }), slow)
    (broken, spread) = (1 + rng.below(499), if rng.chance(0.5) { 1 } else { 499 })
    for _ in 0..1 + rng.below(22) { times.push(max(broken - rng.below(spread), 1)) }
  }

  times.grow_by(3 + rng.below(20), slow)
  is_fixed = rng.chance(0.5)
  has_lasted = not is_fixed or times.size - culprit >= 23
  times.grow_by(50, if is_fixed { 1000 } else { slow })

  outcome = search_times(times)
  if has_lasted {
    expect ranges_of(outcome) == [(culprit, culprit)]
      and arrows_of(outcome) == [(culprit, 1000, slow)]
  } else {
    expect outcome.slowed.is_empty()
  }
}

test "fast builds are a fix if there are 23 of them, or one isn't under half, or they stay" {
  start = each(184..207)
  slowed: List<(Int, Int)> = [(start, 1300), (start + 10, 499)]
  expect ranges_with(slowed + [(start + 32, 1300)]) == [(start, start)]
  expect ranges_with(slowed + [(start + 33, 1300)]) == [(start + 33, start + 33)]
  expect ranges_with(slowed + [(start + 13, 500), (start + 14, 499), (start + 20, 1300)])
    == [(start + 20, start + 20)]
  expect ranges_with(slowed).is_empty()
}

test "broken builds aren't taken for the baseline, even if the survey sees nothing else there" {
  start = each(184..207)
  changes = [(0, 500), (start, 1300), (start + 10, 1700), (start + 15, 500), (start + 29, 1700)]
  ranges = ranges_with(changes)
  expect ranges.has((start + 10, start + 10))
  expect ranges.all(((_, last)) => last < start + 15)
}

test "a further rise that may have begun among broken builds has them as suspects" {
  changes = [(100, 1300), (150, 400), (170, 1700), (180, 1300)]
  expect ranges_with(changes) == [(100, 100), (150, 170)]
}

test "in noise, a slowdown with broken builds in it is blamed alone at least 95 times in 100" {
  times = stepping([(50, 1100), (60, 50), (75, 1100)])
  expect count_in_noise(
    times,
    0.01,
    outcome => outcome.slowed.size == 1 and has_suspect(outcome, 50),
  ) >= 95
}

// ## Drawn changes, against a plain model

// Returns each build's time, for a shader that changes a few times between two long steady spells.
fn eventful_times(edit rng: random.Rng) -> List<Int> {
  heights = [500, 700, 1000, 1300, 1700, 2200]
  var times = List.filled(500 + rng.below(23), 1000)
  for _ in 0..2 + rng.below(4) {
    length = 3 + rng.below(30)
    times.grow_by(length, heights[rng.below(heights.size)])
  }

  times + List.filled(100, times[times.size - 1])
}

// A plain model, which reads every build's time. Each broken build gets the slow time before it.
fn mended(times: [Int]) -> List<Int> {
  var mended = copy times
  for rise in 1..mended.size {
    before = mended[rise - 1]
    var build = rise
    while build < mended.size and mended[build] > before {
      build += 1
      length = mended[build..].find_where(time => 2 * time >= before) else break
      if length < 23 and mended[build + length] > before {
        for broken in build..build + length { mended[broken] = mended[build - 1] }
      }
    }
  }

  mended
}

fn is_lasting_rise(times: [Int], build: Int) -> Bool {
  times[build..].first_items(23).all(time => time > times[build - 1])
}

test "however a shader's time changes, only a rise that lasted is blamed" (seed: u32) {
  var rng = random.new(seed)
  times = eventful_times(edit rng)
  model = mended(times)
  for (first, last) in ranges_of(search_times(times)) {
    // Broken builds just before a further rise are among its suspects, so it may date from the
    // first.
    expect model[last..].first_items(23 - (last - first)).all(time => time > times[first - 1])
    expect model[first - 1] == times[first - 1]
    expect every build in first..last { model[build] != times[build] }
  }
}

// Whether the shader had left a slower time before this build, and was back at it within 23 builds.
fn ends_a_brief_speedup(times: [Int], build: Int) -> Bool {
  any left in build - 22..build {
    times[left - 1] > times[build - 1] and times[build..left + 23].has(times[left - 1])
  }
}

test "however a shader's time changes, every rise that lasted is blamed" (seed: u32) {
  var rng = random.new(seed)
  times = eventful_times(edit rng)
  model = mended(times)
  ranges = ranges_of(search_times(times))
  for build in 1..times.size {
    if is_lasting_rise(model, build) and not ends_a_brief_speedup(model, build) {
      var first = build
      while model[first - 1] != times[first - 1] { first -= 1 }
      expect ranges.has((first, build))
    }
  }
}
