// These tests search made-up archives whose slowdowns are known.
import random
import ./report { Run, Timing }
import ./samples { drifting, flipping_times, jittered, stepping }

const defaults = Criteria { min_rise: 5, lasting: 23 }

fn timing(name: Str, time: Int, source: report.SourceId = "s1") -> Timing {
  Timing { name, source, nanoseconds: [time] }
}

fn machine_run(gpu: Str, shaders: List<Timing>) -> Run {
  Run { setup: Map.of_pairs([("gpu", "{gpu}")]), shaders }
}

fn report_on(gpu: Str, shaders: List<Timing>) -> Report? {
  Report { build: "", runs: [machine_run(gpu, shaders)] }
}

fn water(time: Int, source: report.SourceId = "s1", gpu: Str = "A") -> Report? {
  report_on(gpu, [timing("water", time, source)])
}

// Searches the builds of one shader that has these times.
fn search_times(times: [Int], criteria: Criteria = defaults) -> Outcome {
  run(times.size, criteria, build => if times[build] == 0 { none } else { water(times[build]) })
}

fn Outcome.ranges(self) -> List<(Size, Size)> {
  @slowed.map(slowed => (slowed.slowdown.suspects().first, slowed.slowdown.suspects().last))
}

fn Outcome.downloads(self) -> Int { @coverage.count(:reported) }

test "a steady history costs only the survey, the two builds after its first and one before its last" {
  outcome = run(1000, defaults, _ => water(100))
  expect outcome.ranges().is_empty() and outcome.downloads() == 45 + 3
}

test "a jump is pinned to its build, wherever it is, with few more downloads" {
  culprit = each(3..198)
  outcome = run(200, defaults, build => water(if build < culprit { 100 } else { 105 }))
  expect outcome.ranges() == [(culprit, culprit)]
  expect outcome.downloads() <= 28
}

test "a slowdown that was fixed is found if it lasted, and only then" {
  (start, length) = (each(50..75), each(1, 2, 3, 22, 23, 60))
  outcome = run(400, defaults, build => water(if 0 <= build - start < length { 130 } else { 100 }))
  expect outcome.ranges() == if length >= 23 { [(start, start)] } else { List<(Size, Size)>() }
}

test "a spike doesn't draw the blame from a later jump" {
  spike = each(40..58)
  outcome =
    run(400, defaults, build => water(if build == spike or build >= 60 { 130 } else { 100 }))
  expect outcome.ranges() == [(60, 60)]
}

test "a spike in a series' first builds doesn't hide a slowdown" {
  (spike, length, culprit) = (each(1100, 1300, 1400, 3000), each(1, 2), each(5, 14, 23, 24, 40))
  outcome = search_times(stepping([(0, spike), (length, 1000), (culprit, 1300)]))
  expect outcome.ranges() == [(culprit, culprit)]
}

test "nor does a spike in the first build of a new source or setup" {
  (start, spike) = (each(69..92), each(1300, 1400))
  (source, gpu) = each(("s2", "A"), ("s1", "B"))
  times = stepping([(start, spike), (start + 1, 1000), (start + 5, 1300)])
  outcome = run(200, defaults, build => {
    if build < start { water(700) } else { water(times[build], source, gpu) }
  })

  expect outcome.ranges() == [(start + 5, start + 5)]
}

test "nor does a first spike that's followed by a long run of missing results" {
  (hole, spike) = (each(1, 10, 30, 60), each(1300, 1400))
  outcome = search_times(stepping([(0, spike), (1, 0), (hole + 1, 1000), (hole + 5, 1300)]))
  expect outcome.ranges() == [(hole + 5, hole + 5)]
}

test "three slow builds at the start are a baseline, so a short speedup after them just ends" {
  outcome = search_times(stepping([(0, 1300), (3, 1000), (14, 1300)]))
  expect outcome.ranges().is_empty()
}

test "a source that's back after one build and a long break doesn't cost the reports between" {
  outcome = run(1000, defaults, build => water(100, if 0 < build < 700 { "s2" } else { "s1" }))
  expect outcome.downloads() == 58
}

test "one spike, wherever it is, neither hides a slowdown nor moves the blame" {
  (culprit, spike) = (each(4, 14, 24, 46, 55), each(0..60))
  outcome = run(60, defaults, build => {
    water(if build == spike { 2000 } else if build < culprit { 1000 } else { 1300 })
  })

  // This leaves three slow builds at the end, which are too few for a shader that has just spiked.
  if culprit == 55 and spike == 56 {
    expect outcome.ranges().is_empty() and outcome.doubtful.size == 1
    return
  }

  // A spike is evidence for neither side, so one that borders on the jump stays a suspect. So
  // does a lone slow build before a spike, which may be part of it.
  first = if spike == culprit - 1 { spike } else { culprit }
  last = if spike == culprit or spike == culprit + 1 { spike + 1 } else { culprit }
  expect outcome.ranges() == [(first, last)]
}

type Culprit = Int where 3 <= it <= 96

test "the range is from the last fast result to the first slow one" (
  culprit: Culprit,
  seed: u32,
  hole_size: u8,
) {
  var rng = random.new(seed)
  hole = rng.below(100)
  present = List.filled_by(100, build => {
    build < 3 or build > 96 or (rng.chance(0.7) and not (0 <= build - hole < hole_size))
  })

  outcome = run(100, defaults, build => {
    if present[build] {
      water(if build < culprit { 100 } else { 130 })
    } else {
      none
    }
  })

  var first = Int(culprit), last = Int(culprit)
  while not present[first - 1] { first -= 1 }
  while not present[last] { last += 1 }
  expect outcome.ranges() == [(first, last)]
}

test "a new source or a new setup isn't a slowdown" {
  changed = each(water(200, source: "s2"), water(200, gpu: "B"))
  outcome = run(200, defaults, build => if build < 80 { water(100) } else { changed })
  expect outcome.ranges().is_empty() and outcome.doubtful.is_empty()
}

test "a slowdown is found just before or after the source changes" {
  outcome = run(200, defaults, build => match build {
    0..=76 => water(100)
    77..=79 => water(120)
    80..=82 => water(50, source: "s2")
    else => water(60, source: "s2")
  })

  expect outcome.ranges() == [(77, 77), (83, 83)]
}

test "a build or two without a shader's timing don't hide a slowdown near an end of its series" {
  (skipped, length) = (each(76..=107), each(1, 2))
  outcome = run(200, defaults, build => {
    var shaders: List<Timing> = [timing("fog", 50)]
    if 70 <= build <= 114 and not (0 <= build - skipped < length) {
      shaders.push(timing("water", if build < 73 { 100 } else if build < 112 { 120 } else { 150 }))
    }

    report_on("A", shaders)
  })

  // The survey only meets this shader at build 92.
  if 0 <= 92 - skipped < length {
    expect outcome.series_count == 1
  } else {
    expect outcome.ranges() == [(73, 73), (112, 112)]
  }
}

test "when two setups take turns, neither can blame a single build" {
  outcome = run(200, defaults, build => {
    usual = if build < 80 { 100 } else { 130 }
    if build % 2 == 0 { water(usual) } else { water(usual * 3, gpu: "B") }
  })

  expect outcome.ranges().sorted() == [(79, 80), (80, 81)]
}

test "a slow creep isn't a jump" {
  expect run(500, defaults, build => water(100_000 + 150 * build)).ranges().is_empty()
}

// Shaders 0 to 9 get 20% slower at build 333. One timing in a hundred is a spike, and one build in
// ten has no results.
fn noisy_report(seed: Int, build: Size, noise: F64) -> Report? {
  var rng = random.stream(seed, build)
  if rng.chance(0.1) { return none }
  report_on("A", List.filled_by(100, shader => {
    usual = if shader < 10 and build >= 333 { 120_000 } else { 100_000 }
    spike = if rng.chance(0.01) { 2 } else { 1 }
    timing("{shader}", jittered(edit rng, usual * spike, noise))
  }))
}

test "in noise, spikes and missing builds, it finds the real slowdowns and no others" {
  (seed, noise) = (each(0..5), each(0.005, 0.02, 0.04))
  outcome = run(1000, defaults, build => noisy_report(seed, build, noise))
  expect outcome.slowed.map(slowed => slowed.subject.shader) == List.filled_by(10, i => "{i}")
  expect outcome.ranges().all(((first, last)) => first <= 333 <= last and last - first < 10)
  expect outcome.downloads() < 200
}

type Stretch = Int where 1 <= it <= 6

test "any timings at all end in an answer that keeps the rules" (stretches: List<(u8, Stretch)>) {
  times = stretches.flat_map(((time, length)) => List.filled(length, Int(time)))
  outcome = search_times(times, Criteria { min_rise: 5, lasting: 3 })
  for (first, last) in outcome.ranges() {
    expect times[first - 1] != 0 and times[last] != 0
    expect times[first - 1] < times[last]
    fastest = times[..first].filter(time => time != 0).min() else panic("one was measured")
    expect times[last..].count(time => time > fastest) >= 3
  }
}

// Each download takes a second. The survey gets its two ends last, and three more follow in two
// rounds.
test "eight reports are downloaded at once" {
  (surveyed, batches) = each((16 + 2, 2 + 1), (17 + 2, 3 + 1))
  start = Clock.monotonic()
  outcome = run(23 * (surveyed - 1) + 1, defaults, _ => {
    _ = tasks.sleep(1s)
    water(100)
  })

  expect outcome.downloads() == surveyed + 3
  expect (Clock.monotonic() - start).seconds() == batches + 2
}

test "a source edit costs up to seven more downloads" {
  costs = List.filled_by(23, i => {
    run(400, defaults, build => water(100, if build < 200 + i { "s1" } else { "s2" })).downloads()
  })

  steady = run(400, defaults, _ => water(100)).downloads()
  expect costs.max() == steady + 7
}

// ## Several changes close together

test "a slowdown that was soon fixed doesn't take the blame for the next one" {
  (start, first_try) = (each(184..207), each(1300, 2000))
  changes = [(start, first_try), (start + 20, 1000), (start + 30, 1300)]
  expect search_times(stepping(changes, 400)).ranges() == [(start + 30, start + 30)]
}

test "a slowdown that was soon fixed in two steps didn't last" {
  start = each(184..207)
  expect search_times(stepping([(start, 2000), (start + 10, 1300), (start + 20, 1000)], 400))
    .ranges()
    .is_empty()
}

test "a slowdown soon after a larger one was fixed is found" {
  (fix, delay) = (each(184..207), each(3, 15, 22))
  changes = [(100, 2000), (fix, 1000), (fix + delay, 1300)]
  expect search_times(stepping(changes, 400)).ranges() == [(100, 100), (fix + delay, fix + delay)]
}

test "a slowdown that soon gets worse for a while isn't taken for a run of spikes" {
  expect search_times(stepping([(200, 1300), (203, 2200), (222, 1300)], 400)).ranges()
    == [(200, 200)]
  expect search_times(stepping([(48, 500), (80, 1000), (83, 1300), (104, 700), (136, 1700)], 400))
      .ranges()
    == [(80, 80), (136, 136)]
}

test "a rise that didn't last isn't blamed for ending a speedup that followed a brief slowdown" {
  (start, length) = (each(184..207), each(10, 22))
  changes = [(start, 2200), (start + 13, 500), (start + 31, 1000), (start + 31 + length, 500)]
  expect search_times(stepping(changes, 400)).ranges().is_empty()
}

// Returns each build's time, for a shader that changes a few times between two long steady spells.
fn eventful_times(edit rng: random.Rng) -> List<Int> {
  heights = [500, 700, 1000, 1300, 1700, 2200]
  var times = List.filled(500 + rng.below(23), 1000)
  for _ in 0..2 + rng.below(4) {
    length = 3 + rng.below(30)
    times.grow_by(length, heights[rng.below(heights.size)])
  }

  times + List.filled(100, times[times.size - 1])
}

// A plain model, which reads every build's time. Each broken build gets the slow time before it.
fn mended(times: [Int]) -> List<Int> {
  var mended = copy times
  for rise in 1..mended.size {
    before = mended[rise - 1]
    var build = rise
    while build < mended.size and mended[build] > before {
      build += 1
      length = mended[build..].find_where(time => 2 * time >= before) else break
      if length < 23 and mended[build + length] > before {
        for broken in build..build + length { mended[broken] = mended[build - 1] }
      }
    }
  }

  mended
}

fn is_lasting_rise(times: [Int], build: Int) -> Bool {
  times[build..].first_items(23).all(time => time > times[build - 1])
}

test "however a shader's time changes, only a rise that lasted is blamed" (seed: u32) {
  var rng = random.new(seed)
  times = eventful_times(edit rng)
  model = mended(times)
  for (first, last) in search_times(times).ranges() {
    // Broken builds just before a further rise are among its suspects, so it may date from the
    // first.
    expect model[last..].first_items(23 - (last - first)).all(time => time > times[first - 1])
    expect model[first - 1] == times[first - 1]
    expect every build in first..last { model[build] != times[build] }
  }
}

// Whether the shader had left a slower time before this build, and was back at it within 23 builds.
fn ends_a_brief_speedup(times: [Int], build: Int) -> Bool {
  any left in build - 22..build {
    times[left - 1] > times[build - 1] and times[build..left + 23].has(times[left - 1])
  }
}

test "however a shader's time changes, every rise that lasted is blamed" (seed: u32) {
  var rng = random.new(seed)
  times = eventful_times(edit rng)
  model = mended(times)
  ranges = search_times(times).ranges()
  for build in 1..times.size {
    if is_lasting_rise(model, build) and not ends_a_brief_speedup(model, build) {
      var first = build
      while model[first - 1] != times[first - 1] { first -= 1 }
      expect ranges.has((first, build))
    }
  }
}

// ## Small changes

// Each slowdown's last suspect, and the two times on its arrow.
fn Outcome.arrows(self) -> List<(Int, Int, Int)> {
  @slowed.map(slowed => {
    found = slowed.slowdown
    (Int(found.suspects().last), Int(found.sides.time_before()), Int(found.sides.time_after()))
  })
}

fn drawn_criteria(edit rng: random.Rng) -> Criteria {
  Criteria { min_rise: [3, 5, 5, 20][rng.below(4)], lasting: [8, 23, 23, 40][rng.below(4)] }
}

// Makes `build` and all after it slower by this many parts in 10,000, rounding up.
fn slow_down(edit times: List<Int>, build: Int, parts: Int) {
  for edit time in times[build..] { time = (time * (10_000 + parts)).ceil_div(10_000) }
}

// Returns a change of either sign that's under `min_rise`, in parts in 10,000.
fn small_change(edit rng: random.Rng, min_rise: Int) -> Int {
  (1 + rng.below(100 * min_rise - 2)) * if rng.chance(0.5) { 1 } else { -1 }
}

test "without noise, rises under the minimum get no build blamed, however they add up" (seed: u32) {
  var rng = random.new(seed), times = List.filled(200, 1_000_000)
  criteria = drawn_criteria(edit rng)
  (first, spread) = (10 + rng.below(80), [4, 10, 100][rng.below(3)])
  for build in Set.of(List.filled_by(2 + rng.below(6), _ => first + rng.below(spread))) {
    change = small_change(edit rng, criteria.min_rise)
    slow_down(edit times, build, if rng.chance(0.7) { change.abs() } else { change })
  }

  expect search_times(times, criteria).slowed.is_empty()
}

test "without noise, a creep gets no build blamed, even with a small jump on top" {
  (creep, culprit) = (each(5, 20, 200, 400), each(90, 101, 115))
  var times = List.filled(200, 1_000_000)
  for build in 80..120 {
    slow_down(edit times, build, if build == culprit { 490 } else { creep })
  }

  expect search_times(times).slowed.is_empty()
}

// Returns the times of a shader that gets `parts` in 10,000 slower at `culprit`, and has a few
// small changes `lasting` or more builds away.
fn amid_small_changes(
  edit rng: random.Rng,
  criteria: Criteria,
  culprit: Int,
  parts: Int,
) -> List<Int> {
  var times = List.filled(300, 1_000_000)
  for build in Set.of(List.filled_by(1 + rng.below(10), _ => 1 + rng.below(299))) {
    if (build - culprit).abs() < criteria.lasting { continue }
    slow_down(edit times, build, small_change(edit rng, criteria.min_rise))
  }

  slow_down(edit times, culprit, parts)
  times
}

test "an arrow has the times just before and after the jump, whatever came long before" (
  seed: u32,
) {
  var rng = random.new(seed)
  (criteria, culprit) = (drawn_criteria(edit rng), 50 + rng.below(200))
  times = amid_small_changes(edit rng, criteria, culprit, 10_000)
  expect search_times(times, criteria).arrows() == [(culprit, times[culprit - 1], times[culprit])]
}

test "a slowdown is found, whatever small changes come long before or after it" (seed: u32) {
  var rng = random.new(seed)
  (criteria, culprit) = (drawn_criteria(edit rng), 50 + rng.below(200))
  parts = 100 * criteria.min_rise + if rng.chance(0.3) { 0 } else { rng.below(300) }
  times = amid_small_changes(edit rng, criteria, culprit, parts)
  expect search_times(times, criteria).arrows() == [(culprit, times[culprit - 1], times[culprit])]
}

// Each jump leaves the shader at least 5% slower for 23 builds.
test "a slowdown is found wherever it is in a steady fall" {
  (factor, jump) = each((0.9997, 1.06), (0.999, 1.08), (0.998, 1.11), (0.997, 1.15))
  culprit = each(92..115)
  expect search_times(drifting(200, factor, culprit, jump)).ranges() == [(culprit, culprit)]
}

fn Outcome.suspects(self, build: Int) -> Bool {
  @ranges().any(((first, last)) => first <= build <= last)
}

// Returns for how many of 100 noisy copies of these times a search's outcome `is_counted`.
fn count_in_noise(times: [Int], noise: F64, is_counted: fn(Outcome) -> Bool) -> Int {
  var rng = random.new(1), count = 0
  for _ in 0..100 {
    if is_counted(search_times(times.map(time => jittered(edit rng, time, noise)))) { count += 1 }
  }

  count
}

test "in noise, a slowdown amid speedups is found at least 95 times in 100" {
  set_time_limit(120s)
  (times, noise) = each(
    (List.filled_by(200, i => 10_000 - 3 * i + if i < 100 { 0 } else { 700 }), 0.005),
    (drifting(200, 0.999, 100, 1.09), 0.005),
    (stepping([(0, 10_000), (60, 9800), (100, 10_450)]), 0.01),
  )
  expect count_in_noise(times, noise, outcome => outcome.suspects(100)) >= 95
}

// ## A creep

test "a slow creep with ordinary noise gets no build blamed" {
  var rng = random.new(2)
  times = drifting(500, 1.002).map(time => jittered(edit rng, time, 0.02))
  expect search_times(times).ranges().is_empty()
}

test "at most 5 in 100 noisy creeps get a build blamed" {
  set_time_limit(120s)
  (factor, noise) = each((1.002, 0.02), (1.001, 0.02), (1.004, 0.01))
  expect count_in_noise(drifting(500, factor), noise, outcome => not outcome.slowed.is_empty()) <= 5
}

test "so it is with a creep that starts and stops" {
  set_time_limit(120s)
  creep = drifting(each(60, 150), 1.002)
  times = List.filled(100, creep[0]) + creep + List.filled(100, creep[creep.size - 1])
  expect count_in_noise(times, 0.02, outcome => not outcome.slowed.is_empty()) <= 5
}

test "a clear jump on top of a noisy creep is found at least 95 times in 100" {
  set_time_limit(120s)
  expect count_in_noise(drifting(500, 1.002, 250, 1.2), 0.02, outcome => outcome.suspects(250))
    >= 95
}

// ## Broken builds

test "broken builds count towards a slowdown, wherever they are in it, and are never blamed" (
  seed: u32,
) {
  var rng = random.new(seed), times = List.filled(30 + rng.below(50), 1000)
  (culprit, slow) = (times.size, [1060, 1300, 3000][rng.below(3)])
  for _ in 0..1 + rng.below(3) {
    times.grow_by(1 + rng.below(if rng.chance(0.5) { 3 } else { 30 }), slow)
    (broken, spread) = (1 + rng.below(499), if rng.chance(0.5) { 1 } else { 499 })
    for _ in 0..1 + rng.below(22) { times.push(max(broken - rng.below(spread), 1)) }
  }

  times.grow_by(3 + rng.below(20), slow)
  is_fixed = rng.chance(0.5)
  has_lasted = not is_fixed or times.size - culprit >= 23
  times.grow_by(50, if is_fixed { 1000 } else { slow })

  outcome = search_times(times)
  if has_lasted {
    expect outcome.ranges() == [(culprit, culprit)] and outcome.arrows() == [(culprit, 1000, slow)]
  } else {
    expect outcome.slowed.is_empty()
  }
}

test "fast builds are a fix if there are 23 of them, or one isn't under half, or they stay" {
  start = each(184..207)
  slowed: List<(Int, Int)> = [(start, 1300), (start + 10, 499)]
  expect search_times(stepping(slowed + [(start + 32, 1300)], 400)).ranges() == [(start, start)]
  expect search_times(stepping(slowed + [(start + 33, 1300)], 400)).ranges()
    == [(start + 33, start + 33)]
  expect search_times(
    stepping(slowed + [(start + 13, 500), (start + 14, 499), (start + 20, 1300)], 400)
  ).ranges() == [(start + 20, start + 20)]
  expect search_times(stepping(slowed, 400)).ranges().is_empty()
}

test "broken builds aren't taken for the baseline, even if the survey sees nothing else there" {
  start = each(184..207)
  changes = [(0, 500), (start, 1300), (start + 10, 1700), (start + 15, 500), (start + 29, 1700)]
  ranges = search_times(stepping(changes, 400)).ranges()
  expect ranges.has((start + 10, start + 10))
  expect ranges.all(((_, last)) => last < start + 15)
}

test "a further rise that may have begun among broken builds has them as suspects" {
  changes = [(100, 1300), (150, 400), (170, 1700), (180, 1300)]
  expect search_times(stepping(changes, 400)).ranges() == [(100, 100), (150, 170)]
}

test "in noise, a slowdown with broken builds in it is blamed alone at least 95 times in 100" {
  times = stepping([(50, 1100), (60, 50), (75, 1100)])
  expect count_in_noise(times, 0.01, outcome => outcome.slowed.size == 1 and outcome.suspects(50))
    >= 95
}

// ## What isn't ordinary noise

test "three spikes far from a slowdown don't hide it" {
  outcome = run(500, defaults, build => {
    water(if build is 46 | 138 | 391 { 2000 } else if build < 250 { 1000 } else { 1300 })
  })

  expect outcome.ranges() == [(250, 250)]
}

test "a shader that slows down again and again isn't just noisy" {
  outcome = run(600, defaults, build => water(if build / 50 % 2 == 0 { 1000 } else { 1300 }))
  expect outcome.ranges() == [(50, 50), (150, 150), (250, 250), (350, 350), (450, 450), (550, 550)]
}

// The survey takes every 23rd build. Each of the first few spans of 69 builds gets a jump, or else
// a spike in a surveyed build.
test "no mix of jumps and spikes hides a slowdown, while most of a series is steady" (seed: u32) {
  var rng = random.new(seed), times = List.filled(700, 100_000), expected = List<(Size, Size)>()
  for span in 0..1 + rng.below(7) {
    if rng.chance(0.5) {
      times[69 * span + 46] *= 2
      continue
    }

    (jump, is_rise) = (69 * span + 24 + rng.below(23), rng.chance(0.7))
    for edit time in times[jump..] {
      time = if is_rise { time * 5 / 4 } else { time * 4 / 5 }
    }

    if is_rise { expected.push((jump, jump)) }
  }

  for edit time in times { time = jittered(edit rng, time, 0.003) }
  expect search_times(times).ranges() == expected
}

// ## Shaders that flip between two times

test "a shader that flips between two times hasn't slowed" {
  var rng = random.new(each(0..20))
  times = List.filled_by(500, _ => if rng.chance(0.5) { 1000 } else { 1200 })
  expect search_times(times).ranges().is_empty()
}

test "fewer than 1 in 200 flipping shaders get a build blamed, whatever share is slow" {
  set_time_limit(120s)
  var rng = random.new(1), blamed = 0
  slow_share = each(0.1, 0.3, 0.5, 0.7, 0.8, 0.9)
  for _ in 0..600 {
    times = flipping_times(edit rng, 300, slow_share)
    if not search_times(times).slowed.is_empty() { blamed += 1 }
  }

  expect blamed * 200 < 600
}

test "a flipping shader whose times triple has just that slowdown" {
  var rng = random.new(each(0..10))
  times = flipping_times(edit rng, 300, each(0.1, 0.3, 0.5, 0.7, 0.8, 0.9))
  culprit = 100 + rng.below(100)
  outcome = run(300, defaults, build => water(times[build] * if build < culprit { 1 } else { 3 }))
  expect outcome.ranges() is [(first, last)] and first <= culprit <= last
}

test "ruling out flips costs nothing for a long slowdown that was fixed" {
  culprit = each(184..207)
  unfixed = run(400, defaults, build => water(if culprit <= build { 1300 } else { 1000 }))
  fixed = run(400, defaults, build => water(if culprit <= build < 300 { 1300 } else { 1000 }))

  // Any speedup costs three.
  expect fixed.ranges() == [(culprit, culprit)] and fixed.downloads() <= unfixed.downloads() + 3
}

test "one stray time isn't flipping, even in a short series" {
  stray = each(0, 1, 2, 3, 4, 9, 10)
  outcome =
    run(12, defaults, build => water(if (build < 6) == (build == stray) { 1300 } else { 1000 }))
  expect outcome.ranges() == [(6, 6)]
}

// ## Machines that don't run on every build

// Machine A times the other builds, so each has a report.
fn ranges_on_some_builds(timed: [Int], culprit: Int) -> List<(Size, Size)> {
  outcome = run(400, defaults, build => {
    if not timed.has(build) { return water(700) }
    water(if build < culprit { 1000 } else { 1500 }, gpu: "B")
  })

  outcome.ranges()
}

test "a slowdown is found on a machine that only times every tenth build" {
  expect ranges_on_some_builds(List.filled_by(40, i => 10 * i + 3), 320) == [(314, 323)]
}

test "on any schedule, a machine that's seen once is followed to both of its ends" (seed: u32) {
  var rng = random.new(seed)
  (period, slack) = (2 + rng.below(18), 1 + rng.below(5))

  // Only this build is sure to be in the survey.
  var timed: List<Int> = [23 * rng.below(17)]
  while timed[0] >= 23 { timed.insert(0, timed[0] - period - rng.below(slack)) }
  while timed[timed.size - 1] < 400 - 23 {
    timed.push(timed[timed.size - 1] + period + rng.below(slack))
  }

  first_slow = 3 + rng.below(timed.size - 5)
  expect ranges_on_some_builds(timed, timed[first_slow])
    == [(timed[first_slow - 1] + 1, timed[first_slow])]
}

// Searches 200 builds. Heron times them all, and Kite only those that `is_timed` picks.
fn search_with_kite(culprit: Int, is_timed: fn(Int) -> Bool) -> Outcome {
  run(200, defaults, build => {
    var runs: List<Run> = [machine_run("Heron", [timing("water", 1000)])]
    if is_timed(build) {
      runs.push(machine_run("Kite", [timing("water", if build < culprit { 1000 } else { 1300 })]))
    }

    some(Report { build: "", runs })
  })
}

test "a slowdown is found on a machine that runs for eight builds in every 24" {
  expect search_with_kite(100, build => 12 <= build % 24 <= 19).ranges() == [(92, 108)]
}

// The range of a slowdown at `culprit`, for someone who reads every report.
fn range_among(is_timed: [Bool], culprit: Int) -> (Size, Size) {
  var first = culprit, last = culprit
  while not is_timed[first - 1] { first -= 1 }
  while not is_timed[last] { last += 1 }
  (first, last)
}

fn expect_found_if_seen(is_timed: [Bool], culprit: Int) {
  outcome = search_with_kite(culprit, build => is_timed[build])
  if any build in 0..200 {
    is_timed[build] and outcome.coverage.statuses[build] is :reported
  } {
    expect outcome.ranges() == [range_among(is_timed, culprit)]
  }
}

test "a machine that runs in regular stretches is followed, wherever its round starts" {
  (on, off) = each((8, 16), (4, 8), (12, 12), (5, 20), (2, 23))
  (phase, culprit) = (each(0..on + off), each(60, 77, 100, 118, 139))
  expect_found_if_seen(List.filled_by(200, build => (build + phase) % (on + off) < on), culprit)
}

test "a machine that's been seen is followed across any gaps of up to 23 builds" (seed: u32) {
  var rng = random.new(seed), is_timed = List.filled(rng.below(24), false)
  while is_timed.size < 200 {
    is_timed.grow_by(1 + rng.below(if rng.chance(0.5) { 4 } else { 40 }), true)
    is_timed.grow_by(if rng.chance(0.3) { 23 } else { rng.below(24) }, false)
  }

  expect_found_if_seen(is_timed[..200], 75 + rng.below(50))
}

test "a source or a shader that's in just one build costs few downloads, wherever it is" {
  (only, lasting) = (each(0, 1, 100, 115, 399), each(23, 100))
  odd_one = each(water(100, "s2"), report_on("A", [timing("water", 100), timing("fog", 100)]))
  criteria = Criteria { min_rise: 5, lasting }
  outcome = run(400, criteria, build => if build == only { odd_one } else { water(100) })
  expect outcome.downloads() <= run(400, criteria, _ => water(100)).downloads() + 2 * 8
}

// ## A fast time at the end of a series

// Searches 300 builds, where only those in `times` have a result for the shader. Of the others,
// those before `report_count` still have a report.
fn search_series(times: Map<Int, Int>, report_count: Int) -> Outcome {
  run(300, defaults, build => {
    if times.get(build) is some(time) {
      return report_on("A", [timing("fog", 50), timing("water", time)])
    }

    if build < report_count { report_on("A", [timing("fog", 50)]) } else { none }
  })
}

test "however a series ends, one more fast result leaves its slowdown as it was" (seed: u32) {
  var rng = random.new(seed)
  (last, report_count) = (if rng.chance(0.5) { 299 } else { 250 + rng.below(50) }, each(0, 300))
  skip_chance = if rng.chance(0.5) { 0.0 } else { 0.3 }
  builds = List
    .filled_by(last, build => build)
    .filter(build => build % 2 == 0 or not rng.chance(skip_chance))
  first_slow = builds.size - 3 - rng.below(30)
  slow_time = 110_000 + rng.below(100_000)

  var times = Map<Int, Int>()
  for i, build in builds {
    times[build] = jittered(edit rng, if i < first_slow { 100_000 } else { slow_time }, 0.003)
  }

  expected: List<(Size, Size)> = [(builds[first_slow - 1] + 1, builds[first_slow])]
  expect search_series(times, report_count).ranges() == expected

  times[last] = each(50_000, 100_000, 104_000)
  outcome = search_series(times, report_count)
  expect outcome.ranges() == expected and outcome.slowed[0].latest().build == last
}

// The steady shader has the builds before the newest downloaded, whatever the other one shows.
test "a stray fast time in any of the newest few builds doesn't hide a young slowdown" {
  (culprit, stray) = (each(277..292), each(294..300))
  times = Map.of_pairs(List.filled_by(300, build => {
    (Int(build), if build < culprit or build == stray { 1000 } else { 1300 })
  }))

  expect search_series(times, 300).ranges() == [(culprit, culprit)]
}

test "a little noise in the newest builds costs a steady shader at most 50 downloads in all" {
  newest = List.filled_by(5, _ => each(985, 1000, 1015))
  outcome = run(1000, defaults, build => water(newest.get(build - 995) else 1000))
  expect outcome.downloads() <= 50
}

// ## Memory

// The limit leaves room for the series, but not for a copy of the setup in each one.
test "memory doesn't grow with a setup's properties times its shaders" {
  set_time_limit(120s)
  (property_count, shader_count) = each((300, 5000), (5000, 300))
  setup = Map.of_pairs(List.filled_by(property_count, i => ("property-{i}", "value-{i}")))
  shaders = List.filled_by(shader_count, i => timing("shader-{i}", 1000))
  report = Report { build: "", runs: [Run { setup, shaders }] }

  outcome = tasks.isolated(limits: tasks.Limits { memory: 32 << 20 }, () => {
    run(200, defaults, _ => some(report))
  })

  expect outcome.series_count == shader_count and outcome.slowed.is_empty()
}
