// These tests search series that start late, break off or skip builds.
import random
import ./report { Report, Run, Timing }
import ./search { Outcome, run }
import ./searches { defaults, machine_run, ranges_of, report_on, timing, water }

// ## Sources and setups

test "a new source or a new setup isn't a slowdown" {
  changed = each(water(200, source: "s2"), water(200, gpu: "B"))
  outcome = run(200, defaults, build => if build < 80 { water(100) } else { changed })
  expect ranges_of(outcome).is_empty() and outcome.doubtful.is_empty()
}

test "a slowdown is found just before or after the source changes" {
  outcome = run(200, defaults, build => match build {
    0..=76 => water(100)
    77..=79 => water(120)
    80..=82 => water(50, source: "s2")
    else => water(60, source: "s2")
  })

  expect ranges_of(outcome) == [(77, 77), (83, 83)]
}

test "a build or two without a shader's timing don't hide a slowdown near an end of its series" {
  (skipped, length) = (each(76..=107), each(1, 2))
  outcome = run(200, defaults, build => {
    var shaders: List<Timing> = [timing("fog", 50)]
    if 70 <= build <= 114 and not (0 <= build - skipped < length) {
      shaders.push(timing("water", if build < 73 { 100 } else if build < 112 { 120 } else { 150 }))
    }

    report_on("A", shaders)
  })

  // The survey only meets this shader at build 92.
  if 0 <= 92 - skipped < length {
    expect outcome.series_count == 1
  } else {
    expect ranges_of(outcome) == [(73, 73), (112, 112)]
  }
}

test "when two setups take turns, neither can blame a single build" {
  outcome = run(200, defaults, build => {
    usual = if build < 80 { 100 } else { 130 }
    if build % 2 == 0 { water(usual) } else { water(usual * 3, gpu: "B") }
  })

  expect ranges_of(outcome).sorted() == [(79, 80), (80, 81)]
}

// ## Machines that don't run on every build

// Machine A times the other builds, so each has a report.
fn ranges_on_some_builds(timed: [Int], culprit: Int) -> List<(Size, Size)> {
  outcome = run(400, defaults, build => {
    if not timed.has(build) { return water(700) }
    water(if build < culprit { 1000 } else { 1500 }, gpu: "B")
  })

  ranges_of(outcome)
}

test "a slowdown is found on a machine that only times every tenth build" {
  expect ranges_on_some_builds(List.filled_by(40, i => 10 * i + 3), 320) == [(314, 323)]
}

test "on any schedule, a machine that's seen once is followed to both of its ends" (seed: u32) {
  var rng = random.new(seed)
  (period, slack) = (2 + rng.below(18), 1 + rng.below(5))

  // Only this build is sure to be in the survey.
  var timed: List<Int> = [23 * rng.below(17)]
  while timed[0] >= 23 { timed.insert(0, timed[0] - period - rng.below(slack)) }
  while timed[timed.size - 1] < 400 - 23 {
    timed.push(timed[timed.size - 1] + period + rng.below(slack))
  }

  first_slow = 3 + rng.below(timed.size - 5)
  expect ranges_on_some_builds(timed, timed[first_slow])
    == [(timed[first_slow - 1] + 1, timed[first_slow])]
}

// Searches 200 builds. Heron times them all, and Kite only those that `is_timed` picks.
fn search_with_kite(culprit: Int, is_timed: fn(Int) -> Bool) -> Outcome {
  run(200, defaults, build => {
    var runs: List<Run> = [machine_run("Heron", [timing("water", 1000)])]
    if is_timed(build) {
      runs.push(machine_run("Kite", [timing("water", if build < culprit { 1000 } else { 1300 })]))
    }

    some(Report { build: "", runs })
  })
}

test "a slowdown is found on a machine that runs for eight builds in every 24" {
  expect ranges_of(search_with_kite(100, build => 12 <= build % 24 <= 19)) == [(92, 108)]
}

// The range of a slowdown at `culprit`, for someone who reads every report.
fn range_among(is_timed: [Bool], culprit: Int) -> (Size, Size) {
  var first = culprit, last = culprit
  while not is_timed[first - 1] { first -= 1 }
  while not is_timed[last] { last += 1 }
  (first, last)
}

fn expect_found_if_seen(is_timed: [Bool], culprit: Int) {
  outcome = search_with_kite(culprit, build => is_timed[build])
  if any build in 0..200 {
    is_timed[build] and outcome.coverage.statuses[build] is :reported
  } {
    expect ranges_of(outcome) == [range_among(is_timed, culprit)]
  }
}

test "a machine that runs in regular stretches is followed, wherever its round starts" {
  (on, off) = each((8, 16), (4, 8), (12, 12), (5, 20), (2, 23))
  (phase, culprit) = (each(0..on + off), each(60, 77, 100, 118, 139))
  expect_found_if_seen(List.filled_by(200, build => (build + phase) % (on + off) < on), culprit)
}

test "a machine that's been seen is followed across any gaps of up to 23 builds" (seed: u32) {
  var rng = random.new(seed), is_timed = List.filled(rng.below(24), false)
  while is_timed.size < 200 {
    is_timed.grow_by(1 + rng.below(if rng.chance(0.5) { 4 } else { 40 }), true)
    is_timed.grow_by(if rng.chance(0.3) { 23 } else { rng.below(24) }, false)
  }

  expect_found_if_seen(is_timed[..200], 75 + rng.below(50))
}
