// These tests run the real main on one shader's history, and check which builds it blames.
import json
import server/scenarios { CommandResult, Peers }
import ./audit
import ./fake_servers { Servers, headings, is_all_clear, run_on, with_servers }
import ./samples { stepping }

with scenarios
with Peers = Servers.new(0, [])

fn blames_alone(result: CommandResult, build: Str, arrow: Str) -> Bool {
  result.exit_code == 1
    and headings(result.stdout) == ["1 shader slowed at build {build}:"]
    and result.stdout.contains(" on gpu=A: {arrow}\n")
}

// ## Spikes, strays and flips

test "one fast result at the end doesn't clear a slowdown" {
  with_servers(() => {
    culprit = each(185, 190)
    result = run_on(stepping([(culprit, 1300), (199, 1000)]))
    expect result.exit_code == 1 and result.stdout.contains("latest: b199 1000 ns\n")
    expect headings(result.stdout) == ["1 shader slowed at build b{culprit}:"]
  })
}

test "three fast results at the end are a fix, and two slow ones are no slowdown" {
  with_servers(() => {
    (slowed, fixed) = each((185, 197), (197, 199))
    expect is_all_clear(run_on(stepping([(slowed, 1300), (fixed, 1000)])))
  })
}

fn flipping_time(build: Int) -> Int {
  if build.pow(3) % 101 >= 71 { 1000 } else { 1300 }
}

test "no build is blamed for a shader that flips between two times" {
  with_servers(() => {
    expect is_all_clear(run_on(List.filled_by(300, build => flipping_time(build))))
  })
}

test "a shader that flips can still slow down" {
  with_servers(() => {
    times = List.filled_by(300, build => flipping_time(build) * if build < 150 { 1 } else { 3 })
    result = run_on(times, "--json")
    groups = json.decode<audit.Output>(result.stdout).groups
    expect result.exit_code == 1 and groups.size == 1
    expect groups[0].slowed.size == 1 and groups[0].perhaps_slowed.is_empty()
    expect audit.number(groups[0].suspects.first) <= 150 <= audit.number(groups[0].suspects.last)
  })
}

// ## Brief changes

test "a brief slowdown holds up the alarm for the next one" {
  with_servers(() => {
    times = stepping([(82, 1300), (101, 1000), (121, 1300)])
    early = run_on(times, "--to b128")
    expect is_all_clear(early) and early.stdout.contains("for lack of results:\n  water ")
    expect blames_alone(run_on(times, "--to b129"), "b121", "1000 ns -> 1300 ns (+30.0%)")
  })
}

test "a rise that takes back only part of a brief speedup is a slowdown" {
  with_servers(() => {
    result = run_on(stepping([(100, 700), (110, 850)]))
    expect blames_alone(result, "b110", "700 ns -> 850 ns (+21.4%)")
  })
}

// ## Small changes and creeps

test "a build isn't charged with an earlier build's rise" {
  with_servers(() => {
    expect is_all_clear(run_on(stepping([(40, 1018), (70, 1056)])))
    expect is_all_clear(run_on(stepping([(40, 1047), (70, 1212)]), "--min-rise 20"))

    result = run_on(stepping([(40, 1018), (70, 1100)]))
    expect blames_alone(result, "b70", "1018 ns -> 1100 ns (+8.1%)")
  })
}

test "a small speedup elsewhere doesn't hide a slowdown" {
  with_servers(() => {
    (steps, build, arrow): (List<(Int, Int)>, Str, Str) = each(
      ([(60, 980), (120, 1045)], "b120", "980 ns -> 1045 ns (+6.6%)"),
      ([(60, 980), (120, 1029)], "b120", "980 ns -> 1029 ns (+5.0%)"),
      ([(100, 1070), (150, 1045)], "b100", "1000 ns -> 1070 ns (+7.0%)"),
    )
    expect blames_alone(run_on(stepping(steps)), build, arrow)
    expect is_all_clear(run_on(stepping([(60, 980), (120, 1028)])))
  })
}

test "getting a little faster in every build doesn't hide a slowdown" {
  with_servers(() => {
    (fall, culprit, rise) = each((3, 100, 700), (5, 120, 950))
    result =
      run_on(List.filled_by(200, i => 10_000 - fall * i + if i < culprit { 0 } else { rise }))
    expect result.exit_code == 1
    expect headings(result.stdout) == ["1 shader slowed at build b{culprit}:"]
  })
}

test "a steep creep is only undecided" {
  with_servers(() => {
    times = List.filled_by(200, build => {
      time = 1000.0 * 1.02.powi((build - 49).clamp(0, 40))
      time.round().to_int() else panic("the time is finite")
    })

    result = run_on(times)
    expect is_all_clear(result) and result.stdout.contains("for lack of results:\n  water ")
  })
}

// ## Broken builds

fn broken_at_b60(time: Int) -> List<(Int, Int)> { [(50, 1300), (60, time), (65, 1300)] }

test "a few broken builds don't take the blame for a slowdown" {
  with_servers(() => {
    result = run_on(stepping(broken_at_b60(each(50, 499))))
    expect blames_alone(result, "b50", "1000 ns -> 1300 ns (+30.0%)")
  })
}

test "fast builds are a fix, and not broken, from half of the time before a slowdown" {
  with_servers(() => {
    result = run_on(stepping(broken_at_b60(each(500, 1000))))
    expect result.exit_code == 1 and headings(result.stdout) == ["1 shader slowed at build b65:"]
  })
}

test "fast builds with no slowdown before them aren't broken, so their end is blamed" {
  with_servers(() => {
    result = run_on(stepping([(60, 50), (65, 1300)]))
    expect blames_alone(result, "b65", "50 ns -> 1300 ns (+2500.0%)")
  })
}
