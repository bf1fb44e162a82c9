// These tests run the real main with --unfixed.
import json
import random
import server/scenarios { CommandResult, Peers, run_command }
import ./audit
import ./fake_servers { Servers, Shader, headings, no_answer, run_on, run_on_all, with_servers }
import ./samples { stepping }

with scenarios
with Peers = Servers.new(0, [])

const reverted = stepping([(50, 1300), (120, 1000)])

fn has_left_out(result: CommandResult, count: Str) -> Bool {
  result.stdout.ends_with(" too short to judge.\nLeft out as fixed: {count}.\n")
}

fn is_all_fixed(result: CommandResult, count: Str = "1") -> Bool {
  result.exit_code == 0
    and result.stdout.starts_with("No unfixed slowdown was found.\n\n")
    and has_left_out(result, count)
}

fn expect_blamed_as_usual(shaders: [Shader], arguments: Str = "") {
  usual = run_on_all(shaders, arguments)
  expect headings(usual.stdout) == ["1 shader slowed at build b50:"]
  expect run_on_all(shaders, "--unfixed {arguments}")
    == CommandResult { exit_code: 1, stdout: usual.stdout + "Left out as fixed: 0.\n" }
}

// ## What it prints

test "--unfixed leaves out a slowdown that was reverted, and counts it" {
  with_servers(() => {
    expect run_on(reverted, "--unfixed") == CommandResult {
      stdout: """
        No unfixed slowdown was found.

        Searched 200 builds, b0 to b199.
        Used 28 reports, and came across 0 builds without results.
        Followed 1 series, 0 of them too short to judge.
        Left out as fixed: 1.

        """,
    }

    expect run_on(reverted, "--unfixed --json") == CommandResult {
      stdout: `{"groups":[],"undecided":[],"summary":{"builds":200,"reports":28,`
        + `"builds_without_results":0,"newest_with_results":"b199","series":1,`
        + `"series_too_short":0,"fixed":1}}`
        + "\n",
    }
  })
}

test "--unfixed prints its count even if there was no slowdown" {
  with_servers(() => {
    expect is_all_fixed(run_on(stepping([]), "--unfixed"), "0")
    expect run_on(stepping([]), "--unfixed --json").stdout.ends_with(`"fixed":0}}` + "\n")
  })
}

test "the count of slowdowns that are left out has commas" {
  with_servers(() => {
    times = stepping([(3, 1300), (7, 1000)], 11)
    shaders = List.filled_by(1200, i => Shader { name: "shader-{i}", times })
    expect is_all_fixed(run_on_all(shaders, "--unfixed --lasting 3"), "1,200")
  })
}

test "groups are formed from the slowdowns that remain" {
  with_servers(() => {
    (water, x, heading): (List<Int>, List<Int>, Text) = each(
      (reverted, stepping([(49, 0), (50, 1300)]), "one of the 2 builds from b49 to b50:\n  x "),
      (
        stepping([(50, 1300)]),
        stepping([(49, 0), (50, 1300), (120, 1000)]),
        "build b50:\n  water ",
      ),
    )
    shaders = [Shader { times: water }, Shader { name: "x", times: x }]
    expect run_on_all(shaders, "").stdout.contains("Perhaps")

    result = run_on_all(shaders, "--unfixed")
    expect result.exit_code == 1 and has_left_out(result, "1")
    expect result.stdout.starts_with("1 shader slowed at {heading}")
    expect result.stdout.count("latest:") == 1 and not result.stdout.contains("Perhaps")
  })
}

test "a fixed slowdown doesn't hide that the results have stopped" {
  with_servers(() => {
    times = stepping([(50, 1300), (120, 1000), (177, 0)])
    expect run_on(times, each("--unfixed", "--unfixed --json"))
      == no_answer("no results after b176 (23 builds)")
    expect is_all_fixed(run_on(times, "--unfixed --to b198"))
  })
}

test "--help describes --unfixed" {
  with_servers(() => {
    lines = run_command("--help").stdout.lines()
    expect lines.any(line => line.contains("--unfixed") and line.contains("has been fixed"))
  })
}

// ## Which slowdowns are fixed

test "a slowdown is left out if the time now is back near the time before" {
  with_servers(() => {
    (times, arguments): (List<Int>, Str) = each(
      (stepping([(50, 1300), (120, 1049)]), ""),
      (stepping([(50, 1300), (120, 700)]), ""),
      (stepping([(50, 1300), (120, 1050)]), "--min-rise 6"),
      (stepping([(50, 1080), (150, 1039)]), ""),
      (stepping([(50, 1300), (198, 1000)]), ""),
      (stepping([(50, 1300), (120, 1000), (199, 1300)]), ""),
    )
    expect is_all_fixed(run_on(times, "--unfixed {arguments}"))
  })
}

test "a partial fix, one fast result or a fix after --to leaves a slowdown in" {
  with_servers(() => {
    (times, arguments): (List<Int>, Str) = each(
      (stepping([(50, 1300), (120, 1050)]), ""),
      (stepping([(50, 1080), (150, 1040)]), ""),
      (stepping([(50, 1300), (199, 1000)]), ""),
      (reverted, "--to b119"),
    )
    expect_blamed_as_usual([Shader { times }], arguments)
  })
}

test "each slowdown of a shader is judged by itself" {
  with_servers(() => {
    result = run_on(stepping([(50, 1300), (100, 1700), (150, 1300)]), "--unfixed")
    expect result.exit_code == 1 and has_left_out(result, "1")
    expect headings(result.stdout) == ["1 shader slowed at build b50:"]
    expect is_all_fixed(run_on(stepping([(50, 1300), (100, 1700), (150, 1000)]), "--unfixed"), "2")
  })
}

test "--unfixed keeps a slowdown that was fixed, if the shader has slowed again since" {
  with_servers(() => {
    result = run_on(stepping([(30, 1300), (80, 1000), (140, 1300)]), "--unfixed")
    expect result.exit_code == 1 and has_left_out(result, "0")
    expect headings(result.stdout)
      == ["1 shader slowed at build b30:", "1 shader slowed at build b140:"]
  })
}

test "an undecided rise is never left out" {
  with_servers(() => {
    // This rise has only two builds before it, and is over by the end.
    unsure = Shader { name: "x", times: stepping([(2, 1300), (120, 1000)]) }
    result = run_on_all([Shader { times: reverted }, unsure], "--unfixed")
    expect is_all_fixed(result) and result.stdout.contains("for lack of results:\n  x ")
  })
}

test "another source's times neither fix a slowdown nor bring it back" {
  with_servers(() => {
    rewritten = Shader { source: "s2", times: stepping([(0, 0), (160, each(1000, 1300))]) }
    expect_blamed_as_usual([Shader { times: stepping([(50, 1300), (160, 0)]) }, rewritten])

    mended = Shader { times: stepping([(50, 1300), (120, 1000), (160, 0)]) }
    expect is_all_fixed(run_on_all([mended, rewritten], "--unfixed"))
  })
}

test "a slowdown with broken builds in it is left out once it's fixed" {
  with_servers(() => {
    times = stepping([(50, 1300), (60, 50), (65, 1300), (120, 1000)])
    expect is_all_fixed(run_on(times, "--unfixed"))
  })
}

test "the newest builds aren't a fix if they were broken, and the slow time is back" {
  with_servers(() => {
    times = stepping([(50, 1300), (each(180, 195, 197), 50), (199, 1300)])
    expect_blamed_as_usual([Shader { times }])
  })
}

// ## Drawn histories

// A shader that slows down, and then changes twice more. It has noise, strays and missing results.
fn drawn_shader(edit rng: random.Rng, name: Text) -> Shader {
  (slowed_at, changed_at) = (10 + rng.below(3), 25 + rng.below(20))
  later_times = [800, 1000, 1000, 1030, 1040, 1050, 1080, 1300, 1700]
  steps = [
    (slowed_at, [1080, 1300][rng.below(2)]),
    (changed_at, later_times[rng.below(later_times.size)]),
    (changed_at + 10 + rng.below(25), later_times[rng.below(later_times.size)]),
  ]
  times = stepping(steps, 60).map(time => {
    match rng.below(30) {
      0 | 1 => 0
      2 => later_times[rng.below(later_times.size)]
      else => time + rng.below(3)
    }
  })

  Shader { name, times }
}

// Returns what a run prints, and the builds whose reports it asks for.
fn audited_run(shaders: [Shader], arguments: Str) -> (audit.Output, List<Int>) {
  _ = Peers.take_asked()
  result = run_on_all(shaders, "--json {arguments}")
  output = json.decode<audit.Output>(result.stdout)
  expect result.exit_code == min(output.groups.size, 1)

  (output, Peers.take_asked().map(id => audit.number(id)).sorted())
}

test "over drawn histories, --unfixed leaves out what a plain model does, and no more" (seed: u32) {
  with_servers(() => {
    var rng = random.new(seed)
    shaders = List.filled_by(4, i => drawn_shader(edit rng, "shader-{i}"))
    min_rise = 3 + rng.below(5)
    options = "--min-rise {min_rise} --lasting {6 + rng.below(8)} --skip b{55 + rng.below(5)}"
    (usual, usually_asked) = audited_run(shaders, options)
    (output, asked) = audited_run(shaders, "--unfixed {options}")
    expect asked == usually_asked and output.undecided == usual.undecided

    unfixed = usual.slowdowns().filter(change => {
      shader = shaders.first_where(other => other.name == change.shader) else panic("it was drawn")
      times = asked.map(build => shader.times[build]).filter(time => time != 0)
      not audit.is_fixed(change, times, min_rise)
    })

    shown = output.slowdowns()
    expect shown.size == unfixed.size and unfixed.all(change => shown.has(change))
    fixed = usual.slowdowns().size - unfixed.size
    expect usual.summary.fixed is none
      and output.summary == audit.Summary { ..usual.summary, fixed }

    text = run_on_all(shaders, "--unfixed {options}")
    expect text.stdout.starts_with(audit.expected_lines(output).join("\n"))
    expect has_left_out(text, "{fixed}")
  })
}
