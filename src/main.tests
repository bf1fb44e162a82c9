// These tests run the real main, and check its options, its output and its exit codes.
import json
import random
import server/scenarios { FakeResponse, Peers, run_command }
import ./audit
import ./fake_servers {
  headings, is_all_clear, no_answer, report_without_samples, run_on, sample_headings,
  sample_servers, sample_shaders, with_servers,
}
import ./made_up_archive { MadeUpArchive }
import ./samples { stepping }

with scenarios
with Peers = sample_servers()

// ## Options

test "the options choose the builds and what counts" {
  with_servers(() => {
    quiet = run_command("--from b41 --to b69")
    expect quiet.exit_code == 0 and quiet.stdout.starts_with("No lasting slowdown was found.\n")
    expect Peers.take_asked().all(id => id.size == 3 and "b41" <= id <= "b69")

    expect headings(run_command("--from b50").stdout) == [sample_headings[1]]
    expect headings(run_command("--min-rise 30").stdout) == ["1 shader slowed at build b40:"]
    expect headings(run_command("--to b60 --skip b39").stdout)
      == ["2 shaders slowed at one of the 2 builds from b39 to b40:"]
  })
}

test "a spike at the --from build doesn't hide a slowdown" {
  with_servers(() => {
    var shaders = sample_shaders()
    for edit shader in shaders { shader.times[30] = shader.times[99] }
    Peers.time(shaders)
    expect headings(run_command("--from b30").stdout) == sample_headings
  })
}

test "a mistake by the user exits with 2, and downloads nothing" {
  with_servers(() => {
    mistakes = [
      "--from nowhere", "--skip nowhere", "--from b9 --to b8", "--min-rise 0", "--lasting 2",
      "ARCHIVE_URL=nonsense",
    ]
    for arguments in mistakes { expect run_command(arguments).exit_code == 2 }
    expect Peers.take_asked().is_empty()
  })
}

test "without any servers, the mistake is named" {
  scenarios.run(main, autostart: false, () => {
    (arguments, named): (Str, Str) = each(
      ("--json", "BUILDS_URL"),
      ("--skip b177 --lasting 24", "BUILDS_URL"),
      ("--lasting 2", "--lasting"),
      ("--to", "--to"),
      ("--memory night --settle 0 --peek", "BUILDS_URL"),
      ("--memory", "--memory"),
      ("--memory ''", "--memory"),
      ("--peek", "--peek"),
      ("--settle 20", "--settle"),
      ("--memory night --settle 1000001", "--settle"),
      ("--memory night --settle -1", "--settle"),
      ("--unfixed", "BUILDS_URL"),
      ("--unfixed --json --min-rise 6 --to b119", "BUILDS_URL"),
      ("--memory night --peek --unfixed", "BUILDS_URL"),
      ("--unfixed=yes", "--unfixed"),
      ("--unfixed --peek", "--peek"),
      ("--min-rise 20", "BUILDS_URL"),
      ("--lasting 3 --json", "BUILDS_URL"),
      ("--from b60 --to b149 --unfixed", "BUILDS_URL"),
      ("--min-rise 0", "--min-rise"),
      ("--min-rise", "--min-rise"),
      ("--min-rise 1000 --lasting 1000000 --skip b1 --skip b2", "BUILDS_URL"),
      ("--min-rise 2.5", "--min-rise"),
      ("--lasting 1000001", "--lasting"),
      ("--verbose", "--verbose"),
    )
    result = run_command(arguments)
    expect result.exit_code == 2 and result.stdout == "" and result.stderr.contains(named)
  })
}

// ## Output

test "the command finds the slowdowns from a few reports, and asks for none twice" {
  with_servers(() => {
    result = run_command("")
    expect result.exit_code == 1 and result.stderr == ""
    expect headings(result.stdout) == sample_headings
    asked = Peers.take_asked()
    expect asked.size == 38 and Set.of(asked).size == asked.size
  })
}

test "--json has the groups and their measurements" {
  with_servers(() => {
    result = run_command("--json --from b67 --to b74")
    expect result.exit_code == 1
    expect result.stdout
      == `{"groups":[{"suspects":{"first":"b70","last":"b72","count":3},"slowed":[`
        + `{"shader":"sky","source":"s1","setup":{"gpu":"A"},`
        + `"suspects":{"first":"b70","last":"b72","count":3},`
        + `"before":{"median_nanoseconds":1000,"measurements":[`
        + `{"build":"b67","nanoseconds":1000,"samples":3},`
        + `{"build":"b68","nanoseconds":1000,"samples":3},`
        + `{"build":"b69","nanoseconds":1000,"samples":3}]},`
        + `"after":{"median_nanoseconds":1200,"measurements":[`
        + `{"build":"b72","nanoseconds":1200,"samples":3},`
        + `{"build":"b73","nanoseconds":1200,"samples":3},`
        + `{"build":"b74","nanoseconds":1200,"samples":3}]},`
        + `"latest":{"build":"b74","nanoseconds":1200,"samples":3}}],"perhaps_slowed":[]}],`
        + `"undecided":[],"summary":{"builds":8,"reports":6,"builds_without_results":2,`
        + `"newest_with_results":"b74","series":3,"series_too_short":0}}`
        + "\n"
  })
}

test "a rise in the two newest builds is undecided, and blames nothing" {
  with_servers(() => {
    result = run_command("--json --to b41")
    output = json.parse(result.stdout)
    expect result.exit_code == 0 and output.at("groups").json() == "[]"
    expect output.at("undecided").item(0).at("shader").text() == "water"
    expect not result.stdout.contains("suspects")
  })
}

// Has the fake send this archive's reports for one run. Each is delayed, so they come out of order.
fn serve_once(archive: MadeUpArchive, edit rng: random.Rng) {
  for build, report in archive.reports {
    (status, body) = if report is some(found) { (200, json.encode(found)) } else { (404, "") }
    Peers.script("archive/reports/b{build}", [
      FakeResponse { status, body, delay_ms: rng.below(500) },
    ])
  }
}

fn audit_drawn_archive(seed: u32) {
  var rng = random.new(seed)
  archive = MadeUpArchive.new(edit rng)
  (from, to, skipped) = (rng.below(20), 99 - rng.below(20), rng.below(100))
  lasting = 3 + rng.below(25)
  options = "--from b{from} --to b{to} --skip b{skipped} --lasting {lasting}"
  searched = List.filled_by(to + 1 - from, i => from + i).filter(build => build != skipped)

  serve_once(archive, edit rng)
  result = run_command("--json {options}")
  downloaded = Peers.take_asked().map(id => audit.number(id))
  expect Set.of(downloaded).size == downloaded.size
  expect downloaded.all(build => searched.has(build))

  newest = searched.last_where(build => archive.has_results(build)) else panic("most builds do")
  if to - newest >= lasting and result.exit_code != 1 {
    expect result == no_answer("no results after b{newest} ({to - newest} builds)")
    audit.check_slowdowns([], archive, searched, downloaded)
    return
  }

  output = json.decode<audit.Output>(result.stdout)
  expect result.exit_code == if output.groups.is_empty() { 0 } else { 1 }
  expect output.summary.newest_with_results == "b{newest}"
  audit.check_evidence(output, archive, downloaded)
  audit.check_slowdowns(output.slowdowns(), archive, searched, downloaded)

  serve_once(archive, edit rng)
  expected = audit.expected_lines(output).join("\n") + "\n"
  expect run_command(options).stdout.first_bytes(expected.size) == expected
}

test "with setups, edits and holes at once, all that's printed is true of the archive" (seed: u32) {
  with_servers(() => audit_drawn_archive(seed))
}

test "a drawn archive that ends in a long hole, with no slowdown, gives no answer" {
  with_servers(() => audit_drawn_archive(14848))
}

// ## A farm that has stopped

const stopped_after_b177 = stepping([(178, 0)])

test "a farm that stopped long ago gives no answer" {
  with_servers(() => {
    expect run_on(stepping([(40, 0)], 1000)) == no_answer("no results after b39 (960 builds)")
    expect run_on(stepping([(40, 0)], 1040)) == no_answer("no results after b39 (1,000 builds)")
  })
}

test "a few newest builds without results are pointed out" {
  with_servers(() => {
    (arguments, searched, next_line): (Str, Str, Str) = each(
      ("", "200 builds, b0 to b199", "No results after b177 (22 builds).\nUsed"),
      ("--to b178", "179 builds, b0 to b178", "No results after b177 (1 build).\nUsed"),
      ("--to b177", "178 builds, b0 to b177", "Used"),
    )
    result = run_on(stopped_after_b177, arguments)
    expect is_all_clear(result) and result.stdout.contains("Searched {searched}.\n{next_line}")

    output = json.parse(run_on(stopped_after_b177, "--json {arguments}").stdout)
    expect output.at("summary").at("newest_with_results").text() == "b177"
  })
}

test "--lasting builds without results are too many, counting a skipped one" {
  with_servers(() => {
    expect run_on(stopped_after_b177, each("--skip b177", "--skip b177 --json"))
      == no_answer("no results after b176 (23 builds)")
    expect is_all_clear(run_on(stopped_after_b177, "--skip b177 --lasting 24"))
  })
}

test "a slowdown from before the farm stopped is still reported" {
  with_servers(() => {
    result = run_on(stepping([(50, 1300), (100, 0)]))
    expect result.exit_code == 1 and headings(result.stdout) == ["1 shader slowed at build b50:"]
    expect result.stdout.contains("b0 to b199.\nNo results after b99 (100 builds).\n")
  })
}

test "too few results are named before a farm that has stopped" {
  with_servers(() => {
    expect run_on(stepping([(each(0, 5), 0)]))
      == no_answer("too few results: no shader was measured alike on 6 builds")
  })
}

test "however the newest builds lack results, only fewer than --lasting may" (seed: u32) {
  with_servers(() => {
    var rng = random.new(seed)
    (newest, lasting) = (20 + rng.below(20), 3 + rng.below(25))
    lacking = if rng.chance(0.5) { lasting - rng.below(2) } else { rng.below(60) }
    var arguments = "--from b{rng.below(15)} --to b{newest + lacking} --lasting {lasting}"
    for build in newest + 1..=newest + lacking {
      call = "archive/reports/b{build}"
      match rng.below(4) {
        0 => arguments.add(" --skip b{build}")
        1 => Peers.script(call, [FakeResponse { status: 404 }])
        2 => Peers.script(call, [FakeResponse { status: 410 }])
        else => Peers.script(call, [report_without_samples("b{build}")])
      }
    }

    result = run_command(arguments)
    gap = "results after b{newest} ({lacking.with_noun("build")})"
    if lacking >= lasting {
      expect result == no_answer("no {gap}")
    } else {
      expect is_all_clear(result) and result.stdout.contains("\nNo {gap}.\n") == (lacking > 0)
    }
  })
}
