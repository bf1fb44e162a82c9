// These tests run the real main against fakes of the two servers, on a simulated network.
import gzip
import json
import random
import server/scenarios {
  Behavior, CommandResult, FakeResponse, PeerRequest, Peers, checkpoint, peer_address, run_command,
  set_peer, set_peer_behavior,
}
import ./audit
import ./fake_servers {
  Shader, headings, ids, is_all_clear, no_answer, report_of, report_without_samples, run_on,
  run_on_all, sample_headings, sample_servers, sample_shaders, with_servers,
}
import ./made_up_archive { MadeUpArchive }
import ./samples { stepping }

with scenarios

with Peers = sample_servers()

// ## Tests

test "it finds the slowdowns from a few reports, and asks for none twice" {
  with_servers(() => {
    result = run_command("")
    expect result.exit_code == 1 and result.stderr == ""
    expect headings(result.stdout) == sample_headings
    asked = Peers.take_asked()
    expect asked.size == 38 and Set.of(asked).size == asked.size
  })
}

test "the options choose the builds and what counts" {
  with_servers(() => {
    quiet = run_command("--from b41 --to b69")
    expect quiet.exit_code == 0 and quiet.stdout.starts_with("No lasting slowdown was found.\n")
    expect Peers.take_asked().all(id => id.size == 3 and "b41" <= id <= "b69")

    expect headings(run_command("--from b50").stdout) == [sample_headings[1]]
    expect headings(run_command("--min-rise 30").stdout) == ["1 shader slowed at build b40:"]
    expect headings(run_command("--to b60 --skip b39").stdout)
      == ["2 shaders slowed at one of the 2 builds from b39 to b40:"]
  })
}

test "a spike at the --from build doesn't hide a slowdown" {
  with_servers(() => {
    var shaders = sample_shaders()
    for edit shader in shaders { shader.times[30] = shader.times[99] }
    Peers.time(shaders)
    expect headings(run_command("--from b30").stdout) == sample_headings
  })
}

test "--json has the groups and their measurements" {
  with_servers(() => {
    result = run_command("--json --from b67 --to b74")
    expect result.exit_code == 1
    expect result.stdout
      == `{"groups":[{"suspects":{"first":"b70","last":"b72","count":3},"slowed":[`
        + `{"shader":"sky","source":"s1","setup":{"gpu":"A"},`
        + `"suspects":{"first":"b70","last":"b72","count":3},`
        + `"before":{"median_nanoseconds":1000,"measurements":[`
        + `{"build":"b67","nanoseconds":1000,"samples":3},`
        + `{"build":"b68","nanoseconds":1000,"samples":3},`
        + `{"build":"b69","nanoseconds":1000,"samples":3}]},`
        + `"after":{"median_nanoseconds":1200,"measurements":[`
        + `{"build":"b72","nanoseconds":1200,"samples":3},`
        + `{"build":"b73","nanoseconds":1200,"samples":3},`
        + `{"build":"b74","nanoseconds":1200,"samples":3}]},`
        + `"latest":{"build":"b74","nanoseconds":1200,"samples":3}}],"perhaps_slowed":[]}],`
        + `"undecided":[],"summary":{"builds":8,"reports":6,"builds_without_results":2,`
        + `"newest_with_results":"b74","series":3,"series_too_short":0}}`
        + "\n"
  })
}

test "a rise in the two newest builds is undecided, and blames nothing" {
  with_servers(() => {
    result = run_command("--json --to b41")
    output = json.parse(result.stdout)
    expect result.exit_code == 0 and output.at("groups").json() == "[]"
    expect output.at("undecided").item(0).at("shader").text() == "water"
    expect not result.stdout.contains("suspects")
  })
}

test "a mistake by the user exits with 2, and downloads nothing" {
  with_servers(() => {
    mistakes = [
      "--from nowhere", "--skip nowhere", "--from b9 --to b8", "--min-rise 0", "--lasting 2",
      "ARCHIVE_URL=nonsense",
    ]
    for arguments in mistakes { expect run_command(arguments).exit_code == 2 }
    expect Peers.take_asked().is_empty()
  })
}

test "without any servers, the mistake is named" {
  scenarios.run(main, autostart: false, () => {
    (arguments, named): (Str, Str) = each(
      ("--json", "BUILDS_URL"),
      ("--skip b177 --lasting 24", "BUILDS_URL"),
      ("--lasting 2", "--lasting"),
      ("--to", "--to"),
      ("--memory night --settle 0 --peek", "BUILDS_URL"),
      ("--memory", "--memory"),
      ("--memory ''", "--memory"),
      ("--peek", "--peek"),
      ("--settle 20", "--settle"),
      ("--memory night --settle 1000001", "--settle"),
      ("--memory night --settle -1", "--settle"),
      ("--unfixed", "BUILDS_URL"),
      ("--unfixed --json --min-rise 6 --to b119", "BUILDS_URL"),
      ("--memory night --peek --unfixed", "BUILDS_URL"),
      ("--unfixed=yes", "--unfixed"),
      ("--unfixed --peek", "--peek"),
      ("--min-rise 20", "BUILDS_URL"),
      ("--lasting 3 --json", "BUILDS_URL"),
      ("--from b60 --to b149 --unfixed", "BUILDS_URL"),
      ("--min-rise 0", "--min-rise"),
      ("--min-rise", "--min-rise"),
      ("--min-rise 1000 --lasting 1000000 --skip b1 --skip b2", "BUILDS_URL"),
      ("--min-rise 2.5", "--min-rise"),
      ("--lasting 1000001", "--lasting"),
      ("--verbose", "--verbose"),
    )
    result = run_command(arguments)
    expect result.exit_code == 2 and result.stdout == "" and result.stderr.contains(named)
  })
}

test "a server that fails gives no answer at all" {
  with_servers(() => {
    set_peer(each("builds", "archive"), :status(each(401, 404, 500, 503)))
    result = run_command("")
    expect result.exit_code == 3 and result.stdout == ""
  })
}

test "a damaged report is named, and can be skipped" {
  with_servers(() => {
    set_peer_behavior("archive", Behavior { path: "/reports/b99", body: "<html>" })
    result = run_command("")
    expect result.exit_code == 3 and result.stderr.contains("can't get the report of b99")
    expect headings(run_command("--skip b99").stdout) == sample_headings
  })
}

test "whatever fails, the answer is the whole one or none" {
  with_servers(() => {
    whole = run_command("--to b45")
    result = simulate(() => run_command("--to b45"))
    expect result.stdout == whole.stdout or (result.exit_code > 1 and result.stdout == "")
  })
}

test "each token goes only to its own server" {
  with_servers(() => {
    since = checkpoint()
    expect run_command("BUILDS_TOKEN=first-key ARCHIVE_TOKEN=second-key").exit_code == 1
    for (path, own, other) in [("builds", "first", "second"), ("reports", "second", "first")] {
      calls = since.outgoing_calls("GET /{path}")
      expect not calls.is_empty()
      expect calls.all(call => call.contains("{own}-key") and not call.contains("{other}-key"))
    }
  })
}

// ## Tries

const newest_report = "archive/reports/b99"

fn newest_response() -> FakeResponse { report_of("b99", sample_shaders()) }

// A status of 0 drops the connection.
test "a call that fails in passing is tried up to four times" {
  with_servers(() => {
    (call, usual_calls) = each((newest_report, 1), ("builds/builds", 2))
    failure = FakeResponse { status: each(0, 429, 500, 502, 503, 504) }
    Peers.script(call, List.filled(3, failure))
    expect headings(run_command("--from b60").stdout) == [sample_headings[1]]
    expect Peers.tries(call) == 3 + usual_calls

    Peers.script(call, List.filled(4, failure))
    result = run_command("--from b60")
    expect result.exit_code == 3 and result.stdout == ""
    expect Peers.tries(call) == 3 + usual_calls + 4
  })
}

test "a busy archive that turns away each first try still gives an answer" {
  with_servers(() => {
    Peers.list(ids(0, 599))
    for build in 0..600 {
      Peers.script("archive/reports/b{build}", [FakeResponse { status: 503, delay_ms: 1000 }])
    }

    expect headings(run_command("--lasting 3").stdout) == sample_headings
  })
}

test "each call has its own four tries, however many others fail" {
  with_servers(() => {
    var rng = random.new(each(0..3))
    Peers.list(ids(0, 599))
    for build in 0..600 {
      failures = List.filled_by(rng.below(4), _ => {
        FakeResponse {
          status: [0, 429, 500, 502, 503, 504][rng.below(6)],
          delay_ms: rng.below(2000),
        }
      })

      Peers.script("archive/reports/b{build}", failures)
    }

    expect headings(run_command("--lasting 3").stdout) == sample_headings
  })
}

test "a refusal isn't tried again" {
  with_servers(() => {
    call: Str = each(newest_report, "builds/builds")
    Peers.script(call, [FakeResponse { status: each(400, 401, 403, 501) }])
    result = run_command("--from b60")
    expect result.exit_code == 3 and result.stdout == "" and Peers.tries(call) == 1
  })
}

test "a report may take five minutes at each try, and one that never comes isn't missing" {
  with_servers(() => {
    Peers.script(newest_report, [FakeResponse { ..newest_response(), delay_ms: 295_000 }])
    expect run_command("--from b90").exit_code == 0 and Peers.tries(newest_report) == 1

    late = FakeResponse { status: 404, delay_ms: 305_000 }
    Peers.script(newest_report, List.filled(4, late))
    result = run_command("--from b90")
    expect result.exit_code == 3 and result.stdout == "" and Peers.tries(newest_report) == 1 + 4
  })
}

// ## Redirects and compression

fn redirect(location: Str, status: Int = 302) -> FakeResponse {
  FakeResponse { status, headers: [("location", "{location}")] }
}

test "a redirect within the archive is followed, with its token" {
  with_servers(() => {
    whole = run_command("--from b60")
    since = checkpoint()
    location: Text = each("/store/99", "{peer_address("archive")}/store/99")
    Peers.script(newest_report, [redirect(location, each(301, 302, 307, 308))])
    Peers.script("archive/store/99", [newest_response()])
    expect run_command("ARCHIVE_TOKEN=the-key --from b60") == whole
    expect since.outgoing_calls("GET /store/99") is [call] and call.contains("the-key")
  })
}

test "a redirect to another server, another build's report or itself gives no answer" {
  with_servers(() => {
    location: Text = each(
      "{peer_address("builds")}/store/99",
      "{peer_address("stranger")}/store/99",
      "/reports/b98",
      "/reports/b99",
    )
    Peers.script(newest_report, List.filled(50, redirect(location)))
    result = run_command("--from b60")
    expect result.exit_code == 3 and result.stdout == ""
    expect not Peers.calls.any(call => call.contains("store")) and Peers.tries(newest_report) <= 6
  })
}

test "a redirect out of ARCHIVE_URL's own path isn't followed" {
  with_servers(() => {
    for build in 90..100 {
      Peers.script("archive/team/reports/b{build}", [redirect("/login")])
    }

    result = run_command("ARCHIVE_URL={peer_address("archive")}/team --from b90")
    expect result.exit_code == 3 and result.stdout == "" and Peers.tries("archive/login") == 0
  })
}

fn gzipped(body: [u8]) -> FakeResponse {
  FakeResponse { headers: [("content-encoding", "gzip")], binary_body: copy body }
}

test "a compressed report is asked for and read, and a damaged one gives no answer" {
  with_servers(() => {
    whole = run_command("--from b60")
    since = checkpoint()
    packed = gzip.compress(newest_response().body)
    Peers.script(newest_report, [gzipped(packed)])
    expect run_command("--from b60") == whole
    expect since.outgoing_calls("GET /reports/b99") is [call] and call.contains("gzip")

    // Only the checksum shows that this one is damaged.
    var flipped = copy packed
    flipped[packed.size - 8] ^= 1
    damaged = each(flipped, copy packed[..packed.size / 2], List<u8>())
    Peers.script(newest_report, List.filled(4, gzipped(damaged)))
    result = run_command("--from b60")
    expect result.exit_code == 3 and result.stdout == ""
  })
}

// ## Drawn archives

// Has the fake send this archive's reports for one run. Each is delayed, so they come out of order.
fn serve_once(archive: MadeUpArchive, edit rng: random.Rng) {
  for build, report in archive.reports {
    (status, body) = if report is some(found) { (200, json.encode(found)) } else { (404, "") }
    Peers.script("archive/reports/b{build}", [
      FakeResponse { status, body, delay_ms: rng.below(500) },
    ])
  }
}

fn audit_drawn_archive(seed: u32) {
  var rng = random.new(seed)
  archive = MadeUpArchive.new(edit rng)
  (from, to, skipped) = (rng.below(20), 99 - rng.below(20), rng.below(100))
  lasting = 3 + rng.below(25)
  options = "--from b{from} --to b{to} --skip b{skipped} --lasting {lasting}"
  searched = List.filled_by(to + 1 - from, i => from + i).filter(build => build != skipped)

  serve_once(archive, edit rng)
  result = run_command("--json {options}")
  downloaded = Peers.take_asked().map(id => audit.number(id))
  expect Set.of(downloaded).size == downloaded.size
  expect downloaded.all(build => searched.has(build))

  newest = searched.last_where(build => archive.has_results(build)) else panic("most builds do")
  if to - newest >= lasting and result.exit_code != 1 {
    expect result == no_answer("no results after b{newest} ({to - newest} builds)")
    audit.check_slowdowns([], archive, searched, downloaded)
    return
  }

  output = json.decode<audit.Output>(result.stdout)
  expect result.exit_code == if output.groups.is_empty() { 0 } else { 1 }
  expect output.summary.newest_with_results == "b{newest}"
  audit.check_evidence(output, archive, downloaded)
  audit.check_slowdowns(output.slowdowns(), archive, searched, downloaded)

  serve_once(archive, edit rng)
  expected = audit.expected_lines(output).join("\n") + "\n"
  expect run_command(options).stdout.first_bytes(expected.size) == expected
}

test "with setups, edits and holes at once, all that's printed is true of the archive" (seed: u32) {
  with_servers(() => audit_drawn_archive(seed))
}

test "a drawn archive that ends in a long hole, with no slowdown, gives no answer" {
  with_servers(() => audit_drawn_archive(14848))
}

// ## One shader's history

fn flipping_time(build: Int) -> Int {
  if build.pow(3) % 101 >= 71 { 1000 } else { 1300 }
}

test "no build is blamed for a shader that flips between two times" {
  with_servers(() => {
    expect is_all_clear(run_on(List.filled_by(300, build => flipping_time(build))))
  })
}

test "a shader that flips can still slow down" {
  with_servers(() => {
    times = List.filled_by(300, build => flipping_time(build) * if build < 150 { 1 } else { 3 })
    result = run_on(times, "--json")
    groups = json.decode<audit.Output>(result.stdout).groups
    expect result.exit_code == 1 and groups.size == 1
    expect groups[0].slowed.size == 1 and groups[0].perhaps_slowed.is_empty()
    expect audit.number(groups[0].suspects.first) <= 150 <= audit.number(groups[0].suspects.last)
  })
}

// ## A farm that has stopped

const stopped_after_b177 = stepping([(178, 0)])

test "a farm that stopped long ago gives no answer" {
  with_servers(() => {
    expect run_on(stepping([(40, 0)], 1000)) == no_answer("no results after b39 (960 builds)")
    expect run_on(stepping([(40, 0)], 1040)) == no_answer("no results after b39 (1,000 builds)")
  })
}

test "a few newest builds without results are pointed out" {
  with_servers(() => {
    (arguments, searched, next_line): (Str, Str, Str) = each(
      ("", "200 builds, b0 to b199", "No results after b177 (22 builds).\nUsed"),
      ("--to b178", "179 builds, b0 to b178", "No results after b177 (1 build).\nUsed"),
      ("--to b177", "178 builds, b0 to b177", "Used"),
    )
    result = run_on(stopped_after_b177, arguments)
    expect is_all_clear(result) and result.stdout.contains("Searched {searched}.\n{next_line}")

    output = json.parse(run_on(stopped_after_b177, "--json {arguments}").stdout)
    expect output.at("summary").at("newest_with_results").text() == "b177"
  })
}

test "--lasting builds without results are too many, counting a skipped one" {
  with_servers(() => {
    expect run_on(stopped_after_b177, each("--skip b177", "--skip b177 --json"))
      == no_answer("no results after b176 (23 builds)")
    expect is_all_clear(run_on(stopped_after_b177, "--skip b177 --lasting 24"))
  })
}

test "a slowdown from before the farm stopped is still reported" {
  with_servers(() => {
    result = run_on(stepping([(50, 1300), (100, 0)]))
    expect result.exit_code == 1 and headings(result.stdout) == ["1 shader slowed at build b50:"]
    expect result.stdout.contains("b0 to b199.\nNo results after b99 (100 builds).\n")
  })
}

test "too few results are named before a farm that has stopped" {
  with_servers(() => {
    expect run_on(stepping([(each(0, 5), 0)]))
      == no_answer("too few results: no shader was measured alike on 6 builds")
  })
}

test "however the newest builds lack results, only fewer than --lasting may" (seed: u32) {
  with_servers(() => {
    var rng = random.new(seed)
    (newest, lasting) = (20 + rng.below(20), 3 + rng.below(25))
    lacking = if rng.chance(0.5) { lasting - rng.below(2) } else { rng.below(60) }
    var arguments = "--from b{rng.below(15)} --to b{newest + lacking} --lasting {lasting}"
    for build in newest + 1..=newest + lacking {
      call = "archive/reports/b{build}"
      match rng.below(4) {
        0 => arguments.add(" --skip b{build}")
        1 => Peers.script(call, [FakeResponse { status: 404 }])
        2 => Peers.script(call, [FakeResponse { status: 410 }])
        else => Peers.script(call, [report_without_samples("b{build}")])
      }
    }

    result = run_command(arguments)
    gap = "results after b{newest} ({lacking.with_noun("build")})"
    if lacking >= lasting {
      expect result == no_answer("no {gap}")
    } else {
      expect is_all_clear(result) and result.stdout.contains("\nNo {gap}.\n") == (lacking > 0)
    }
  })
}

// ## A fast time in the newest result

test "one fast result at the end doesn't clear a slowdown" {
  with_servers(() => {
    culprit = each(185, 190)
    result = run_on(stepping([(culprit, 1300), (199, 1000)]))
    expect result.exit_code == 1 and result.stdout.contains("latest: b199 1000 ns\n")
    expect headings(result.stdout) == ["1 shader slowed at build b{culprit}:"]
  })
}

test "three fast results at the end are a fix, and two slow ones are no slowdown" {
  with_servers(() => {
    (slowed, fixed) = each((185, 197), (197, 199))
    expect is_all_clear(run_on(stepping([(slowed, 1300), (fixed, 1000)])))
  })
}

// ## Leaving out what's fixed

const reverted = stepping([(50, 1300), (120, 1000)])

fn has_left_out(result: CommandResult, count: Str) -> Bool {
  result.stdout.ends_with(" too short to judge.\nLeft out as fixed: {count}.\n")
}

fn is_all_fixed(result: CommandResult, count: Str = "1") -> Bool {
  result.exit_code == 0
    and result.stdout.starts_with("No unfixed slowdown was found.\n\n")
    and has_left_out(result, count)
}

fn expect_blamed_as_usual(shaders: [Shader], arguments: Str = "") {
  usual = run_on_all(shaders, arguments)
  expect headings(usual.stdout) == ["1 shader slowed at build b50:"]
  expect run_on_all(shaders, "--unfixed {arguments}")
    == CommandResult { exit_code: 1, stdout: usual.stdout + "Left out as fixed: 0.\n" }
}

test "--unfixed leaves out a slowdown that was reverted, and counts it" {
  with_servers(() => {
    expect run_on(reverted, "--unfixed") == CommandResult {
      stdout: """
        No unfixed slowdown was found.

        Searched 200 builds, b0 to b199.
        Used 28 reports, and came across 0 builds without results.
        Followed 1 series, 0 of them too short to judge.
        Left out as fixed: 1.

        """,
    }

    expect run_on(reverted, "--unfixed --json") == CommandResult {
      stdout: `{"groups":[],"undecided":[],"summary":{"builds":200,"reports":28,`
        + `"builds_without_results":0,"newest_with_results":"b199","series":1,`
        + `"series_too_short":0,"fixed":1}}`
        + "\n",
    }
  })
}

test "--unfixed says so even if there was no slowdown" {
  with_servers(() => {
    expect is_all_fixed(run_on(stepping([]), "--unfixed"), "0")
    expect run_on(stepping([]), "--unfixed --json").stdout.ends_with(`"fixed":0}}` + "\n")
  })
}

test "a slowdown is left out if the time now is back near the time before" {
  with_servers(() => {
    (times, arguments): (List<Int>, Str) = each(
      (stepping([(50, 1300), (120, 1049)]), ""),
      (stepping([(50, 1300), (120, 700)]), ""),
      (stepping([(50, 1300), (120, 1050)]), "--min-rise 6"),
      (stepping([(50, 1080), (150, 1039)]), ""),
      (stepping([(50, 1300), (198, 1000)]), ""),
      (stepping([(50, 1300), (120, 1000), (199, 1300)]), ""),
    )
    expect is_all_fixed(run_on(times, "--unfixed {arguments}"))
  })
}

test "a partial fix, one fast result or a fix after --to leaves a slowdown in" {
  with_servers(() => {
    (times, arguments): (List<Int>, Str) = each(
      (stepping([(50, 1300), (120, 1050)]), ""),
      (stepping([(50, 1080), (150, 1040)]), ""),
      (stepping([(50, 1300), (199, 1000)]), ""),
      (reverted, "--to b119"),
    )
    expect_blamed_as_usual([Shader { times }], arguments)
  })
}

test "each slowdown of a shader is judged by itself" {
  with_servers(() => {
    result = run_on(stepping([(50, 1300), (100, 1700), (150, 1300)]), "--unfixed")
    expect result.exit_code == 1 and has_left_out(result, "1")
    expect headings(result.stdout) == ["1 shader slowed at build b50:"]
    expect is_all_fixed(run_on(stepping([(50, 1300), (100, 1700), (150, 1000)]), "--unfixed"), "2")
  })
}

test "groups are formed from the slowdowns that remain" {
  with_servers(() => {
    (water, x, heading): (List<Int>, List<Int>, Text) = each(
      (reverted, stepping([(49, 0), (50, 1300)]), "one of the 2 builds from b49 to b50:\n  x "),
      (
        stepping([(50, 1300)]),
        stepping([(49, 0), (50, 1300), (120, 1000)]),
        "build b50:\n  water ",
      ),
    )
    shaders = [Shader { times: water }, Shader { name: "x", times: x }]
    expect run_on_all(shaders, "").stdout.contains("Perhaps")

    result = run_on_all(shaders, "--unfixed")
    expect result.exit_code == 1 and has_left_out(result, "1")
    expect result.stdout.starts_with("1 shader slowed at {heading}")
    expect result.stdout.count("latest:") == 1 and not result.stdout.contains("Perhaps")
  })
}

test "an undecided rise is never left out" {
  with_servers(() => {
    // This rise has only two builds before it, and is over by the end.
    unsure = Shader { name: "x", times: stepping([(2, 1300), (120, 1000)]) }
    result = run_on_all([Shader { times: reverted }, unsure], "--unfixed")
    expect is_all_fixed(result) and result.stdout.contains("for lack of results:\n  x ")
  })
}

test "another source's times neither fix a slowdown nor bring it back" {
  with_servers(() => {
    rewritten = Shader { source: "s2", times: stepping([(0, 0), (160, each(1000, 1300))]) }
    expect_blamed_as_usual([Shader { times: stepping([(50, 1300), (160, 0)]) }, rewritten])

    mended = Shader { times: stepping([(50, 1300), (120, 1000), (160, 0)]) }
    expect is_all_fixed(run_on_all([mended, rewritten], "--unfixed"))
  })
}

test "a fixed slowdown doesn't hide that the results have stopped" {
  with_servers(() => {
    times = stepping([(50, 1300), (120, 1000), (177, 0)])
    expect run_on(times, each("--unfixed", "--unfixed --json"))
      == no_answer("no results after b176 (23 builds)")
    expect is_all_fixed(run_on(times, "--unfixed --to b198"))
  })
}

test "--help describes --unfixed" {
  with_servers(() => {
    lines = run_command("--help").stdout.lines()
    expect lines.any(line => line.contains("--unfixed") and line.contains("has been fixed"))
  })
}

// A shader that slows down, and then changes twice more. It has noise, strays and missing results.
fn drawn_shader(edit rng: random.Rng, name: Text) -> Shader {
  (slowed_at, changed_at) = (10 + rng.below(3), 25 + rng.below(20))
  later_times = [800, 1000, 1000, 1030, 1040, 1050, 1080, 1300, 1700]
  steps = [
    (slowed_at, [1080, 1300][rng.below(2)]),
    (changed_at, later_times[rng.below(later_times.size)]),
    (changed_at + 10 + rng.below(25), later_times[rng.below(later_times.size)]),
  ]
  times = stepping(steps, 60).map(time => {
    match rng.below(30) {
      0 | 1 => 0
      2 => later_times[rng.below(later_times.size)]
      else => time + rng.below(3)
    }
  })

  Shader { name, times }
}

// Returns what a run prints, and the builds whose reports it asks for.
fn audited_run(shaders: [Shader], arguments: Str) -> (audit.Output, List<Int>) {
  _ = Peers.take_asked()
  result = run_on_all(shaders, "--json {arguments}")
  output = json.decode<audit.Output>(result.stdout)
  expect result.exit_code == min(output.groups.size, 1)

  (output, Peers.take_asked().map(id => audit.number(id)).sorted())
}

test "over drawn histories, --unfixed leaves out what a plain model does, and no more" (seed: u32) {
  with_servers(() => {
    var rng = random.new(seed)
    shaders = List.filled_by(4, i => drawn_shader(edit rng, "shader-{i}"))
    min_rise = 3 + rng.below(5)
    options = "--min-rise {min_rise} --lasting {6 + rng.below(8)} --skip b{55 + rng.below(5)}"
    (usual, usually_asked) = audited_run(shaders, options)
    (output, asked) = audited_run(shaders, "--unfixed {options}")
    expect asked == usually_asked and output.undecided == usual.undecided

    unfixed = usual.slowdowns().filter(change => {
      shader = shaders.first_where(other => other.name == change.shader) else panic("it was drawn")
      times = asked.map(build => shader.times[build]).filter(time => time != 0)
      not audit.is_fixed(change, times, min_rise)
    })

    shown = output.slowdowns()
    expect shown.size == unfixed.size and unfixed.all(change => shown.has(change))
    fixed = usual.slowdowns().size - unfixed.size
    expect usual.summary.fixed is none
      and output.summary == audit.Summary { ..usual.summary, fixed }

    text = run_on_all(shaders, "--unfixed {options}")
    expect text.stdout.starts_with(audit.expected_lines(output).join("\n"))
    expect has_left_out(text, "{fixed}")
  })
}

test "the count of those left out has commas" {
  with_servers(() => {
    times = stepping([(3, 1300), (7, 1000)], 11)
    shaders = List.filled_by(1200, i => Shader { name: "shader-{i}", times })
    expect is_all_fixed(run_on_all(shaders, "--unfixed --lasting 3"), "1,200")
  })
}

// ## Small changes around a rise

fn blames_alone(result: CommandResult, build: Str, arrow: Str) -> Bool {
  result.exit_code == 1
    and headings(result.stdout) == ["1 shader slowed at build {build}:"]
    and result.stdout.contains(" on gpu=A: {arrow}\n")
}

test "a build isn't charged with an earlier build's rise" {
  with_servers(() => {
    expect is_all_clear(run_on(stepping([(40, 1018), (70, 1056)])))
    expect is_all_clear(run_on(stepping([(40, 1047), (70, 1212)]), "--min-rise 20"))

    result = run_on(stepping([(40, 1018), (70, 1100)]))
    expect blames_alone(result, "b70", "1018 ns -> 1100 ns (+8.1%)")
  })
}

test "a small speedup elsewhere doesn't hide a slowdown" {
  with_servers(() => {
    (steps, build, arrow): (List<(Int, Int)>, Str, Str) = each(
      ([(60, 980), (120, 1045)], "b120", "980 ns -> 1045 ns (+6.6%)"),
      ([(60, 980), (120, 1029)], "b120", "980 ns -> 1029 ns (+5.0%)"),
      ([(100, 1070), (150, 1045)], "b100", "1000 ns -> 1070 ns (+7.0%)"),
    )
    expect blames_alone(run_on(stepping(steps)), build, arrow)
    expect is_all_clear(run_on(stepping([(60, 980), (120, 1028)])))
  })
}

test "nor does a shader that gets a little faster in every build" {
  with_servers(() => {
    (fall, culprit, rise) = each((3, 100, 700), (5, 120, 950))
    result =
      run_on(List.filled_by(200, i => 10_000 - fall * i + if i < culprit { 0 } else { rise }))
    expect result.exit_code == 1
    expect headings(result.stdout) == ["1 shader slowed at build b{culprit}:"]
  })
}

// ## Broken builds

fn broken_at_b60(time: Int) -> List<(Int, Int)> { [(50, 1300), (60, time), (65, 1300)] }

test "a few broken builds don't take the blame for a slowdown" {
  with_servers(() => {
    result = run_on(stepping(broken_at_b60(each(50, 499))))
    expect blames_alone(result, "b50", "1000 ns -> 1300 ns (+30.0%)")
  })
}

test "from half of the time before a slowdown, they're a fix" {
  with_servers(() => {
    result = run_on(stepping(broken_at_b60(each(500, 1000))))
    expect result.exit_code == 1 and headings(result.stdout) == ["1 shader slowed at build b65:"]
  })
}

test "a slowdown with broken builds in it is left out once it's fixed" {
  with_servers(() => {
    expect is_all_fixed(run_on(stepping(broken_at_b60(50) + [(120, 1000)]), "--unfixed"))
  })
}

test "the newest builds aren't a fix if they were broken, and the slow time is back" {
  with_servers(() => {
    times = stepping([(50, 1300), (each(180, 195, 197), 50), (199, 1300)])
    expect_blamed_as_usual([Shader { times }])
  })
}

test "fast builds with no slowdown before them aren't broken, so their end is blamed" {
  with_servers(() => {
    result = run_on(stepping([(60, 50), (65, 1300)]))
    expect blames_alone(result, "b65", "50 ns -> 1300 ns (+2500.0%)")
  })
}

test "--unfixed keeps a slowdown that was fixed, if the shader has slowed again since" {
  with_servers(() => {
    result = run_on(stepping([(30, 1300), (80, 1000), (140, 1300)]), "--unfixed")
    expect result.exit_code == 1 and has_left_out(result, "0")
    expect headings(result.stdout)
      == ["1 shader slowed at build b30:", "1 shader slowed at build b140:"]
  })
}

test "a brief slowdown holds up the alarm for the next one" {
  with_servers(() => {
    times = stepping([(82, 1300), (101, 1000), (121, 1300)])
    early = run_on(times, "--to b128")
    expect is_all_clear(early) and early.stdout.contains("for lack of results:\n  water ")
    expect blames_alone(run_on(times, "--to b129"), "b121", "1000 ns -> 1300 ns (+30.0%)")
  })
}

test "a rise that takes back only part of a brief speedup is a slowdown" {
  with_servers(() => {
    result = run_on(stepping([(100, 700), (110, 850)]))
    expect blames_alone(result, "b110", "700 ns -> 850 ns (+21.4%)")
  })
}

test "a steep creep is only undecided" {
  with_servers(() => {
    times = List.filled_by(200, build => {
      time = 1000.0 * 1.02.powi((build - 49).clamp(0, 40))
      time.round().to_int() else panic("the time is finite")
    })

    result = run_on(times)
    expect is_all_clear(result) and result.stdout.contains("for lack of results:\n  water ")
  })
}
