// These tests run the real main against fakes of the two servers, on a simulated network.
import json
import server/scenarios {
  Behavior, FakeResponse, PeerRequest, Peers, checkpoint, peer_address, run_command, set_peer,
  set_peer_behavior,
}
import ./report

with scenarios

// ## The fake servers
//
// There are 100 builds, b0 to b99. Water and fog slow down at b40, and sky at b71, though b70 and
// b71 have no reports.

shared type Servers { asked: List<Text> = [] }

Servers is Peers {
  fn respond(edit self, request: PeerRequest) -> FakeResponse {
    match request.route {
      ["GET", "builds"] if request.peer == "builds" => build_page(request.query.get("cursor"))
      ["GET", "reports", id] if request.peer == "archive" => {
        @asked.push(id)
        report_of(id)
      }
      else => FakeResponse { status: 404 }
    }
  }
}

with Peers = Servers {}

fn build_page(cursor: Str?) -> FakeResponse {
  first = if cursor == "a&b=/ c" { 50 } else { 0 }
  ids = List.filled_by(50, i => json.object().put("id", "b{first + i}").finish())
  page = json.object().raw_list("builds", ids)
  FakeResponse {
    body: if first == 0 { page.put("next", "a&b=/ c").finish() } else { page.finish() },
  }
}

fn report_of(id: Str) -> FakeResponse {
  build = id.trim_prefix("b").to_int() else return FakeResponse { status: 400 }
  if build is 70 | 71 { return FakeResponse { status: 404 } }
  FakeResponse { body: report_body(build, build) }
}

// The report of `build`, with the timings of the build `timed_like`.
fn report_body(build: Int, timed_like: Int) -> Text {
  shaders = [("water", 40, 1500), ("fog", 40, 1100), ("sky", 71, 1200)].map(
    ((name, from, slow)) => {
      time = if timed_like < from { 1000 } else { slow }
      report.Timing { name, source: "s1", nanoseconds: [time, time * 9, time] }
    }
  )
  run = report.Run { setup: Map.of_pairs([("gpu", "A")]), shaders }
  json.encode(report.Report { build: "b{build}", runs: [run] })
}

fn with_servers(scene: fn()) {
  variables: [Str] = [
    "BUILDS_URL={peer_address("builds")}",
    "ARCHIVE_URL={peer_address("archive")}",
  ]
  scenarios.run(main, autostart: false, settings: variables, scene)
}

fn headings(output: Str) -> List<Text> {
  output.lines().filter(line => line.contains(" slowed at ")).map(line => "{line}")
}

const all_headings: List<Text> = [
  "2 shaders slowed at build b40:",
  "1 shader slowed at one of the 3 builds from b70 to b72:",
]

// ## Tests

test "it finds the slowdowns from a few reports, and asks for none twice" {
  with_servers(() => {
    result = run_command("")
    expect result.exit_code == 1 and result.stderr == ""
    expect headings(result.stdout) == all_headings
    expect Peers.asked.size < 35 and Set.of(Peers.asked).size == Peers.asked.size
  })
}

test "the options choose the builds and what counts" {
  with_servers(() => {
    quiet = run_command("--from b41 --to b69")
    expect quiet.exit_code == 0 and quiet.stdout.starts_with("No lasting slowdown was found.\n")
    expect Peers.asked.all(id => id.size == 3 and "b41" <= id <= "b69")

    expect headings(run_command("--from b50").stdout) == [all_headings[1]]
    expect headings(run_command("--min-rise 30").stdout) == ["1 shader slowed at build b40:"]
    expect headings(run_command("--to b60 --skip b39").stdout)
      == ["2 shaders slowed at one of the 2 builds from b39 to b40:"]
  })
}

test "a spike at the --from build doesn't hide a slowdown" {
  with_servers(() => {
    set_peer_behavior("archive", Behavior { path: "/reports/b30", body: report_body(30, 99) })
    expect headings(run_command("--from b30").stdout) == all_headings
  })
}

test "--json has the groups and their measurements" {
  with_servers(() => {
    result = run_command("--json --from b67 --to b74")
    expect result.exit_code == 1
    expect result.stdout
      == `{"groups":[{"suspects":{"first":"b70","last":"b72","count":3},"slowed":[`
        + `{"shader":"sky","source":"s1","setup":{"gpu":"A"},`
        + `"suspects":{"first":"b70","last":"b72","count":3},`
        + `"before":{"median_nanoseconds":1000,"measurements":[`
        + `{"build":"b67","nanoseconds":1000,"samples":3},`
        + `{"build":"b68","nanoseconds":1000,"samples":3},`
        + `{"build":"b69","nanoseconds":1000,"samples":3}]},`
        + `"after":{"median_nanoseconds":1200,"measurements":[`
        + `{"build":"b72","nanoseconds":1200,"samples":3},`
        + `{"build":"b73","nanoseconds":1200,"samples":3},`
        + `{"build":"b74","nanoseconds":1200,"samples":3}]},`
        + `"latest":{"build":"b74","nanoseconds":1200,"samples":3}}],"perhaps_slowed":[]}],`
        + `"undecided":[],"summary":{"builds":8,"reports":6,"builds_without_results":2,`
        + `"series":3,"series_too_short":0}}`
        + "\n"
  })
}

test "a rise in the two newest builds is undecided, and blames nothing" {
  with_servers(() => {
    result = run_command("--json --to b41")
    output = json.parse(result.stdout)
    expect result.exit_code == 0 and output.at("groups").json() == "[]"
    expect output.at("undecided").item(0).at("shader").text() == "water"
    expect not result.stdout.contains("suspects")
  })
}

test "a mistake by the user exits with 2, and downloads nothing" {
  with_servers(() => {
    mistakes = [
      "--from nowhere", "--skip nowhere", "--from b9 --to b8", "--min-rise 0", "--lasting 2",
      "ARCHIVE_URL=nonsense",
    ]
    for arguments in mistakes { expect run_command(arguments).exit_code == 2 }
    expect Peers.asked.is_empty()
  })
}

test "a server that fails gives no answer at all" {
  with_servers(() => {
    set_peer(each("builds", "archive"), :status(each(401, 404, 500, 503)))
    result = run_command("")
    expect result.exit_code == 3 and result.stdout == ""
  })
}

test "a damaged report is named, and can be skipped" {
  with_servers(() => {
    set_peer_behavior("archive", Behavior { path: "/reports/b99", body: "<html>" })
    result = run_command("")
    expect result.exit_code == 3 and result.stderr.contains("can't get the report of b99")
    expect headings(run_command("--skip b99").stdout) == all_headings
  })
}

test "whatever fails, the answer is the whole one or none" {
  with_servers(() => {
    whole = run_command("--to b45")
    result = simulate(() => run_command("--to b45"))
    expect result.stdout == whole.stdout or (result.exit_code > 1 and result.stdout == "")
  })
}

test "each token goes only to its own server" {
  with_servers(() => {
    since = checkpoint()
    expect run_command("BUILDS_TOKEN=first-key ARCHIVE_TOKEN=second-key").exit_code == 1
    for (path, own, other) in [("builds", "first", "second"), ("reports", "second", "first")] {
      calls = since.outgoing_calls("GET /{path}")
      expect not calls.is_empty()
      expect calls.all(call => call.contains("{own}-key") and not call.contains("{other}-key"))
    }
  })
}
