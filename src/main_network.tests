// These tests run the real main against servers that fail, stall, redirect or need a token.
import gzip
import random
import server/scenarios {
  Behavior, FakeResponse, Peers, checkpoint, peer_address, run_command, set_peer, set_peer_behavior,
}
import ./fake_servers {
  headings, ids, report_of, sample_headings, sample_servers, sample_shaders, with_servers,
}

with scenarios
with Peers = sample_servers()

const newest_report = "archive/reports/b99"

fn newest_response() -> FakeResponse { report_of("b99", sample_shaders()) }

// ## Failures and tokens

test "a server that fails gives no answer at all" {
  with_servers(() => {
    set_peer(each("builds", "archive"), :status(each(401, 404, 500, 503)))
    result = run_command("")
    expect result.exit_code == 3 and result.stdout == ""
  })
}

test "a damaged report is named, and can be skipped" {
  with_servers(() => {
    set_peer_behavior("archive", Behavior { path: "/reports/b99", body: "<html>" })
    result = run_command("")
    expect result.exit_code == 3 and result.stderr.contains("can't get the report of b99")
    expect headings(run_command("--skip b99").stdout) == sample_headings
  })
}

test "whatever fails, the answer is the whole one or none" {
  with_servers(() => {
    whole = run_command("--to b45")
    result = simulate(() => run_command("--to b45"))
    expect result.stdout == whole.stdout or (result.exit_code > 1 and result.stdout == "")
  })
}

test "each token goes only to its own server" {
  with_servers(() => {
    since = checkpoint()
    expect run_command("BUILDS_TOKEN=first-key ARCHIVE_TOKEN=second-key").exit_code == 1
    for (path, own, other) in [("builds", "first", "second"), ("reports", "second", "first")] {
      calls = since.outgoing_calls("GET /{path}")
      expect not calls.is_empty()
      expect calls.all(call => call.contains("{own}-key") and not call.contains("{other}-key"))
    }
  })
}

// ## Tries

// A status of 0 drops the connection.
test "a call that fails in passing is tried up to four times" {
  with_servers(() => {
    (call, usual_calls) = each((newest_report, 1), ("builds/builds", 2))
    failure = FakeResponse { status: each(0, 429, 500, 502, 503, 504) }
    Peers.script(call, List.filled(3, failure))
    expect headings(run_command("--from b60").stdout) == [sample_headings[1]]
    expect Peers.tries(call) == 3 + usual_calls

    Peers.script(call, List.filled(4, failure))
    result = run_command("--from b60")
    expect result.exit_code == 3 and result.stdout == ""
    expect Peers.tries(call) == 3 + usual_calls + 4
  })
}

test "a busy archive that turns away each first try still gives an answer" {
  with_servers(() => {
    Peers.list(ids(0, 599))
    for build in 0..600 {
      Peers.script("archive/reports/b{build}", [FakeResponse { status: 503, delay_ms: 1000 }])
    }

    expect headings(run_command("--lasting 3").stdout) == sample_headings
  })
}

test "each call has its own four tries, however many others fail" {
  with_servers(() => {
    var rng = random.new(each(0..3))
    Peers.list(ids(0, 599))
    for build in 0..600 {
      failures = List.filled_by(rng.below(4), _ => {
        FakeResponse {
          status: [0, 429, 500, 502, 503, 504][rng.below(6)],
          delay_ms: rng.below(2000),
        }
      })

      Peers.script("archive/reports/b{build}", failures)
    }

    expect headings(run_command("--lasting 3").stdout) == sample_headings
  })
}

test "a refusal isn't tried again" {
  with_servers(() => {
    call: Str = each(newest_report, "builds/builds")
    Peers.script(call, [FakeResponse { status: each(400, 401, 403, 501) }])
    result = run_command("--from b60")
    expect result.exit_code == 3 and result.stdout == "" and Peers.tries(call) == 1
  })
}

test "a report may take five minutes at each try, and one that never comes isn't missing" {
  with_servers(() => {
    Peers.script(newest_report, [FakeResponse { ..newest_response(), delay_ms: 295_000 }])
    expect run_command("--from b90").exit_code == 0 and Peers.tries(newest_report) == 1

    late = FakeResponse { status: 404, delay_ms: 305_000 }
    Peers.script(newest_report, List.filled(4, late))
    result = run_command("--from b90")
    expect result.exit_code == 3 and result.stdout == "" and Peers.tries(newest_report) == 1 + 4
  })
}

// ## Redirects and compression

fn redirect(location: Str, status: Int = 302) -> FakeResponse {
  FakeResponse { status, headers: [("location", "{location}")] }
}

test "a redirect within the archive is followed, with its token" {
  with_servers(() => {
    whole = run_command("--from b60")
    since = checkpoint()
    location: Text = each("/store/99", "{peer_address("archive")}/store/99")
    Peers.script(newest_report, [redirect(location, each(301, 302, 307, 308))])
    Peers.script("archive/store/99", [newest_response()])
    expect run_command("ARCHIVE_TOKEN=the-key --from b60") == whole
    expect since.outgoing_calls("GET /store/99") is [call] and call.contains("the-key")
  })
}

test "a redirect to another server, another build's report or itself gives no answer" {
  with_servers(() => {
    location: Text = each(
      "{peer_address("builds")}/store/99",
      "{peer_address("stranger")}/store/99",
      "/reports/b98",
      "/reports/b99",
    )
    Peers.script(newest_report, List.filled(50, redirect(location)))
    result = run_command("--from b60")
    expect result.exit_code == 3 and result.stdout == ""
    expect not Peers.calls.any(call => call.contains("store")) and Peers.tries(newest_report) <= 6
  })
}

test "a redirect out of ARCHIVE_URL's own path isn't followed" {
  with_servers(() => {
    for build in 90..100 {
      Peers.script("archive/team/reports/b{build}", [redirect("/login")])
    }

    result = run_command("ARCHIVE_URL={peer_address("archive")}/team --from b90")
    expect result.exit_code == 3 and result.stdout == "" and Peers.tries("archive/login") == 0
  })
}

fn gzipped(body: [u8]) -> FakeResponse {
  FakeResponse { headers: [("content-encoding", "gzip")], binary_body: copy body }
}

test "a compressed report is asked for and read, and a damaged one gives no answer" {
  with_servers(() => {
    whole = run_command("--from b60")
    since = checkpoint()
    packed = gzip.compress(newest_response().body)
    Peers.script(newest_report, [gzipped(packed)])
    expect run_command("--from b60") == whole
    expect since.outgoing_calls("GET /reports/b99") is [call] and call.contains("gzip")

    // Only the checksum shows that this one is damaged.
    var flipped = copy packed
    flipped[packed.size - 8] ^= 1
    damaged = each(flipped, copy packed[..packed.size / 2], List<u8>())
    Peers.script(newest_report, List.filled(4, gzipped(damaged)))
    result = run_command("--from b60")
    expect result.exit_code == 3 and result.stdout == ""
  })
}
