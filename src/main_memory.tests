// These tests run the real main several times with one --memory folder, while the archive changes.
import json { Json }
import random
import server/scenarios {
  CommandResult, FakeResponse, PeerRequest, Peers, count_writes_containing, main_host, peer_address,
  run_command, start_command, write_file,
}
import tasks
import ./audit
import ./fake_servers {
  Servers, Shader, headings, ids, not_found, report_of, report_without_samples, with_servers,
}
import ./samples { stepping }

with scenarios

// At first 200 builds are listed, b0 to b199, and the shader w slows down at b100.
const w = Shader { name: "w", times: stepping([(100, 1300)]) }

with Peers = Servers.new(200, [w])

fn night(arguments: Str = "") -> CommandResult { run_command("{arguments} --memory night") }

// Returns the builds whose reports this run asks for.
fn downloads(arguments: Str = "") -> List<Text> {
  _ = Peers.take_asked()
  expect night(arguments).exit_code <= 1
  Peers.take_asked()
}

fn saved_paths() -> List<Text> { main_host().edit_disk(disk => disk.files.keys()) }

const unsettled: List<Text> = ["b184", "b198", "b199"]

// ## Kept reports

test "without --memory, nothing is written" {
  with_servers(() => {
    expect run_command("").exit_code == 1 and saved_paths().is_empty()
  })
}

test "a report is kept once --settle builds follow it, whatever --to says" {
  with_servers(() => {
    (arguments, asked_again): (Str, List<Text>) = each(
      ("", unsettled),
      ("--settle 15", ["b198", "b199"]),
      ("--settle 16", unsettled),
      ("--settle 0", []),
      ("--to b150", []),
      ("--to b179", []),
      ("--to b180", ["b180"]),
    )
    _ = night(arguments)
    expect downloads(arguments) == asked_again
  })
}

test "a kept report is used whatever --settle says later" {
  with_servers(() => {
    expect downloads("--settle 1000000").size == 26 and downloads("--settle 0").size == 26
    expect downloads("--settle 1000000").is_empty()
  })
}

test "that a build has no results is never kept" {
  with_servers(() => {
    no_samples = report_without_samples("b0")
    Peers.answer(["b0"], each(not_found, FakeResponse { status: 410 }, no_samples))
    _ = night("--settle 0")
    expect downloads("--settle 0") == ["b0"]
  })
}

test "builds are recognized by id, wherever they're listed" {
  with_servers(() => {
    _ = night("--settle 0 --from b23")
    Peers.list(ids(23, 199))
    expect downloads().is_empty()
  })
}

test "what arrived before a download failed is kept, even from the same batch" {
  with_servers(() => {
    Peers.answer(["b23"], FakeResponse { status: 403, delay_ms: 100 })
    expect night().exit_code == 3 and Peers.take_asked().has("b46")
    Peers.mend()
    expect not downloads().has("b46")
  })
}

test "whatever a build's id, only the folder is written, and with no token" {
  with_servers(() => {
    prefix: Text = each("x/y/", "/tmp/", "a\\b:*?", "é".repeat(300))
    Peers.list(ids(0, 199).map(id => prefix + id))
    secrets = "BUILDS_TOKEN=hush-1 ARCHIVE_TOKEN=hush-2 ARCHIVE_URL={peer_address("archive")}/hush"
    expect downloads(secrets).size == 26 and downloads(secrets).size == 3
    expect saved_paths().all(path => path.starts_with("night/") and not path.contains("hush"))
    expect count_writes_containing("hush") == 0
  })
}

test "a folder that can't be made or written is named, and gives no answer" {
  with_servers(() => {
    match each(0..3) {
      0 => write_file("night", "")
      1 => main_host().edit_disk(disk => disk.free_bytes = 0)
      else => main_host().edit_disk(disk => disk.free_bytes = 500)
    }

    result = night()
    expect result.exit_code == 3 and result.stdout == "" and result.stderr.contains("night")
  })
}

// ## Known slowdowns

fn exit_codes(runs: [Str]) -> List<Int> { runs.map(arguments => night(arguments).exit_code) }

test "only a new slowdown exits with 1, and one stays known through a run that doesn't find it" {
  with_servers(() => {
    expect exit_codes(["", "", "--from b150", "--min-rise 50", ""]) == [1, 0, 0, 0, 0]
  })
}

test "--peek runs as usual and keeps reports, but makes nothing known" {
  with_servers(() => {
    Peers.answer(["b100"], FakeResponse { status: 403 })
    expect night().exit_code == 3
    Peers.mend()
    _ = Peers.take_asked()
    expect night("--peek").exit_code == 1
    expect not Peers.take_asked().any(id => id is "b0" | "b23")
    expect night().exit_code == 1 and Peers.take_asked() == unsettled
    expect exit_codes(["", "--peek"]) == [0, 0]
  })
}

test "a known slowdown doesn't hide that the results have stopped, but a new one is reported" {
  with_servers(() => {
    _ = night()
    Peers.list(ids(0, 222))
    Peers.answer(ids(200, 222), not_found)
    expect night(each("", "--json", "--peek")) == CommandResult {
      exit_code: 3,
      stderr: "shader-slowed: no results after b199 (23 builds)\n",
    }

    expect night("--to b221").exit_code == 0

    // For another archive it's new, just once.
    expect night(another_archive()).exit_code == 1
    expect night(another_archive()).exit_code == 3
  })
}

fn another_archive() -> Text { "ARCHIVE_URL={peer_address("archive")}/other" }

test "a run whose output is lost makes nothing known" {
  with_servers(() => {
    process = start_command("--memory night")
    process.close_output()
    expect process.wait_for_exit(1m) == 3
    expect exit_codes(["", ""]) == [1, 0]
  })
}

test "a run that can't make its slowdowns known exits with 3" {
  with_servers(() => {
    _ = night("--peek")
    main_host().edit_disk(disk => disk.free_bytes = 40)
    result = night()
    expect result.exit_code == 3 and result.stderr.contains("night/slowdowns")

    main_host().edit_disk(disk => disk.free_bytes = 1_000_000)
    expect exit_codes(["", ""]) == [1, 0]
  })
}

test "an undecided rise doesn't become known" {
  with_servers(() => {
    expect night("--to b101").stdout.contains("Undecided")
    expect night().exit_code == 1
  })
}

test "a slowdown stays known as its range shifts, and quiet nights save nothing" {
  with_servers(() => {
    expect exit_codes(["", "--skip b100"]) == [1, 0]
    paths = saved_paths()
    expect exit_codes(["", "--skip b100"]) == [0, 0] and saved_paths() == paths

    // Now it's b101 alone, which only the second run had among its suspects.
    Peers.list(ids(0, 99) + ids(101, 199))
    expect night().exit_code == 0
  })
}

// ## The output

const first_recap = "Slowdowns: 1 new, 0 known. Reports: 26 downloaded, 0 remembered.\n"

const second_night = CommandResult {
  stdout: """
    Known: 1 shader slowed at build b100.

    Searched 200 builds, b0 to b199.
    Used 26 reports, and came across 0 builds without results.
    Followed 1 series, 0 of them too short to judge.
    Slowdowns: 0 new, 1 known. Reports: 3 downloaded, 23 remembered.

    """,
}

fn first_night() -> CommandResult {
  CommandResult { exit_code: 1, stdout: run_command("").stdout + first_recap }
}

test "the first night only adds a line, and the second has just the known heading" {
  with_servers(() => {
    expect night() == first_night()
    _ = Peers.take_asked()
    expect night() == second_night and Peers.take_asked() == unsettled
  })
}

test "a new slowdown is shown in full, ahead of a known one" {
  with_servers(() => {
    _ = night()
    Peers.list(ids(0, 239))
    Peers.time([Shader { ..w, times: stepping([(100, 1300), (210, 1700)], 240) }])
    result = night()
    expect result.exit_code == 1 and result.stdout == """
      1 shader slowed at build b210:
        w (source s1) on gpu=A: 1300 ns -> 1700 ns (+30.8%)
          before: b207 1300 ns, b208 1300 ns, b209 1300 ns
          after:  b210 1700 ns, b211 1700 ns, b212 1700 ns
          latest: b239 1700 ns

      Known: 1 shader slowed at build b100.

      Searched 240 builds, b0 to b239.
      Used 40 reports, and came across 0 builds without results.
      Followed 1 series, 0 of them too short to judge.
      Slowdowns: 1 new, 1 known. Reports: 17 downloaded, 23 remembered.

      """

    expect night("--from b150").exit_code == 0
    last = night()
    expect last.exit_code == 0
      and last.stdout.starts_with(
        "Known: 1 shader slowed at build b100.\nKnown: 1 shader slowed at build b210.\n\nSearched"
      )
  })
}

test "late reports narrow a known range, and --skip hides a kept one" {
  with_servers(() => {
    Peers.answer(["b99", "b100"], not_found)
    expect night().stdout.starts_with("1 shader slowed at one of the 3 builds from b99 to b101:\n")
    Peers.mend()
    for (arguments, range) in [
      ("", "build b100"),
      ("--skip b100", "one of the 2 builds from b100 to b101"),
    ] {
      result = night(arguments)
      expect result.exit_code == 0
      expect result.stdout.starts_with("Known: 1 shader slowed at {range}.\n")
    }
  })
}

const x = Shader { name: "x", times: stepping([(100, 1100)]) }

test "a known slowdown is marked in a group that has a new one" {
  with_servers(() => {
    Peers.time([w, x])
    expect night("--min-rise 20").stdout.starts_with("1 shader slowed at build b100:\n  w ")

    output = json.parse(night("--json --peek").stdout)
    members = output.at("groups").item(0).at("slowed")
    expect members.item(0).at("shader").text() == "w" and members.item(0).at("known").bool()
    expect members.item(1).at("shader").text() == "x" and not members.item(1).at("known").bool()
    expect output.at("summary")
      .json()
      .ends_with(`"new":1,"known":1,"downloaded":3,"remembered":23}`)

    result = night()
    lines = result.stdout.lines()
    expect result.exit_code == 1 and lines[0] == "2 shaders slowed at build b100:"
    expect lines[1].ends_with("(+30.0%) [known]") and lines[5].ends_with("(+10.0%)")
  })
}

test "a new \"perhaps\" member keeps its group in full, and then is known too" {
  with_servers(() => {
    Peers.time([w, x])
    Peers.answer(["b99"], report_of("b99", [w]))
    _ = night("--min-rise 20")
    result = night()
    lines = result.stdout.lines()
    expect result.exit_code == 1 and lines[0] == "1 shader slowed at build b100:"
    expect lines[1].ends_with("[known]") and lines[5].starts_with(" Perhaps")
    expect lines[6].ends_with("(+10.0%)")

    quiet = night()
    expect quiet.exit_code == 0 and quiet.stdout.contains("Slowdowns: 0 new, 2 known.")
    expect quiet.stdout.starts_with("Known: 1 shader slowed at build b100.\n\nSearched")
  })
}

test "known headings come before undecided rises, which are neither new nor known" {
  with_servers(() => {
    Peers.time([w, Shader { name: "x", times: stepping([(198, 2000)]) }])
    _ = night()
    expect night().stdout.starts_with("Known: 1 shader slowed at build b100.\n\nUndecided")
    rise = json.parse(night("--json").stdout).at("undecided").item(0).json().utf8_lossy()
    expect not rise.contains("known")

    clear = night("--to b99").stdout
    expect clear.starts_with("No lasting slowdown was found.\n")
    expect clear.contains("Slowdowns: 0 new, 0 known.")
  })
}

// ## With --unfixed

const reverted = Shader { name: "w", times: stepping([(50, 1300), (120, 1000)]) }

test "a known slowdown that's been fixed is neither new nor known, and isn't forgotten" {
  with_servers(() => {
    Peers.time([reverted])
    expect night("--unfixed --to b119").exit_code == 1

    result = night("--unfixed")
    expect result.exit_code == 0 and not result.stdout.contains("Known:")
    expect result.stdout.lines().last_items(2) is ["Left out as fixed: 1.", last]
      and last.starts_with("Slowdowns: 0 new, 0 known.")

    expect night().stdout.starts_with("Known: 1 shader slowed at build b50.\n")
  })
}

test "a slowdown that's left out isn't made known" {
  with_servers(() => {
    Peers.time([reverted, x])
    expect night("--unfixed").stdout.contains("fixed: 1.\nSlowdowns: 1 new, 0 known.")

    result = night()
    expect result.exit_code == 1 and result.stdout.starts_with("1 shader slowed at build b50:\n")
    expect result.stdout.contains("Slowdowns: 1 new, 1 known.")
  })
}

// ## Damage, crashes and two runs at once

test "whatever is cut short, altered or removed counts as never kept" {
  with_servers(() => {
    _ = night()
    damage = each(0..4)
    paths = saved_paths()
    main_host().edit_disk(disk => {
      whole = paths.map(path => copy disk.files[path])
      for i, path in paths {
        match damage {
          0 => disk.files[path].truncate(whole[i].size / 2)
          1 => disk.files[path][whole[i].size / 4] ^= 1
          2 => disk.files[path] = whole[(i + 1) % paths.size]
          else => _ = disk.files.swap_remove(path)
        }
      }
    })

    expect night() == first_night()
    expect night() == second_night
  })
}

test "each ARCHIVE_URL has its own memory" {
  with_servers(() => {
    _ = night()
    expect night(another_archive()) == first_night()
    expect night(another_archive()) == second_night and night() == second_night
  })
}

// A short stretch of builds, so that each fault can be tried.
const few = "--from b97 --to b102"

fn findings(result: CommandResult) -> Str { result.stdout.cut_text("Slowdowns: ").0 }

test "whatever fails, the folder stays usable, and only what was printed becomes known" {
  with_servers(() => {
    whole = run_command(few).stdout
    troubled = simulate(() => night(few))
    expect troubled.exit_code != 0
    if troubled.exit_code == 1 { expect findings(troubled) == whole }

    next = night(few)
    if next.exit_code == 0 {
      expect findings(troubled) == whole and troubled.exit_code != 3
    } else {
      expect next.exit_code == 1 and findings(next) == whole
    }

    expect night(few).stdout.ends_with("0 new, 1 known. Reports: 0 downloaded, 6 remembered.\n")
  })
}

test "runs that share the folder at once lose nothing of each other's" {
  with_servers(() => {
    Peers.time([Shader { ..w, times: stepping([(100, 1300), (103, 1700)]) }])
    ranges: [Str] = [few, few, "--from b100 --to b105"]
    results = simulate(only: [], () => tasks.map(ranges, range => night(range)))
    expect results.all(result => result.exit_code <= 1 and result.stderr == "")
    expect min(results[0].exit_code + results[1].exit_code, results[2].exit_code) == 1

    for range in ranges {
      expect night(range).stdout.ends_with("0 new, 1 known. Reports: 0 downloaded, 6 remembered.\n")
    }
  })
}

// ## Drawn nights
//
// Each night is compared with the same run without --memory, and with a plain model of the folder.

data Marks is Json { groups: List<MarkedGroup>, summary: Counts }
data MarkedGroup { slowed: List<Mark>, perhaps_slowed: List<Mark> }
data Mark { known: Bool }
data Counts { new: Int, known: Int, downloaded: Int, remembered: Int }

// `blamed` has a line such as "w s1 A b100" for each suspect of each slowdown that's been reported.
data Model { kept: Set<Text> = Set(), blamed: Set<Text> = Set() }

fn blame_lines(change: audit.Change) -> List<Text> {
  suspects = change.suspects else panic("a slowdown has suspects")
  (first, last) = (audit.number(suspects.first), audit.number(suspects.last))
  Peers.listed
    .filter(id => first <= audit.number(id) <= last)
    .map(id => "{change.shader} {change.source} {change.setup["gpu"]} {id}")
}

fn Model.check_night(edit self, options: Str, settle: Int, peeks: Bool) {
  plain = run_command("--json {options}")
  wanted = Peers.take_asked()
  result = night("--json {options} --settle {settle} {if peeks { "--peek" } else { "" }}")
  asked = Peers.take_asked()
  expect asked == wanted.filter(id => not @kept.has(id))

  fetched = asked.filter(id => not Peers.unusual.has(id))
  for at, id in Peers.listed {
    if fetched.has(id) and Peers.listed[at + 1..].size >= settle { @kept.add(id) }
  }

  if plain.exit_code == 3 {
    expect result == plain
    return
  }

  output = json.decode<audit.Output>(plain.stdout)
  lines = output.slowdowns().map(change => blame_lines(change))
  are_known = lines.map(own => own.any(line => @blamed.has(line)))
  new = are_known.count(is_known => not is_known)
  lacking =
    Peers.listed.count(id => audit.number(id) > audit.number(output.summary.newest_with_results))
  if new == 0 and lacking >= drawn_lasting {
    expect result.exit_code == 3 and result.stdout == ""
    return
  }

  expect result.exit_code == min(new, 1) and json.decode<audit.Output>(result.stdout) == output
  marks = json.decode<Marks>(result.stdout)
  expect marks.groups.flat_map(group => group.slowed + group.perhaps_slowed).map(mark => mark.known)
    == are_known
  expect marks.summary == Counts {
    new,
    known: lines.size - new,
    downloaded: fetched.size,
    remembered: output.summary.reports - fetched.size,
  }

  if not peeks { @blamed.extend(lines.join([])) }
}

const drawn_lasting = 6

test "over drawn nights, memory changes no finding, and knows just what was reported" (seed: u32) {
  with_servers(() => {
    var rng = random.new(seed), model = Model {}, newest = 30
    Peers.time(
      [("w", "s1", "A"), ("w", "s2", "A"), ("w", "s1", "B"), ("x", "s1", "A")].map(
        ((name, source, gpu)) => {
          first = 10 + rng.below(8)
          steps = [(first, 1100 + 200 * rng.below(2)), (first + 6 + rng.below(20), 1700)]
          Shader { name, source, gpu, times: stepping(steps) }
        }
      )
    )

    for _ in 0..5 {
      // Old builds drop off the list, others come and go, and the newest may have no results.
      newest += rng.below(6)
      Peers.list(ids(rng.below(8), newest).filter(_ => rng.chance(0.95)))
      stopped_at = newest - if rng.chance(0.3) { rng.below(12) } else { 0 }
      missing = Peers.listed.filter(id => rng.chance(0.15) or audit.number(id) > stopped_at)
      Peers.mend()
      Peers.answer(missing.filter(id => not model.kept.has(id)), not_found)

      skipped = Peers.listed[rng.below(Peers.listed.size)]
      options = "--lasting {drawn_lasting} --min-rise {5 + 15 * rng.below(2)} --skip {skipped}"
      model.check_night(options, settle: rng.below(15), peeks: rng.chance(0.25))
    }
  })
}
