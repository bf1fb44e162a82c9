// shader-slowed [OPTIONS]
//
// Finds the compiler builds at which shaders became lastingly slower. BUILDS_URL and ARCHIVE_URL
// say where the two servers are.
import cli
import error
import io
import settings
import system
import ./archive { Archive }
import ./build_server { BuildServer }
import ./criteria { BuildCount, Criteria, Percent, min_builds }
import ./failure { Failure, memory_failure }
import ./fetcher { Fetcher }
import ./fixes
import ./json_output
import ./known { Known }
import ./memory { Memory, unsettled_builds }
import ./recap { Recap }
import ./search { Outcome, Slowed }
import ./text_output

type Settle = Int where 0 <= it <= 1_000_000

const default_settle = 20

// Finds the builds at which shaders became lastingly slower. Set BUILDS_URL and ARCHIVE_URL to the
// addresses of the build server and the benchmark archive.
data Options {
  from: Text?,               // the oldest build to search
  to: Text?,                 // the newest build to search
  skip: List<Text> = [],     // treat this build as having no results
  min_rise: Percent = 5,     // the smallest slowdown to report
  lasting: BuildCount = 23,  // ignore a slowdown that's over in fewer builds than this
  unfixed: Bool,             // leave out each slowdown that has been fixed since
  json: Bool,                // print JSON, with every measurement that was weighed
  memory: cli.File?,         // remember reports and slowdowns in this folder
  settle: Settle?,           // keep a report once this many builds follow it (default: 20)
  peek: Bool,                // make no slowdown known
}
  where settle is none or memory is not none, "--settle needs --memory",
    not peek or memory is not none, "--peek needs --memory"

Options is cli.Cli {
  from as "--from BUILD"
  to as "--to BUILD"
  skip as "--skip BUILD"
  min_rise as "--min-rise PERCENT"
  lasting as "--lasting BUILDS"
  memory as "--memory DIR"
  settle as "--settle BUILDS"
}

// The search's claims are about calls of `ask`. So every download is made inside one, and alone.
claim before Archive.report(_, _) inside search.ask { Archive.report never called }

fn connect() -> (BuildServer, Archive, Url) {
  builds_url = settings.url("BUILDS_URL") else fail error.bad_request("BUILDS_URL isn't set")
  archive_url = settings.url("ARCHIVE_URL") else fail error.bad_request("ARCHIVE_URL isn't set")
  (build_server.at(builds_url), archive.at(archive_url), archive_url)
}

fn open_memory(options: Options, archive_url: Url) -> Memory? {
  folder = try options.memory
  Memory.open(folder.path(), archive_url) catch e { fail memory_failure(e) }
}

fn position_of(id: Str, order: [Text]) -> Size {
  order.find_where(other => other == id)
    else fail Failure.bad_usage("the build server has no build {id}")
}

fn chosen_builds(order: [Text], options: Options) -> List<Text> {
  if order.is_empty() { fail Failure.no_answer("the build server lists no builds") }
  for id in options.skip { _ = position_of(id, order) }

  first = if options.from is some(id) { position_of(id, order) } else { 0 }
  last = if options.to is some(id) { position_of(id, order) } else { order.size - 1 }
  if first > last { fail Failure.bad_usage("--from is a later build than --to") }
  copy order[first..last + 1]
}

// A wrong ARCHIVE_URL, where every report is a 404, mustn't pass for good news.
fn check_results_are_enough(outcome: Outcome) {
  if outcome.short_series_count == outcome.series_count {
    fail Failure.no_answer(
      "too few results: no shader was measured alike on {2 * min_builds} builds"
    )
  }
}

// A farm that has stopped mustn't pass for good news.
fn check_results_are_recent(outcome: Outcome, builds: [Text], lasting: BuildCount) {
  newest = outcome.newest_with_results else panic("there's a series")
  lacking = builds.size - 1 - newest
  if lacking >= lasting {
    count = system.unquoted_line(lacking.with_noun("build", "builds"))
    fail Failure.no_answer("no results after {builds[newest]} ({count})")
  }
}

fn known_slowdowns(memory: Memory?) -> Known {
  (memory?.known() catch e { fail memory_failure(e) }) else Known.of([])
}

// Whether these are the slowdowns that the search found, less the fixed ones if that was asked for.
spec fn is_to_report(all_slowed: [Slowed], options: Options) -> Bool {
  any search.run(_, _, _) returned found {
    if options.unfixed {
      all_slowed == found.slowed.filter(slowed => not fixes.is_fixed(slowed, options.min_rise))
    } else {
      all_slowed == found.slowed
    }
  }
}

// Whether this has the slowdowns to report, every undecided rise, and a count of what's left out.
spec fn is_to_print(shown: Outcome, options: Options) -> Bool {
  is_to_report(shown.slowed, options) and any search.run(_, _, _) returned found {
    shown.doubtful == found.doubtful
      and (not options.unfixed
        or (shown.fixed_count is some(count) and shown.slowed.size + count == found.slowed.size))
  }
}

// Returns whether it reported a new slowdown.
fn run(options: Options) -> Bool {
  // **A server's failure never passes for an answer.**
  claim before io.write_stdout(_) { BuildServer.build_order returned _ and search.run returned _ }
  claim if succeeds { io.write_stdout returned _ }

  // **Good news needs a result from one of the newest `lasting` builds** that were searched.
  claim if succeeds and not result {
    any chosen_builds(_, _) returned builds {
      search.has_results_from(builds.size - options.lasting)
    }
  }

  // **A run makes known only what it reports, once that's all been written,** and never
  // with --peek.
  claim before Memory.make_known(_, blames) {
    not options.peek
      and io.write_stdout returned _
      and any Known.additions(_, slowed, _) returned added {
        added == blames and is_to_report(slowed, options)
      }
  }

  // **It prints the slowdowns that it found, but for those that --unfixed leaves out.**
  claim before text_output.render(shown, _, _) { is_to_print(shown, options) }
  claim before json_output.render(shown, _, _) { is_to_print(shown, options) }

  // **A run that has made something known doesn't then fail.**
  claim if fails { Memory.make_known never returned _ }

  // The rule for which reports are kept is on `Fetcher.report`, so nothing else may keep one.
  claim never uses Memory.keep except [Fetcher.report]

  // **Without --memory, no file is touched.**
  claim if options.memory is none { Memory.open never called }
  claim never uses files except [
    Memory.open,
    Memory.keep,
    Memory.recall,
    Memory.known,
    Memory.make_known,
  ]

  (server, archive, archive_url) = connect() catch e { fail Failure.bad_usage("{e}") }
  memory = open_memory(options, archive_url)
  order = server.build_order() catch e { fail Failure.no_answer("can't get the build order: {e}") }
  builds = chosen_builds(order, options)
  fetcher = Fetcher {
    archive,
    memory,
    skipped: options.skip,
    unsettled: unsettled_builds(order, options.settle else default_settle),
  }

  criteria = Criteria { min_rise: options.min_rise, lasting: options.lasting }
  (found, recalled_count) = fetcher.search(builds, criteria)
  check_results_are_enough(found)

  outcome = if options.unfixed { fixes.leave_out(found, options.min_rise) } else { found }
  known_before = known_slowdowns(fetcher.memory)
  has_new = outcome.slowed.any(slowed => not known_before.has(slowed, builds))
  if not has_new { check_results_are_recent(outcome, builds, options.lasting) }

  recap = fetcher.memory.map(_ => Recap.of(outcome, builds, known_before, recalled_count))
  output = if options.json {
    json_output.render(outcome, builds, recap)
  } else {
    text_output.render(outcome, builds, recap)
  }

  io.write_stdout(output) catch e { fail Failure.no_answer("the output is incomplete: {e}") }
  if not options.peek {
    fetcher.memory?.make_known(known_before.additions(outcome.slowed, builds)) catch e {
      fail memory_failure(e)
    }
  }

  has_new
}

pub fn main() -> u8 {
  options = cli.read<Options>("shader-slowed") catch e { return cli.report(e) }
  has_new_slowdown = run(options) catch failure {
    return match failure {
      :bad_usage(message) => io.report(2, "shader-slowed: {message}")
      :no_answer(message) => io.report(3, "shader-slowed: {message}")
    }
  }

  if has_new_slowdown { 1 } else { 0 }
}
