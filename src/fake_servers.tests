// A fake of the two servers, and helpers that run the real main against it on a simulated network.
import json
import server/scenarios {
  CommandResult, FakeResponse, PeerRequest, Peers, peer_address, run_command,
}
import ./main
import ./report { Nanoseconds, Report, Run, Timing }
import ./samples { stepping }

// One source of a shader on one machine. It has a time for each build, or 0 where it has none.
pub data Shader {
  name: Text = "water",
  source: Text = "s1",
  gpu: Text = "A",
  times: List<Int>,
  sample_factors: List<Int> = [1],  // each sample is the build's time, times one of these
}

pub shared type Servers {
  pub readonly listed: List<Text> = [],
  page_size: Size,
  shaders: List<Shader>,
  pub readonly unusual: Map<Text, FakeResponse> = Map(),  // sent in place of these builds' reports
  pub readonly calls: List<Text> = [],                    // each written as "archive/reports/b1"
  scripts: Map<Text, List<FakeResponse>> = Map(),
  asked: List<Text> = [],
}

// Lists the builds from b0 up to `build_count`. The shaders may have times for later builds too.
pub fn Servers.new(
  build_count: Size,
  take shaders: List<Shader>,
  page_size: Size = 1000,
) -> Servers {
  Servers { listed: ids(0, build_count - 1), page_size, shaders }
}

pub fn Servers.list(edit self, take listed: List<Text>) { @listed = listed }

pub fn Servers.time(edit self, take shaders: List<Shader>) { @shaders = shaders }

// Sends this response in place of these builds' reports, until `mend` is called.
pub fn Servers.answer(edit self, builds: [Text], response: FakeResponse) {
  for id in builds { @unusual[id] = response }
}

pub fn Servers.mend(edit self) { @unusual.clear() }

// Gives these responses to the next such calls, and then the usual ones.
pub fn Servers.script(edit self, call: Str, responses: [FakeResponse]) {
  @scripts[call] = responses.reversed()
}

pub fn Servers.tries(self, call: Str) -> Int { @calls.count(other => other == call) }

// Returns the builds that the archive has been asked for since the last call, once for each try.
pub fn Servers.take_asked(edit self) -> List<Text> { replace(edit @asked, []).sorted() }

pub Servers is Peers {
  fn respond(edit self, request: PeerRequest) -> FakeResponse {
    call = "{request.peer}/{request.route[1..].join("/")}"
    @calls.push(call)

    // The archive may be at any path of its server.
    id = asked_build(request)
    if id is some(asked) { @asked.push(asked) }
    if edit @scripts.get(call) is some(script) and script.pop() is some(response) {
      return response
    }

    if id is some(asked) {
      return copy @unusual.get(asked) else report_of(asked, @shaders)
    }

    if request.peer != "builds" or request.route is not ["GET", "builds"] { return not_found }
    page_of(@listed, @page_size, request.query.get("cursor"))
  }
}

fn asked_build(request: PeerRequest) -> Text? {
  if request.peer != "archive" or request.route[0] != "GET" { return none }
  [.., "reports", id] = request.route else return none
  id
}

pub const not_found = FakeResponse { status: 404 }

// A cursor is this, which has to be escaped in a query, and then a position in the list.
const cursor_prefix = "a&b=/ c"

fn page_of(listed: [Text], page_size: Size, cursor: Str?) -> FakeResponse {
  start = cursor?.strip_prefix(cursor_prefix)?.to_int() else 0
  builds = listed[start..].first_items(page_size).map(id => json.object().put("id", id).finish())
  page = json.object().raw_list("builds", builds)
  end = start + builds.size
  if end == listed.size { return FakeResponse { body: page.finish() } }
  FakeResponse { body: page.put("next", "{cursor_prefix}{end}").finish() }
}

// A build's number is what follows the last b in its id. If no shader has a time for it, it's
// a 404.
pub fn report_of(id: Str, shaders: [Shader]) -> FakeResponse {
  build = id.cut_last('b').1?.to_int() else panic("an id ends with a number")
  timed = shaders.filter(shader => shader.times[build] != 0)
  if timed.is_empty() { return not_found }

  runs = timed.group_by(shader => shader.gpu).map((gpu, alike) => Run {
    setup: Map.of_pairs([("gpu", gpu)]),
    shaders: alike.map(shader => shader.timing(build)),
  })

  FakeResponse { body: json.encode(Report { build: id, runs }) }
}

fn Shader.timing(self, build: Int) -> Timing {
  nanoseconds = @sample_factors.map(factor => Nanoseconds(factor * @times[build]))
  Timing { name: @name, source: @source, nanoseconds }
}

// A report that names a shader, but has no sample of it.
pub fn report_without_samples(id: Str) -> FakeResponse {
  FakeResponse {
    body: `{"build":"`
      + id
      + `","runs":[{"setup":{"gpu":"A"},"shaders":[`
      + `{"name":"w","source":"s1","nanoseconds":[]}]}]}`,
  }
}

pub fn ids(first: Int, last: Int) -> List<Text> {
  List.filled_by(last + 1 - first, i => "b{first + i}")
}

// ## A sample archive

// There are 100 builds, b0 to b99, in two pages. Water and fog slow down at b40, and sky at b71,
// though b70 and b71 have no reports. A test may list up to 600 builds.
pub fn sample_servers() -> Servers { Servers.new(100, sample_shaders(), page_size: 50) }

pub fn sample_shaders() -> List<Shader> {
  [("water", 40, 1500), ("fog", 40, 1100), ("sky", 71, 1200)].map(((name, from, slow)) => {
    times = stepping([(from, slow), (70, 0), (72, slow)], 600)
    Shader { name, times, sample_factors: [1, 9, 1] }
  })
}

pub const sample_headings: List<Text> = [
  "2 shaders slowed at build b40:",
  "1 shader slowed at one of the 3 builds from b70 to b72:",
]

// ## Running the command

// This tells the helpers which fake is meant. Each file of tests provides its own.
with scenarios, Peers = Servers.new(0, [])

pub fn with_servers(scene: fn()) {
  variables: [Str] = [
    "BUILDS_URL={peer_address("builds")}",
    "ARCHIVE_URL={peer_address("archive")}",
  ]
  scenarios.run(main.main, autostart: false, settings: variables, scene)
}

// Runs the command on the builds b0, b1 and so on, in which one shader has these times.
pub fn run_on(times: [Int], arguments: Str = "") -> CommandResult {
  run_on_all([Shader { times: copy times }], arguments)
}

pub fn run_on_all(shaders: [Shader], arguments: Str) -> CommandResult {
  Peers.list(ids(0, shaders[0].times.size - 1))
  Peers.time(copy shaders)
  run_command(arguments)
}

// ## Reading what it printed

pub fn headings(output: Str) -> List<Text> {
  output.lines().filter(line => line.contains(" slowed at ")).map(line => "{line}")
}

pub fn is_all_clear(result: CommandResult) -> Bool {
  result.exit_code == 0 and result.stdout.starts_with("No lasting slowdown was found.\n")
}

pub fn no_answer(message: Str) -> CommandResult {
  CommandResult { exit_code: 3, stderr: "shader-slowed: {message}\n" }
}
