// A drawn archive with several setups, source edits and missing results at once, and a plain model
// of what it holds. The model shares no code with the program.
import random
import ./report { Nanoseconds, Report, Run, Timing }

pub const build_count = 100

// A shader's source is edited at `edited`, and put back at `reverted`. It gets 30% slower for good
// at `culprit`. Any of them may be past the last build.
data Shader { name: Text, edited: Int, reverted: Int, culprit: Int }

// `setup` is written as the program prints it.
pub data Series { setup: Text, shader: Text, source: Text }

// Every sample that's in a report, in a flat list.
data Sample { build: Int, series: Series, time: Int }

pub type MadeUpArchive {
  pub readonly reports: List<Report?> = [],
  shaders: List<Shader>,
  samples: List<Sample> = [],
}

pub fn MadeUpArchive.new(edit rng: random.Rng) -> MadeUpArchive {
  shared_culprit = rng.below(build_count)
  shaders = List.filled_by(4, i => {
    edited = rng.below(150)
    culprit = if rng.chance(0.5) { shared_culprit } else { rng.below(130) }
    Shader { name: "shader-{i}", edited, reverted: edited + 1 + rng.below(100), culprit }
  })

  var archive = MadeUpArchive { shaders }
  (driver_update, hole, hole_size) = (rng.below(120), rng.below(build_count), rng.below(15))
  for build in 0..build_count {
    if rng.chance(0.1) or 0 <= build - hole < hole_size {
      archive.reports.push(none)
      continue
    }

    // The first two machines are alike.
    var runs = List<Run>()
    for (gpu, driver) in [(1, 1), (1, 1), (2, if build < driver_update { 1 } else { 2 })] {
      if rng.chance(0.9) { runs.push(archive.add_run(edit rng, build, gpu, driver)) }
    }

    rng.shuffle(edit runs)
    archive.reports.push(Report { build: "b{build}", runs })
  }

  archive
}

// A new source or driver is slower too, so comparing across one would show as a slowdown.
fn MadeUpArchive.add_run(
  edit self,
  edit rng: random.Rng,
  build: Int,
  gpu: Int,
  driver: Int,
) -> Run {
  var timings = List<Timing>()
  for i, shader in copy @shaders {
    version = if shader.edited <= build < shader.reverted { 2 } else { 1 }
    series = Series {
      setup: "driver={driver}, gpu={gpu}",
      shader: shader.name,
      source: "s{version}",
    }

    usual = 1000 + 100 * i + 300 * gpu + 500 * driver + 700 * version
    typical = if build < shader.culprit { usual } else { usual * 13 / 10 }

    var nanoseconds = List<Nanoseconds>()
    for _ in 0..if rng.chance(0.05) { 0 } else { 1 + rng.below(3) } {
      time = typical + rng.below(10)
      nanoseconds.push(time)
      @samples.push(Sample { build, series, time })
    }

    timings.push(Timing { name: shader.name, source: series.source, nanoseconds })
  }

  var setup: List<(Text, Text)> = [("gpu", "{gpu}"), ("driver", "{driver}")]
  rng.shuffle(edit setup)
  Run { setup: Map.of_pairs(setup), shaders: timings }
}

pub fn MadeUpArchive.all_series(self) -> List<Series> {
  Set.of(@samples.map(sample => sample.series)).keys()
}

pub fn MadeUpArchive.times(self, series: Series, build: Int) -> List<Int> {
  @samples.filter(it => it.build == build and it.series == series).map(sample => sample.time)
}

// Returns those of `builds` that measured this series, oldest first.
pub fn MadeUpArchive.measured(self, series: Series, builds: [Int]) -> List<Int> {
  own = @samples.filter(sample => sample.series == series and builds.has(sample.build))
  Set.of(own.map(sample => sample.build)).keys()
}

pub fn MadeUpArchive.has_results(self, build: Int) -> Bool {
  @samples.any(sample => sample.build == build)
}

pub fn MadeUpArchive.culprit(self, series: Series) -> Int {
  @shaders.first_where(shader => shader.name == series.shader)?.culprit else panic("no such shader")
}
