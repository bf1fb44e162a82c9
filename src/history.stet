// What the downloaded reports say, boiled down to one time for each subject and build.
import ./report { Nanoseconds, Report, Setup, Subject }

// `build` is a position in the build order, and `time` is the median of the build's samples.
pub data Measurement { build: Size, time: Nanoseconds, sample_count: Size }

pub type History {
  pub readonly series: Map<Subject, List<Measurement>> = Map(),  // each has its oldest build first
  builds_by_setup: Map<Setup, Set<Size>> = Map(),
}

pub fn History.new() -> History { History {} }

// Returns whether this build's report has a sample of any shader on this setup.
pub fn History.has_run(self, setup: Setup, build: Size) -> Bool {
  @builds_by_setup.get(setup) is some(builds) and builds.has(build)
}

// Returns the middle time. Of two it takes the faster, so that one slow sample can't decide it.
pub fn median(times: [Nanoseconds]) -> Nanoseconds {
  require not times.is_empty()
  claim times.has(result)
  claim 2 * times.count(time => time <= result) >= times.size
  claim 2 * times.count(time => time >= result) > times.size

  times.sorted()[(times.size - 1) / 2]
}

pub fn median_time(series: [Measurement]) -> Nanoseconds {
  require not series.is_empty()
  claim 2 * series.count(measurement => measurement.time <= result) >= series.size
  claim 2 * series.count(measurement => measurement.time >= result) > series.size

  median(series.map(measurement => measurement.time))
}

// Times are compared by their logarithms, where a change of 10% is the same size for every shader.
pub fn log_time(time: Nanoseconds) -> F64 { F64(time).ln() }

pub fn log_step(from: Measurement, to: Measurement) -> F64 {
  log_time(to.time) - log_time(from.time)
}

// Returns how many of a series' measurements come before a build.
pub fn position(series: [Measurement], build: Size) -> Size {
  series.partition_point(measurement => measurement.build < build)
}

// Adds a build's report, and returns whether it had any results. Builds may come in any order.
pub fn History.record(edit self, build: Size, report: Report) -> Bool {
  // **Series are never mixed.** A series only gains a time that this report has for its subject.
  claim every subject, series in @series {
    every measurement in series {
      ((old @series).get(subject) is some(earlier) and earlier.has(measurement))
        or (measurement.build == build and report.has_sample(subject, measurement.time))
    }
  }

  // A report that has a sample never passes for a build without results.
  claim every run in report.runs {
    every timing in run.shaders { result or timing.nanoseconds.is_empty() }
  }

  pooled = report.samples_by_subject()
  for subject, samples in pooled {
    edit series = @series.get_or_insert(subject, [])
    at = position(series, build)
    series.insert(at, Measurement { build, time: median(samples), sample_count: samples.size })
    @builds_by_setup.get_or_insert(subject.setup, Set()).add(build)
  }

  not pooled.is_empty()
}
