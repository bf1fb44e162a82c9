// Helpers that make up timings for the other tests.
//
// A list of `times` has one for each of the builds 0, 1, 2 and so on. A time of 0 is a build
// without a result, and -1 is one that hasn't been asked about.
import random
import ./coverage { Coverage }
import ./history { Measurement }
import ./report { Nanoseconds, Subject }
import ./search { Slowed }
import ./sides { Sides }
import ./slowdown { establish }

// ## Times

// It's 1000 ns at first, and each step has a build and the time from there on.
pub fn stepping(steps: [(Int, Int)], build_count: Size = 200) -> List<Int> {
  List.filled_by(build_count, build => steps.last_where(((from, _)) => from <= build)?.1 else 1000)
}

// The times of a shader that changes by `factor` in every build, and by `jump` too at `culprit`.
pub fn drifting(build_count: Size, factor: F64, culprit: Int = 0, jump: F64 = 1.0) -> List<Int> {
  List.filled_by(build_count, build => {
    time = 100_000.0 * factor.powi(build) * if build < culprit { 1.0 } else { jump }
    time.round().to_int() else panic("the time is finite")
  })
}

// `noise` is a standard deviation, as a fraction of the time.
pub fn jittered(edit rng: random.Rng, time: Int, noise: F64) -> Nanoseconds {
  (F64(time) * (noise * rng.normal()).exp()).round().to_int() else panic("the time is finite")
}

// Each build takes 1300 ns with a chance of `slow_share`, and otherwise 1000 ns.
pub fn flipping_times(edit rng: random.Rng, build_count: Size, slow_share: F64) -> List<Int> {
  List.filled_by(build_count, _ => if rng.chance(slow_share) { 1300 } else { 1000 })
}

// ## What the search makes of them

pub fn series_of(times: [Int]) -> List<Measurement> {
  var series = List<Measurement>()
  for build, time in times {
    if time > 0 { series.push(Measurement { build, time, sample_count: 1 }) }
  }

  series
}

pub fn coverage_of(times: [Int]) -> Coverage {
  var coverage = Coverage.new(times.size)
  for build, time in times {
    if time >= 0 { coverage.mark(build, time > 0) }
  }

  coverage
}

// The change is just before the measurement at `split`.
pub fn sides_of(times: [Int], split: Size) -> Sides {
  series = series_of(times)
  Sides { before: copy series[..split], after: copy series[split..] }
}

pub fn subject_of(shader: Str, source: Str = "s1", gpu: Str = "A") -> Subject {
  setup: List<(Text, Text)> = [("gpu", gpu)]
  Subject { setup: Frozen.of(setup), shader, source }
}

// A slowdown from 1000 ns to `time`, whose suspects are the builds `first` to `last`. After its
// three slow builds come any `later` times.
pub fn slowed_at(
  first: Size,
  last: Size,
  subject: Subject = subject_of("w"),
  time: Int = 1200,
  later: [Int] = [],
) -> Slowed {
  times = stepping([(first, 0), (last, time)], last + 3)
  slowdown = establish(sides_of(times, first), 5) else panic("it's a clear jump")
  Slowed { subject, slowdown, newest: copy series_of(times + copy later).last_items(3) }
}
