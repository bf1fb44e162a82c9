// Helpers that make up timings for the other tests.
import random
import ./coverage { Coverage }
import ./history { Measurement }
import ./report { Nanoseconds }
import ./sides { Sides }

// Returns a measurement for each of the builds 0, 1, 2 and so on. A time of 0 leaves a build out.
pub fn series_of(times: [Int]) -> List<Measurement> {
  var series = List<Measurement>()
  for build, time in times {
    if time != 0 { series.push(Measurement { build, time, sample_count: 1 }) }
  }

  series
}

// `noise` is a standard deviation, as a fraction of the time.
pub fn jittered(edit rng: random.Rng, time: Int, noise: F64) -> Nanoseconds {
  (F64(time) * (noise * rng.normal()).exp()).round().to_int() else panic("the time is finite")
}

// Each build takes 1300 ns with a chance of `slow_share`, and otherwise 1000 ns.
pub fn flipping_times(edit rng: random.Rng, build_count: Size, slow_share: F64) -> List<Int> {
  List.filled_by(build_count, _ => if rng.chance(slow_share) { 1300 } else { 1000 })
}

// The coverage after asking about each of `times` but those in `unasked`. A time of 0 is a build
// without results.
pub fn coverage_of(times: [Int], unasked: [Int] = []) -> Coverage {
  var coverage = Coverage.new(times.size)
  for build, time in times {
    if not unasked.has(build) { coverage.mark(build, time != 0) }
  }

  coverage
}

// The change is just before the measurement at `split`.
pub fn sides_of(times: [Int], split: Size) -> Sides {
  series = series_of(times)
  Sides { before: copy series[..split], after: copy series[split..] }
}
