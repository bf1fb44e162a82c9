// Estimates a series' ordinary noise, and splits it into the levels that it held.
//
// All of this works on logarithms of times, where a change of 10% is the same size for every
// shader.
import sorted
import ./coverage { Coverage }
import ./history { Measurement }
import ./report { Nanoseconds }

// What a change of level costs a fit, in squared standard deviations. It's low, so that a lone
// measurement five deviations out gets a level of its own, and can be looked into.
const change_cost = 12.0

// The median and upper quartile of the distance between two normal samples, in standard deviations.
const normal_median = 0.954
const normal_upper_quartile = 1.627

// Nothing can be fitted with no noise at all, so this stands in for none.
pub const least_noise = 1e-6

// A run of measurements that differ only by noise, as positions in their series.
pub data Level { start: Size, end: Size } where start < end

pub fn Level.size(self) -> Size { @end - @start }

pub fn log_time(time: Nanoseconds) -> F64 { F64(time).ln() }

pub fn log_step(from: Measurement, to: Measurement) -> F64 {
  log_time(to.time) - log_time(from.time)
}

// Returns the standard deviation of ordinary noise. It goes by the steps between neighbors, leaving
// out the largest quarter, so that a few jumps and spikes don't pass for noise.
pub fn estimate_noise(series: [Measurement]) -> F64 {
  require series.size >= 2

  upper_quartile(step_sizes(series)) / normal_upper_quartile
}

// Returns the most noise that the smaller half of the steps can account for. If the estimate is
// above this, it's made of jumps and spikes.
pub fn noise_ceiling(series: [Measurement]) -> F64 {
  require series.size >= 2

  2.0 * middle(step_sizes(series)) / normal_median
}

// Allows for an estimate of the noise that's from only `count` values.
pub fn with_caution(noise: F64, count: Size) -> F64 { noise * (1.0 + 8.0 / F64(count)) }

// Measurements that are far apart also differ by every small change between them. So this returns
// the estimate of the noise, or the most that neighboring builds allow for if that's far less. An
// estimate above `small_change` stands, since it may be of flips that hold for a few builds.
pub fn noise_without_drift(series: [Measurement], coverage: Coverage, small_change: F64) -> F64 {
  require series.size >= 2

  overall = estimate_noise(series)
  if overall > small_change { return overall }

  var sizes = neighbor_steps(series, coverage).map(step => step.abs())
  if sizes.size < 3 { return overall }

  // The quartile of just three steps would too often be small by luck, so it's their largest.
  quartile = ranked(edit sizes, max((sizes.size - 1) * 3 / 4, 2))
  most = with_caution(quartile / normal_upper_quartile, sizes.size)
  if most < overall / 2.0 { most } else { overall }
}

// Returns whether neighboring builds nearly always take exactly the same time.
pub fn seems_noiseless(series: [Measurement], coverage: Coverage) -> Bool {
  sizes = neighbor_steps(series, coverage).map(step => step.abs())
  not sizes.is_empty() and upper_quartile(sizes) == 0.0
}

// Returns the standard deviation of the noise from one build to the next, apart from any creep.
// It's zero if most of those steps are alike, so it errs on the low side. Two must be neighbors.
pub fn estimate_jitter(series: [Measurement], coverage: Coverage) -> F64 {
  steps = neighbor_steps(series, coverage)
  usual = middle(steps)
  middle(steps.map(step => (step - usual).abs())) / normal_median
}

fn neighbor_steps(series: [Measurement], coverage: Coverage) -> List<F64> {
  var steps = List<F64>()
  for i in 1..series.size {
    if coverage.are_neighbors(series[i - 1].build, series[i].build) {
      steps.push(log_step(series[i - 1], series[i]))
    }
  }

  steps
}

fn step_sizes(series: [Measurement]) -> List<F64> {
  List.filled_by(series.size - 1, i => log_step(series[i], series[i + 1]).abs())
}

pub fn middle(take values: List<F64>) -> F64 { ranked(edit values, (values.size - 1) / 2) }

pub fn upper_quartile(take values: List<F64>) -> F64 {
  ranked(edit values, (values.size - 1) * 3 / 4)
}

// Returns the value that a sort would put at `rank`.
fn ranked(edit values: [F64], rank: Size) -> F64 {
  sorted.select_nth(edit values, rank, (one, other) => one < other)
  values[rank]
}

// Returns the levels that fit best by least squares, when each change has a cost. This is the
// Viterbi algorithm, over heights that are half a deviation apart.
pub fn find_levels(series: [Measurement], noise: F64) -> List<Level> {
  require noise > 0.0

  values = series.map(measurement => log_time(measurement.time) / noise)
  heights = candidate_heights(values)

  // For each height, the best fit so far that ends at that height.
  var fits = List.filled(heights.size, Fit { cost: 0.0, last_start: 0 })
  var best = Fit { cost: 0.0, last_start: 0 }
  var last_starts = List<Size>()
  for position, value in values {
    changed = Fit { cost: best.cost + change_cost, last_start: position }
    best.cost = F64.infinity()
    for i, height in heights {
      if changed.cost < fits[i].cost { fits[i] = changed }
      fits[i].cost += (value - height) * (value - height)
      if fits[i].cost < best.cost { best = copy fits[i] }
    }

    last_starts.push(best.last_start)
  }

  var levels = List<Level>(), end = series.size
  while end > 0 {
    levels.push(Level { start: last_starts[end - 1], end })
    end = last_starts[end - 1]
  }

  levels.reversed()
}

// Returns the heights near any value. They reach past the values, because a shader that flips
// between two times has its level in the middle, where no measurement is.
fn candidate_heights(values: [F64]) -> List<F64> {
  nearest = sorted_without_repeats(values.map(value => (value * 2.0).round() / 2.0))
  sorted_without_repeats(
    nearest.flat_map(height => List.filled_by(5, step => height + F64(step - 2) / 2.0))
  )
}

fn sorted_without_repeats(take heights: List<F64>) -> List<F64> {
  heights.sort_by(height => height)
  heights.dedup()
  heights
}

data Fit { cost: F64, last_start: Size }
