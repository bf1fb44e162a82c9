// Estimates a series' ordinary noise, and splits it into the levels that it held.
//
// All of this works on logarithms of times, where a change of 10% is the same size for every
// shader.
import ./history { Measurement }
import ./report { Nanoseconds }

// What a change of level costs a fit, in squared standard deviations. It's low, so that a lone
// measurement five deviations out gets a level of its own, and can be looked into.
const change_cost = 12.0

// A split that fits worse than the best by this much is about a hundred times less likely.
const implausible_cost = 9.0

// The median and upper quartile of the distance between two normal samples, in standard deviations.
const normal_median = 0.954
const normal_upper_quartile = 1.627

// A run of measurements that differ only by noise, as positions in their series.
pub data Level { start: Size, end: Size } where start < end

pub fn Level.size(self) -> Size { @end - @start }

pub fn log_time(time: Nanoseconds) -> F64 { F64(time).ln() }

// Returns the standard deviation of ordinary noise. It goes by the steps between neighbors, leaving
// out the largest quarter, so that a few jumps and spikes don't pass for noise.
pub fn estimate_noise(series: [Measurement]) -> F64 {
  require series.size >= 2

  steps = sorted_steps(series)
  steps[(steps.size - 1) * 3 / 4] / normal_upper_quartile
}

// Returns the most noise that the smaller half of the steps can account for. If the estimate is
// above this, it's made of jumps and spikes.
pub fn noise_ceiling(series: [Measurement]) -> F64 {
  require series.size >= 2

  steps = sorted_steps(series)
  2.0 * steps[(steps.size - 1) / 2] / normal_median
}

fn sorted_steps(series: [Measurement]) -> List<F64> {
  var steps = List.filled_by(
    series.size - 1,
    i => (log_time(series[i + 1].time) - log_time(series[i].time)).abs(),
  )
  steps.sort_by(step => step)
  steps
}

// Returns the levels that fit best by least squares, when each change has a cost. This is the
// Viterbi algorithm, over heights that are half a deviation apart.
pub fn find_levels(series: [Measurement], noise: F64) -> List<Level> {
  require noise > 0.0

  values = series.map(measurement => log_time(measurement.time) / noise)
  heights = candidate_heights(values)

  // For each height, the best fit so far that ends at that height.
  var fits = List.filled(heights.size, Fit { cost: 0.0, last_start: 0 })
  var best = Fit { cost: 0.0, last_start: 0 }
  var last_starts = List<Size>()
  for position, value in values {
    changed = Fit { cost: best.cost + change_cost, last_start: position }
    best.cost = F64.infinity()
    for i, height in heights {
      if changed.cost < fits[i].cost { fits[i] = changed }
      fits[i].cost += (value - height) * (value - height)
      if fits[i].cost < best.cost { best = copy fits[i] }
    }

    last_starts.push(best.last_start)
  }

  var levels = List<Level>(), end = series.size
  while end > 0 {
    levels.push(Level { start: last_starts[end - 1], end })
    end = last_starts[end - 1]
  }

  levels.reversed()
}

// Returns the heights near any value. They reach past the values, because a shader that flips
// between two times has its level in the middle, where no measurement is.
fn candidate_heights(values: [F64]) -> List<F64> {
  nearest = sorted_without_repeats(values.map(value => (value * 2.0).round() / 2.0))
  sorted_without_repeats(
    nearest.flat_map(height => List.filled_by(5, step => height + F64(step - 2) / 2.0))
  )
}

fn sorted_without_repeats(take heights: List<F64>) -> List<F64> {
  heights.sort_by(height => height)
  heights.dedup()
  heights
}

data Fit { cost: F64, last_start: Size }

// A series rose from one time to another, most likely just before position `split`. Returns the
// first and last splits that its noise can't rule out. Each leaves a measurement on both sides.
pub fn plausible_splits(
  series: [Measurement],
  split: Size,
  from: Nanoseconds,
  to: Nanoseconds,
  noise: F64,
) -> (Size, Size) {
  require 0 < split < series.size

  low = log_time(from)
  high = log_time(to)

  // How much worse each measurement fits the lower time than the higher.
  leanings = series.map(measurement => {
    (high - low) * (2.0 * log_time(measurement.time) - low - high) / (noise * noise)
  })

  var first = split, last = split, cost = 0.0
  for position in reverse 1..split {
    cost -= leanings[position]
    if cost < implausible_cost { first = position }
  }

  cost = 0.0
  for position in split..series.size - 1 {
    cost += leanings[position]
    if cost < implausible_cost { last = position + 1 }
  }

  (first, last)
}
