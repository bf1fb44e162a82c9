// Splits a series into the levels that it held.
import ./history { Measurement, log_time }

// What a change of level costs a fit, in squared standard deviations. It's low, so that a lone
// measurement five deviations out gets a level of its own, and can be looked into.
const change_cost = 12.0

// Nothing can be fitted with no noise at all, so this stands in for none.
pub const least_noise = 1e-6

// A run of measurements that differ only by noise, as positions in their series.
pub data Level { start: Size, end: Size } where start < end

pub fn Level.size(self) -> Size { @end - @start }

// Returns the levels that fit best by least squares, when each change has a cost. This is the
// Viterbi algorithm, over heights that are half a deviation apart.
pub fn find_levels(series: [Measurement], noise: F64) -> List<Level> {
  require noise > 0.0

  values = series.map(measurement => log_time(measurement.time) / noise)
  heights = candidate_heights(values)

  // For each height, the best fit so far that ends at that height.
  var fits = List.filled(heights.size, Fit { cost: 0.0, last_start: 0 })
  var best = Fit { cost: 0.0, last_start: 0 }
  var last_starts = List<Size>()
  for position, value in values {
    changed = Fit { cost: best.cost + change_cost, last_start: position }
    best.cost = F64.infinity()
    for i, height in heights {
      if changed.cost < fits[i].cost { fits[i] = changed }
      fits[i].cost += (value - height) * (value - height)
      if fits[i].cost < best.cost { best = copy fits[i] }
    }

    last_starts.push(best.last_start)
  }

  var levels = List<Level>(), end = series.size
  while end > 0 {
    levels.push(Level { start: last_starts[end - 1], end })
    end = last_starts[end - 1]
  }

  levels.reversed()
}

// Returns the heights near any value. They reach past the values, because a shader that flips
// between two times has its level in the middle, where no measurement is.
fn candidate_heights(values: [F64]) -> List<F64> {
  nearest = sorted_without_repeats(values.map(value => (value * 2.0).round() / 2.0))
  sorted_without_repeats(
    nearest.flat_map(height => List.filled_by(5, step => height + F64(step - 2) / 2.0))
  )
}

fn sorted_without_repeats(take heights: List<F64>) -> List<F64> {
  heights.sort_by(height => height)
  heights.dedup()
  heights
}

data Fit { cost: F64, last_start: Size }
