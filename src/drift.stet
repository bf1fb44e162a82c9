// Tells a jump from drift, where a shader gets a little faster or slower in every build.
import ./history { Measurement, log_step, log_time }
import ./levels { least_noise }
import ./quantiles { middle }
import ./sides { Sides }

// How many standard errors of slope are a sign of drift.
const min_slope_errors = 2.0

// How many standard errors a jump has to be, beyond the drift. It's high, since a long drift offers
// hundreds of builds at which noise could look like one.
const min_jump_errors = 4.5

// A series' usual change per build, in the logarithm of its time.
pub data Drift { per_build: F64 }

pub fn estimate_drift(series: [Measurement]) -> Drift {
  require series.size >= 2

  per_build = middle(List.filled_by(series.size - 1, i => {
    log_step(series[i], series[i + 1]) / F64(series[i + 1].build - series[i].build)
  }))

  Drift { per_build }
}

// Returns the most that one build between two measurements seems to have added, whether or not the
// drift went on there.
pub fn Drift.possible_rise(self, from: Measurement, to: Measurement) -> F64 {
  Drift { per_build: min(@per_build, 0.0) }.excess(from, to)
}

// Returns how much of the step between two measurements the drift doesn't account for.
pub fn Drift.excess(self, from: Measurement, to: Measurement) -> F64 {
  log_step(from, to) - @per_build * F64(to.build - from.build)
}

// The parallel lines that best fit the two sides of a change. Their slope, and the jump from one to
// the other, are in standard errors.
pub data Lines { slope: F64, jump: F64 }

pub fn fit_lines(sides: Sides, noise: F64) -> Lines {
  require sides.before.size >= 1 and sides.after.size >= 1 and sides.size() >= 3

  (earlier, later) = (moments(sides.before), moments(sides.after))
  spread = earlier.spread + later.spread
  slope = (earlier.covariation + later.covariation) / spread
  distance = later.build - earlier.build
  jump = later.height - earlier.height - slope * distance
  jump_variance =
    1.0 / F64(sides.before.size) + 1.0 / F64(sides.after.size) + distance * distance / spread

  deviation = max(noise, least_noise)
  Lines { slope: slope * spread.sqrt() / deviation, jump: jump / jump_variance.sqrt() / deviation }
}

pub fn Lines.is_gradual_fall(self) -> Bool {
  @slope < -min_slope_errors and @jump > -min_jump_errors
}

// Noise can hide the slope of a creep, so `is_among_rises` is taken as a sign of one too.
pub fn Lines.is_gradual_rise(self, is_among_rises: Bool) -> Bool {
  (@slope > min_slope_errors or is_among_rises) and @jump < min_jump_errors
}

// The mean build and logarithm of time, and the sums that a least-squares slope is made of.
data Moments { build: F64, height: F64, spread: F64, covariation: F64 }

fn moments(side: [Measurement]) -> Moments {
  build = side.sum(measured => F64(measured.build)) / F64(side.size)
  height = side.sum(measured => log_time(measured.time)) / F64(side.size)
  spread = side.sum(measured => (F64(measured.build) - build).powi(2))
  covariation =
    side.sum(measured => (F64(measured.build) - build) * (log_time(measured.time) - height))
  Moments { build, height, spread, covariation }
}
