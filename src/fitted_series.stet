// What's known of a series as a whole, before any one change in it is judged.
import ./coverage { Coverage }
import ./criteria { Criteria }
import ./history { Measurement, position }
import ./levels { Level }
import ./noise { noise_ceiling, noise_floor, noise_without_drift, with_caution }
import ./shape { Shape, without_blips }
import ./sides { Sides, max_side_size }

// If more of a series' measurements than this are blips, they're its ordinary noise.
const max_blip_rate = 0.25

pub data FittedSeries {
  series: [Measurement],  // with its blips
  shape: Shape,           // without them
  detours: List<Level>,   // the shape's peaks and dips that aren't known to have lasted
  usual_noise: F64,       // allows for an estimate from few measurements
}

pub fn fit(series: [Measurement], coverage: Coverage, criteria: Criteria) -> FittedSeries {
  require series.size >= 2
  claim every measurement in result.shape.series { series.has(measurement) }

  noise = noise_without_drift(series, coverage, criteria)
  shape = fit_shape(series, max(noise, noise_floor(criteria)), coverage, criteria)
  detours = shape.detours(criteria)
  FittedSeries { series, shape, detours, usual_noise: with_caution(noise, series.size) }
}

// Jumps and spikes can swell an estimate of the noise until it hides a clear rise. So levels are
// sought with less, unless that leaves so many blips that the shader really is that noisy.
fn fit_shape(series: [Measurement], noise: F64, coverage: Coverage, criteria: Criteria) -> Shape {
  ceiling = max(noise_ceiling(series), noise_floor(criteria))
  if ceiling < noise {
    shape = without_blips(series, ceiling, coverage, criteria)
    if blip_rate(series, shape) <= max_blip_rate { return shape }
  }

  without_blips(series, noise, coverage, criteria)
}

fn blip_rate(series: [Measurement], shape: Shape) -> F64 {
  F64(series.size - shape.series.size) / F64(series.size)
}

pub fn FittedSeries.blip_rate(self) -> F64 { blip_rate(@series, @shape) }

// Returns the measurements on both sides of a build, with their blips.
pub fn FittedSeries.around(self, build: Size) -> [Measurement] {
  middle = position(@series, build)
  @series[max(middle - max_side_size, 0)..min(middle + max_side_size, @series.size)]
}

// Returns the measurements from the build `first` to the build `last`, with their blips.
pub fn FittedSeries.between(self, first: Size, last: Size) -> [Measurement] {
  @series[position(@series, first)..position(@series, last + 1)]
}

// Returns the measurements after a build, with their blips.
pub fn FittedSeries.after(self, build: Size) -> [Measurement] {
  @series[position(@series, build + 1)..]
}

// Puts back the blips within each side.
pub fn FittedSeries.with_blips(self, sides: Sides) -> Sides {
  Sides {
    before: copy @between(sides.before[0].build, sides.last_before()),
    after: copy @between(sides.first_after(), sides.after[sides.after.size - 1].build),
  }
}
