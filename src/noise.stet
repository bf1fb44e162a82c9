// Every measure of a shader's noise. Each is a standard deviation of logarithms of times, so 0.01
// is about 1%. There are several, since too much noise hides a rise, and too little makes one up.
//
// | Measure               | What it's for                                                    |
// |-----------------------|------------------------------------------------------------------|
// | `overall_noise`       | Whether a series needs more measurements. Others start from it   |
// | `noise_without_drift` | Fitting levels to most series                                    |
// | `noise_ceiling`       | Fitting levels, if jumps and spikes have swollen that estimate   |
// | `noise_floor`         | Fitting levels, if a shader has hardly any noise                 |
// | `noise_near`          | Whether one rise is more than noise, and how sure its size is    |
// | `noise_amid_jumps`    | Finding broken builds, before any blip has been set aside        |
// | `jitter`              | How far one step may fall short of the jump that it's part of    |
// | `step_scatter`        | Whether one step is unusual, unless the series `seems_noiseless` |
import ./coverage { Coverage }
import ./criteria { Criteria }
import ./drift { Drift }
import ./history { Measurement, log_step }
import ./quantiles { middle, ranked, upper_quartile }

// The median and upper quartile of the distance between two normal samples, in standard deviations.
const pair_distance_median = 0.954
const pair_distance_upper_quartile = 1.627

// The upper quartile of one normal sample's distance from its mean, in standard deviations.
const deviation_upper_quartile = 1.150

// An estimate from few values is often too low. As a rule of thumb, one from this many is doubled,
// and that margin shrinks in proportion as there are more.
const doubling_count = 8.0

// How many standard deviations the smallest slowdown is, at the noise floor. It takes five for a
// lone measurement to get a level, so even one that shows such a slowdown still does.
const floor_deviations = 6.0

// Goes by the steps between measurements, leaving out the largest quarter, so that a few jumps and
// spikes don't pass for noise.
pub fn overall_noise(series: [Measurement]) -> F64 {
  require series.size >= 2

  upper_quartile(step_sizes(series)) / pair_distance_upper_quartile
}

// Measurements that are far apart also differ by every small change between them. So this returns
// the overall noise, or the most that neighboring builds allow for if that's far less. Noise above
// `min_rise` stands, since it may be of flips that hold for a few builds.
pub fn noise_without_drift(series: [Measurement], coverage: Coverage, criteria: Criteria) -> F64 {
  require series.size >= 2

  overall = overall_noise(series)
  if overall > criteria.log_rise() { return overall }

  var sizes = neighbor_steps(series, coverage).map(step => step.abs())
  if sizes.size < 3 { return overall }

  // The quartile of just three steps would too often be small by luck, so it's their largest.
  quartile = ranked(edit sizes, max((sizes.size - 1) * 3 / 4, 2))
  most = with_caution(quartile / pair_distance_upper_quartile, sizes.size)
  if most < overall / 2.0 { most } else { overall }
}

// Returns the most noise that the smaller half of the steps can account for. An estimate that's
// above this is made of jumps and spikes.
pub fn noise_ceiling(series: [Measurement]) -> F64 {
  require series.size >= 2

  2.0 * middle(step_sizes(series)) / pair_distance_median
}

// Without a floor, a very steady shader would get a new level for each trifling change.
pub fn noise_floor(criteria: Criteria) -> F64 { criteria.log_rise() / floor_deviations }

// A shader may have grown noisier than it was for most of its series. Much of that noise is then
// taken for blips, so `nearby` has to include them. The result is never under the `usual` noise.
pub fn noise_near(
  nearby: [Measurement],
  usual: F64,
  coverage: Coverage,
  criteria: Criteria,
) -> F64 {
  max(usual, noise_without_drift(nearby, coverage, criteria))
}

// Returns the noise of a series that may be short, and may have many jumps.
pub fn noise_amid_jumps(series: [Measurement]) -> F64 {
  if series.size < 2 { return 0.0 }
  with_caution(min(overall_noise(series), noise_ceiling(series)), series.size)
}

// Returns the noise from one build to the next, apart from any creep. It's zero if most of those
// steps are alike, so it errs on the low side. Two of the measurements must be neighbors.
pub fn jitter(series: [Measurement], coverage: Coverage) -> F64 {
  steps = neighbor_steps(series, coverage)
  usual = middle(steps)
  middle(steps.map(step => (step - usual).abs())) / pair_distance_median
}

// Returns how much the steps between measurements vary about a series' drift. Each step has the
// noise of two measurements, so this is about 1.4 times the other measures.
pub fn step_scatter(series: [Measurement], drift: Drift) -> F64 {
  require series.size >= 2

  misses = List.filled_by(series.size - 1, i => drift.excess(series[i], series[i + 1]).abs())
  upper_quartile(misses) / deviation_upper_quartile
}

// Returns whether neighboring builds nearly always take exactly the same time.
pub fn seems_noiseless(series: [Measurement], coverage: Coverage) -> Bool {
  sizes = neighbor_steps(series, coverage).map(step => step.abs())
  not sizes.is_empty() and upper_quartile(sizes) == 0.0
}

// Allows for an estimate of the noise that's from only `count` values.
pub fn with_caution(noise: F64, count: Size) -> F64 { noise * (1.0 + doubling_count / F64(count)) }

fn neighbor_steps(series: [Measurement], coverage: Coverage) -> List<F64> {
  var steps = List<F64>()
  for i in 1..series.size {
    if coverage.are_neighbors(series[i - 1].build, series[i].build) {
      steps.push(log_step(series[i - 1], series[i]))
    }
  }

  steps
}

fn step_sizes(series: [Measurement]) -> List<F64> {
  List.filled_by(series.size - 1, i => log_step(series[i], series[i + 1]).abs())
}
