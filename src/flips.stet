// Tells a jump from a shader that flips between two times, and was fast and then slow by luck.
//
// Levels are fitted without the blips, which can make a clean jump out of nothing but flips. So all
// of this works on a series that still has its blips.
import ./criteria { min_builds }
import ./history { Measurement }
import ./report { Nanoseconds }
import ./sides { Sides }

// A rise isn't believed if flips would line up like that, anywhere in the series, more often.
const max_chance_of_flips = 0.001

// A survey can miss most of a shader's flips. So a rise gets more measurements until its own chance
// is negligible. That takes fewer if no flip has been seen at all.
fn negligible_chance(flip_count: Int) -> F64 {
  if flip_count == 0 { 1e-5 } else { 1e-8 }
}

// The typical times before and after a rise.
pub data TwoTimes { fast: Nanoseconds, slow: Nanoseconds } where fast < slow

// A likely jump is believed once there are no more measurements to be had.
pub type Explanation = jump | likely_jump | flips

// A fall from the slow time to the fast one is a flip if either held for only a measurement or two.
type Fall = flip | speedup

// Explains the rise between two whole levels of the series.
pub fn explain(series: [Measurement], levels: Sides, times: TwoTimes) -> Explanation {
  falls = times.falls(series)
  if falls.is_empty() { return :jump }

  chance = chance_of_split(
    levels.before.map(measurement => times.is_slow(measurement)),
    levels.after.map(measurement => times.is_slow(measurement)),
  )

  // The rise could have been at any flip, and so could each end that isn't an end of the series.
  flip_count = falls.count(fall => fall is :flip)
  free_ends = [levels.before.first() != series.first(), levels.after.last() != series.last()].count(
    is_free => is_free
  )
  places = F64(flip_count).powi(1 + free_ends)

  // One flip is only a stray time, which any shader may have.
  if flip_count > 1 and chance * places > max_chance_of_flips { return :flips }
  if chance > negligible_chance(flip_count) { :likely_jump } else { :jump }
}

// Returns where a measurement is on a scale that has the fast time at 0, and the slow one at 1.
fn TwoTimes.position(self, measurement: Measurement) -> F64 {
  (F64(measurement.time) / F64(@fast)).ln() / (F64(@slow) / F64(@fast)).ln()
}

fn TwoTimes.is_slow(self, measurement: Measurement) -> Bool { @position(measurement) > 0.5 }

// A measurement that's far from both times is a spike or another level, and is passed over.
fn TwoTimes.falls(self, series: [Measurement]) -> List<Fall> {
  near = series.filter(measurement => -0.5 <= @position(measurement) <= 1.5)
  runs = near.chunks_by(measurement => @is_slow(measurement))

  var falls = List<Fall>()
  for i in 1..runs.size {
    if @is_slow(runs[i][0]) { continue }
    falls.push(if min(runs[i - 1].size, runs[i].size) < min_builds { :flip } else { :speedup })
  }

  falls
}

// Each item says whether a build was slow. Returns the chance that a shuffle of them all would put
// at least as many slow ones in `later`. This is Fisher's exact test.
fn chance_of_split(earlier: [Bool], later: [Bool]) -> F64 {
  size = earlier.size + later.size
  later_slow = later.count(is_slow => is_slow)
  all_slow = earlier.count(is_slow => is_slow) + later_slow

  var log_factorials: List<F64> = [0.0]
  for n in 1..=size { log_factorials.push(log_factorials[n - 1] + F64(n).ln()) }

  var chance = 0.0
  for slow in later_slow..=min(all_slow, later.size) {
    log_ways = log_choose(later.size, slow, log_factorials)
      + log_choose(earlier.size, all_slow - slow, log_factorials)
    chance += (log_ways - log_choose(size, all_slow, log_factorials)).exp()
  }

  chance
}

fn log_choose(size: Size, chosen: Size, log_factorials: [F64]) -> F64 {
  log_factorials[size] - log_factorials[chosen] - log_factorials[size - chosen]
}
