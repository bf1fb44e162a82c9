// What counts as a slowdown.
import ./report { Nanoseconds }

// How many builds have to be measured on each side of a slowdown.
pub const min_builds = 3

pub type Percent = Int where 1 <= it <= 1000
pub type BuildCount = Int where min_builds <= it <= 1_000_000

// A slowdown counts if it's at least `min_rise`, and isn't over within `lasting` builds.
pub data Criteria { min_rise: Percent, lasting: BuildCount }

// Returns `min_rise` as a difference between logarithms of times.
pub fn Criteria.log_rise(self) -> F64 { (1.0 + F64(@min_rise) / 100.0).ln() }

pub fn is_slower(time: Nanoseconds, baseline: Nanoseconds, by_percent: Percent) -> Bool {
  time * 100 >= baseline * (100 + by_percent)
}
