// Helpers that search made-up archives, and read what was found.
import random
import ./criteria { Criteria }
import ./report { Report, Run, SourceId, Timing }
import ./samples { jittered }
import ./search { Outcome, run }

pub const defaults = Criteria { min_rise: 5, lasting: 23 }

pub fn timing(name: Str, time: Int, source: SourceId = "s1") -> Timing {
  Timing { name, source, nanoseconds: [time] }
}

pub fn machine_run(gpu: Str, shaders: List<Timing>) -> Run {
  Run { setup: Map.of_pairs([("gpu", "{gpu}")]), shaders }
}

pub fn report_on(gpu: Str, shaders: List<Timing>) -> Report? {
  Report { build: "", runs: [machine_run(gpu, shaders)] }
}

pub fn water(time: Int, source: SourceId = "s1", gpu: Str = "A") -> Report? {
  report_on(gpu, [timing("water", time, source)])
}

// Searches the builds of one shader that has these times.
pub fn search_times(times: [Int], criteria: Criteria = defaults) -> Outcome {
  run(times.size, criteria, build => if times[build] == 0 { none } else { water(times[build]) })
}

// Returns for how many of 100 noisy copies of these times a search's outcome `is_counted`.
pub fn count_in_noise(times: [Int], noise: F64, is_counted: fn(Outcome) -> Bool) -> Int {
  var rng = random.new(1), count = 0
  for _ in 0..100 {
    if is_counted(search_times(times.map(time => jittered(edit rng, time, noise)))) { count += 1 }
  }

  count
}

// Each slowdown's first and last suspects.
pub fn ranges_of(outcome: Outcome) -> List<(Size, Size)> {
  outcome.slowed.map(slowed => (slowed.slowdown.suspects().first, slowed.slowdown.suspects().last))
}

// Each slowdown's last suspect, and the two times on its arrow.
pub fn arrows_of(outcome: Outcome) -> List<(Int, Int, Int)> {
  outcome.slowed.map(slowed => {
    found = slowed.slowdown
    (Int(found.suspects().last), Int(found.sides.time_before()), Int(found.sides.time_after()))
  })
}

pub fn has_suspect(outcome: Outcome, build: Int) -> Bool {
  ranges_of(outcome).any(((first, last)) => first <= build <= last)
}

pub fn download_count(outcome: Outcome) -> Int { outcome.coverage.count(:reported) }
