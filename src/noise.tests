import random
import ./levels { find_levels }
import ./samples { jittered, series_of }

test "the noise estimate isn't fooled by a jump and a few spikes" {
  var rng = random.new(each(0..10)), times = List<Int>()
  for build in 0..400 {
    usual = if build % 100 == 50 { 500_000 } else if build < 200 { 100_000 } else { 200_000 }
    times.push(jittered(edit rng, usual, 0.02))
  }

  expect 0.017 < overall_noise(series_of(times)) < 0.024
}

test "at the noise floor, one measurement that's slower by the minimum rise gets a level" {
  min_rise = each(1, 5, 20, 1000)
  series = series_of([1000, 1000, 1000, 1000 + 10 * min_rise, 1000, 1000, 1000])
  expect find_levels(series, noise_floor(Criteria { min_rise, lasting: 23 })).size == 3
}
