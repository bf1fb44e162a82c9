import random
import ./samples { jittered, series_of }

fn level_starts(times: [Int]) -> List<Size> {
  find_levels(series_of(times), 0.01).map(level => level.start)
}

test level_starts {
  []                                  => []
  [100, 101, 99, 100, 102, 100]       => [0]
  [100, 101, 99, 120, 121, 119]       => [0, 3]
  [100, 101, 150, 99, 100]            => [0, 2, 3]
  [100, 100, 110, 110, 121, 121, 100] => [0, 2, 4, 6]
}

test "the noise estimate isn't fooled by a jump and a few spikes" {
  var rng = random.new(each(0..10)), times = List<Int>()
  for build in 0..400 {
    usual = if build % 100 == 50 { 500_000 } else if build < 200 { 100_000 } else { 200_000 }
    times.push(jittered(edit rng, usual, 0.02))
  }

  expect 0.017 < estimate_noise(series_of(times)) < 0.024
}

test "levels cover their series in order" (times: List<Nanoseconds>) {
  var end = 0
  for level in find_levels(series_of(times.map(time => Int(time))), 0.01) {
    expect level.start == end
    end = level.end
  }

  expect end == times.size
}

test "a shader that flips between two times holds one level" {
  var rng = random.new(each(0..10))
  series = series_of(List.filled_by(500, _ => if rng.chance(0.5) { 100 } else { 120 }))
  expect find_levels(series, estimate_noise(series)).size == 1
}
