import random
import ./noise { overall_noise }
import ./report { Nanoseconds }
import ./samples { series_of }

fn level_starts(times: [Int]) -> List<Size> {
  find_levels(series_of(times), 0.01).map(level => level.start)
}

test level_starts {
  []                                  => []
  [100, 101, 99, 100, 102, 100]       => [0]
  [100, 101, 99, 120, 121, 119]       => [0, 3]
  [100, 101, 150, 99, 100]            => [0, 2, 3]
  [100, 100, 110, 110, 121, 121, 100] => [0, 2, 4, 6]
}

test "levels cover their series in order" (times: List<Nanoseconds>) {
  var end = 0
  for level in find_levels(series_of(times.map(time => Int(time))), 0.01) {
    expect level.start == end
    end = level.end
  }

  expect end == times.size
}

test "a shader that flips between two times holds one level" {
  var rng = random.new(each(0..10))
  series = series_of(List.filled_by(500, _ => if rng.chance(0.5) { 100 } else { 120 }))
  expect find_levels(series, overall_noise(series)).size == 1
}
