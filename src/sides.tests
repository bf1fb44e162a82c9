import ./samples { coverage_of, series_of, sides_of }

fn Sides.builds(self) -> List<Size> { (@before + @after).map(measurement => measurement.build) }

// The change is before the first time of 2000 or more.
fn builds_kept(times: [Int], cut: fn(Sides, Coverage) -> List<Size>) -> List<Size> {
  series = series_of(times)
  split = series.partition_point(measurement => measurement.time < 2000)
  cut(sides_of(times, split), coverage_of(times))
}

fn steady_builds(times: [Int], noise: F64) -> List<Size> {
  builds_kept(times, (sides, coverage) => sides.steady(noise, coverage).builds())
}

test steady_builds {
  [999, 1000, 1000, 1000, 2000, 2000, 2000, 2001], 0.0  => [1, 2, 3, 4, 5, 6]
  [999, 1000, 1000, 1000, 2000, 2000, 2000, 2001], 0.01 => [0, 1, 2, 3, 4, 5, 6, 7]
  [997, 998, 999, 1000, 2000, 2001, -1, 2003], 0.0      => [1, 2, 3, 4, 5]
}

fn near_builds(times: [Int]) -> List<Size> {
  builds_kept(times, (sides, coverage) => sides.near(3, coverage).builds())
}

test near_builds {
  [1000, 1000, -1, 1000, 2000, -1, -1, 2000]     => [1, 3, 4]
  [1000, 2000, 2000, 2000, 2000, 2000, -1, 2000] => [0, 1, 2, 3, 4, 5]
}

test "noise blurs where a jump happened" {
  sides = sides_of([100, 100, 100, 104, 106, 110, 110, 110], 4)
  expect sides.without_blur(0.001) == sides
  expect sides.without_blur(0.02).builds() == [0, 1, 2, 5, 6, 7]
  expect sides.without_blur(0.5).builds() == [0, 7]
}
