import ./samples { series_of, sides_of }

// Splits a series before its fourth measurement.
fn suspects_of(times: [Int]) -> (Size, Size)? {
  range = (try establish(sides_of(times, 3), 5)).suspects()
  (range.first, range.last)
}

test "one build is blamed only if the build before it was measured" {
  expect suspects_of([100, 100, 100, 120, 120, 120]) == (3, 3)
  expect suspects_of([100, 100, 100, 0, 120, 120, 120]) == (3, 4)
  expect suspects_of([100, 0, 100, 100, 0, 0, 120, 0, 120, 120]) == (4, 6)
}

test "a slowdown takes three slow builds, and most of the later ones" {
  expect suspects_of([100, 100, 100, 900]) is none
  expect suspects_of([100, 100, 100, 900, 900]) is none
  expect suspects_of([100, 100, 100, 900, 900, 100]) is none
  expect suspects_of([100, 100, 100, 900, 900, 900, 100, 100, 100]) is none
  expect suspects_of([100, 100, 100, 900, 900, 100, 900]) == (3, 3)
}

test "one fast build isn't a baseline" {
  expect suspects_of([100, 100, 50, 100, 100, 100]) is none
  expect establish(sides_of([50, 50, 100, 100, 100], 2), 5) is none
}

test "a rise of exactly the minimum counts" {
  expect suspects_of([1000, 1000, 1000, 1050, 1050, 1050]) == (3, 3)
  expect suspects_of([1000, 1000, 1000, 1049, 1049, 1049]) is none
}

test "a build can't be counted twice, or out of order" {
  series = series_of([100, 100, 100, 200, 200, 200, 100, 100, 100])
  (fast, slow, fast_again) = (copy series[..3], copy series[3..6], copy series[6..])
  expect establish(Sides { before: fast, after: List.filled(3, slow[0]) }, 5) is none
  expect establish(Sides { before: fast, after: slow.reversed() }, 5) is none
  expect establish(Sides { before: fast_again, after: slow }, 5) is none
}
