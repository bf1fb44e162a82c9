import ./samples { series_of, sides_of }

test "a jump stands out from the drift, even if the drift cancels it" {
  series = series_of([1000, 0, 0, 970, 0, 0, 941, 0, 0, 941, 913, 0, 0, 886, 0, 0, 859, 0, 0, 833])
  drift = estimate_drift(series)
  expect (drift.per_build + 0.01).abs() < 0.001
  expect (drift.possible_rise(series[2], series[3]) - 0.03).abs() < 0.001
  expect drift.possible_rise(series[0], series[1]).abs() < 0.001
}

// The change is after the fourth build.
fn lines_of(times: [Int]) -> Lines { fit_lines(sides_of(times, 4), 0.002) }

fn falls_gradually(times: [Int]) -> Bool { lines_of(times).is_gradual_fall() }

test falls_gradually {
  [1000, 990, 980, 970, 960, 950, 940, 930]    => true
  [1000, 990, 980, 970, 860, 850, 840, 830]    => false
  [1000, 1000, 1000, 1000, 990, 990, 990, 990] => false
}

fn rises_gradually(times: [Int], is_among_rises: Bool) -> Bool {
  lines_of(times).is_gradual_rise(is_among_rises)
}

test rises_gradually {
  [1000, 1010, 1020, 1030, 1040, 1050, 1060, 1070], false => true
  [1000, 1010, 1020, 1030, 1140, 1150, 1160, 1170], true  => false
  [1000, 1000, 1000, 1000, 1008, 1008, 1008, 1008], false => false
  [1000, 1000, 1000, 1000, 1008, 1008, 1008, 1008], true  => true
}
