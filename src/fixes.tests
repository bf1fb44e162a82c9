import ./samples { slowed_at }

test "a fix is less than the minimum rise above the time before" {
  for (now, min_rise, is_left_out) in [
    (1, 5, true),
    (1000, 5, true),
    (1049, 5, true),
    (1050, 5, false),
    (1050, 6, true),
    (1300, 5, false),
    (9000, 5, false),
  ] {
    expect is_fixed(slowed_at(3, 3, time: 1300, later: [now; 3]), min_rise) == is_left_out
  }
}

test "a fix is nearer to the time before, and halfway isn't" {
  expect is_fixed(slowed_at(3, 3, time: 1080, later: [1039; 3]), 5)
  expect not is_fixed(slowed_at(3, 3, time: 1080, later: [1040; 3]), 5)
  expect is_fixed(slowed_at(3, 3, time: 1081, later: [1040; 3]), 5)
  expect not is_fixed(slowed_at(3, 3, time: 1081, later: [1041; 3]), 5)
}

test "a fix takes two of the three newest measurements, in any order" {
  (fast, slow) = (each(1, 1000), each(1300, 1_000_000_000_000_000))
  newest = [each(fast, slow), each(fast, slow), each(fast, slow)]
  expect is_fixed(slowed_at(3, 3, time: 1300, later: newest), 5)
    == (newest.count(time => time == fast) >= 2)
}
