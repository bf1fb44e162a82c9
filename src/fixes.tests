import ./report { Subject }
import ./samples { series_of }
import ./slowdown

// A shader that went from 1000 ns to `after`, and whose newest measurements are `newest`.
fn slowed_to(after: Int, newest: [Int; 3]) -> Slowed {
  series = series_of(List.filled(3, 1000) + List.filled(3, after) + newest)
  sides = Sides { before: copy series[..3], after: copy series[3..6] }
  found = slowdown.establish(sides, 5) else panic("it's a clear jump")
  subject = Subject { setup: Frozen.of([]), shader: "w", source: "s1" }
  Slowed { subject, slowdown: found, newest: copy series[6..] }
}

test "a fix is less than the minimum rise above the time before" {
  for (now, min_rise, is_left_out) in [
    (1, 5, true),
    (1000, 5, true),
    (1049, 5, true),
    (1050, 5, false),
    (1050, 6, true),
    (1300, 5, false),
    (9000, 5, false),
  ] {
    expect is_fixed(slowed_to(1300, [now; 3]), min_rise) == is_left_out
  }
}

test "a fix is nearer to the time before, and halfway isn't" {
  expect is_fixed(slowed_to(1080, [1039; 3]), 5) and not is_fixed(slowed_to(1080, [1040; 3]), 5)
  expect is_fixed(slowed_to(1081, [1040; 3]), 5) and not is_fixed(slowed_to(1081, [1041; 3]), 5)
}

test "a fix takes two of the three newest measurements, in any order" {
  (fast, slow) = (each(1, 1000), each(1300, 1_000_000_000_000_000))
  newest = [each(fast, slow), each(fast, slow), each(fast, slow)]
  expect is_fixed(slowed_to(1300, newest), 5) == (newest.count(time => time == fast) >= 2)
}
