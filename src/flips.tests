import ./samples { series_of }

// In a picture, a dot is a fast build, S is a slow one, and ^ is a far slower one. The two levels
// start at [ and |, and end at ].
fn explained(picture: Str) -> Explanation {
  var times = List<Int>(), bounds = List<Size>()
  for mark in picture.bytes {
    match mark {
      '.' => times.push(1000)
      'S' => times.push(1300)
      '^' => times.push(2000)
      else => bounds.push(times.size)
    }
  }

  series = series_of(times)
  levels = Sides {
    before: copy series[bounds[0]..bounds[1]],
    after: copy series[bounds[1]..bounds[2]],
  }

  explain(series, levels, TwoTimes { fast: 1000, slow: 1300 })
}

test explained {
  "[...|SSS]"                                      => :jump
  "[.^..^.|SSS]"                                   => :jump
  "SSS[...|SSS]..."                                => :likely_jump
  "[..S...|SSS]"                                   => :likely_jump
  "[.S..S.|SSS]"                                   => :flips
  "[...|SSSSS.SSSSSSSSS.SSSSS]"                    => :flips
  "S.SS.SSS[.....|SSSSS]"                          => :flips
  "[..S......S...|SSSSSSSSSSSS]"                   => :likely_jump
  "[..S......S...........|SSSSSSSSSSSS.SSSSSSSSS]" => :jump
}

type Side = List<Bool> where it.size <= 6

test "the chance of a split is the share of all orders that are as uneven" (
  earlier: Side,
  later: Side,
) {
  later_slow = later.count(is_slow => is_slow)
  all_slow = earlier.count(is_slow => is_slow) + later_slow

  // Each order is a number with a bit for each build. The later builds have the high bits.
  orders = List
    .filled_by(1 << (earlier.size + later.size), order => u32(order))
    .filter(order => order.count_ones() == all_slow)
  as_uneven = orders.count(order => (order >> earlier.size).count_ones() >= later_slow)
  expect (chance_of_split(earlier, later) - F64(as_uneven) / F64(orders.size)).abs() < 1e-9
}
