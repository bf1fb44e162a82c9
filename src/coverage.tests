// In a picture, R is a report, x is a build without results, and a dot hasn't been asked about.
fn pictured(picture: Str) -> Coverage {
  Coverage {
    statuses: picture.bytes.map(mark => match mark {
      'R' => Status.reported
      'x' => Status.missing
      else => Status.unasked
    }),
  }
}

fn middle_of(picture: Str) -> Size? {
  coverage = pictured(picture)
  coverage.next_build(try coverage.bisect(0, picture.size))
}

test middle_of {
  "....." => 2
  ".xx.." => 3
  "..xxx" => 1
  ".xRx." => 4
  "xRx"   => none
  ""      => none
}

test "filling in beside a build passes over missing builds, and stops at enough reports" {
  coverage = pictured("R..xRxRxRx..R")
  expect coverage.fill_before(6, 2) == Probe { start: 0, end: 3, aim: 2 }
  expect coverage.fill_after(6, 2) == Probe { start: 10, end: 12, aim: 10 }
  expect coverage.fill_before(6, 1) is none and coverage.fill_after(6, 1) is none
  expect coverage.fill_before(0, 2) is none and coverage.fill_after(12, 2) is none
}

fn surveyed(has_results: [Bool], stride: Size) -> Coverage {
  var coverage = Coverage.new(has_results.size)
  loop {
    probes = coverage.survey(stride)
    if probes.is_empty() { return coverage }
    for probe in probes {
      build = coverage.next_build(probe) else continue
      coverage.mark(build, has_results[build])
    }
  }
}

test "a survey takes both ends, and every few builds between" {
  expect surveyed([true; 13], 4).statuses == pictured("R...R...R...R").statuses
}

type Stride = Int where 1 <= it <= 5

test "a survey passes over no whole stride of builds, and no result at either end" (
  has_results: List<Bool>,
  stride: Stride,
) {
  statuses = surveyed(has_results, stride).statuses
  expect statuses.find(:reported) == has_results.find(true)
  expect statuses.find_last_where(s => s is :reported) == has_results.find_last_where(has => has)
  for end in stride..=statuses.size {
    expect statuses[end - stride..end].has(:reported) == has_results[end - stride..end].has(true)
  }
}
