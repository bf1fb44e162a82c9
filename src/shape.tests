import ./samples { coverage_of, series_of }

fn blip_builds(times: [Int]) -> List<Size> {
  series = series_of(times)
  criteria = Criteria { min_rise: 5, lasting: 5 }
  shape = without_blips(series, 0.01, coverage_of(times), criteria)
  series.filter(each_one => not shape.series.has(each_one)).map(blip => blip.build)
}

test "a spike or a dip is a blip unless it lasts" {
  time = each(50, 150)
  expect blip_builds([100, 100, time, 100, 100]) == [2]
  expect blip_builds([100, 100, 100, time, time, time, time, 100]) == [3, 4, 5, 6]
  expect blip_builds([100, 100, 100, time, time, time, time, time, 100]).is_empty()
}

test "one or two builds at the start can make a peak of what follows, but not a dip" {
  expect blip_builds([100, 150, 150, 150, 150, 100]) == [1, 2, 3, 4]
  expect blip_builds([100, 50, 50, 50, 50, 100]).is_empty()
  expect blip_builds([100, 100, 50, 50, 50, 50, 100]).is_empty()
}

test "the builds between two spikes are kept" {
  expect blip_builds([100, 100, 150, 100, 150, 100, 100]) == [2, 4]
  expect blip_builds([100, 100, 150, 100, 100, 200, 150, 100]) == [2, 5, 6]
}

test "one fast build soon after a jump doesn't hide where it began" {
  expect blip_builds([100, 100, 150, 150, 150, 100, 150, 150, 150]) == [5]
}

test "a short level is kept if the shader stays slower after it" {
  time = each(120, 200)
  expect blip_builds([100, 100, time, time, time, 140, 140, 140]).is_empty()
}

test "a spike is kept while unasked builds may show that it lasted" {
  expect blip_builds([100, -1, -1, 150, -1, -1, 100]).is_empty()
  expect blip_builds([100, 0, 0, 150, 0, 0, 100]) == [3]
}

test "a peak that ends within the noise of where it began is a blip" {
  times = [100, 100, 100, 200, 200, 200, 108, 108, 108]
  criteria = Criteria { min_rise: 5, lasting: 5 }
  expect without_blips(series_of(times), 0.05, coverage_of(times), criteria).series.size == 6
  expect without_blips(series_of(times), 0.01, coverage_of(times), criteria).series.size == 9
}
