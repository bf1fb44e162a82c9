import ./samples { coverage_of, series_of }

fn sound_builds_of(times: [Int]) -> SoundBuilds {
  set_aside(series_of(times), coverage_of(times), Criteria { min_rise: 5, lasting: 4 })
}

// Three builds of 100 ns come first, and are numbered -3 to -1.
fn broken_builds(times: [Int]) -> List<Int> {
  all_times = List.filled(3, 100) + copy times
  sound = sound_builds_of(all_times).series
  series_of(all_times).filter(other => not sound.has(other)).map(broken => broken.build - 3)
}

test broken_builds {
  [130, 49, 5, 49, 130, 130]                  => [1, 2, 3]
  [130, 49, 5, 49, 49, 130, 130]              => []
  [130, 49, 50, 49, 130, 130]                 => []
  [130, 130, 5, 130, 5, 5, 170, 170]          => [2, 4, 5]
  [130, 130, 5, 5, 100, 130]                  => []
  [30, 110, 30, 110, 110]                     => []
  [130, 130, 5, 5]                            => []
  [104, 104, 5, 5, 130, 130]                  => []
  [5, 5, 130, 130]                            => []
  [130, 130, 100, 130, 5, 130]                => [4]
  [130, 130, 60, 60, 60, 130, 130, 40, 130]   => []
  [130, 130, 130, 120, 120, 120, 5, 120, 120] => [6]
}

test "a slowdown is sought just before a fall, only if the shader is slower after it" {
  start: List<Int> = [100, 100, 100, -1, -1, 5, 5]
  expect sound_builds_of(start + [130, 130]).probes == [Probe { start: 3, end: 5, aim: 4 }]
  expect sound_builds_of(start + [100, 100]).probes.is_empty()
}
