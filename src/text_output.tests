import ./criteria { Criteria }
import ./report { Report, Run, Timing }

// Each shader has a time for each of eight builds, where 0 means that it has no result.
fn rendered(shaders: [(Str, [Int; 8])]) -> Text {
  outcome = search.run(8, Criteria { min_rise: 5, lasting: 3 }, build => {
    timings = shaders
      .filter(((_, times)) => times[build] != 0)
      .map(((name, times)) => Timing { name, source: "s1", nanoseconds: [times[build]] })
    setup: Map<Text, Text> = Map.of_pairs([("gpu", "A"), ("driver", "1")])
    some(Report { build: "", runs: [Run { setup, shaders: timings }] })
  })

  render(outcome, List.filled_by(8, build => "b{build}"))
}

test time_text {
  9_999      => "9999 ns"
  10_049     => "10.0 us"
  25_500_000 => "25.5 ms"
}

test "a shader that wasn't measured before the blamed build is shown with its own range" {
  shaders: [(Str, [Int; 8])] = [
    ("water", [100, 101, 99, 100, 120, 121, 119, 120]),
    ("fog", [50, 50, 50, 0, 75, 75, 75, 75]),
    ("sky", [10, 10, 10, 10, 10, 10, 10, 20]),
    ("snow", [10, 10, 10, 10, 10, 10, 15, 15]),
    ("rain", [0, 0, 0, 0, 0, 0, 30, 30]),
  ]
  expect rendered(shaders) == """
    1 shader slowed at build b4:
      water (source s1) on driver=1, gpu=A: 100 ns -> 120 ns (+20.0%)
        before: b1 101 ns, b2 99 ns, b3 100 ns
        after:  b4 120 ns, b5 121 ns, b6 119 ns
        latest: b7 120 ns
     Perhaps with them, at one of the 2 builds from b3 to b4:
      fog (source s1) on driver=1, gpu=A: 50 ns -> 75 ns (+50.0%)
        before: b0 50 ns, b1 50 ns, b2 50 ns
        after:  b4 75 ns, b5 75 ns, b6 75 ns
        latest: b7 75 ns

    Undecided, for lack of results:
      snow (source s1) on driver=1, gpu=A: 10 ns -> 15 ns (+50.0%), over 6 builds before and 2 after
        before: b3 10 ns, b4 10 ns, b5 10 ns
        after:  b6 15 ns, b7 15 ns
      1 rise with just one measurement on a side, which --json lists

    Searched 8 builds, b0 to b7.
    Used 8 reports, and came across 0 builds without results.
    Followed 5 series, 1 of them too short to judge.

    """
}

test "a name can't forge a line or drive the terminal" {
  text = rendered([("a\nb\u{1b}[2J", [10, 10, 10, 10, 20, 20, 20, 20])])
  expect text.contains("a\u{fffd}b\u{fffd}[2J")
}
