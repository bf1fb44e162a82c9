import ./samples { coverage_of, series_of }

// Builds 1 to 6 have reports, and only 4 to 6 have the series. Build 0 hasn't been asked about.
fn extent_of(has_run: Bool) -> Extent {
  series = series_of([0, 0, 0, 0, 100, 100, 100])
  coverage = coverage_of([-1, 100, 100, 100, 100, 100, 100])
  find_extent(series, coverage, Criteria { min_rise: 5, lasting: 5 }, _ => has_run)
}

test "a series is sought beyond three reports that lack it, only if its machine was idle" {
  expect extent_of(has_run: true) == Extent { probes: [] }
  expect extent_of(has_run: false)
    == Extent { probes: [Probe { start: 0, end: 4, aim: 0 }], is_seeking_machine: true }
}
