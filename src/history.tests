fn report_of(source: report.SourceId, nanoseconds: List<Nanoseconds>) -> Report {
  shaders: List<report.Timing> = [report.Timing { name: "water", source, nanoseconds }]
  Report { build: "b", runs: [report.Run { setup: Map.of_pairs([("gpu", "A")]), shaders }] }
}

test median {
  [7]           => 7
  [900, 10]     => 10
  [12, 900, 10] => 12
  [4, 1, 3, 2]  => 2
}

test "each source has its own series, in build order" {
  var history = History.new()
  expect history.record(9, report_of("s1", [30, 900, 31]))
  expect history.record(5, report_of("s2", [50]))
  expect history.record(2, report_of("s1", [20]))
  expect not history.record(3, report_of("s1", []))

  expect history.series.values() == [
    [
      Measurement { build: 2, time: 20, sample_count: 1 },
      Measurement { build: 9, time: 31, sample_count: 3 },
    ],
    [Measurement { build: 5, time: 50, sample_count: 1 }],
  ]
}
