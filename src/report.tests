fn run_json(setup: Str, source: Str, samples: Str) -> Text {
  `{"setup":`
    + setup
    + `,"shaders":[{"name":"water","source":"`
    + source
    + `","nanoseconds":`
    + samples
    + `}]}`
}

fn pooled(runs: [Text]) -> List<List<Nanoseconds>> {
  report = json.decode<Report>(`{"build":"b1","runs":[` + runs.join(",") + `]}`)
  report.samples_by_subject().values()
}

test "like machines are pooled, in whatever order they list their properties" {
  runs = [
    run_json(`{"gpu":"A","driver":"1"}`, "s1", "[10,11]"),
    run_json(`{"driver":"1","gpu":"A"}`, "s1", "[12]"),
  ]
  expect pooled(runs) == [[10, 11, 12]]
}

test "any difference in the setup or the source keeps samples apart" {
  (setup, source) = each(
    (`{"gpu":"A","driver":"2"}`, "s1"),
    (`{"gpu":"1","driver":"A"}`, "s1"),
    (`{"gpu":"A"}`, "s1"),
    (`{"gpu":"A","driver":"1","clock":"low"}`, "s1"),
    (`{"gpu":"A","driver":"1"}`, "s2"),
  )
  runs = [run_json(`{"gpu":"A","driver":"1"}`, "s1", "[10]"), run_json(setup, source, "[20]")]
  expect pooled(runs) == [[10], [20]]
}

test "a shader with no samples wasn't measured" {
  expect pooled([run_json(`{"gpu":"A"}`, "s1", "[]")]).is_empty()
}

test "an unknown setup, an unknown source and an impossible time are refused" {
  (setup, source, samples) = each(
    (`{}`, "s1", "[10]"),
    (`{"gpu":"A"}`, "", "[10]"),
    (`{"gpu":"A"}`, "s1", "[0]"),
    (`{"gpu":"A"}`, "s1", "[1000000000000001]"),
  )
  expect pooled([run_json(setup, source, samples)]) fails json.Error { .. }
}

test "a time that isn't a whole number, and a setup's value that isn't a string, are refused" {
  (setup, samples) = each((`{"gpu":"A"}`, "[1000.5]"), (`{"gpu":"A","driver":1}`, "[10]"))
  expect pooled([run_json(setup, "s1", samples)]) fails json.Error { .. }
}
