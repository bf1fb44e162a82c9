fn report_from(status: u16, body: Str) -> Report? {
  archive = Archive { api: web.Client { site: web.site("https://archive.example") } }
  with Http = web.FakeHttp { replies: [web.reply(status, body)] } { archive.report("b1") }
}

const empty_report = `{"build":"b1","runs":[]}`

test "a report is read, and a 404 or a 410 means that there's none" {
  expect report_from(200, empty_report) == Report { build: "b1", runs: [] }
  expect report_from(each(404, 410), "") is none
}

test "no other status passes for a missing report" {
  expect report_from(each(400, 401, 403, 429, 500, 503), empty_report) fails error.Error { .. }
}

test "a damaged report, or another build's, is refused" {
  body: Str = each("", "<html>", `{"build":"b1","runs":[`, `{"build":"b2","runs":[]}`)
  expect report_from(200, body) fails error.Error { .. }
}
