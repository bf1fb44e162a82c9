// The server that keeps each build's timing report.
import error
import settings
import web
import ./report { Report }
import ./retries

pub type Archive { api: web.Client }

// Reports are bulky, so these are far above the client's usual limits.
const max_report_bytes = 1 << 30
const download_time_limit = 5m

pub fn at(url: Url) -> Archive {
  var api = web.Client {
    site: web.site(url),
    timeout: download_time_limit,
    retry: retries.policy(),
  }

  if settings.has("ARCHIVE_TOKEN") { api.auth = web.bearer_from_env("ARCHIVE_TOKEN", url) }
  Archive { api }
}

// Returns none only if the archive says that it has no such report. If any other failure counted
// as that, an outage would look like a clean bill of health.
pub fn Archive.report(self, build: Str) -> Report? {
  claim if succeeds and result is some(found) { found.build == build }
  claim if succeeds and result is none {
    web.Client.request failed error.Error { cause: :missing, .. }
  }

  request = web.Request {
    max_body: max_report_bytes,
    decompress: true,
    max_redirects: 5,
    allow_close_delimited: true,  // JSON that's cut off doesn't parse.
  }

  response = @api.request("/reports/{build}", request) catch error.Error { cause: :missing, .. } {
    return none
  }

  found = response.parse_json<Report>()
  if found.build != build {
    fail error.other("the archive sent the report of {found.build}")
  }

  found
}
