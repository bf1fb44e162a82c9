// When a call to either server is tried again.
import web

// The client leaves out 500 by default. But every call here only reads, and one that fails ends a
// run of hundreds.
pub fn policy() -> web.Retry {
  web.Retry { max_attempts: 4, statuses: [429, 500, 502, 503, 504] }
}
