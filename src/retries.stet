// When a call to either server is tried again.
import web

// By default the client leaves out 500, and stops retrying a server that often fails. But every
// call here only reads, and one that fails ends a run of hundreds, which also spares a server
// that's down.
pub fn policy() -> web.Retry {
  web.Retry { max_attempts: 4, statuses: [429, 500, 502, 503, 504], budget: false }
}
