// What --memory adds to a run's output.
import ./known { Known }
import ./search { Outcome }

pub data Recap {
  known: Known,
  new_count: Int,
  known_count: Int,
  downloaded_count: Int,
  remembered_count: Int,
}

// `remembered_count` is how many reports were recalled. Only one with results is ever kept, so the
// search has used each of them.
pub fn Recap.of(outcome: Outcome, builds: [Text], known: Known, remembered_count: Int) -> Recap {
  known_count = outcome.slowed.count(slowed => known.has(slowed, builds))
  Recap {
    known,
    new_count: outcome.slowed.size - known_count,
    known_count,
    downloaded_count: outcome.coverage.count(:reported) - remembered_count,
    remembered_count,
  }
}
