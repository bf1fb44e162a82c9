// Picks values by their rank. Between two ranks, each of these takes the lower.
import sorted

pub fn middle(take values: List<F64>) -> F64 { ranked(edit values, (values.size - 1) / 2) }

pub fn upper_quartile(take values: List<F64>) -> F64 {
  ranked(edit values, (values.size - 1) * 3 / 4)
}

// Returns the value that a sort would put at `rank`.
pub fn ranked(edit values: [F64], rank: Size) -> F64 {
  sorted.select_nth(edit values, rank, (one, other) => one < other)
  values[rank]
}
