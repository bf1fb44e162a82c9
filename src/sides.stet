// The measurements on the two sides of a change, and which of them say how large it was.
//
// A level takes in small changes, so its median may be a time that the shader had long since left.
import ./coverage { Coverage }
import ./criteria { Criteria, Percent, is_slower, min_builds }
import ./history { Measurement, log_time, median_time }
import ./levels { find_levels, least_noise }
import ./report { Nanoseconds }

// The most measurements that are weighed on each side of a change.
pub const max_side_size = 32

// A median's standard error is this many times a mean's.
const median_error_ratio = 1.25

// A rise that's within this many standard errors of `min_rise` could be on either side of it.
pub const borderline_errors = 2.0

// A split that fits worse than the best by this much is about a hundred times less likely.
const implausible_cost = 9.0

// Each side has its oldest build first.
pub data Sides { before: List<Measurement>, after: List<Measurement> }

pub spec fn Sides.is_drawn_from(self, series: [Measurement]) -> Bool {
  (every earlier in @before { series.has(earlier) })
    and (every later in @after { series.has(later) })
}

pub fn Sides.time_before(self) -> Nanoseconds {
  require not @before.is_empty()

  median_time(@before)
}

pub fn Sides.time_after(self) -> Nanoseconds {
  require not @after.is_empty()

  median_time(@after)
}

pub fn Sides.percent(self) -> F64 {
  (from, to) = (@time_before(), @time_after())
  100.0 * F64(to - from) / F64(from)
}

pub fn Sides.size(self) -> Int { @before.size + @after.size }

// Returns the last build before the change.
pub fn Sides.last_before(self) -> Size { @before[@before.size - 1].build }

// Returns the first build after the change.
pub fn Sides.first_after(self) -> Size { @after[0].build }

pub fn Sides.has_enough_builds(self) -> Bool { min(@before.size, @after.size) >= min_builds }

pub fn Sides.log_rise(self) -> F64 { log_time(@time_after()) - log_time(@time_before()) }

pub fn Sides.is_large(self, min_rise: Percent) -> Bool {
  is_slower(@time_after(), @time_before(), min_rise)
}

// Returns the standard error of `log_rise`.
pub fn Sides.error(self, noise: F64) -> F64 {
  median_error_ratio * noise * (1.0 / F64(@before.size) + 1.0 / F64(@after.size)).sqrt()
}

pub fn Sides.is_borderline(self, noise: F64, criteria: Criteria) -> Bool {
  (@log_rise() - criteria.log_rise()).abs() < borderline_errors * @error(noise)
}

// Whether each side has only measurements from the same side of `other`.
pub spec fn Sides.is_part_of(self, other: Sides) -> Bool {
  (every earlier in @before { other.before.has(earlier) })
    and (every later in @after { other.after.has(later) })
}

// Cuts each side short after `count` measurements.
pub fn Sides.nearest(self, count: Size) -> Sides {
  claim result.is_part_of(self)

  Sides { before: copy @before.last_items(count), after: copy @after.first_items(count) }
}

// Cuts each side short at any further change, however small, that this much noise can't explain.
// It keeps the nearest three even so, once there's no build left to ask about between them.
pub fn Sides.steady(self, noise: F64, coverage: Coverage) -> Sides {
  claim result.is_part_of(self)

  @cut(outward => {
    steady = find_levels(outward, max(noise, least_noise))[0].size()
    max(steady, count_before_gap(outward.first_items(min_builds), coverage))
  })
}

// Cuts each side short after `lasting` builds, or later if no build has been passed over so far.
pub fn Sides.near(self, lasting: Size, coverage: Coverage) -> Sides {
  claim result.is_part_of(self)

  @cut(outward => {
    near = outward.count(other => (other.build - outward[0].build).abs() < lasting)
    max(near, count_before_gap(outward, coverage))
  })
}

// Noise blurs just where a rise was. This leaves out the measurements next to it that could belong
// to the other side, but for the outermost on each.
pub fn Sides.without_blur(self, noise: F64) -> Sides {
  claim result.is_part_of(self)

  (low, high) = (log_time(@time_before()), log_time(@time_after()))

  var before_end = @before.size, cost = 0.0
  for i in reverse 1..@before.size {
    cost -= leaning(@before[i], low, high, noise)
    if cost < implausible_cost { before_end = i }
  }

  var after_start = 0
  cost = 0.0
  for i in 1..@after.size {
    cost += leaning(@after[i - 1], low, high, noise)
    if cost < implausible_cost { after_start = i }
  }

  Sides { before: copy @before[..before_end], after: copy @after[after_start..] }
}

// Returns how much worse a measurement fits the lower of two heights than the higher.
fn leaning(measurement: Measurement, low: F64, high: F64, noise: F64) -> F64 {
  (high - low) * (2.0 * log_time(measurement.time) - low - high) / (noise * noise)
}

// `count` is given each side, starting from the change, and says how much of it to keep.
fn Sides.cut(self, count: fn([Measurement]) -> Size) -> Sides {
  claim result.is_part_of(self)

  Sides {
    before: copy @before.last_items(count(@before.reversed())),
    after: copy @after.first_items(count(@after)),
  }
}

// Returns how many measurements come before the first gap that has an unasked build.
fn count_before_gap(outward: [Measurement], coverage: Coverage) -> Size {
  for i in 1..outward.size {
    if not coverage.are_neighbors(outward[i - 1].build, outward[i].build) { return i }
  }

  outward.size
}
