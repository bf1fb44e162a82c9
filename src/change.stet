// Judges one change in a series, from one of its levels to the next.
//
// A change goes through stages, and each rules out one other explanation of it. A stage returns
// none to pass it on. Otherwise it returns the verdict, which may be that it needs another report.
import ./coverage { Coverage, Probe }
import ./criteria { Criteria, is_slower }
import ./drift { fit_lines }
import ./fitted_series { FittedSeries }
import ./flips { TwoTimes }
import ./history { log_step, log_time }
import ./noise { jitter, noise_floor, noise_near }
import ./probing {
  detour_probe, duration_probe, evidence_probe, lookback_probe, narrowing_probe, nearby_probe,
  recovery_probe, speedup_probe,
}
import ./sides { Sides, max_side_size }
import ./slowdown { Slowdown, establish }

// How many standard errors a jump has to be. It's high, since thousands of series are tried.
const min_standard_errors = 5.0

// A borderline rise is looked into if it's this share of `min_rise`, and this many standard errors.
// Among thousands of series, noise would often pass a lower bar.
const likely_share = 0.75
const likely_errors = 3.0

// How much a single step may understate a jump, in standard deviations of the noise.
const step_allowance = 4.0

// A run of slow builds isn't believed if a series' spikes would line up like that more often.
const max_chance_of_spikes = 0.0001

pub type Verdict = no_slowdown | slowed(Slowdown) | undecided(Sides) | needs(Probe)

// The change into the level at `index`.
type Change {
  index: Size,
  window: Sides,  // the nearest measurements of the two levels, in which a creep or flips show
  steady: Sides,  // those up to any further change, which say whether there was a rise at all
  noise: F64,
  fitted: read FittedSeries,
  coverage: read Coverage,
  criteria: Criteria,
}

// Judges the change into the level at `index`.
pub fn judge_change(
  index: Size,
  fitted: FittedSeries,
  coverage: Coverage,
  criteria: Criteria,
) -> Verdict {
  claim if result is :slowed(found) { found.sides.is_drawn_from(fitted.shape.series) }
  claim if result is :undecided(rise) { rise.is_drawn_from(fitted.shape.series) }
  claim if result is :slowed(found) { found.has_three_slow_builds(criteria.min_rise) }

  change = Change.new(index, fitted, coverage, criteria)

  // Narrowing costs the most downloads, so it waits until a rise is lasting and more than noise.
  early_verdict =
    change.rule_out_small_change() else change.rule_out_brief_rise() else change.rule_out_noise()
  if early_verdict is some(verdict) { return verdict }

  clear = change.steady.without_blur(fitted.shape.noise)
  if change.narrow(clear) is some(verdict) { return verdict }

  // Only now are the builds next to the jump known. They say how large it was, and are its
  // evidence. Looking for dips and flips takes many downloads, so that comes last.
  near = change.near(clear)
  change.rule_out_small_jump(near)
    else change.rule_out_creep(near)
    else change.rule_out_unseen_dip(near)
    else change.rule_out_flips()
    else change.conclude(near)
}

fn Change.new(index: Size, fitted: FittedSeries, coverage: Coverage, criteria: Criteria) -> Change {
  claim result.window.is_drawn_from(fitted.shape.series)
  claim result.steady.is_part_of(result.window)

  window = fitted.shape.sides(index).nearest(max_side_size)
  noise = noise_near(fitted.around(window.first_after()), fitted.usual_noise, coverage, criteria)

  // Levels are fitted with at least the floor's noise. With less than that, they may hide changes.
  steady = if noise < fitted.shape.noise { window.steady(noise, coverage) } else { copy window }
  Change { index, window, steady, noise, fitted, coverage, criteria }
}

fn Change.near(self, sides: Sides) -> Sides {
  claim result.is_part_of(sides)

  sides.near(@criteria.lasting, @coverage)
}

// ## Before it's narrowed

// Dismisses a speedup once it can't be masking a slowdown, and a rise that's plainly too small.
fn Change.rule_out_small_change(self) -> Verdict? {
  is_speedup = is_slower(@steady.time_before(), @steady.time_after(), @criteria.min_rise)
  if is_speedup and speedup_probe(@index, @fitted, @coverage) is some(probe) {
    return :needs(probe)
  }

  if @may_be_large() { none } else { :no_slowdown }
}

// One or two measurements can understate a rise, so half the minimum is enough to ask for more.
// So can the medians of long sides, since noise hides the small changes in them.
fn Change.may_be_large(self) -> Bool {
  if not @steady.has_enough_builds() { return @steady.log_rise() >= @criteria.log_rise() / 2.0 }
  if @steady.is_large(@criteria.min_rise) { return true }

  near = @near(@steady)
  near.log_rise() >= likely_share * @criteria.log_rise()
    and (near.is_large(@criteria.min_rise) or near.is_borderline(@noise, @criteria))
    and (near.log_rise() >= likely_errors * near.error(@noise)
      or @steady.log_rise() >= likely_errors * @steady.error(@noise))
}

// Dismisses a rise that was over within `lasting` builds.
fn Change.rule_out_brief_rise(self) -> Verdict? {
  if duration_probe(@index, @fitted, @coverage) is some(probe) { return :needs(probe) }

  // A peak stays in the shape if it overlaps a detour that couldn't be settled.
  peak = try @fitted.shape.detour_from(@index, @criteria)
  if @fitted.shape.is_brief(peak, @criteria) { return :no_slowdown }
  :needs(try detour_probe([peak], @fitted.shape, @coverage))
}

// Holds back a rise that ordinary noise or a run of spikes could account for.
fn Change.rule_out_noise(self) -> Verdict? {
  if @stands_out() and not @may_be_spikes() { none } else { @verdict_on_weak_evidence(@steady) }
}

fn Change.stands_out(self) -> Bool {
  error = @steady.error(max(@noise, noise_floor(@criteria)))
  @steady.has_enough_builds() and cautious_rise(@steady) >= min_standard_errors * error
}

// A median is the faster of two middle times, which would flatter a rise from a few earlier builds.
// This starts from the slower.
fn cautious_rise(sides: Sides) -> F64 {
  times = sides.before.map(measurement => measurement.time).sorted()
  log_time(sides.time_after()) - log_time(times[times.size / 2])
}

// The run of slow builds doesn't end with `after`, if whatever follows is slow too.
fn Change.may_be_spikes(self) -> Bool {
  (baseline, after) = (@steady.time_before(), @steady.after[..])
  rest = @fitted.after(after[after.size - 1].build)
  still_slow =
    rest.find_where(later => not is_slower(later.time, baseline, @criteria.min_rise)) else rest.size
  @fitted.blip_rate().pow(F64(after.size + still_slow)) > max_chance_of_spikes
}

// Holds back a rise until its suspects are as few as they can be, with three builds on each side.
// `clear` has the measurements that plainly belong to one side or the other.
fn Change.narrow(self, clear: Sides) -> Verdict? {
  if narrowing_probe(clear, @coverage) is some(probe) { return :needs(probe) }
  if clear.has_enough_builds() { none } else { @verdict_on_weak_evidence(@steady) }
}

// ## Once it's narrowed

// Dismisses a jump that's under `min_rise`, once its size is as sure as it can be.
fn Change.rule_out_small_jump(self, near: Sides) -> Verdict? {
  if near.is_borderline(@noise, @criteria) and nearby_probe(near, @coverage) is some(probe) {
    return :needs(probe)
  }

  if near.is_large(@criteria.min_rise) { none } else { :no_slowdown }
}

// Leaves a rise undecided if it may have come a little at a time.
fn Change.rule_out_creep(self, near: Sides) -> Verdict? {
  claim result is not some(:slowed(_))
  claim if result is some(:undecided(rise)) { rise == near }

  may_be_creep = @may_be_creep()
  if not may_be_creep and @has_large_step(near, 0.0) { return none }
  if nearby_probe(near, @coverage) is some(probe) { return :needs(probe) }

  allowance = step_allowance * jitter(@fitted.around(near.first_after()), @coverage)
  if not may_be_creep and @has_large_step(near, allowance) { return none }
  :undecided(near)
}

// A creep is fitted with one level after another, and noise can make any of those steps look sharp.
fn Change.may_be_creep(self) -> Bool {
  is_among_rises = @fitted.shape.rises_at(@index - 1) or @fitted.shape.rises_at(@index + 1)
  fit_lines(@window, @noise).is_gradual_rise(is_among_rises)
}

// Several small rises in a row can add up to a large one. So one of the suspects has to be slower
// than the measurement before it by `min_rise`, or to fall short of that by less than `allowance`.
fn Change.has_large_step(self, near: Sides, allowance: F64) -> Bool {
  span = @fitted.between(near.last_before(), near.first_after())
  any i in 1..span.size {
    is_slower(span[i].time, span[i - 1].time, @criteria.min_rise)
      or @criteria.log_rise() - log_step(span[i - 1], span[i]) < allowance
  }
}

// Holds back a rise while the unasked builds could hide a fix just after it, or broken builds just
// before it. Either would change the series' levels once it's seen.
fn Change.rule_out_unseen_dip(self, near: Sides) -> Verdict? {
  probe = recovery_probe(near, @fitted.series, @coverage, @criteria)
    else lookback_probe(near, @fitted.series, @coverage, @criteria)
  :needs(try probe)
}

// Holds back a rise that may only be luck, in a shader that flips between two times.
fn Change.rule_out_flips(self) -> Verdict? {
  levels = @fitted.with_blips(@fitted.shape.sides(@index))
  times = TwoTimes { fast: @steady.time_before(), slow: @steady.time_after() }
  match flips.explain(@fitted.series, levels, times) {
    :flips => @verdict_on_weak_evidence(@window)
    :likely_jump => :needs(try evidence_probe(@window, @fitted.shape, @coverage, @criteria))
    :jump => none
  }
}

// ## Verdicts

// The stages only propose a slowdown. It still has to pass the proved check.
fn Change.conclude(self, near: Sides) -> Verdict {
  claim if result is :slowed(found) {
    found.sides == near and found.has_three_slow_builds(@criteria.min_rise)
  }

  claim if result is :undecided(rise) { rise == @steady }

  :slowed(establish(near, @criteria.min_rise) else return @verdict_on_weak_evidence(@steady))
}

// Asks for another measurement. If none could help, a large rise is undecided.
fn Change.verdict_on_weak_evidence(self, sides: Sides) -> Verdict {
  claim result is not :slowed(_)
  claim if result is :undecided(rise) { rise == sides }

  if evidence_probe(sides, @fitted.shape, @coverage, @criteria) is some(probe) {
    return :needs(probe)
  }

  if sides.is_large(@criteria.min_rise) { :undecided(sides) } else { :no_slowdown }
}
