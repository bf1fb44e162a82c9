// The outcome of a search, for a person to read. `builds` has the id of each build.
import printf
import ./criteria { min_builds }
import ./groups { Group }
import ./history { Measurement }
import ./recap { Recap }
import ./report { Nanoseconds, Subject }
import ./search { Doubtful, Outcome, Slowed }
import ./sides { Sides }
import ./slowdown { Range }

pub fn render(outcome: Outcome, builds: [Text], recap: Recap? = none) -> Text {
  var lines = List<Text>(), known_lines = List<Text>()
  for group in groups.group(outcome.slowed) {
    if has_anything_new(group, builds, recap) {
      lines.append(group_lines(group, builds, recap))
    } else {
      known_lines.push("Known: {heading(group, builds)}.")
    }
  }

  if not known_lines.is_empty() { lines.append(known_lines + [""]) }
  if outcome.slowed.is_empty() {
    kind = if outcome.fixed_count is none { "lasting" } else { "unfixed" }
    lines.extend(["No {kind} slowdown was found.", ""])
  }

  lines.append(undecided_lines(outcome.doubtful, builds))
  lines.append(summary_lines(outcome, builds))
  if outcome.fixed_count is some(count) { lines.push("Left out as fixed: {count.with_commas()}.") }
  if recap is some(counts) { lines.push(recap_line(counts)) }

  // Names and ids come from the servers, and mustn't be able to forge a line or drive the terminal.
  lines.map(line => printf.replace_control_chars(line) + "\n").join("")
}

fn is_known(slowed: Slowed, builds: [Text], recap: Recap?) -> Bool {
  recap is some(found) and found.known.has(slowed, builds)
}

fn has_anything_new(group: Group, builds: [Text], recap: Recap?) -> Bool {
  group.members.any(slowed => not is_known(slowed, builds, recap))
    or group.possible_members.any(slowed => not is_known(slowed, builds, recap))
}

fn heading(group: Group, builds: [Text]) -> Text {
  shader_count = Set.of(group.members.map(slowed => slowed.subject.shader)).size
  "{shader_count.with_noun("shader", "shaders")} slowed at {range_text(group.suspects, builds)}"
}

fn group_lines(group: Group, builds: [Text], recap: Recap?) -> List<Text> {
  var lines: List<Text> = ["{heading(group, builds)}:"]
  for slowed in group.members { lines.append(evidence_lines(slowed, builds, recap)) }
  for slowed in group.possible_members {
    lines.push(" Perhaps with them, at {range_text(slowed.slowdown.suspects(), builds)}:")
    lines.append(evidence_lines(slowed, builds, recap))
  }

  lines + [""]
}

// Among thousands of shaders, some always spike in the newest build. So a rise that rests on one
// measurement is only counted.
fn undecided_lines(all_doubtful: [Doubtful], builds: [Text]) -> List<Text> {
  if all_doubtful.is_empty() { return [] }

  var lines: List<Text> = ["Undecided, for lack of results:"], unlisted = 0
  for doubtful in all_doubtful {
    rise = doubtful.rise
    if rise.before.size == 1 or rise.after.size == 1 {
      unlisted += 1
      continue
    }

    change = change_text(doubtful.subject, rise)
    lines.push("  {change}, over {rise.before.size} builds before and {rise.after.size} after")
    lines.extend(sides_lines(rise, builds))
  }

  if unlisted > 0 {
    rises = unlisted.with_noun("rise", "rises")
    lines.push("  {rises} with just one measurement on a side, which --json lists")
  }

  lines + [""]
}

fn range_text(range: Range, builds: [Text]) -> Text {
  if range.first == range.last { return "build {builds[range.first]}" }
  "one of the {range.size()} builds from {builds[range.first]} to {builds[range.last]}"
}

fn evidence_lines(slowed: Slowed, builds: [Text], recap: Recap?) -> List<Text> {
  sides = slowed.slowdown.sides
  mark = if is_known(slowed, builds, recap) { " [known]" } else { "" }
  var lines: List<Text> = ["  {change_text(slowed.subject, sides)}{mark}"]
  lines.extend(sides_lines(sides, builds))
  lines + ["    latest: {measurements_text([slowed.latest()], builds)}"]
}

fn sides_lines(sides: Sides, builds: [Text]) -> List<Text> {
  [
    "    before: {measurements_text(sides.before.last_items(min_builds), builds)}",
    "    after:  {measurements_text(sides.after.first_items(min_builds), builds)}",
  ]
}

fn change_text(subject: Subject, sides: Sides) -> Text {
  setup = subject.setup.map(((name, value)) => "{name}={value}").join(", ")
  (from, to) = (sides.time_before(), sides.time_after())
  change = "{time_text(from)} -> {time_text(to)} (+{sides.percent().to_fixed(1)}%)"
  "{subject.shader} (source {subject.source}) on {setup}: {change}"
}

fn measurements_text(series: [Measurement], builds: [Text]) -> Text {
  series.map(measured => "{builds[measured.build]} {time_text(measured.time)}").join(", ")
}

fn time_text(time: Nanoseconds) -> Text {
  match time {
    1..=9_999 => "{time} ns"
    10_000..=9_999_999 => "{(F64(time) / 1e3).to_fixed(1)} us"
    else => "{(F64(time) / 1e6).to_fixed(1)} ms"
  }
}

fn summary_lines(outcome: Outcome, builds: [Text]) -> List<Text> {
  reports = outcome.coverage.count(:reported).with_noun("report", "reports")
  missing = outcome.coverage.count(:missing).with_noun("build", "builds")
  last = builds.size - 1
  var lines: List<Text> = [
    "Searched {builds.size.with_noun("build", "builds")}, {builds[0]} to {builds[last]}.",
  ]
  if outcome.newest_with_results is some(newest) and newest < last {
    lacking = (last - newest).with_noun("build", "builds")
    lines.push("No results after {builds[newest]} ({lacking}).")
  }

  lines + [
    "Used {reports}, and came across {missing} without results.",
    "Followed {outcome.series_count.with_commas()} series, {outcome.short_series_count.with_commas()} of them too short to judge.",
  ]
}

fn recap_line(recap: Recap) -> Text {
  "Slowdowns: {recap.new_count.with_commas()} new, {recap.known_count.with_commas()} known. "
    + "Reports: {recap.downloaded_count.with_commas()} downloaded, "
    + "{recap.remembered_count.with_commas()} remembered."
}
