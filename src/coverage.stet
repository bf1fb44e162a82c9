// Which builds the archive has been asked about, and which to ask about next.

// `missing` means that the archive has no results for the build.
pub type Status = unasked | missing | reported

// A wish for one more report from the builds in `start..end`, as near to `aim` as possible.
pub data Probe { start: Size, end: Size, aim: Size } where start <= aim < end

pub fn Probe.covers(self, build: Size) -> Bool { @start <= build < @end }

// Builds are numbered from 0, oldest first.
pub type Coverage { pub readonly statuses: List<Status> }

pub fn Coverage.new(build_count: Size) -> Coverage {
  Coverage { statuses: List.filled(build_count, Status.unasked) }
}

pub spec fn Coverage.is_unasked(self, build: Size) -> Bool {
  @statuses.get(build) is some(:unasked)
}

// Whether every build that had been asked about in `earlier` is still marked.
pub spec fn Coverage.keeps_marks_of(self, earlier: Coverage) -> Bool {
  every build: Size {
    if @is_unasked(build) { earlier.is_unasked(build) }
  }
}

pub fn Coverage.mark(edit self, build: Size, has_results: Bool) {
  @statuses[build] = if has_results { :reported } else { :missing }
}

pub fn Coverage.count(self, wanted: Status) -> Int { @statuses.count(status => status == wanted) }

// Returns the build to download for a probe, or none if it has asked about them all.
pub fn Coverage.next_build(self, probe: Probe) -> Size? {
  require probe.end <= @statuses.size
  claim if result is some(build) {
    probe.start <= build < probe.end and @statuses[build] is :unasked
  }

  claim if result is none {
    every build in probe.start..probe.end { @statuses[build] is not :unasked }
  }

  earlier = @statuses[probe.start..probe.aim].find_last_where(status => status is :unasked)
  later = @statuses[probe.aim..probe.end].find(:unasked)
  if earlier is some(offset) {
    build = probe.start + offset
    if later is not some(distance) or probe.aim - build < distance { return build }
  }

  probe.aim + try later
}

// Returns the builds to download for these probes. The narrowest choose first, and a wider one
// makes do with any of their builds that it covers.
pub fn Coverage.plan(self, probes: [Probe]) -> List<Size> {
  // **No report is asked for twice.**
  claim every build in result { build < @statuses.size and @statuses[build] is :unasked }
  claim every i in 0..result.size {
    every j in 0..i { result[i] != result[j] }
  }

  var builds = List<Size>()
  for probe in probes.sorted_by(probe => probe.end - probe.start) {
    if builds.any(build => probe.covers(build)) { continue }
    builds.push(@next_build(probe) else continue)
  }

  builds
}

// Returns a probe for the middle of `start..end`, or none if there's nothing left there to ask for.
pub fn Coverage.bisect(self, start: Size, end: Size) -> Probe? {
  if not @statuses[start..end].has(:unasked) { return none }
  Probe { start, end, aim: start + (end - start) / 2 }
}

// Returns whether no build between these two is left to ask about. Either may be the older.
pub fn Coverage.are_neighbors(self, one: Size, other: Size) -> Bool {
  not @statuses[min(one, other)..max(one, other)].has(:unasked)
}

// Returns the last build before this one that has a report.
pub fn Coverage.report_before(self, build: Size) -> Size? {
  @statuses[..build].find_last_where(status => status is :reported)
}

// Returns the first build after this one that has a report.
pub fn Coverage.report_after(self, build: Size) -> Size? {
  build + 1 + try @statuses[build + 1..].find(:reported)
}

// Returns a probe for the nearest unasked builds before this one, unless `count` reports are
// nearer.
pub fn Coverage.fill_before(self, build: Size, count: Size) -> Probe? {
  aim = try @statuses[..build].find_last_where(status => status is :unasked)
  if @statuses[aim..build].count(status => status is :reported) >= count { return none }
  Probe { start: @report_before(aim) else 0, end: aim + 1, aim }
}

// Returns a probe for the nearest unasked builds after this one, unless `count` reports are nearer.
pub fn Coverage.fill_after(self, build: Size, count: Size) -> Probe? {
  aim = build + 1 + try @statuses[build + 1..].find(:unasked)
  if @statuses[build + 1..aim].count(status => status is :reported) >= count { return none }
  Probe { start: aim, end: @report_after(aim) else @statuses.size, aim }
}

// Returns the probes that a first survey still needs. It's complete once it has the oldest report,
// the newest, and one in every `stride` builds, as far as the archive has them.
pub fn Coverage.survey(self, stride: Size) -> List<Probe> {
  require stride >= 1

  end = @statuses.size
  if end == 0 { return [] }

  oldest = @statuses.find(:reported) else end - 1
  newest = @report_before(end) else 0
  ends = [Probe { start: 0, end: oldest + 1, aim: 0 }, Probe { start: newest, end, aim: end - 1 }]

  ends.filter(probe => @next_build(probe) is not none) + @sample(1, end - 1, stride)
}

// Returns the probes that would leave a report in every `stride` builds of `from..end`.
pub fn Coverage.sample(self, from: Size, end: Size, stride: Size) -> List<Probe> {
  var probes = List<Probe>(), start = from
  while stride <= end - start {
    // Slide past the window's last report, or else past the one that it's about to get.
    window = @statuses[start..start + stride]
    if window.find_last_where(status => status is :reported) is some(offset) {
      start += offset
    } else if window.find_last_where(status => status is :unasked) is some(offset) {
      probes.push(Probe { start, end: start + stride, aim: start + offset })
      start += offset
    }

    start += 1
  }

  probes
}
