// Groups the shaders that slowed together.
import ./search { Slowed }
import ./slowdown { Range }

// `members` slowed in exactly this range. Noise or missing results gave the `possible_members`
// other ranges that overlap it, so they're kept apart, and are no evidence against these builds.
pub data Group { suspects: Range, members: List<Slowed>, possible_members: List<Slowed> = [] }

// Returns the groups in build order, each with its worst slowdown first.
pub fn group(all_slowed: [Slowed]) -> List<Group> {
  var groups = List<Group>()
  ranked = all_slowed.sorted_by(slowed => rank(slowed))
  for suspects, alike in ranked.group_by(slowed => slowed.slowdown.suspects()) {
    place(edit groups, suspects, alike)
  }

  groups.sort_by(each_group => (each_group.suspects.first, each_group.suspects.last))
  groups
}

// The narrowest ranges come first, so that they found the groups.
fn rank(slowed: Slowed) -> (Int, F64) {
  (slowed.slowdown.suspects().size(), -slowed.slowdown.percent())
}

// Places all the slowdowns of one range. A range that overlaps several groups could belong to any
// of them, so it starts its own.
fn place(edit groups: List<Group>, suspects: Range, alike: [Slowed]) {
  if only_overlap(groups, suspects) is some(index) {
    groups[index].possible_members.extend(alike)
  } else {
    groups.push(Group { suspects, members: copy alike })
  }
}

fn only_overlap(groups: [Group], suspects: Range) -> Size? {
  index = try groups.find_where(other => other.suspects.overlaps(suspects))
  if groups[index + 1..].any(other => other.suspects.overlaps(suspects)) { none } else { index }
}
