// Groups the shaders that slowed together.
import ./search { Slowed }
import ./slowdown { Range }

// `members` slowed in exactly this range. Noise or missing results gave the `possible_members`
// other ranges that overlap it, so they're kept apart, and are no evidence against these builds.
pub type Group {
  pub readonly suspects: Range,
  pub readonly members: List<Slowed>,
  pub readonly possible_members: List<Slowed> = [],
}
  // **A group's heading is true of each of its members,** and it has at least one.
  claim not @members.is_empty()
  claim every slowed in @members { slowed.slowdown.suspects() == @suspects }

  // Each possible member has a suspect in common with the heading.
  claim every slowed in @possible_members {
    max(slowed.slowdown.suspects().first, @suspects.first)
      <= min(slowed.slowdown.suspects().last, @suspects.last)
  }

spec fn is_placed(slowed: Slowed, groups: [Group]) -> Bool {
  any found in groups {
    found.members.has(slowed) or found.possible_members.has(slowed)
  }
}

// Returns the groups in build order, each with its worst slowdown first.
pub fn group(all_slowed: [Slowed]) -> List<Group> {
  // No slowdown is left out, and none is made up.
  claim every slowed: Slowed { is_placed(slowed, result) == all_slowed.has(slowed) }

  ranked = all_slowed.sorted_by(slowed => rank(slowed))
  prove every slowed: Slowed { ranked.has(slowed) == all_slowed.has(slowed) }
  by_range = ranked.group_by(slowed => slowed.slowdown.suspects())
  var groups = List<Group>()
  for suspects, alike in by_range {
    invariant every slowed: Slowed {
      is_placed(slowed, groups)
        == (ranked.has(slowed) and not _rest.has(slowed.slowdown.suspects()))
    }

    prove every slowed: Slowed {
      alike.has(slowed) == (ranked.has(slowed) and slowed.slowdown.suspects() == suspects)
    }

    place(edit groups, suspects, alike)
  }

  groups.sort_by(each_group => (each_group.suspects.first, each_group.suspects.last))
  groups
}

// The narrowest ranges come first, so that they found the groups.
fn rank(slowed: Slowed) -> (Int, F64) {
  (slowed.slowdown.suspects().size(), -slowed.slowdown.sides.percent())
}

// Places all the slowdowns of one range. A range that overlaps several groups could belong to any
// of them, so it starts its own.
fn place(edit groups: List<Group>, suspects: Range, alike: [Slowed]) {
  proved require not alike.is_empty()
  proved require every slowed in alike { slowed.slowdown.suspects() == suspects }
  claim every slowed: Slowed {
    is_placed(slowed, groups) == (alike.has(slowed) or is_placed(slowed, old groups))
  }

  if only_overlap(groups, suspects) is some(index) {
    groups[index].possible_members.extend(alike)
  } else {
    groups.push(Group { suspects, members: copy alike })
  }
}

fn only_overlap(groups: [Group], suspects: Range) -> Size? {
  index = try groups.find_where(other => other.suspects.overlaps(suspects))
  if groups[index + 1..].any(other => other.suspects.overlaps(suspects)) { none } else { index }
}
