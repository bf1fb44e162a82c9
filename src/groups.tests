import ./samples { slowed_at, subject_of }

fn names(members: [Slowed]) -> Text { members.map(slowed => slowed.subject.shader).join(" ") }

fn summary(all_slowed: [Slowed]) -> List<Text> {
  group(all_slowed).map(found => {
    range = "{found.suspects.first}-{found.suspects.last}"
    "{range}: {names(found.members)} ({names(found.possible_members)})"
  })
}

test "shaders with the same range are one group, worst first" {
  all_slowed = [
    slowed_at(9, 9, subject_of("a")),
    slowed_at(4, 6, subject_of("b")),
    slowed_at(9, 9, subject_of("c"), time: 2000),
  ]
  expect summary(all_slowed) == ["4-6: b ()", "9-9: c a ()"]
}

test "a wider range may belong to the one group that it overlaps" {
  all_slowed = [slowed_at(4, 9, subject_of("a")), slowed_at(9, 9, subject_of("b"))]
  expect summary(all_slowed) == ["9-9: b (a)"]
}

test "a range that overlaps two groups joins neither" {
  all_slowed = [
    slowed_at(4, 9, subject_of("a")),
    slowed_at(5, 5, subject_of("b")),
    slowed_at(8, 8, subject_of("c")),
  ]
  expect summary(all_slowed) == ["4-9: a ()", "5-5: b ()", "8-8: c ()"]
}

test "shaders with the same range stay together, whatever is ranked between them" {
  all_slowed = [
    slowed_at(5, 5, subject_of("a")),
    slowed_at(5, 7, subject_of("b"), time: 2000),
    slowed_at(7, 9, subject_of("c"), time: 1500),
    slowed_at(5, 7, subject_of("d")),
  ]
  expect summary(all_slowed) == ["5-5: a (b d)", "7-9: c ()"]
}

type Position = Int where 3 <= it <= 9
type Time = Int where 1200 <= it <= 1203

test "each slowdown is in exactly one group, whose heading is true of it" (
  drawn: List<(Position, Position, Time)>,
) {
  // Each slowdown's name is its position here.
  ranges = drawn.map(((a, b, _)) => Range { first: min(a, b), last: max(a, b) })
  all_slowed = List.filled_by(drawn.size, i => {
    slowed_at(ranges[i].first, ranges[i].last, subject_of("{i}"), time: drawn[i].2)
  })

  groups = group(all_slowed)
  placed = groups.flat_map(found => found.members + found.possible_members)
  expect placed.size == all_slowed.size and all_slowed.all(slowed => placed.has(slowed))
  expect groups.map(found => (found.suspects.first, found.suspects.last)).is_sorted()

  for found in groups {
    heading = found.suspects
    expect not found.members.is_empty()
    expect found.members.map(slowed => -slowed.latest().time).is_sorted()
    for i, own in ranges {
      expect found.members.has(all_slowed[i]) == (own == heading)
      if not found.possible_members.has(all_slowed[i]) { continue }
      expect max(own.first, heading.first) <= min(own.last, heading.last)
      expect own.last - own.first >= heading.last - heading.first
      for j, other in ranges {
        if other == own { expect found.possible_members.has(all_slowed[j]) }
      }
    }
  }
}
