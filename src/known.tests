import ./samples { slowed_at, subject_of }

fn ids_from(first: Int) -> List<Text> { List.filled_by(30, i => "b{first + i}") }

fn after_reporting(all_slowed: [Slowed]) -> Known {
  Known.of(Known.of([]).additions(all_slowed, ids_from(0)))
}

test "ranges need a build in common" {
  (first, last, is_known) = each(
    (7, 9, false),
    (7, 10, true),
    (11, 11, true),
    (12, 15, true),
    (13, 15, false),
    (5, 20, true),
  )
  expect after_reporting([slowed_at(10, 12)]).has(slowed_at(first, last), ids_from(0)) == is_known
}

test "a build is its id, and not its position" {
  known = after_reporting([slowed_at(10, 12)])
  expect known.has(slowed_at(5, 5), ids_from(5)) and not known.has(slowed_at(10, 10), ids_from(5))

  // The ends of the range are no longer listed, and a build that wasn't in it has come between.
  var builds = ids_from(0)
  (builds[10], builds[12]) = ("late", "later")
  expect known.has(slowed_at(11, 11), builds) and not known.has(slowed_at(10, 10), builds)
}

test "the shader, the source and the setup all have to be the same" {
  reported = [subject_of("w"), subject_of("x", "s2"), subject_of("y", gpu: "B")]
  known = after_reporting(reported.map(subject => slowed_at(10, 10, subject)))
  subject = subject_of(each("w", "x", "y"), each("s1", "s2"), each("A", "B"))
  expect known.has(slowed_at(10, 10, subject), ids_from(0)) == reported.has(subject)
}

test "a known slowdown is saved again only if its range has another build" {
  known = after_reporting([slowed_at(10, 12)])
  expect known.additions([slowed_at(10, each(10, 12))], ids_from(0)).is_empty()
  expect known.additions([slowed_at(12, 13)], ids_from(0)) is [blame]
    and blame.suspects == ["b12", "b13"]
}
