// Which slowdowns earlier runs have reported. `builds` has the id of each build in this run.
import ./report { Setup, Subject }
import ./search { Slowed }

// That a run reported these shaders, each with its source, as slowed on this setup in this range.
// The range has each build's id, since the build order may have changed by the next run.
pub data Blame { suspects: List<Text>, setup: Setup, shaders: List<(Text, Text)> }

// Thousands of subjects may share one range.
pub type Known { ranges: Map<Subject, List<Frozen<Set<Text>>>> = Map() }

spec fn Blame.names(self, subject: Subject, id: Text) -> Bool {
  @suspects.has(id) and @setup == subject.setup and @shaders.has((subject.shader, subject.source))
}

spec fn is_suspect(id: Text, slowed: Slowed, builds: [Text]) -> Bool {
  any build in slowed.slowdown.suspects().first..=slowed.slowdown.suspects().last {
    builds.get(build) == id
  }
}

pub fn Known.of(blames: [Blame]) -> Known {
  // **Only what was reported is known,** and all of that is.
  claim every subject: Subject, id: Text {
    result.has_blamed(subject, id) == any blame in blames { blame.names(subject, id) }
  }

  var known = Known {}
  for blame in blames { known.add(blame) }

  known
}

fn Known.add(edit self, blame: Blame) {
  claim every subject: Subject, id: Text {
    @has_blamed(subject, id) == ((old self).has_blamed(subject, id) or blame.names(subject, id))
  }

  range = Frozen.of(Set.of(blame.suspects))
  for done, (shader, source) in blame.shaders {
    invariant every subject: Subject, id: Text {
      @has_blamed(subject, id)
        == ((old self).has_blamed(subject, id)
          or (blame.names(subject, id)
            and blame.shaders[..done].has((subject.shader, subject.source))))
    }

    @ranges.get_or_insert(Subject { setup: blame.setup, shader, source }, []).push(range)
  }
}

fn Known.has_blamed(self, subject: Subject, id: Text) -> Bool {
  @ranges.get(subject) is some(ranges) and ranges.any(range => range.has(id))
}

pub fn Known.has(self, slowed: Slowed, builds: [Text]) -> Bool {
  // **A slowdown is known if one of its suspects was blamed before,** for the same shader, source
  // and setup.
  claim result == any id: Text {
    is_suspect(id, slowed, builds) and @has_blamed(slowed.subject, id)
  }

  suspect_ids(slowed, builds).any(id => @has_blamed(slowed.subject, id))
}

// Returns what to save for these slowdowns to be known. A known one whose range has moved is among
// them, and one with nothing to add isn't, so the folder doesn't grow with each quiet night.
pub fn Known.additions(self, all_slowed: [Slowed], builds: [Text]) -> List<Blame> {
  // **Nothing is saved that wasn't found.**
  claim every subject: Subject, id: Text {
    if result.any(blame => blame.names(subject, id)) {
      any slowed in all_slowed { slowed.subject == subject and is_suspect(id, slowed, builds) }
    }
  }

  all_slowed
    .filter(slowed => not suspect_ids(slowed, builds).all(id => @has_blamed(slowed.subject, id)))
    .group_by(slowed => (slowed.slowdown.suspects(), slowed.subject.setup))
    .map((_, alike) => Blame {
      suspects: copy suspect_ids(alike[0], builds),
      setup: alike[0].subject.setup,
      shaders: alike.map(slowed => (slowed.subject.shader, slowed.subject.source)),
    })
}

fn suspect_ids(slowed: Slowed, builds: [Text]) -> [Text] {
  range = slowed.slowdown.suspects()
  builds[range.first..range.last + 1]
}
