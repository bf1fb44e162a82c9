// A build's timing report, as the archive sends it, and which of its timings may be compared.
import json { Json }

// The limit is over eleven days, and leaves room to work out percentages in an Int.
pub type Nanoseconds = Int where 1 <= it <= 1_000_000_000_000_000

pub data Report is Json { build: Text, runs: List<Run> }

// What one machine measured. Nothing says what a machine without a setup is like.
pub data Run { setup: Map<Text, Text>, shaders: List<Timing> }
  where not setup.is_empty(), "has an empty setup"

pub data Timing { name: Text, source: SourceId, nanoseconds: List<Nanoseconds> }
pub type SourceId = Text where not it.is_empty(), "can't be empty"

// A machine's properties, in order of their names. Thousands of subjects share one.
pub type Setup = Frozen<List<(Text, Text)>>

// One source of one shader on one setup. Timings are comparable only if they have the same subject.
pub data Subject { setup: Setup, shader: Text, source: Text }

pub fn Report.has_results(self) -> Bool {
  @runs.any(run => run.shaders.any(timing => not timing.nanoseconds.is_empty()))
}

fn Run.sorted_setup(self) -> Setup {
  // No property is dropped or changed, so two different setups never look alike.
  claim every name, value in @setup { result.has((name, value)) }
  claim every property in result { @setup.get(property.0) == property.1 }

  Frozen.of(@setup.map((name, value) => (name, value)).sorted())
}

pub spec fn Report.has_sample(self, subject: Subject, sample: Nanoseconds) -> Bool {
  any run in @runs {
    run.sorted_setup() == subject.setup and any timing in run.shaders {
      timing.name == subject.shader
        and timing.source == subject.source
        and timing.nanoseconds.has(sample)
    }
  }
}

// Pools the samples of like machines. A subject with no samples wasn't measured, and is left out.
pub fn Report.samples_by_subject(self) -> Map<Subject, List<Nanoseconds>> {
  // **Samples are never mixed.** Each one is filed under the setup, shader and source that it
  // timed.
  claim every subject, samples in result {
    every sample in samples { @has_sample(subject, sample) }
  }

  // None is left out.
  claim every run in @runs {
    every timing in run.shaders {
      timing.nanoseconds.is_empty()
        or (result.get(Subject {
          setup: run.sorted_setup(),
          shader: timing.name,
          source: timing.source,
        }) is some(samples) and every sample in timing.nanoseconds { samples.has(sample) })
    }
  }

  var pooled = Map<Subject, List<Nanoseconds>>()
  for run in @runs {
    setup = run.sorted_setup()
    for timing in run.shaders {
      if timing.nanoseconds.is_empty() { continue }
      subject = Subject { setup: copy setup, shader: timing.name, source: timing.source }
      pooled.get_or_insert(subject, []).extend(timing.nanoseconds)
    }
  }

  pooled
}
