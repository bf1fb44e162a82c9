// What --memory keeps from one run to the next, for one archive.
import bytes { Bytes }
import tasks
import ./known { Blame, Known }
import ./report { Report }
import ./sealed_files { SealedFiles }

pub type Memory { files: SealedFiles }

data KeptReport { report: Report }
KeptReport is Bytes { is_saved = true }

// What one run made known. Each run saves a file of its own, so that all of it is saved or none,
// and two runs at once can't undo each other's.
data Reported { blames: List<Blame> }
Reported is Bytes { is_saved = true }

pub fn Memory.open(folder: Path, archive_url: Url) -> Memory {
  Memory { files: sealed_files.open(folder, archive_url) }
}

// Returns the builds that machines may still be uploading results for.
pub fn unsettled_builds(order: [Text], settle: Size) -> Set<Text> {
  // **A build has settled only once `settle` others are listed after it.**
  claim every id: Text {
    result.has(id) == any i in 0..order.size { order[i] == id and order.size - 1 - i < settle }
  }

  Set.of(order.last_items(settle))
}

pub fn Memory.keep(self, report: Report) {
  saved = bytes.encode(KeptReport { report })

  // A download that fails cancels the others, but this one has already arrived.
  tasks.uncanceled(forever, () => @files.save(:report, report.build, saved))
}

pub fn Memory.recall(self, build: Str) -> Report? {
  claim if result is some(found) { found.build == build }

  KeptReport { report } = try bytes.try_decode<KeptReport>(try @files.load(:report, build))
  if report.build == build { report } else { none }
}

pub fn Memory.known(self) -> Known {
  runs = @files.load_all(:slowdowns).filter_map(saved => bytes.try_decode<Reported>(saved))
  Known.of(runs.flat_map(reported => reported.blames))
}

pub fn Memory.make_known(self, blames: [Blame]) {
  if blames.is_empty() { return }
  @files.save(:slowdowns, Random.bytes(16), bytes.encode(Reported { blames: copy blames }))
}
