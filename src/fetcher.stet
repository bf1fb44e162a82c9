// Gets the reports that a search asks for, and keeps those that have settled.
import ./archive { Archive }
import ./criteria { Criteria }
import ./failure { Failure, memory_failure }
import ./memory { Memory }
import ./report { Report }
import ./search { Outcome }

// Where reports come from, and which of them to pass over or not to keep.
pub data Fetcher { archive: Archive, memory: Memory?, skipped: List<Text>, unsettled: Set<Text> }

// Counts the reports that came from memory, across the search's tasks.
shared port Recalled = Counter { add_one, total }

type Counter { count: Int = 0 }

fn Counter.add_one(edit self) { @count += 1 }

fn Counter.total(self) -> Int { @count }

// Searches the builds that have these ids. It also returns how many reports came from memory.
pub fn Fetcher.search(self, builds: [Text], criteria: Criteria) -> (Outcome, Int) {
  with Recalled = Counter {} {
    outcome = search.run(builds.size, criteria, position => {
      // What the search gets for a position is the report of the build that's there.
      claim if succeeds and result is some(report) { report.build == builds[position] }
      claim if succeeds {
        any Fetcher.report(_, id) returned sent {
          id == builds[position] and identical(sent, result)
        }
      }

      @report(builds[position])
    })

    (outcome, Recalled.total())
  }
}

// Returns a build's report, from memory if it was kept, and otherwise from the archive.
pub fn Fetcher.report(self, id: Text) -> Report? {
  claim if succeeds { Archive.report never failed }

  // A build has no results only if the user or the archive says so.
  claim if succeeds and result is none { @skipped.has(id) or Archive.report(_, id) returned none }

  // A report is passed on as the archive sent it, or as it was recalled.
  claim if succeeds and result is not none {
    (any Archive.report(_, asked) returned sent { asked == id and identical(sent, result) })
      or any Memory.recall(_, asked) returned kept { asked == id and identical(kept, result) }
  }

  // **Only a settled build's results are kept,** and as the archive sent them.
  claim before Memory.keep(_, kept) {
    not @unsettled.has(kept.build)
      and kept.has_results()
      and any Archive.report(_, _) returned some(sent) { identical(sent, kept) }
  }

  if @skipped.has(id) { return none }
  if @memory is some(memory) and memory.recall(id) is some(kept) {
    Recalled.add_one()
    return kept
  }

  sent = @archive.report(id) catch e { fail Failure.no_answer("can't get the report of {id}: {e}") }

  report = try sent
  if @memory is some(memory) and report.has_results() and not @unsettled.has(id) {
    memory.keep(report) catch e { fail memory_failure(e) }
  }

  report
}
