import system { FakeDisk }
import ./report { Run, Timing }

with Fs, Disk, FileInfo, FileControl = FakeDisk.new()

fn opened() -> Memory { Memory.open("night", "https://archive.example") }

test "any report is recalled just as it was kept" (report: Report) {
  opened().keep(report)
  expect opened().recall(report.build) == report
  expect opened().recall(report.build + "0") is none
}

test "a report is kept even if its task has been canceled" {
  timing = Timing { name: "w", source: "s1", nanoseconds: [1000] }
  run = Run { setup: Map.of_pairs([("gpu", "A")]), shaders: [timing] }
  report = Report { build: "b1", runs: [run] }
  memory = opened()
  tasks.cancel_when(
    () => {
      expect tasks.sleep(1h) is not :woke
      memory.keep(report)
    },
    () => {},
  )

  expect memory.recall("b1") == report
}
