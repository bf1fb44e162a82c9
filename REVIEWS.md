# Reviews

## 2027-01-08, of a5ab2ed

Two bugs were found, both in the search. Neither needs `--unfixed` or `--memory`. The cases below have
the default options, builds b0 to b199, and one shader on one setup with one sample in every build,
unless they say otherwise. `i` is the build's number, and times are in ns.

### Bug 1. A small speedup elsewhere in the history hides a clear, lasting slowdown

| The shader's time, with no noise | The slowdown | A search that does find it |
|-|-|-|
| 1000, 980 from b60, 1045 from b120 | 6.6% at b120, to the end | `--from b60` |
| 1000, 1070 from b100, 1045 from b150 | 7% at b100, for 50 builds | `--to b149` |
| `10000 - 3*i`, plus 700 from b100 | 7.2% at b100 (9703 to 10400) | `--from b80 --to b130` |
| `10000 - 5*i`, plus 950 from b120 | 10% at b120 (9405 to 10350) | not tried |

- **Right answer:** that build is blamed, with exit 1. Each rise is in one build, is above `--min-rise`,
  and holds for longer than `--lasting`. That's rule 4 of NOTES.md, and README.md's limits of sampling
  don't cover it. A compiler that slowly gets better is an ordinary history.
- **What it did:** `No lasting slowdown was found.`, with exit 0 and nothing undecided, for all four.
- With 0.5% of noise, the third row was missed in 186 of 200 drawn histories. Without its `- 3*i`, none
  was. On a steeper fall of 0.3% a build, a 15% jump was missed at 94 of the 120 builds that I put it at.

### Bug 2. A slow creep with ordinary noise gets innocent builds blamed

- **Input:** b0 to b499, with these times from Python:
  `r = random.Random(2); [round(100000 * 1.002**i * r.lognormvariate(0, .02)) for i in range(500)]`.
  Each build is 0.2% slower than the last, with 2% of noise. There's no jump.
- **Right answer:** no build is blamed, and exit 0. NOTES.md says that a slow creep isn't a slowdown, and
  the program agrees when there's no noise.
- **What it did:** exit 1, with `1 shader slowed at build b46:` and `106.3 us -> 113.5 us (+6.8%)`. It
  also blamed b130 to b131, and b455 to b457.
- Of 100 such histories (seeds 0 to 99), this many had a build or a range blamed:

  | Creep per build | Noise | Blamed | With a single build named |
  |-|-|-|-|
  | none | 1% or 2% | 0 | 0 |
  | 0.1% | 2% | 32 | 1 |
  | 0.2% | 2% | 90 | 15 |
  | 0.4% | 1% | 63 | 37 |

### For the owner to decide

These follow the ticket, README.md or NOTES.md, so they aren't counted as bugs. Each was seen.

Exit 0, though something slowed or wasn't checked:
- **One machine stops.** Of two setups, one has no results from b100. Nothing says so, since any one
  recent sample counts as fresh results. Nor is there an error if the only setup changes in every build
  from b100, so that nothing since can be compared. Those series are just counted as too short.
- **A late upload.** After a run with `--memory`, a second machine adds its results to b0 to b170, with a
  30% slowdown at b50. The next run finds nothing. Without `--memory`, b50 is blamed.
- **A machine that seldom runs.** One that times b5, b35, b65 and so on is never seen, even with
  `--lasting 30`, so its 30% slowdown is missed.
- **A stray time in a short slowdown.** 1300 in place of 1000 from b50 to b79 is missed if b69 is fast.
- **A slowdown just before a setup changes.** 30% at b98, with a new setup from b100, stays undecided.
- **Half of the samples slow.** `[1000, 1000]` becoming `[1000, 1300]` for good isn't reported.

The wrong build, or an alarm for what's been fixed:
- **A stray fast time.** 1300 from b50, but 1000 in b51, blames b52 alone.
- **`--unfixed` brings back an old slowdown.** One at b50 was fixed at b120. If b198 and b199 are slow,
  b50 is blamed again, and with `--memory` it can be new. It's also blamed beside a later slowdown.
- **`--unfixed` keeps one that an edit cured.** It's reported for as long as its builds are searched.

Also, a page of the build list that's over 16 MiB or so ends the run with 3. README.md gives no such limit.

### What else was tried, and held

All of it used the built program, and fake servers over HTTP.
- `--unfixed`: the edges of both conditions, fixes in the last one to three builds, and 300 drawn archives
  with noise, spikes and gaps. Its downloads, findings, count and exit code matched a separate model.
- The search: the edges of `--min-rise` and `--lasting`, jumps at both ends and next to each other, and
  times of 1 and 10^15 ns. In 4,500 drawn histories with changes of 15% or more, close together or amid
  missing results, no lasting slowdown was missed and no range was wrong.
- The servers: ids and cursors with `/ ? # % +` and control characters, redirects, gzip that's cut off,
  wrong bodies, and 204, 304, 403, 410 and 429.
- `--memory`: files cut short, pipes in their place, a linked folder, one deleted during a run, output to
  a full disk, and six runs at once with three of them killed.
- Size: 100,000 builds took 1.4 s, and 48,000 builds without reports 16 s. The slowest was 27 s, for 2,000
  builds of 500 shaders that are often edited. I didn't try a 1 GiB report.
