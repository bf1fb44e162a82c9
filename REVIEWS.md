# Reviews

## 2027-01-08, of a5ab2ed

Two bugs were found, both in the search. Neither needs `--unfixed` or `--memory`. The cases below have
the default options, builds b0 to b199, and one shader on one setup with one sample in every build,
unless they say otherwise. `i` is the build's number, and times are in ns.

### Bug 1. A small speedup elsewhere in the history hides a clear, lasting slowdown

| The shader's time, with no noise | The slowdown | A search that does find it |
|-|-|-|
| 1000, 980 from b60, 1045 from b120 | 6.6% at b120, to the end | `--from b60` |
| 1000, 1070 from b100, 1045 from b150 | 7% at b100, for 50 builds | `--to b149` |
| `10000 - 3*i`, plus 700 from b100 | 7.2% at b100 (9703 to 10400) | `--from b80 --to b130` |
| `10000 - 5*i`, plus 950 from b120 | 10% at b120 (9405 to 10350) | not tried |

- **Right answer:** that build is blamed, with exit 1. Each rise is in one build, is above `--min-rise`,
  and holds for longer than `--lasting`. That's rule 4 of NOTES.md, and README.md's limits of sampling
  don't cover it. A compiler that slowly gets better is an ordinary history.
- **What it did:** `No lasting slowdown was found.`, with exit 0 and nothing undecided, for all four.
- With 0.5% of noise, the third row was missed in 186 of 200 drawn histories. Without its `- 3*i`, none
  was. On a steeper fall of 0.3% a build, a 15% jump was missed at 94 of the 120 builds that I put it at.

### Bug 2. A slow creep with ordinary noise gets innocent builds blamed

- **Input:** b0 to b499, with these times from Python:
  `r = random.Random(2); [round(100000 * 1.002**i * r.lognormvariate(0, .02)) for i in range(500)]`.
  Each build is 0.2% slower than the last, with 2% of noise. There's no jump.
- **Right answer:** no build is blamed, and exit 0. NOTES.md says that a slow creep isn't a slowdown, and
  the program agrees when there's no noise.
- **What it did:** exit 1, with `1 shader slowed at build b46:` and `106.3 us -> 113.5 us (+6.8%)`. It
  also blamed b130 to b131, and b455 to b457.
- Of 100 such histories (seeds 0 to 99), this many had a build or a range blamed:

  | Creep per build | Noise | Blamed | With a single build named |
  |-|-|-|-|
  | none | 1% or 2% | 0 | 0 |
  | 0.1% | 2% | 32 | 1 |
  | 0.2% | 2% | 90 | 15 |
  | 0.4% | 1% | 63 | 37 |

### For the owner to decide

These follow the ticket, README.md or NOTES.md, so they aren't counted as bugs. Each was seen.

Exit 0, though something slowed or wasn't checked:
- **One machine stops.** Of two setups, one has no results from b100. Nothing says so, since any one
  recent sample counts as fresh results. Nor is there an error if the only setup changes in every build
  from b100, so that nothing since can be compared. Those series are just counted as too short.
- **A late upload.** After a run with `--memory`, a second machine adds its results to b0 to b170, with a
  30% slowdown at b50. The next run finds nothing. Without `--memory`, b50 is blamed.
- **A machine that seldom runs.** One that times b5, b35, b65 and so on is never seen, even with
  `--lasting 30`, so its 30% slowdown is missed.
- **A stray time in a short slowdown.** 1300 in place of 1000 from b50 to b79 is missed if b69 is fast.
- **A slowdown just before a setup changes.** 30% at b98, with a new setup from b100, stays undecided.
- **Half of the samples slow.** `[1000, 1000]` becoming `[1000, 1300]` for good isn't reported.

The wrong build, or an alarm for what's been fixed:
- **A stray fast time.** 1300 from b50, but 1000 in b51, blames b52 alone.
- **`--unfixed` brings back an old slowdown.** One at b50 was fixed at b120. If b198 and b199 are slow,
  b50 is blamed again, and with `--memory` it can be new. It's also blamed beside a later slowdown.
- **`--unfixed` keeps one that an edit cured.** It's reported for as long as its builds are searched.

Also, a page of the build list that's over 16 MiB or so ends the run with 3. README.md gives no such limit.

### What else was tried, and held

All of it used the built program, and fake servers over HTTP.
- `--unfixed`: the edges of both conditions, fixes in the last one to three builds, and 300 drawn archives
  with noise, spikes and gaps. Its downloads, findings, count and exit code matched a separate model.
- The search: the edges of `--min-rise` and `--lasting`, jumps at both ends and next to each other, and
  times of 1 and 10^15 ns. In 4,500 drawn histories with changes of 15% or more, close together or amid
  missing results, no lasting slowdown was missed and no range was wrong.
- The servers: ids and cursors with `/ ? # % +` and control characters, redirects, gzip that's cut off,
  wrong bodies, and 204, 304, 403, 410 and 429.
- `--memory`: files cut short, pipes in their place, a linked folder, one deleted during a run, output to
  a full disk, and six runs at once with three of them killed.
- Size: 100,000 builds took 1.4 s, and 48,000 builds without reports 16 s. The slowest was 27 s, for 2,000
  builds of 500 shaders that are often edited. I didn't try a 1 GiB report.

## 2027-01-08, a second review, of a31acf7

The code hasn't changed since the review above, so its two bugs stand. Three more were found, all in the
search. The cases have the same defaults as above, and no noise.

### Bug 3. A machine that runs in stretches is lost after it's been seen, and its slowdown with it

- **Input:** two setups. On Heron, w takes 1000 in every build. Kite times just the builds where `i % 24`
  is 12 to 19, as a machine would that runs eight hours a day on hourly builds. There w takes 1000 before
  b100, and 1300 from b100 to the end.
- **Right answer:** `1 shader slowed at one of the 17 builds from b92 to b108:`, with exit 1, as
  `--lasting 3` gives. Kite is idle for 16 builds at a time, and README.md says "Once seen, a machine that
  seldom runs is followed across gaps of up to `--lasting` builds." That's rule 4 of NOTES.md too. Its line
  on when a series has broken off promises less than README.md does.
- **What it did:** `No lasting slowdown was found.`, with exit 0, nothing undecided, and `Followed 2 series,
  0 of them too short to judge.` It had nine of Kite's results, from b108 to b187, and none from before.
- I drew 200 histories for each schedule, with its phase and the slowdown's build at random. These are
  the ones where Kite was seen, and had six or more results on each side of the slowdown:

  | Kite's builds on, then off | Builds | Missed, with nothing undecided |
  |-|-|-|
  | 8, 16 | 200 | 64 of 191 |
  | 8, 16 | 1,000 | 31 of 200 |
  | 4, 8 | 200 | 48 of 200 |
  | 12, 12 | 200 | 11 of 200 |
  | 5, 20 | 200 | 66 of 176 |
  | 10, 4 | 200 | 0 of 200 |

  With 100 noisy, spiking shaders on each machine, none of 200 was missed on the first schedule.

### Bug 4. A rise that's under `--min-rise` is blamed, and is charged with an earlier build's rise too

- **Input:** 1000, then 1018 from b40, and 1056 from b70. Those are rises of 1.8% and 3.7%, 30 builds apart.
- **Right answer:** exit 0, as it gives with `--from b40`, or even `--from b1`. `--min-rise` is "the smallest
  slowdown to report", and no build made w 5% slower.
- **What it did:** exit 1, with `1 shader slowed at build b70:` and `1000 ns -> 1056 ns (+5.6%)`. The next
  line contradicts that: `before: b67 1018 ns, b68 1018 ns, b69 1018 ns`.
- With `--min-rise 20`, 1047 from b40 and 1212 from b70 blames b70 for 21.2%, where it cost 15.8%. Of 600
  drawn histories with two or three rises, each of at most 0.9 of `--min-rise`, 26 had a slowdown reported.
  This looks like the mirror of bug 1, and unlike bug 2 it needs no noise.

### Bug 5. One brief slowdown in the past holds up the alarm for a new one

| The shader's time | Builds | Slow builds at the end |
|-|-|-|
| 1000, 1300 from b82, 1000 from b101, 1300 from b121 | b0 to b128 | 8 |
| 1000, 1300 from b25, 1000 from b47, 2000 from b298 | b0 to b301 | 4 |

- **Right answer:** b121 or b298 is blamed, with exit 1. By NOTES.md, a slowdown that's still there lasts
  "after three builds, or a few more if that shader often spikes". These shaders never spike or flip. The
  first row is a change that's landed, reverted and landed again. Without its first slowdown, b121 is
  blamed once b123 is in.
- **What it did:** `No lasting slowdown was found.` and exit 0 for both, with the rise listed as undecided.
  So a nightly job doesn't alert. It's the least of the three, since a few more builds do bring the alarm.

### For the owner to decide

Each was seen, and none is counted as a bug.
- **A few broken builds take the blame for an earlier slowdown.** 1300 in place of 1000 from b50, but 50 in
  b60 to b64, as when a shader draws nothing, blames b65 alone, for `50 ns -> 1300 ns (+2500.0%)`. b50 isn't
  named. If w is back at 1000 from b120, `--unfixed` still reports b65, and exits with 1.
- **A steep creep exits with 0.** 2% a build from b50 to b89 more than doubles the time, and is only listed
  as undecided. At 4% a build from b81 to b120, just b118 to b119 is blamed, for 17% of the 380%.
- **A rise just over `--min-rise` can be missed, though it's far above the noise.** Of 600 drawn rises of
  5.5% to 7%, with up to 0.5% of noise, 14 were, with nothing undecided. All 14 were of 5.5%.
- **A machine that seldom runs can cost the whole archive.** README.md says a third, for one build in ten.
  With 3,000 shaders as noisy as the demo's usual ones, that was 651 reports of 1,000. At one build in
  twenty it was all 5,000 of 5,000, with 125 s of processor time and 500 MB.
- **Some likely answers from a server end the run with 3:** `"next": ""` on the last page if an empty cursor
  starts the list again, a redirect from the build server, a number as a setup's value, and a time of 1000.5.

### What else was tried, and held

All of it used the built program, and fake servers over HTTP.
- The search, in drawn histories: `--min-rise` from 1 to 1000 with `--lasting` from 3 to 1000, sources that
  are edited and reverted, shaders that come and go, noise that changes partway, slow warm-up samples,
  archives with one report in 5 to 60 builds, and runs of up to ten slowdowns, 1 to 30 builds apart.
- `--memory`: 40 series of 36 nights, with a `--from` that slides. Each slowdown was new exactly once, and
  the findings were those of a run without it.
- Size: a report of exactly 1 GiB was read, kept and recalled, in 8 s and 2.8 GB. One more byte gives exit 3.
  A report of 150 MB that gzip shrinks 600 times was read too.
- The servers: each token goes only to its own server, even with both on one host. Connections that are
  dropped, reset or stalled, before or during a body, are tried again. So is a 429 with a `Retry-After` of up
  to 61 s, though one of an hour ends the run at once.
- Odd input: addresses with a path or a query, reports with a byte order mark, extra fields, a repeated key
  or control characters, and a closed standard output, which makes nothing known.
