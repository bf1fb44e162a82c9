# Notes

## Open questions
None.

## Rules that must always hold
1. Timings from different machine setups, or from different sources of a shader, are never compared.
2. One measurement never decides. One slow sample or build establishes no slowdown, and one fast
   measurement doesn't get a slowdown left out.
3. A single build is blamed only when both it and the build just before it were measured, for that
   shader on that setup.
4. A clear, lasting slowdown is found, whatever small changes the shader has long before or after it,
   and the build that caused it is in the range that's reported. Only `--unfixed` leaves one out, and
   only if it has been fixed.
5. Without noise, no build is blamed for a rise that's under `--min-rise`.
6. A shader that flips between two times is blamed in under 1 in 200 histories of 25 builds or more.
7. No report is downloaded twice, and beyond a first survey, only where there's doubt. A steady
   shader's 1,000 builds take at most 50 downloads.
8. A lack of news never passes for good news. A server's failure isn't taken for a build without results,
   or for "nothing slowed down", and no run exits with 0 if its newest `--lasting` builds all lack results.
9. `--memory` changes no finding, range or measurement, while kept reports are unchanged in the archive.
   `--unfixed` only leaves slowdowns out: it changes no download, no other slowdown and no undecided rise.
10. A slowdown is known only if an earlier run, with the same `ARCHIVE_URL`, reported it and wrote all of
    its output. A run that exits with 2 or 3, or has `--peek`, makes nothing known.
11. Nothing is written outside the `--memory` folder, and no token is written. What's damaged there, or
    can't be read, counts as never kept.

## Other rules

### Reports and series
- Machines are alike only if every property of their setups is, in any order. Their samples are pooled.
  Of an even number of samples, the median is the faster of the middle two.
- A report with an empty setup, an empty source or another build's id ends the run. So does a build
  that's listed twice, or pages that go round in a circle.
- A report with no samples counts as a build without results, and as neither downloaded nor remembered.
- A series needs six measured builds to show a slowdown. If none has six, there's no answer (exit 3).
  That reason is given even if the results have stopped too.
- A series is taken to have broken off only where three reports in a row lack it. If it's missing from
  the next report a quarter of the time, or the first of those three has no sample from its setup, it
  takes more than `--lasting` builds.

### Slowdowns
- A slowdown that's still there in a series' newest result counts as lasting after three builds. It takes
  more if that shader often spikes, or has had a brief slowdown before. If missing results hide whether
  a slowdown lasted, and three builds show it, it's reported.
- One fast result at the end of a series isn't a fix, though it's shown as "latest", but two are. One
  doesn't clear an undecided rise either, unless that rise is a single build.
- A slowdown that's fixed within `--lasting` builds isn't blamed, even if it soon comes back: its
  return is. The fix is sure to be seen only if it holds for three builds, and an eighth of `--lasting`.
- The end of a speedup that was over within `--lasting` builds isn't a slowdown. A speedup is over once
  the shader is back within `--min-rise`, or twice its noise, of where it was, so a rise that takes back
  only part of one is a slowdown. Getting a little faster in every build isn't such a speedup. Nor is
  what follows one or two slow builds at the start of a series, since they may be a spike.
- Rises that come within a few builds, and reach `--min-rise` only together, are at most undecided.
- If a series flips twice or more between the times on a rise's two sides, and luck could have lined its
  builds up like that, the rise is undecided. A flip holds for one or two measurements. One flip is only
  a stray time, and doesn't count, even in a short series.
- Builds that may be broken are a fix until the slow time returns. It has returned if the next time is
  at least `--min-rise` above the time before the slowdown, even in one build. If that's a further
  slowdown, they're among its suspects, and count towards how long it lasted too.
- A measured build that fits neither side of a jump stays in the suspect range.
- A slowdown's size, and the times on its arrow, go by each side's three nearest measurements, and more
  up to the next change that shows above the noise. Any that's `--lasting` or more builds away counts
  only if every report in between was downloaded too.

### Output
- Shaders are grouped by their exact range, narrowest range first. Those whose range overlaps just
  one of the groups so far are shown under it as "perhaps", with their own range.
- If the newest builds have no results, a line says so, as in `No results after b177 (22 builds).` The
  JSON summary's `newest_with_results` always names the newest build that has any.
- With `--unfixed`, the JSON summary has `fixed`. With `--memory` it has `new`, `known`, `downloaded` and
  `remembered`. A slowdown is counted for each shader, source and setup, "perhaps" members included.
- `Known:` lines come before the undecided rises.

### Downloads
- A call is tried up to four times if it times out, loses its connection, or gets a 429, 500, 502, 503
  or 504. One try at a report may take five minutes. Any other failure ends the run at once. That
  includes a body that was sent with no length and cut off, which looks just like a damaged one.
- A report may come compressed with gzip. Up to five redirects are followed, and only within
  `ARCHIVE_URL`. A 404 or a 410 at the end of them means that the build has no results.

### Memory
- That a build has no results is never kept, and `--skip` hides a kept report too.
- When a download fails, those still under way are dropped. All that had arrived is kept.
- `ARCHIVE_URL`s are told apart by their spelling, so a slash at the end starts a new memory.
- Every range that a run finds and doesn't leave out is remembered, even that of a known slowdown, as the
  ids that it had then. So a slowdown stays known while its range shifts, wherever its builds are listed.
- A folder that can't be written ends the run before any server is asked, even if there would be
  nothing to keep. If it only fails as slowdowns are made known, the exit with 3 follows the output.
