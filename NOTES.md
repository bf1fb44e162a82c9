# Notes

## Open questions
None.

## Rules that must always hold
1. Timings from different machine setups, or from different sources of a shader, are never compared.
2. One slow sample alone never establishes a slowdown, and nor does one slow build.
3. A single build is blamed only when both it and the build just before it were measured, for that
   shader on that setup.
4. A clear, lasting slowdown is found, whatever small changes the shader has long before or after it,
   and the build that caused it is in the range that's reported. Only `--unfixed` leaves one out, and
   only if it has been fixed.
5. No report is downloaded twice, and beyond a first survey, only where there's doubt. A steady
   shader's 1,000 builds take at most 50 downloads.
6. A server's failure is never taken for a build without results, or for "nothing slowed down".
7. It never exits with 0 when the newest `--lasting` builds that it searched all lack results.
8. While kept reports are unchanged in the archive, `--memory` changes no finding, range or measurement.
9. A slowdown is never called known unless an earlier run, with the same `ARCHIVE_URL`, wrote all of
   its output and reported it. A run that exits with 2 or 3, or has `--peek`, makes nothing known.
10. Nothing is written outside the `--memory` folder, and no token is written. What's damaged there
    counts as never kept.
11. `--unfixed` changes nothing about which reports are downloaded, or about the range and measurements
    of a slowdown that remains. It leaves out no undecided rise.
12. One fast measurement is never enough to leave a slowdown out.
13. Without noise, no build is blamed for a rise that's under `--min-rise`.
14. A shader that flips between two times is blamed in under 1 in 200 histories of 25 builds or more.

## Other rules
- Machines are alike only if every property of their setups is, in any order. Their samples are pooled.
- A report with an empty setup, an empty source, a time outside 1 to 10^15 ns or another build's id is
  refused, and so ends the run.
- A report with no samples counts as a build without results, and so does a skipped build.
- Of an even number of samples, the median is the faster of the middle two.
- A series needs six measured builds to show a slowdown. If none has six, there's no answer (exit 3).
  That reason is given even if rule 7 applies too.
- A slowdown that's still there in a series' newest result counts as lasting after three builds. It takes
  more if that shader often spikes, or has had a brief slowdown before. One fast result at the end of a
  series isn't a fix, but two are.
  One doesn't clear an undecided rise either, unless that rise is a single build.
- Without `--unfixed`, a slowdown that lasted is still reported if it was fixed later.
- By rule 1, the time now that `--unfixed` goes by is from the slowdown's own source and setup. Once
  either has changed, that's its last three measurements, however fast or slow the shader is since.
- By rule 7, a run whose slowdowns are all left out has no answer (exit 3) if the results have stopped.
- By rule 9, a slowdown that's left out isn't made known. One that was known already stays so.
- A slowdown that's fixed within `--lasting` builds isn't blamed, even if it soon comes back: its
  return is. The fix is sure to be seen only if it holds for three builds, and an eighth of `--lasting`.
- The end of a speedup that was over within `--lasting` builds isn't a slowdown. Nor is a slow creep.
  A speedup is over once the shader is back within `--min-rise`, or twice its noise, of where it was,
  so a rise that takes back only part of one is a slowdown.
  One or two slow builds at the start of a series may be a spike, so what follows them isn't
  taken for a speedup. Nor is getting a little faster in every build.
- Flipping between two times is noise. If a series flips twice or more between the times on a rise's two
  sides, and luck could have lined its builds up like that, the rise is undecided. A flip holds for one
  or two measurements. One flip is only a stray time, and by rule 4 doesn't count, even in a short series.
- After builds that may be broken, the slow time has returned if the next time is at least `--min-rise`
  above the time before the slowdown, even in one build. If it's a further slowdown, they're among its
  suspects, and count towards how long that lasted too. Until it returns they're a fix, and with no
  slowdown before them they're an ordinary speedup.
- If missing results hide whether a slowdown lasted, and three builds show it, it's reported.
- A series is taken to have broken off only where three reports in a row lack it. If it's missing from
  the next report a quarter of the time, or the first of those three has no sample from its setup, it
  takes more than `--lasting` builds.
- Rises that come within a few builds, and reach `--min-rise` only together, are at most undecided.
- A measured build that fits neither side of a jump stays in the suspect range.
- Shaders are grouped by their exact range, narrowest range first. Those whose range overlaps just
  one of the groups so far are shown under it as "perhaps", with their own range.
- An undecided rise blames no build, and doesn't change the exit code.
- A build that's listed twice, or pages that go round in a circle, end the run.
- A call is tried up to four times if it times out, loses its connection, or gets a 429, 500, 502, 503
  or 504. Any other failure ends the run at once. That includes a body that was sent with no length
  and cut off, which looks just like a damaged one.
- One try at a report may take five minutes, and eight reports are downloaded at once.
- A report may come compressed with gzip. Up to five redirects are followed, and only within
  `ARCHIVE_URL`. A 404 or a 410 at the end of them means that the build has no results.
- A report with no samples is never kept, and counts as neither downloaded nor remembered.
- When a download fails, those still under way are dropped. All that had arrived is kept.
- `ARCHIVE_URL`s are told apart by their spelling, so a slash at the end starts a new memory.
- A reported range is remembered as the ids that it had then, wherever they're listed later.
- Every range that a run reports is remembered, even that of a known slowdown whose group shrank to its
  heading. So a slowdown stays known while its range shifts from night to night.
- The last line counts a slowdown for each shader, source and setup, "perhaps" members included.
  `Known:` lines come before the undecided rises.
- A folder that can't be written ends the run before any server is asked, even if there would be
  nothing to keep. If it only fails as slowdowns are made known, the exit with 3 follows the output.
- A kept file that can't be read counts as never kept. Nothing is dropped from the folder for its age.
