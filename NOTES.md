# Notes

## Open questions
- **What do the two servers speak?** SPEC.md gives no API, so README.md defines a small one. Only
  src/build_server.stet, src/archive.stet and src/report.stet know it.
- **How long is "lasting", and how large is a "jump"?** We chose 23 builds (or up to the newest
  result) and 5%. Both are options. A slowdown that lasted and was fixed later is still reported.
- **Which machines are "like"?** Those whose reports describe exactly the same setup. Their samples
  are pooled, whatever the machines are called.

## Rules that must always hold
1. Timings from different machine setups, or from different sources of a shader, are never compared.
2. One slow sample alone never establishes a slowdown, and nor does one slow build.
3. A single build is blamed only when both it and the build just before it were measured, for that
   shader on that setup.
4. A clear, lasting slowdown is found, and the build that caused it is in the range that's reported.
5. No report is downloaded twice, and beyond a first survey, only where there's doubt.
6. A server's failure is never taken for a build without results, or for "nothing slowed down".
