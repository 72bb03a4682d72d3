# Notes

## Open questions
- **Is the tolerance a share of the spacing, or a fixed distance?** SPEC.md doesn't say. It's a
  percentage of the measured spacing here, because a diffractometer is less exact at wide spacings.
- **Should a reference peak that lies outside the scan count as missing?** It does here, because a
  list of peaks doesn't say how far the scan went. The report marks those beyond the measured peaks.
- **Should the report be in French?** It's in English, like SPEC.md. The input may have accents and
  decimal commas.

## Rules that must always hold
1. A peak within the tolerance matches, even across a bin boundary, and one outside it never does.
2. The index never hides a substance that I'd have found by reading the whole library.
3. Every peak that I measured is listed once, as explained or unexplained. It's only called
   explained if a proposed substance has a peak there.
4. Another substance is proposed only if it explains a peak that the earlier ones didn't.
5. I'm shown every peak that a proposed substance should have, and that I didn't measure.
6. A mistyped line or a damaged index is refused with the reason. It's never skipped, and never
   crashes the command.
7. Building an index never destroys my library or my measurements, or leaves half an index.
