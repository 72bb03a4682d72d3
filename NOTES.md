# Notes

## Rules that must always hold
1. A peak within the tolerance matches, even across a bin boundary, and one outside it never does.
2. The index never hides a substance that I'd have found by reading the whole library, with or without
   a range.
3. Every peak that I measured is listed once, as explained or unexplained. It's only called
   explained if a proposed substance has a peak there.
4. A substance is proposed only if it meets README.md's two conditions, even if it's known, so it
   always explains a peak that the earlier ones didn't. It's the best fit of those that meet them, and
   the search goes on until none does.
5. Every reference peak of a proposed substance is either measured, shown as missing, or shown as
   outside the scan. One that's outside never counts against a substance, though it can still be one of
   the four strongest, two of which have to match.
6. A mistyped line or a damaged index is refused with the reason, and never crashes the command.
   Nothing is skipped or cut short, so a measurement is either searched whole or refused.
7. Building an index never destroys my library or my measurements, or leaves half an index under
   the index's name. The one limit is a file that's saved under the index's name in the build's last
   moment, which is replaced.
8. Every reference peak of at least 0.5% of its substance's strongest is in the index, and a fainter
   one only to make up a pair. One that's left out is no part of the pattern, in any of these rules.
9. Known names have their turns in the order given, before the search chooses anything by itself. In a
   name's turn, rule 4 only chooses among the substances that answer to it.
10. The order of a substance's lines in the library never changes what's proposed, even from an
    index that's already made.
11. The report alone tells me of every known name that was passed over, and if the zeros that it
    suggests differ by more than 0.1 degrees.

## Other rules
- Spacings and strengths are rounded to four decimals as they're read, and must then be above zero.
  That comes before a peak is judged very faint, so its line is refused if its strength rounds to 0.
- A peak's line with both a point and a comma is refused for that reason only if each of its numbers
  is valid alone. Otherwise the reason is the bad number, as in `3.343 2,400.5`.
- Lines end as on Windows or Unix. A file is refused if a carriage return alone separates two of them.
- A UTF-8 byte order mark that follows anything but other marks on its line, even a space, is an
  ordinary character: a mistake in a peak's line, and kept in a name.
- A spacing may be up to 429,496 Å, and a substance's name or packed pattern up to about 4 GiB, since
  the format has 32 bits for each.
- An index is only saved as an ordinary file, so never to a pipe, a device or standard output. Naming
  /dev/null checks the library and keeps nothing.
- A build that's interrupted, as by Ctrl-C, leaves a hidden file beside the index. The next build of
  that index removes it.
- A mistyped line is reported before there being too many peaks, wherever it is in the file.
- Each `--known` is one turn, even if its name is repeated. Another substance that answers to the same
  name may still be chosen by the search, and then isn't marked as named.
- Spaces count in a known name, so `[Quartz , SiO2]` doesn't answer to `Quartz`. Of several names that
  aren't in the library, the first is reported.
- A tolerance is from 0% to 100%, with at most two decimals. It needs its % sign, so that a number
  of ångströms isn't misread.
- A substance's four strongest peaks go by their whole percents of its strongest. Where those tie, the
  wider spacing wins.
- An angle may be 0 or negative, in a line or a range, if the zero brings it to 1 degree or more. So
  `--zero -5 --range -2-40` is from -2 to 40 degrees.
- `Cu`, `Co` and `Mo` are only taken with those capitals. Zeros at the end of a wavelength or a zero
  don't count as decimals. Even `--zero 0` needs `--wavelength`.
- A range's ends are rounded before they're compared, and each may have its own decimal mark.
- A line's first number is checked against the range before anything else is asked of its value. The
  reason then says `range`, and also whether it's an angle or a spacing.
- Angles that round to the same spacing are listed from the lowest, but count as one spacing for the
  best fit and the warning. Each line counts toward a suggested zero, even one that's repeated.
- A suggested zero is shown even if it's past the 5 degrees that `--zero` takes. Every zero that's
  shown counts toward the warning that they differ, even one from a single peak.
- A library is refused if it's empty, or if a substance has fewer than two peaks.
- Two substances in a library may have the same name.
- Several reference peaks may match one measured peak, and the other way around. A peak that's
  written twice is listed twice. Of measured peaks with the very same spacing, only the strongest
  counts toward the best fit.
- For the warning about one or two peaks, each measured spacing and each reference spacing counts
  only once. So a peak that's written twice, or split in two, is still one peak.
- The report is in English, though the input may have accents and decimal commas. A control character
  in a name shows as U+FFFD, even in a name that was passed over, so that it can't break its line.
- There's no limit on how many substances are proposed. For each, the report names at most three
  look-alikes, and counts the rest.
