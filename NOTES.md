# Notes

## Open questions
- Should a tie go to the first substance when the two have different peaks? Two that each explain one
  new peak at the same spacing, with nothing missing, fit equally well on paper. Scores are floats, so
  their last bit decides. Changing that would change answers that the ticket keeps.
- Should UTF-16 be recognized anywhere but at a file's start? The ticket only names that, and keeps
  every other answer. So a UTF-16 file with no mark, or one that's joined onto the end of a UTF-8 file,
  is refused for its line ends or its numbers, which isn't the true reason that rule 6 asks for.

## Rules that must always hold
1. A peak within the tolerance matches, even across a bin boundary, and one outside it never does.
2. The index never hides a substance that I'd have found by reading the whole library.
3. Every peak that I measured is listed once, as explained or unexplained. It's only called
   explained if a proposed substance has a peak there.
4. Another substance is proposed only if it explains a peak that the earlier ones didn't.
5. Every reference peak of a proposed substance is either measured, shown as missing, or shown as
   outside the scan.
6. A mistyped line or a damaged index is refused with the reason. It's never skipped, and never
   crashes the command.
7. Building an index never destroys my library or my measurements, or leaves half an index under
   the index's name.
8. A substance is proposed only if it meets README.md's two conditions, even if it's known. It's the
   best fit of those that do, or in a known name's turn, of those that also answer to the name. The
   search goes on until none does.
9. Every reference peak of at least 0.5% of its substance's strongest is in the index, and a fainter
   one only to make up a pair. One that's left out is no part of the pattern, in any of these rules.
10. A measurement is searched whole or refused with the reason. It's never cut short.
11. A peak outside the scan never counts against a substance, and the index never hides a substance
    because of one. It can still be one of the four strongest, two of which have to match.
12. Without `--wavelength`, `--zero` and `--range`, a list is of spacings and its scan has no ends.
    Those options change no answer, and cost no time to speak of, unless they're given.
13. A known substance comes before any that the search chooses by itself, in the order given.
14. `--known` changes no answer, and costs no time to speak of, unless it's given.
15. The order of a substance's lines in the library never changes what's proposed, even from an
    index that's already made.
16. The report alone tells me of every known name that was passed over, and if the zeros that it
    suggests differ by more than 0.1 degrees.

## Other rules
- Spacings and strengths are rounded to four decimals as they're read, and must then be above zero.
  That comes before a peak is judged very faint, so its line is refused if its strength rounds to 0.
- A peak's line with both a point and a comma is refused for that reason only if each of its numbers
  is valid alone. Otherwise the reason is the bad number, as in `3.343 2,400.5`.
- Lines end as on Windows or Unix. A file is refused if a carriage return alone separates two of them.
- A line may start with several UTF-8 byte order marks. One that follows anything else, even a space,
  is an ordinary character: a mistake in a peak's line, and kept in a name.
- A spacing may be up to 429,496 Å, and a substance's name or packed pattern up to about 4 GiB, since
  the format has 32 bits for each.
- An index is only saved as an ordinary file, so never to a pipe, a device or standard output. Naming
  /dev/null checks the library and keeps nothing.
- A build that's interrupted, as by Ctrl-C, leaves a hidden file beside the index. The next build of
  that index removes it.
- If both the index and the measurement are bad, it's the index that's refused. A mistyped line is
  reported before there being too many peaks, wherever it is in the file.
- Each `--known` is one turn, even if its name is repeated. Another substance that answers to the same
  name may still be chosen by the search, and then isn't marked as named.
- Spaces count in a known name, so `[Quartz , SiO2]` doesn't answer to `Quartz`. Of several names that
  aren't in the library, the first is reported.
- A tolerance is from 0% to 100%, with at most two decimals. It needs its % sign, so that a number
  of ångströms isn't misread.
- The index keeps a strength as a whole percent of its substance's strongest peak, and at least 1%.
  Where those tie for the four strongest, the wider spacing wins.
- An angle may be 0 or negative, in a line or a range, if the zero brings it to 1 degree or more. So
  `--zero -5 --range -2-40` is from -2 to 40 degrees.
- `Cu`, `Co` and `Mo` are only taken with those capitals. Zeros at the end of a wavelength or a zero
  don't count as decimals. Even `--zero 0` needs `--wavelength`.
- A range's ends are rounded before they're compared, and each may have its own decimal mark.
- A line's first number is checked against the range before anything else is asked of its value. The
  reason then says `range`, and also whether it's an angle or a spacing.
- Angles that round to the same spacing are listed from the lowest, but count as one spacing for the
  best fit and the warning. Each line counts toward a suggested zero, even one that's repeated.
- A suggested zero is shown even if it's past the 5 degrees that `--zero` takes. Every zero that's
  shown counts toward the warning that they differ, even one from a single peak.
- A library is refused if it's empty, or if a substance has fewer than two peaks. A measurement is
  refused if it has no peaks.
- Names are UTF-8, and may repeat. Of substances that score exactly the same, as they do if they have
  the very same peaks, the first in the library is proposed.
- Several reference peaks may match one measured peak, and the other way around. A peak that's
  written twice is listed twice. Of measured peaks with the very same spacing, only the strongest
  counts toward the best fit.
- For the warning about one or two peaks, each measured spacing and each reference spacing counts
  only once. So a peak that's written twice, or split in two, is still one peak.
- The report is in English, though the input may have accents and decimal commas. A control character
  in a name shows as U+FFFD, even in a name that was passed over, so that it can't break its line.
- There's no limit on how many substances are proposed. For each, the report names at most three
  look-alikes, and counts the rest.
