# Reviews

## 2027-01-09, at c7c2fa5

I found one small bug, and no wrong match, crash or slow run of minutes.

### Bugs
**1. A Windows file in UTF-16 is refused for a reason that's false.** A spreadsheet's "Unicode Text"
and Notepad's "Unicode" are saved that way.

    powder index examples/minerals.txt m.idx
    printf '3,345\t2400\r\n4,262\t520\r\n' | iconv -f UTF-8 -t UTF-16 > peaks.txt
    powder identify m.idx peaks.txt

- Right: a refusal with the real reason (NOTES.md, rule 6), which is the encoding, or else the report.
  The same text in UTF-8 finds quartz.
- Seen: exit code 2, and `line 1: a line ends in a carriage return alone: save it with Windows or Unix
  line ends`. The file has Windows line ends already. With Unix ones, as advised, it's refused again,
  with `a spacing must be a number from 0.0001 to 429496 angstroms`. `index` gives the same false
  reason for a library.

### For the owner to decide
README.md or NOTES.md names each of these gaps. "The large library" is bench/make_load.py's, followed
by examples/minerals.txt. Scans are run with `--wavelength Cu --range 10-45`, and their zero is 0.2.

1. **The report doesn't say that a known standard was passed over.** Take the lines at 25.78, 35.33
   and 37.98 out of examples/spiked_sand.txt, as if the corundum were weaker, and run it on the large
   library with `--tolerance 1% --known Corundum`. It exits with 0, and the first section is a chance
   match that suggests a zero of -0.0182, with no `Take care`. Only standard error says what happened,
   so a saved report doesn't. Should the report have that line?
2. **A standard with one peak in the scan can't give the zero.** Silicon (3.1355 Å at 100%, 1.9201 at
   55%, 1.6375 at 30%) is one, up to 45 degrees. Add it to the example library, add `28.64 900` to
   examples/sand_angles.txt, and give `--tolerance 1% --known Silicon`. Its peak is left unexplained,
   and the warning says that it "doesn't fit the peaks that were left", though the scan is just too
   short. Should one peak do for a known substance, or the warning say why?
3. **On a large library, "take the zero from the main substance" gives a wrong zero.** With
   `--tolerance 2%`, examples/sand_angles.txt is led by a chance match that suggests 0.0943. It has
   1,075 look-alikes, but no `Take care`. Should README.md advise only `--known` for such a library?
4. **A file that's saved under the index's name in the build's last moment is lost,** despite rule 7.
   A script wrote a measurement there 2 ms after the hidden file reached its full size, and `index`
   replaced it in 10 runs of 10. A person is very unlikely to hit that moment.

The owner has already settled that `3,345 2,400` has a strength of 2.4. It still puts zircon ahead of
quartz in the example sand, with no warning.

### What I tried
- About 7,500 random libraries and measurements against a separate model in Python, on indexes of both
  versions. They mixed ties, repeated lines, very faint peaks, spacings at both limits, tolerances from
  0% to 100%, angles, zeros, ranges and `--known`. The matches, their order, the look-alikes, the
  missing peaks, the suggested zeros and the exit codes all agreed.
- The same for the matches and look-alikes of 12 mixtures on 15,000 substances in several blocks, also
  on one core, and with the library piped in small pieces. A mistake's line number was right in 40 places.
- Odd numbers, separators, encodings, options and names. A library inside itself, swapped arguments,
  links, pipes, a full output device, and the program's output as its input.
- An index cut at every byte, and with a bit flipped in every byte: all refused. An index rebuilt or
  overwritten during a search, four builds at once, and a build that was killed.
- 500 peaks against 300,000 substances, at tolerances from 0% to 100%: mostly under 2 s, and 11 s at
  worst, with one peak a trillion times the rest. A million identical substances, one with two million
  peaks, and a name of 100 MB each took under a second.
- The zero from corundum mixed with each pair of the other example minerals, from 10 to 70 degrees, at
  1% and 2%: always within 0.05 degrees.
- Not tried: a processor without AVX-512, a power cut, and running out of memory.
