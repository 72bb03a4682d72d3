# Reviews

## 2027-01-09, at c7c2fa5

I found one small bug, and no wrong match, crash or slow run of minutes.

### Bugs
**1. A Windows file in UTF-16 is refused for a reason that's false.** A spreadsheet's "Unicode Text"
and Notepad's "Unicode" are saved that way.

    powder index examples/minerals.txt m.idx
    printf '3,345\t2400\r\n4,262\t520\r\n' | iconv -f UTF-8 -t UTF-16 > peaks.txt
    powder identify m.idx peaks.txt

- Right: a refusal with the real reason (NOTES.md, rule 6), which is the encoding, or else the report.
  The same text in UTF-8 finds quartz.
- Seen: exit code 2, and `line 1: a line ends in a carriage return alone: save it with Windows or Unix
  line ends`. The file has Windows line ends already. With Unix ones, as advised, it's refused again,
  with `a spacing must be a number from 0.0001 to 429496 angstroms`. `index` gives the same false
  reason for a library.

### For the owner to decide
README.md or NOTES.md names each of these gaps. "The large library" is bench/make_load.py's, followed
by examples/minerals.txt. Scans are run with `--wavelength Cu --range 10-45`, and their zero is 0.2.

1. **The report doesn't say that a known standard was passed over.** Take the lines at 25.78, 35.33
   and 37.98 out of examples/spiked_sand.txt, as if the corundum were weaker, and run it on the large
   library with `--tolerance 1% --known Corundum`. It exits with 0, and the first section is a chance
   match that suggests a zero of -0.0182, with no `Take care`. Only standard error says what happened,
   so a saved report doesn't. Should the report have that line?
2. **A standard with one peak in the scan can't give the zero.** Silicon (3.1355 Å at 100%, 1.9201 at
   55%, 1.6375 at 30%) is one, up to 45 degrees. Add it to the example library, add `28.64 900` to
   examples/sand_angles.txt, and give `--tolerance 1% --known Silicon`. Its peak is left unexplained,
   and the warning says that it "doesn't fit the peaks that were left", though the scan is just too
   short. Should one peak do for a known substance, or the warning say why?
3. **On a large library, "take the zero from the main substance" gives a wrong zero.** With
   `--tolerance 2%`, examples/sand_angles.txt is led by a chance match that suggests 0.0943. It has
   1,075 look-alikes, but no `Take care`. Should README.md advise only `--known` for such a library?
4. **A file that's saved under the index's name in the build's last moment is lost,** despite rule 7.
   A script wrote a measurement there 2 ms after the hidden file reached its full size, and `index`
   replaced it in 10 runs of 10. A person is very unlikely to hit that moment.

The owner has already settled that `3,345 2,400` has a strength of 2.4. It still puts zircon ahead of
quartz in the example sand, with no warning.

### What I tried
- About 7,500 random libraries and measurements against a separate model in Python, on indexes of both
  versions. They mixed ties, repeated lines, very faint peaks, spacings at both limits, tolerances from
  0% to 100%, angles, zeros, ranges and `--known`. The matches, their order, the look-alikes, the
  missing peaks, the suggested zeros and the exit codes all agreed.
- The same for the matches and look-alikes of 12 mixtures on 15,000 substances in several blocks, also
  on one core, and with the library piped in small pieces. A mistake's line number was right in 40 places.
- Odd numbers, separators, encodings, options and names. A library inside itself, swapped arguments,
  links, pipes, a full output device, and the program's output as its input.
- An index cut at every byte, and with a bit flipped in every byte: all refused. An index rebuilt or
  overwritten during a search, four builds at once, and a build that was killed.
- 500 peaks against 300,000 substances, at tolerances from 0% to 100%: mostly under 2 s, and 11 s at
  worst, with one peak a trillion times the rest. A million identical substances, one with two million
  peaks, and a name of 100 MB each took under a second.
- The zero from corundum mixed with each pair of the other example minerals, from 10 to 70 degrees, at
  1% and 2%: always within 0.05 degrees.
- Not tried: a processor without AVX-512, a power cut, and running out of memory.

## 2027-01-09, second review, at 18b9774

I looked where the first review didn't, and found two small bugs. Neither is a crash or loses data.

### Bugs
**1. Of two substances with the very same peaks, the later one can win.** Their lines are only in
another order, and some share a spacing, as a calculated library's can.

    printf '[Salt, first]\n3.865 100\n1.927 56\n1.504 20\n1.504 30\n1.504 9\n' > lib.txt
    printf '[Salt, second]\n3.865 100\n1.927 56\n1.504 9\n1.504 30\n1.504 20\n' >> lib.txt
    printf '3.864 100\n1.929 56\n1.501 59\n' > peaks.txt
    powder index lib.txt s.idx
    powder identify s.idx peaks.txt --known Salt

- Right: `1. Salt, first`. They fit equally well, and TICKET.md, README.md and NOTES.md all give a tie
  to the first in the library.
- Seen: `1. Salt, second`, with `Could also be: Salt, first`, with or without `--known`. The later one
  won in 12 of 400 random libraries of this shape.

**2. Two good libraries that are joined are refused, for a reason that's false,** if the second was
saved with a byte order mark, as Notepad can do.

    printf '\xef\xbb\xbf# Our own\r\n[Urea]\r\n4.0 100\r\n3.6 25\r\n' > own.txt
    cat examples/minerals.txt own.txt > both.txt
    powder index both.txt both.idx

- Right: an index of 17 substances, as when they're joined the other way round, or else a refusal with
  the real reason (NOTES.md, rule 6), which is the invisible mark.
- Seen: exit code 2, and `line 190: expected a spacing and a strength, as in 3.343 100`. That line
  shows as `# Our own`, so there's nothing to see or mend. A first line of `[Urea]` gets that reason too.

### For the owner to decide
The program does as README.md says in the first four. Scans are run with `--wavelength Cu`, on the
example library unless another is named.

1. **A whole scan of up to 500 points still names most of the library.** From 10 to 45 degrees in steps
   of 0.1 is 351 points. With `--range 10-45`, such a scan of the example sand names 13 of the 16
   minerals, and exits with 0. Eight of the wrong ones have no `Take care`, and gypsum has `All 10 of its
   reference peaks in the scan were measured.` A flat line of 20 counts names the same 13. Should evenly
   spaced points be refused too?
2. **The right substance can suggest a wrong zero, if its pattern is crowded.** Take `Substance 80` of
   bench/make_load.py's library. List its 12 peaks of at least 5% from 10 to 70 degrees, each 0.2 too
   high, and give `--range 10-70 --tolerance 1% --known 'Substance 80'`. It suggests 0.023, with no
   warning. Pure samples were over 0.05 out for 1 of 100 such substances at a zero of 0.2, and for 45 at
   0.5. With hundreds of peaks each, as if calculated, it was 29 of 50 at 0.2. All 16 example minerals
   were right. Should README.md say that only a substance with few peaks gives the zero?
3. **A known standard that isn't in the sample can be reported, with a wrong zero.** This is calcite
   and anatase, 0.2 too high, as if the corundum had been forgotten: `23.22 120`, `25.48 1000`,
   `29.61 1000`, `31.62 30`, `36.17 140`, `37.15 100`, `38.00 200`, `38.78 100`, `39.60 180` and
   `43.35 180`. With `--range 10-45 --tolerance 1% --known Corundum`, corundum suggests -0.0132 with no
   `Take care`, and anatase is lost. Calcite suggests 0.2015. Of 120 samples without corundum, 7 got it at
   1%, and 39 at 2%. Should the report warn when its substances' zeros disagree?
4. **A short scan of a pure mineral says that nothing matches.** Calcite's three peaks up to 35 degrees
   are `23.02 120`, `29.41 1000` and `31.42 30`. With `--range 10-35` the answer is `No substance in the
   library matches.`, since only one is among its four strongest. Should that line suggest a longer scan?
5. **The program won't start on a processor without SSE4.2, such as a Core 2 Duo.** It says so, and
   exits with 101. I saw that by faking the processor's features in a debugger. It's the toolchain's
   limit, but SPEC.md speaks of an old classroom computer, and README.md doesn't give it. Are the lab's
   computers new enough?

### What I tried
- Without AVX-512, and without AVX2 as well, in scratch copies with the processor check fixed. The
  indexes of 300,000 substances were identical, and so were 400 reports. The unchanged program also made
  the same index under valgrind.
- Too little memory: it stops with a message and exit code 102, where README.md has 2 for any error.
  It leaves no hidden file. README.md's figures for memory held.
- Read errors on an index, and failed writes, syncs and renames during a build, a limit on file size or
  open files, and closed standard streams. Each gave the right result, or exit code 2 with a whole index
  left in place.
- Index names that are 254 bytes long, aren't UTF-8, start with a dash, or are a dangling link or a pipe.
- Names with brackets, Wolof and Arabic letters, and lines as spreadsheets and editors write them.
- Exact mixtures of one to three example minerals, in every order of strength: right in each, leaving
  aside those with both gold and silver.
- 30,000 substances of 200 to 1,200 peaks each, against up to 500 peaks: under 1 s.
- Not tried: a real old processor, a real power cut, files that I may not read or write, and indexes of
  the first version.
