# Name That Powder

Name That Powder tells you which crystalline substances are in a powder. It's a command for students
in a teaching lab, who measure a powder with X-rays and get a list of peaks, each with a spacing and a
strength. It compares that list with a reference library that you supply, and can take a mixture apart.

## Identifying a powder
From this folder, build the program, and then pack the library into an index. You only need to do that
again when the library changes. Then give it the index and your list of peaks, which here is a beach sand:

    stet build -o tmp/powder
    tmp/powder index examples/minerals.txt tmp/minerals.idx
    tmp/powder identify tmp/minerals.idx examples/sand.txt

The last command prints this report:

    13 peaks measured: 12 explained, 1 unexplained. The tolerance is 0.5%.

    1. Quartz, SiO2
       Explains 7 peaks.
       Missing 6 of its 13 reference peaks, 17% of its pattern's strength:
         spacing     strength
          2.2370           4%
          1.9790           4%
          1.6720           4%
          1.3820           6%  beyond the measured peaks
          1.3750           7%  beyond the measured peaks
          1.3720           8%  beyond the measured peaks

    2. Zircon, ZrSiO4
       Explains 5 peaks that no earlier substance did.
       Missing 6 of its 11 reference peaks, 22% of its pattern's strength:
         spacing     strength
          2.6500           8%
          2.3360          10%
          1.9080          14%
          1.7510          12%
          1.6510          14%
          1.3810          10%  beyond the measured peaks

    Measured peaks
         spacing     strength
          4.4410          310  explained by 2. Zircon, ZrSiO4
          4.2620          520  explained by 1. Quartz, SiO2
          3.3450         2400  explained by 1. Quartz, SiO2
          3.3040          700  explained by 2. Zircon, ZrSiO4
          2.9540           45  unexplained
          2.5200          300  explained by 2. Zircon, ZrSiO4
          2.4590          190  explained by 1. Quartz, SiO2
          2.2830          180  explained by 1. Quartz, SiO2
          2.1280          140  explained by 1. Quartz, SiO2
          2.0670          150  explained by 2. Zircon, ZrSiO4
          1.8190          330  explained by 1. Quartz, SiO2
          1.7130          270  explained by 2. Zircon, ZrSiO4
          1.5430          210  explained by 1. Quartz, SiO2

So the sand has quartz and zircon in it. Each numbered section proposes a substance, and lists its
reference peaks that you didn't measure, since those are the evidence against it. The last table has
every peak that you did measure, and says which substance explains it.

Spacings match if they're within 0.5%, and an option such as `--tolerance 0.3%` changes that. The exit
code is 0 on success, 1 if no substance matched, and 2 for an error. Before you use your own data, read
"The files" and "Limits" below.

## From a diffractometer
Give the wavelength, and each line starts with an angle, 2θ in degrees. Give the scan's range too, so
that peaks it never reached don't count as missing:

    tmp/powder identify tmp/minerals.idx examples/sand_angles.txt --wavelength Cu --range 10-45

| Option | What it takes |
|-|-|
| `--wavelength W` | `Cu` (1.5406), `Co` (1.789), `Mo` (0.7093), or 0.1 to 10 ångströms with at most six decimals |
| `--zero Z` | How much too high the instrument reads: -5 to 5 degrees, with at most four decimals. It's 0 by default, and needs `--wavelength` |
| `--range A-B` | The scan's ends, with A below B: angles as the instrument gives them, or spacings if there's no wavelength. Both are inside |

Each may have decimal commas. An angle's spacing is W / (2 sin((angle − zero) / 2)), to four decimals,
and matching goes by that. A line is refused if angle − zero isn't from 1 to 179, or if it's outside
the range.

That run matches nothing, because this instrument's zero has drifted. To find the zero, run it again
with a wide tolerance, by adding `--tolerance 2%`. The first section then starts like this:

    1. Quartz, SiO2
       Explains 7 peaks.
       Its peaks suggest a zero of 0.1881 degrees.

That's the current zero, plus the median of how far its newly explained peaks lie above its nearest
reference angles. A wide tolerance also matches by chance, so if a report's highest and lowest zeros
differ by more than 0.1 degrees, it says so at the top:

    Take care: the suggested zeros differ by more than 0.1 degrees, so at least one is wrong.

That can't catch every wrong zero. **Trust one only from a substance that's surely in the sample and
has few, well-separated peaks.** With a large library, name it with `--known`, as below, since the
first match may be chance. Then go back to the usual tolerance, here with `--zero 0.19`:

    2. Zircon, ZrSiO4
       Explains 4 peaks that no earlier substance did.
       Its peaks suggest a zero of 0.1833 degrees.
       Missing 2 of its 6 reference peaks in the scan, 8% of their strength:
           angle      spacing     strength
         33.9873       2.6500           8%
         38.6974       2.3360          10%
       Outside the scan: 5 reference peaks, 29% of its pattern's strength:
           angle      spacing     strength
         47.8120       1.9080          14%
         ...

A measured peak shows its angle as you wrote it. A reference peak shows where this instrument would
put it, with the zero added, or `-` if no angle reaches it at this wavelength.

**A scan has to reach two of a substance's four strongest peaks,** or that substance can't be found.
They're the strongest of its whole pattern, whatever the range.

## Starting from what you know
If you know that a substance is in the sample, name it with `--known NAME`, and it has its turn before
the search chooses anything. That's the way to find the zero from a standard, since at a wide
tolerance chance matches could take its peaks first. This sand has a little corundum mixed in:

    tmp/powder identify tmp/minerals.idx examples/spiked_sand.txt --wavelength Cu --range 10-45 \
      --tolerance 1% --known Corundum

    1. Corundum, Al2O3
       Named with --known.
       Explains 4 peaks.
       Its peaks suggest a zero of 0.1952 degrees.

Then go back to the usual tolerance, with `--zero 0.1952`. Widen it no more than you need to, since a
known substance takes every peak within it, even another's.

- A substance answers to its whole name, and to the part before its first comma, with the library's
  capitals and accents. So `--known 'Corundum, Al2O3'` works too. A name that nothing answers to is
  refused, after any mistake in the index or the measurement.
- Repeat the option for more substances, which go in the order given. If several answer to one name,
  its turn goes to the best fit. A tie is settled as it is anywhere else, which "Limits" describes.
- Its look-alikes come from the whole library, even those that fit better.
- It still has to meet the two conditions under "How it decides". If it doesn't, it gets no section,
  and the search goes on. Standard error says so, and so does a line at the top of the report for each
  such turn, before any warning about zeros. The exit code is as if it hadn't been named.

      Take care: --known "Silicon" was passed over. It doesn't fit the peaks that were left, or the scan is too short.

## The files
A measurement has a line for each peak, in any order: its spacing in ångströms, and its strength on
any scale. Put spaces, a tab or a semicolon between them. `3,343` is the same as `3.343`, and a line
that starts with `#` is a comment. A library is the same, with a name above each substance's peaks:

    [Halite, NaCl]
    2.821 100
    1.994 55

Save both as UTF-8. A file that starts with a UTF-16 byte order mark, as a spreadsheet's "Unicode
Text" does, is refused. UTF-8's marks are ignored at the very start of any line, so files from Notepad
may be joined.

Write no thousands marks. A peak's line that has both a point and a comma, such as `3.345 2,400`, is
refused. A comma alone is always a decimal mark, so `3,345 2,400` has a strength of 2.4. Different
lines may use different marks, and names and comments may have both.

List every peak that you see, since three may be too few. Without `--range`, the scan has no ends, so
any reference peak that isn't in your list counts as missing, even one that your scan never reached.

A measurement may have up to 500 peaks, counting any that are repeated. A longer one is refused,
since it looks like a whole scan, which nearly everything would match. A library's substances have
no such limit.

A calculated library lists peaks that no classroom scan shows, so `index` leaves out each one that's
under 0.5% of its substance's strongest, and says how many there were. Exactly 0.5% stays, as 1%. If
only one peak would be left, the next strongest stays too, as 1%, and on a tie that's the widest. A
peak that's left out explains nothing, and is neither missing nor counted in the report. An index
from an earlier version keeps such peaks, as 1% each, and gives the answers that it always did.
Making it again drops them.

The values in examples/ are approximate, so supply a real library for real work.

## How it decides
Two peaks match if their spacings differ by no more than the tolerance, which is 0.5% of the
measured spacing unless you choose another. A substance can be proposed if both of these hold:

- Two of its four strongest peaks match, and at least one of those matches an unexplained peak.
- Its peaks that match unexplained ones are stronger, in total, than its missing peaks.

A reference peak that matches a measured one is measured, wherever it lies. Any other is missing,
unless there's a range and its spacing is past those of the ends. Then it's outside the scan, and
counts neither for nor against in the second condition, the best fit or the look-alikes.

Of those, it proposes the one whose spacings and strengths best fit the unexplained peaks, and goes
on until none is left. In a known name's turn, it only chooses among those that answer to the name.
In a large library, a stray peak often matches something by chance. So the report warns of a match
that rests on one or two peaks, and names other substances that would explain the same ones.

## Limits
- The processor needs SSE4.2, which a Core 2 Duo doesn't have. Without it, the program says so and
  exits with 101.
- If memory runs out, the program stops with a message and exits with 102, not 2.
- A whole scan of up to 500 points isn't refused. It's searched as if every point were a peak, and the
  report names many wrong substances. List just the scan's peaks.
- A tie goes to the first substance in the library when the computed scores are exactly equal, as they
  are for the very same peaks. Between different patterns that only tie on paper, rounding decides.
  That goes for `--known` too.
- UTF-16 is only recognized by a byte order mark at the file's start. If the mark is absent, or the
  text was joined onto the end of another file, the refusal may give another reason.
- `index` only replaces an index or an empty file, but a file that's saved under the index's name in
  the build's last moment is replaced whatever it is.

## Size and speed
These are for a made-up library of 300,000 substances, with 35 peaks each on average, on a shared
machine with four cores and AVX-512.

| | Time | Memory | Time on one core, without AVX-512 |
|-|-|-|-|
| Packing 106 MB of text into an index of 44 MB | 0.08 s | 13 MB | 0.3 s |
| Identifying one to three substances, on average | 0.007 s | 5 MB, and at most 10 | 0.02 s |

    bench/make_load.py tmp/load
    bench/time_load.py tmp/load 5 tmp/powder

A search reads the index a block at a time, and checks every block's checksums, which is about a third
of its time. Each block's pair table gives its candidates, and a quick, generous look at their packed
patterns leaves a shortlist. Later rounds only sift that list, and a substance is only scored exactly
if it might win or be a look-alike. Each `--known` reads the names again, which adds 1 or 2 ms.

An index from the program's first version still works. It's read into memory whole and takes about
ten times as long to search, so it's worth making again.

## What's proved
The compiler proves these rules for every input. They're about a run that gives an answer, unless they
speak of refusing or crashing, and they start from the options as they were read. A rule marked * is
proved for an index of today's version that's held in memory, as one from a pipe is.

The matches:
- A measured peak is explained exactly when a proposed substance has a peak within the tolerance,
  and it's credited to the first that does. The search neither loses nor adds a measured peak.
- Each proposed substance meets the two conditions above, and explains a peak that the earlier ones
  didn't. src/rules.stet states those conditions, with strengths as the index keeps them: in whole
  percents, and at least 1%.
- The search only stops when no substance in the index meets the conditions.*
- A peak outside the scan counts for nothing in the second condition. With the same peaks left to
  explain, a substance that meets the conditions without a range meets them with any.

Known substances:
- Looking up a name finds every substance in the index that answers to it, and no other. A name that
  finds none is refused.*
- Known substances are proposed first, in the order given, and each has a name that its lookup found.
  A name is only passed over if nothing that it found meets the two conditions at its turn.*

The index, which is made of blocks of substances:
- The step that leaves out very faint peaks keeps every peak of at least 0.5%, and a fainter one only
  to make up a pair.
- Once a substance is in a block, the search never overlooks it while it meets the conditions, even
  across a bin boundary or with a range.*
- A pattern reads back with the spacings and percents that were packed.
- Looking up a pattern's peaks gives the same result with AVX-512 as without it.

The report:
- It has a section for each proposed substance, and ends with one row for each measured peak, which
  says whether it's explained, and by which.
- A section ends with a row for each of the substance's peaks that wasn't measured: first the missing
  ones, and then any that are outside the scan, in their own table.
- It has a line for each known name that was passed over, in the order given.
- A list of suggested zeros is found to disagree just when two of them are over 0.1 degrees apart.
- All of it goes by the search's tolerance, and a report's exit code is 1 just when it proposes nothing.

Bad input:
- No index or measurement, however damaged, can crash `identify`, even if the index is an old one.
  That doesn't cover running out of memory, or `index`.
- The search gets as many peaks as the measurement has lines, apart from blank ones and comments, or
  the file is refused.
- A measurement of no peaks, or of more than 500, is refused, and no other is refused for its length.
- Each peak that's read is in any range that was given. With a wavelength, its angle less the zero is
  from 1 to 179. A range is accepted just when its ends rise and each converts to a spacing.
- No peak is taken from a line that has both a point and a comma, in a measurement or a library.
- A library's usual lines, of two short numbers, are read by a quicker method. It gives the numbers
  that are written, just as the ordinary one would.

Your files:
- `identify` changes no file.
- `index` only saves a file whole, and only after checking that it may be replaced.

## What's only tested
Everything else is only tested, on examples and on generated inputs.

The matches:
- The rules marked * also hold for an ordinary index file, which goes through the same code with a
  checksum on every read, and for an index from the first version.
- Each proposed substance is the best fit, has the right look-alikes, and has the name and peaks that
  the library gave it. The search is compared with a plain one that scores every substance in every
  round, with or without AVX-512, a range or known names, and for old indexes too.
- The bounds on scores change no answer. A bound is also compared with the score itself, in the first
  round and in later ones.
- A peak outside the scan changes neither the best fit nor the look-alikes.
- The best fit is usually the right substance. The ranking is a heuristic, which is tried on noisy
  mixtures from a made-up library of 100,000, and it names a wrong substance in a few out of a hundred.
- The order of a measurement's lines, or repeating one, doesn't change what's proposed. Nor does the
  order of a substance's lines in the library, so of two with the very same peaks, the first wins.
- Angles and spacings are converted correctly, and the suggested zero is the one described above.

The index:
- Every substance of a library has its very faint peaks left out and counted, and its strengths turned
  into percents. It's put in a block, every block is put in the file, and it reads back with its name.
- An index that's cut short or has a flipped bit is refused. All of it is checked on every run.

The report:
- No other peak is shown as missing, and no other name as passed over. Those names are at the report's
  top, and on standard error too.
- The zeros that it compares are the ones that it shows, and it warns if they disagree.
- Its counts, titles and remarks are right, including `Named with --known.` So are the way that a
  strength is written, and the order of angles that share a spacing.

The input:
- The options are read correctly and passed to the search, and a bad one is refused before any file is
  read.
- A good library, index or measurement is never refused.
- Each peak has the numbers on its line, and no line of a library is lost, wherever it's cut into
  pieces. Names, comments, long numbers and byte order marks are read as described above.
- UTF-16 and old Mac line ends are refused.
- The right mistake is reported first: one in the index, then one in the measurement, and then a known
  name that isn't in the library.

Your files:
- The check before saving allows only an index or an empty file. It's made again after packing, in
  time to spare a file that has appeared meanwhile, though not one from the build's last moment.
- A crash, a power cut or a second run leaves the old index or the new one.

## Changing the program
src/main.stet reads the options, and src/commands has the code for each command. `identify` goes on to
search.stet, which proposes substances, assessment.stet, which judges them, and report.stet, which lays
out the report. NOTES.md has the rules that must always hold.

A module's tests are beside it, and src/subjects has the tests that span modules, with a file for each
subject. The scripts in test/ run the built program. A change has to pass both of these:

    stet prove --thorough
    stet test --thorough --scripts
