# Name That Powder

Identifies crystalline powders from their X-ray diffraction peaks. It packs a reference library
into a small index of peak pairs, looks a measurement up in it, checks each candidate's full
pattern, and then searches the unexplained peaks for further substances.

    stet build -o tmp/powder
    tmp/powder index examples/minerals.txt tmp/minerals.idx
    tmp/powder identify tmp/minerals.idx examples/sand.txt
    tmp/powder identify tmp/minerals.idx examples/sand.txt --tolerance 0.3%

The report gives each match and the peaks that are missing from it, and then every measured peak.
Here's a part of it:

    2. Zircon, ZrSiO4
       Explains 5 peaks that no earlier substance did.
       Missing 6 of its 11 reference peaks, 22% of its pattern's strength:
         spacing     strength
          2.6500           8%
          ...
    Measured peaks
         spacing     strength
          ...
          3.3040          700  explained by 2. Zircon, ZrSiO4
          2.9540           45  unexplained

The exit code is 0 on success, 1 if no substance matched, and 2 for an error.

## From a diffractometer
Give the wavelength, and each line starts with an angle, 2θ in degrees. Give the scan's range too, so
that peaks it never reached don't count as missing:

    tmp/powder identify tmp/minerals.idx examples/sand_angles.txt --wavelength Cu --range 10-45

| Option | What it takes |
|-|-|
| `--wavelength W` | `Cu` (1.5406), `Co` (1.789), `Mo` (0.7093), or 0.1 to 10 ångströms with at most six decimals |
| `--zero Z` | How much too high the instrument reads: -5 to 5 degrees, with at most four decimals. It's 0 by default, and needs `--wavelength` |
| `--range A-B` | The scan's ends, with A below B: angles as the instrument gives them, or spacings if there's no wavelength. Both are inside |

Each may have decimal commas. An angle's spacing is W / (2 sin((angle − zero) / 2)), to four decimals,
and matching goes by that. A line is refused if angle − zero isn't from 1 to 179, or if it's outside
the range.

That run matches nothing, because this instrument's zero has drifted. To find the zero, run it again
with a wide tolerance, by adding `--tolerance 2%`:

    1. Quartz, SiO2
       Explains 7 peaks.
       Its peaks suggest a zero of 0.1881 degrees.

That's the current zero, plus the median of how far its newly explained peaks lie above its nearest
reference angles. A wide tolerance also matches by chance, so if a report's highest and lowest zeros
differ by more than 0.1 degrees, it says so at the top:

    Take care: the suggested zeros differ by more than 0.1 degrees, so at least one is wrong.

That can't catch every wrong zero. **Trust one only from a substance that's surely in the sample and
has few, well-separated peaks.** With a large library, name it with `--known`, as below, since the
first match may be chance. Then go back to the usual tolerance, here with `--zero 0.19`:

    2. Zircon, ZrSiO4
       Explains 4 peaks that no earlier substance did.
       Its peaks suggest a zero of 0.1833 degrees.
       Missing 2 of its 6 reference peaks in the scan, 8% of their strength:
           angle      spacing     strength
         33.9873       2.6500           8%
         38.6974       2.3360          10%
       Outside the scan: 5 reference peaks, 29% of its pattern's strength:
           angle      spacing     strength
         47.8120       1.9080          14%
         ...

A measured peak shows its angle as you wrote it. A reference peak shows where this instrument would
put it, with the zero added, or `-` if no angle reaches it at this wavelength.

**A scan has to reach two of a substance's four strongest peaks,** or that substance can't be found.
They're the strongest of its whole pattern, whatever the range.

## Starting from what you know
If you know that a substance is in the sample, name it with `--known NAME`, and it has its turn before
the search chooses anything. That's the way to find the zero from a standard, since at a wide
tolerance chance matches could take its peaks first. This sand has a little corundum mixed in:

    tmp/powder identify tmp/minerals.idx examples/spiked_sand.txt --wavelength Cu --range 10-45 \
      --tolerance 1% --known Corundum

    1. Corundum, Al2O3
       Named with --known.
       Explains 4 peaks.
       Its peaks suggest a zero of 0.1952 degrees.

Then go back to the usual tolerance, with `--zero 0.1952`. Widen it no more than you need to, since a
known substance takes every peak within it, even another's.

- A substance answers to its whole name, and to the part before its first comma, with the library's
  capitals and accents. So `--known 'Corundum, Al2O3'` works too. A name that nothing answers to is
  refused, after any mistake in the index or the measurement.
- Repeat the option for more substances, which go in the order given. If several answer to one name,
  its turn goes to the best fit. A tie is settled as it is anywhere else, which "Limits" describes.
- Its look-alikes come from the whole library, even those that fit better.
- It still has to meet the two conditions under "How it decides". If it doesn't, it gets no section,
  and the search goes on. Standard error says so, and so does a line at the top of the report for each
  such turn, before any warning about zeros. The exit code is as if it hadn't been named.

      Take care: --known "Silicon" was passed over. It doesn't fit the peaks that were left, or the scan is too short.

## The files
A measurement has a line for each peak, in any order: its spacing in ångströms, and its strength on
any scale. Put spaces, a tab or a semicolon between them. `3,343` is the same as `3.343`, and a line
that starts with `#` is a comment. A library is the same, with a name above each substance's peaks:

    [Halite, NaCl]
    2.821 100
    1.994 55

Save both as UTF-8. A file that starts with a UTF-16 byte order mark, as a spreadsheet's "Unicode
Text" does, is refused. UTF-8's marks are ignored at the very start of any line, so files from Notepad
may be joined.

Write no thousands marks. A peak's line that has both a point and a comma, such as `3.345 2,400`, is
refused. A comma alone is always a decimal mark, so `3,345 2,400` has a strength of 2.4. Different
lines may use different marks, and names and comments may have both.

List every peak that you see, since three may be too few. Without `--range`, the scan has no ends, so
any reference peak that isn't in your list counts as missing, even one that your scan never reached.

A measurement may have up to 500 peaks, counting any that are repeated. A longer one is refused,
since it looks like a whole scan, which nearly everything would match. A library's substances have
no such limit.

A calculated library lists peaks that no classroom scan shows, so `index` leaves out each one that's
under 0.5% of its substance's strongest, and says how many there were. Exactly 0.5% stays, as 1%. If
only one peak would be left, the next strongest stays too, as 1%, and on a tie that's the widest. A
peak that's left out explains nothing, and is neither missing nor counted in the report. An index
from an earlier version keeps such peaks, as 1% each, and gives the answers that it always did.
Making it again drops them.

The values in examples/ are approximate, so supply a real library for real work.

## How it decides
Two peaks match if their spacings differ by no more than the tolerance, which is 0.5% of the
measured spacing unless you choose another. A substance can be proposed if both of these hold:

- Two of its four strongest peaks match, and at least one of those matches an unexplained peak.
- Its peaks that match unexplained ones are stronger, in total, than its missing peaks.

A reference peak that matches a measured one is measured, wherever it lies. Any other is missing,
unless there's a range and its spacing is past those of the ends. Then it's outside the scan, and
counts neither for nor against in the second condition, the best fit or the look-alikes.

Of those, it proposes the one whose spacings and strengths best fit the unexplained peaks, and goes
on until none is left. In a known name's turn, it only chooses among those that answer to the name.
In a large library, a stray peak often matches something by chance. So the report warns of a match
that rests on one or two peaks, and names other substances that would explain the same ones.

## Limits
- The processor needs SSE4.2, which a Core 2 Duo doesn't have. Without it, the program says so and
  exits with 101.
- If memory runs out, the program stops with a message and exits with 102, not 2.
- A whole scan of up to 500 points isn't refused. It's searched as if every point were a peak, and the
  report names many wrong substances. List just the scan's peaks.
- A tie goes to the first substance in the library when the computed scores are exactly equal, as they
  are for the very same peaks. Between different patterns that only tie on paper, rounding decides.
  That goes for `--known` too.
- UTF-16 is only recognized by a byte order mark at the file's start. If the mark is absent, or the
  text was joined onto the end of another file, the refusal may give another reason.
- `index` only replaces an index or an empty file, but a file that's saved under the index's name in
  the build's last moment is replaced whatever it is.

## Size and speed
These are for a made-up library of 300,000 substances, with 35 peaks each on average, on a shared
machine with four cores and AVX-512.

| | Time | Memory | Time on one core, without AVX-512 |
|-|-|-|-|
| Packing 106 MB of text into an index of 44 MB | 0.08 s | 13 MB | 0.3 s |
| Identifying one to three substances, on average | 0.007 s | 5 MB, and at most 10 | 0.02 s |

    bench/make_load.py tmp/load
    bench/time_load.py tmp/load 5 tmp/powder

A search reads the index a block at a time, and checks every block's checksums, which is about a third
of its time. Each block's pair table gives its candidates, and a quick, generous look at their packed
patterns leaves a shortlist. Later rounds only sift that list, and a substance is only scored exactly
if it might win or be a look-alike. Each `--known` reads the names again, which adds 1 or 2 ms.

An index from the program's first version still works. It's read into memory whole and takes about
ten times as long to search, so it's worth making again.

## What's proved
Three gaps apply throughout:
- Reading the options, and passing them to the search, are only tested.
- A rule marked * is proved for an index that's held in memory, as one from a pipe is. An ordinary
  index file goes through the same code, with a checksum on every read, but that's only tested. So is
  searching an index from the first version.
- Most rules are about a run that gives an answer. That a good file is never refused is only tested.

The matches:
- A measured peak is explained exactly when a proposed substance has a peak within the tolerance,
  and it's credited to the first that does. The search neither loses nor adds a measured peak.
- Each proposed substance meets the two conditions above, and explains a peak that the earlier ones
  didn't. src/rules.stet states those conditions, with strengths as the index keeps them: in whole
  percents, and at least 1%. That it's the best fit, and has the name and peaks that the library gave
  it, is only tested.
- The search only stops when no substance in the index meets the conditions.*
- A peak outside the scan counts for nothing in the second condition. With the same peaks left to
  explain, a substance that meets the conditions without a range meets them with any.

Known substances:
- Looking up a name finds every substance in the index that answers to it, and no other. A name that
  finds none is refused.*
- Known substances are proposed first, in the order given, and each has a name that its lookup found.
  A name is only passed over if nothing that it found meets the two conditions at its turn.*

The index, which is made of blocks of substances:
- The step that leaves out very faint peaks keeps every peak of at least 0.5%, and a fainter one only
  to make up a pair. That every substance goes through that step is only tested.
- Once a substance is in a block, the search never overlooks it while it meets the conditions, even
  across a bin boundary or with a range.* Putting every substance of the library in a block, and
  every block in the file, is only tested.
- A pattern reads back with the spacings and percents that were packed.
- Looking up a pattern's peaks gives the same result with AVX-512 as without it.

The report:
- It has a section for each proposed substance, and ends with one row for each measured peak, which
  says whether it's explained, and by which.
- A section ends with a row for each of the substance's peaks that wasn't measured: first the missing
  ones, and then any that are outside the scan, in their own table. That no other peak is shown as
  missing is only tested. So are the counts, titles and remarks, and how a strength is written.
- It has a line for each known name that was passed over, in the order given. That they're at its top,
  and that no other name has one, is only tested.
- A list of suggested zeros is found to disagree just when two of them are over 0.1 degrees apart.
  That the report compares the zeros that it shows, and then prints its warning, is only tested.
- All of it goes by the search's tolerance, and a report's exit code is 1 just when it proposes nothing.

Bad input:
- No index or measurement, however damaged, can crash `identify`, even if the index is an old one.
  That doesn't cover running out of memory, or `index`.
- The search gets as many peaks as the measurement has lines, apart from blank ones and comments, or
  the file is refused. That each peak has the numbers on its line is only tested. So are which lines
  count as comments, and refusing UTF-16 or old Mac line ends.
- A measurement of no peaks, or of more than 500, is refused, and no other is refused for its length.
  That a bad index is reported first is only tested.
- Each peak that's read is in any range that was given. With a wavelength, its angle less the zero is
  from 1 to 179. A range is accepted just when its ends rise and each converts to a spacing.
- No peak is taken from a line that has both a point and a comma, in a measurement or a library.
- A library's usual lines, of two short numbers, are read by a quicker method. It gives the numbers
  that are written, just as the ordinary one would. That no line of a library is lost is only tested.

Your files:
- `identify` changes no file.
- `index` only saves a file whole, and only after checking that it may be replaced. The check itself,
  which allows only an index or an empty file, is only tested. So is checking again after packing, in
  time to save a file that has appeared meanwhile. One that's saved there in the last moment, while
  the index is synced to disk, is still replaced.

## What's only tested
- The bounds on scores change no answer, and the right look-alikes are named. The search is compared
  with a plain one that scores every substance in every round, with or without AVX-512 or a range,
  and for old indexes too. A bound is also compared with the score itself, in the first round and in
  later ones.
- That a known name's turn goes to its best fit, with the right look-alikes. This is compared with the
  plain search too. So is finding a name in an old index. Examples test the `Named with --known.` line,
  the warning on standard error, and which mistake is reported first.
- The trigonometry between angles and spacings, the order of angles that share a spacing, and the
  suggested zero. So are reading the options, and refusing a bad one before any file is read.
- That a peak outside the scan changes neither the best fit nor the look-alikes.
- The ranking, on examples and on noisy mixtures from a made-up library of 100,000. It's a heuristic, and
  names a wrong substance in a few such mixtures out of a hundred.
- The order of a measurement's lines, or repeating one, doesn't change what's proposed. Nor does the
  order of a substance's lines in the library, so of two with the very same peaks, the first wins.
- The rest of reading the text files: names, long numbers, byte order marks, which mistake is
  reported, cutting a library into pieces, turning strengths into percents, and counting the peaks
  that are left out.
- Every substance of a library reads back from the file, with its name, and a sound index is never
  refused.
- An index that's cut short or has a flipped bit is refused. All of it is checked on every run.
- A crash, a power cut or a second run leaves the old index or the new one.
