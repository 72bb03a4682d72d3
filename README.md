# Name That Powder

Identifies crystalline powders from their X-ray diffraction peaks. It packs a reference library
into a small index of peak pairs, looks a measurement up in it, checks each candidate's full
pattern, and then searches the unexplained peaks for further substances.

    stet build -o tmp/powder
    tmp/powder index examples/minerals.txt tmp/minerals.idx
    tmp/powder identify tmp/minerals.idx examples/sand.txt
    tmp/powder identify tmp/minerals.idx examples/sand.txt --tolerance 0.3%

The report gives each match and the peaks that are missing from it, and then every measured peak.
Here's a part of it:

    2. Zircon, ZrSiO4
       Explains 5 peaks that no earlier substance did.
       Missing 6 of its 11 reference peaks, 22% of its pattern's strength:
         spacing     strength
          2.6500           8%
          ...
    Measured peaks
         spacing     strength
          ...
          3.3040          700  explained by 2. Zircon, ZrSiO4
          2.9540           45  unexplained

The exit code is 0 on success, 1 if no substance matched, and 2 for any error.

## The files
A measurement has a line for each peak, in any order: its spacing in ångströms, and its strength on
any scale. Put spaces, a tab or a semicolon between them. `3,343` is the same as `3.343`, and a line
that starts with `#` is a comment. A library is the same, with a name above each substance's peaks:

    [Halite, NaCl]
    2.821 100
    1.994 55

The values in examples/ are approximate, so supply a real library for real work.

## How it decides
Two peaks match if their spacings differ by no more than the tolerance, which is 0.5% of the
measured spacing unless you choose another. A substance can be proposed if both of these hold:

- Two of its four strongest peaks match, and at least one of those matches an unexplained peak.
- Its peaks that match unexplained ones are stronger, in total, than its missing peaks.

Of those, it proposes the one whose spacings and strengths best fit the unexplained peaks, and goes
on until none is left. In a large library, a stray peak often matches something by chance. So the
report warns of a match that rests on one or two peaks, and names other substances that would
explain the same ones.

## Size and speed
These are for a made-up library of 300,000 substances, with 35 peaks each on average, on a shared
machine with four cores and AVX-512.

| | Time | Memory | Time on one core, without AVX-512 |
|-|-|-|-|
| Packing 106 MB of text into an index of 44 MB | 0.08 s | 13 MB | 0.3 s |
| Identifying one to three substances, on average | 0.007 s | 5 MB, and at most 10 | 0.02 s |

    bench/make_load.py tmp/load
    bench/time_load.py tmp/load 5 tmp/powder

A search reads the index a block at a time, and checks every block's checksums, which is about a third
of its time. Each block's pair table gives its candidates, and a quick, generous look at their packed
patterns leaves a shortlist. Later rounds only sift that list, and a substance is only scored exactly
if it might win or be a look-alike.

An index from the program's first version still works. It's read into memory whole and takes about
ten times as long to search, so it's worth making again.

## What's proved
- A measured peak is explained exactly when a proposed substance has a peak within the tolerance,
  and it's credited to the first that does. The search neither loses nor adds a measured peak.
- Each proposed substance explains a peak that the earlier ones didn't.
- A substance's missing peaks are exactly those with no measured peak within the tolerance.
- The bins worked out for a peak cover every spacing within its tolerance, across any boundary.
  Looking those bins up in the index is only tested.
- No file, however damaged, can crash the code that decodes an index's directory, pair tables,
  patterns and names. Fetching its bytes and weighing its patterns are only tested.
- Looking up a pattern's peaks gives the same result with AVX-512 as without it.
- `identify` changes no file. `index` only saves, and only after its check that the file may be
  replaced. The check itself, which allows only an index or an empty file, is tested.

## What's only tested
- The index finds the same candidates as a scan of the whole library, and peaks at the very edge of
  the tolerance match across many bin boundaries.
- The shortlists and the bounds on scores change no answer, with or without AVX-512. The search is
  compared with a plain one that scores every substance in every round, for old indexes too.
- The ranking, on examples and on noisy mixtures from the library of 100,000. It's a heuristic, and
  names a wrong substance in a few such mixtures out of a hundred.
- The quick way of reading a library agrees with a plain one.
- Reading the text files, reading back what was packed, and the report's text.
- An index that's cut short or has a flipped bit is refused. All of it is checked on every run.
- A crash, a power cut or a second run leaves the old index or the new one.
