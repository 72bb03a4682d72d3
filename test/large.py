#!/usr/bin/env python3
"""Runs the built program on a made-up library of 100,000 substances, and on noisy mixtures."""
import math
import os
import random
import re
import subprocess

SUBSTANCES = 100_000
MIXTURES = 25  # of each kind
COPPER = 1.5406
ZERO = 0.2

rng = random.Random(1)


def powder(*arguments):
    command = [os.environ["PROGRAM"], *arguments]
    return subprocess.run(command, check=True, stdout=subprocess.PIPE, text=True).stdout


def make_pattern():
    """Returns 6 to 40 peaks, mostly weak, with the strongest among the wider spacings."""
    widest = rng.uniform(3, 9)
    spacings = sorted(1.1 * (widest / 1.1) ** rng.random() for _ in range(rng.randint(6, 40)))
    strongest = rng.choice(spacings[len(spacings) // 2 :])
    return [(d, 100 if d == strongest else 1 + int(70 * rng.random() ** 3)) for d in spacings]


def measure(pattern, amount):
    """Shifts the spacings by about 0.12% and the strengths by about 30%, and loses faint peaks."""
    peaks = [(d * rng.gauss(1, 0.0012), s * amount * rng.lognormvariate(0, 0.3)) for d, s in pattern]
    return [(d, s) for d, s in peaks if s > 2]


def peak_lines(peaks):
    return "".join(f"{d:.4f} {s:g}\n" for d, s in peaks)


def identify(peaks):
    """Returns the ids that were proposed, once it has checked that every peak is listed."""
    with open("peaks.txt", "w") as file:
        file.write(peak_lines(peaks))
    matches, listing = powder("identify", "library.idx", "peaks.txt").split("Measured peaks\n")
    rows = [row.split() for row in listing.splitlines()[1:]]
    assert [row[0] for row in rows] == [f"{d:.4f}" for d, _ in sorted(peaks, reverse=True)]
    proposed = re.findall(r"^\d+\. S(\d+)$", matches, re.MULTILINE)
    assert {f"S{id}" for id in proposed} == {row[-1] for row in rows} - {"unexplained"}
    return {int(id) for id in proposed}


def angle_of(spacing):
    return 2 * math.degrees(math.asin(COPPER / (2 * spacing))) + ZERO


def identify_scan(peaks, end):
    """Like `identify`, for the peaks up to an angle, once it has checked their spacings."""
    seen = sorted((round(angle_of(d), 4), s) for d, s in peaks if angle_of(d) <= end)
    with open("angles.txt", "w") as file:
        file.write(peak_lines(seen))
    options = ["--wavelength", "Cu", "--zero", str(ZERO), "--range", f"5-{end}"]
    report = powder("identify", "library.idx", "angles.txt", *options)
    matches, listing = report.split("Measured peaks\n")
    assert [row.split()[:2] for row in listing.splitlines()[1:]] == [
        [f"{angle:.4f}", f"{COPPER / (2 * math.sin(math.radians(angle - ZERO) / 2)):.4f}"]
        for angle, _ in seen
    ]
    return {int(id) for id in re.findall(r"^\d+\. S(\d+)$", matches, re.MULTILINE)}


library = [make_pattern() for _ in range(SUBSTANCES)]
with open("library.txt", "w") as file:
    for id, pattern in enumerate(library):
        file.write(f"[S{id}]\n{peak_lines(pattern)}")
powder("index", "library.txt", "library.idx")
assert os.path.getsize("library.idx") < 100 * SUBSTANCES

for id in [0, SUBSTANCES - 1]:
    assert identify(library[id]) == {id}

# With other seeds, noise makes a wrong substance fit best in a few mixtures out of a hundred.
for amounts in [[1], [1, 0.5], [1, 0.6, 0.3]]:
    for _ in range(MIXTURES):
        ids = rng.sample(range(SUBSTANCES), len(amounts))
        peaks = [peak for id, amount in zip(ids, amounts) for peak in measure(library[id], amount)]
        assert identify(peaks) == set(ids), ids

# The longest list that's allowed covers every spacing, so it makes every substance a candidate.
identify([(1.1 * 8.2 ** (step / 499), 1) for step in range(500)])

identify_scan([(2.3 * 4 ** (step / 499), 1) for step in range(500)], 40)

# A faint standard comes first at a wide tolerance, wherever it is in the library. So do several
# among the longest list of peaks.
for known, listed in [
    ([0], library[500] + [(d, s / 10) for d, s in library[0]]),
    ([SUBSTANCES - 1], library[500] + [(d, s / 10) for d, s in library[-1]]),
    ([SUBSTANCES - 1, 0, 1024], [(1.1 * 8.2 ** (step / 499), 1) for step in range(500)]),
]:
    with open("peaks.txt", "w") as file:
        file.write(peak_lines(listed))
    options = [f"--known=S{id}" for id in known]
    report = powder("identify", "library.idx", "peaks.txt", "--tolerance", "2%", *options)
    named = re.findall(r"^(\d+)\. S(\d+)\n   Named with --known\.$", report, re.MULTILINE)
    assert named == [(str(position + 1), str(id)) for position, id in enumerate(known)]

# A scan that stops at 40 degrees finds a substance however much of it lies beyond, so long as it
# reaches two of its four strongest peaks. Fewer than five peaks could as well be another's.
found = 0
for id, pattern in enumerate(library[:200]):
    keys = sorted(pattern, key=lambda peak: peak[::-1])[-4:]
    if sum(angle_of(d) < 40 for d, _ in keys) >= 2 and sum(angle_of(d) < 40 for d, _ in pattern) >= 5:
        assert identify_scan(pattern, 40) == {id}
        found += 1
assert found > 100

# A whole scan, given by mistake in place of its peaks, is refused.
with open("scan.txt", "w") as file:
    file.write(peak_lines((1 + step / 500, 1) for step in range(4000)))
command = [os.environ["PROGRAM"], "identify", "library.idx", "scan.txt"]
run = subprocess.run(command, capture_output=True, text=True)
assert (run.returncode, run.stdout) == (2, "") and "whole scan" in run.stderr

# An index this large is searched on every core, and at 2% its blocks are read again in later rounds.
with open("peaks.txt", "w") as file:
    file.write(peak_lines(peaks))
search = ["identify", "library.idx", "peaks.txt", "--tolerance", "2%"]
report = powder(*search)
os.environ["STET_CORES"] = "1"
assert powder(*search) == report
del os.environ["STET_CORES"]

# It's the same library if each substance came in its own file from Notepad, but not in UTF-16.
text = "".join(f"\ufeff[S{id}]\n{peak_lines(pattern)}" for id, pattern in enumerate(library))
with open("joined.txt", "w", encoding="utf-8", newline="\r\n") as file:
    file.write(text)
powder("index", "joined.txt", "joined.idx")
assert powder("identify", "joined.idx", *search[2:]) == report
with open("joined.txt", "w", encoding="utf-16", newline="\r\n") as file:
    file.write(text)
command = [os.environ["PROGRAM"], "index", "joined.txt", "joined.idx"]
run = subprocess.run(command, capture_output=True, text=True)
assert (run.returncode, run.stdout) == (2, "") and "UTF-16" in run.stderr

with open("library.idx", "rb") as file:
    index = file.read()
for at in rng.sample(range(8, len(index)), 10):
    with open("library.idx", "wb") as file:
        file.write(index[:at] + bytes([index[at] ^ 1]) + index[at + 1 :])
    run = subprocess.run([os.environ["PROGRAM"], *search], capture_output=True, text=True)
    assert (run.returncode, run.stdout) == (2, "") and "the index is damaged" in run.stderr, at
