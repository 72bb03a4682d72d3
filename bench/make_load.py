#!/usr/bin/env python3
"""Writes a class's load into a folder: a made-up library of 300,000, and 100 measurements.

    bench/make_load.py FOLDER [SEED]
"""
import os
import random
import sys

SUBSTANCES = 300_000
MEASUREMENTS = 100

folder = sys.argv[1]
rng = random.Random(int(sys.argv[2]) if len(sys.argv) > 2 else 1)


def any_spacing(widest):
    return 1.1 * (widest / 1.1) ** rng.random()


def make_pattern():
    """Returns 10 to 60 peaks, mostly weak, with the strongest among the wider spacings."""
    widest = rng.uniform(3, 12)
    spacings = sorted((any_spacing(widest) for _ in range(rng.randint(10, 60))), reverse=True)
    strongest = rng.choice(spacings[: len(spacings) // 2])
    return [(d, 100 if d == strongest else 1 + int(70 * rng.random() ** 3)) for d in spacings]


def measure(pattern, amount):
    """Shifts the spacings by about 0.1% and the strengths by about 30%, and loses faint peaks."""
    peaks = [(d * rng.gauss(1, 0.001), s * amount * rng.lognormvariate(0, 0.3)) for d, s in pattern]
    return [(d, s) for d, s in peaks if s > 2]


def make_mixture():
    while True:
        amounts = [1, 0.6, 0.3][: rng.randint(1, 3)]
        peaks = [peak for amount in amounts for peak in measure(rng.choice(library), amount)]
        peaks += [(any_spacing(12), rng.uniform(2, 8)) for _ in range(rng.randint(1, 5))]
        if 20 <= len(peaks) <= 120:
            return sorted(peaks, reverse=True)


def peak_lines(peaks):
    return "".join(f"{d:.4f} {s:g}\n" for d, s in peaks)


os.makedirs(folder, exist_ok=True)
library = [make_pattern() for _ in range(SUBSTANCES)]
with open(f"{folder}/library.txt", "w") as file:
    for id, pattern in enumerate(library):
        file.write(f"[Substance {id}]\n{peak_lines(pattern)}")

# A measurement's name ends with its tolerance.
for number in range(MEASUREMENTS):
    with open(f"{folder}/peaks-{number:02}-{'1' if number % 5 == 4 else '0.5'}", "w") as file:
        file.write(peak_lines(make_mixture()))
