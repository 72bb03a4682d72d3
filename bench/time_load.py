#!/usr/bin/env python3
"""Times builds in turn on a load from make_load.py, and checks that their reports are the same.

    bench/time_load.py FOLDER ROUNDS PROGRAM...
"""
import glob
import os
import statistics
import sys
import time

folder, rounds, programs = sys.argv[1], int(sys.argv[2]), sys.argv[3:]


def run(commands, output):
    """Runs the commands one after another, and returns the milliseconds that they took."""
    with open(output, "w") as file:
        actions = [(os.POSIX_SPAWN_DUP2, file.fileno(), 1)]
        start = time.perf_counter()
        for command in commands:
            _, status = os.waitpid(os.posix_spawn(command[0], command, os.environ, file_actions=actions), 0)
            assert os.waitstatus_to_exitcode(status) in (0, 1), command
        return 1000 * (time.perf_counter() - start)


times = {program: [] for program in programs}
reports = set()
for _ in range(rounds):
    for program in programs:
        index, output = f"{folder}/library.idx", f"{folder}/reports"
        if os.path.exists(index):
            os.remove(index)
        searches = [
            [program, "identify", index, peaks, "--tolerance", peaks.split("-")[-1] + "%"]
            for peaks in sorted(glob.glob(f"{folder}/peaks-*"))
        ]
        indexing = run([[program, "index", f"{folder}/library.txt", index]], output)
        times[program].append((indexing, run(searches, output)))
        with open(output) as file:
            reports.add(file.read())

for program in programs:
    indexing, searching = map(statistics.median, zip(*times[program]))
    print(f"{program}: {indexing:.0f} ms to index, {searching:.0f} ms for all the searches")
assert len(reports) == 1, "the reports differ"
