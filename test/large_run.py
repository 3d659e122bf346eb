#!/usr/bin/env python3
"""Runs each command on far more than an instrument records: 5 million samples at the extremes of
their range, 1,000 peaks and 4,000 edits."""
import subprocess
import sys
from pathlib import Path

sys.dont_write_bytecode = True
import plain_model as model
from program import PROGRAM, recheck, write_lab

PEAKS, WIDTH, LOW, HIGH, MS = 1000, 5000, -2**31, 2**31 - 1, 65535


def lines_of(*arguments):
    done = recheck(*arguments)
    assert done.returncode == 0, arguments
    return done.stdout.splitlines()


one_peak = [LOW] + [HIGH] * (WIDTH - 1)
starts = range(0, PEAKS * WIDTH, WIDTH)
history = []
for start in starts:
    history.append(model.baseline_record(model.Line(start, start + WIDTH, LOW, LOW + 7)))
    history += [model.split_record(start + offset) for offset in (1111, 2222, 3333)]

file = write_lab(model.Settings(MS, LOW, LOW, 1, 1, 98_000), one_peak * PEAKS + [LOW], history)

assert "Edits that can't be replayed: none" in lines_of("report", "lab")

total = PEAKS * 5 * MS * (2 * (WIDTH - 1) * (HIGH - LOW) - 7 * WIDTH)
table = lines_of("peaks", "lab")
assert len(table) == 4 * PEAKS + 3
assert table[-2].split() == ["Total", f"{total // 10_000}.{total % 10_000:04}"], table[-2]

# Twelve reviewers add notes at the same time.
notes = [f"remark {number}" for number in range(12)]
reviewers = [subprocess.Popen([PROGRAM, "note", "lab", "--by", "bo", note]) for note in notes]
assert [reviewer.wait() for reviewer in reviewers] == [0] * len(notes)
assert Path("lab").read_bytes().startswith(file)
report = lines_of("report", "lab")
assert all(report.count(f'     "{note}"') == 1 for note in notes)

# `pack` writes the same bytes as the model does.
with open("listing", "w") as listing:
    listing.write(f"batch B1\ninterval_ms {MS}\nbaseline {LOW} {LOW}\nleast_height 1\n")
    listing.write("main_peak_at 1\nleast_purity 98\n")
    listing.write(f"samples {' '.join(map(str, one_peak))}\n" * PEAKS + f"samples {LOW}\n")
    head = "2027-01-15T08:00:00Z ann"
    for start in starts:
        listing.write(f"redraw {head} {start} {start + WIDTH} {LOW} {LOW + 7}\n")
        listing.writelines(f"split {head} {start + offset}\n" for offset in (1111, 2222, 3333))

lines_of("pack", "listing", "packed")
assert Path("packed").read_bytes() == file
