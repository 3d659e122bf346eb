#!/usr/bin/env python3
"""Runs each command on far more than an instrument records: 5 million samples at the extremes of
their range, 1,000 peaks and 4,000 edits."""
import os
import struct
import subprocess
import sys
from pathlib import Path

sys.dont_write_bytecode = True
import plain_model as model

PEAKS, WIDTH, LOW, HIGH, MS = 1000, 5000, -2**31, 2**31 - 1, 65535


def recheck(*arguments):
    done = subprocess.run([os.environ["PROGRAM"], *arguments], capture_output=True, check=True,
                          encoding="utf-8", timeout=60)
    return done.stdout.splitlines()


one_peak = [LOW] + [HIGH] * (WIDTH - 1)
starts = range(0, PEAKS * WIDTH, WIDTH)
history = []
for start in starts:
    history.append(model.baseline_record(model.Line(start, start + WIDTH, LOW, LOW + 7)))
    history += [model.split_record(start + offset) for offset in (1111, 2222, 3333)]

sample_bytes = struct.pack(f"<{WIDTH}i", *one_peak) * PEAKS + struct.pack("<i", LOW)
file = model.lab_file(model.Settings(MS, LOW, LOW, 1, 1, 98_000), sample_bytes, history)
Path("lab").write_bytes(file)

assert "Edits that can't be replayed: none" in recheck("report", "lab")

total = PEAKS * 5 * MS * (2 * (WIDTH - 1) * (HIGH - LOW) - 7 * WIDTH)
table = recheck("peaks", "lab")
assert len(table) == 4 * PEAKS + 3
assert table[-2].split() == ["Total", f"{total // 10_000}.{total % 10_000:04}"], table[-2]

# Twelve reviewers add notes at the same time.
notes = [f"remark {number}" for number in range(12)]
reviewers = [subprocess.Popen([os.environ["PROGRAM"], "note", "lab", "--by", "bo", note])
             for note in notes]
assert [reviewer.wait() for reviewer in reviewers] == [0] * len(notes)
assert Path("lab").read_bytes().startswith(file)
report = recheck("report", "lab")
assert all(report.count(f'     "{note}"') == 1 for note in notes)

# `pack` writes the same bytes as the model does.
with open("listing", "w") as listing:
    listing.write(f"batch B1\ninterval_ms {MS}\nbaseline {LOW} {LOW}\nleast_height 1\n")
    listing.write("main_peak_at 1\nleast_purity 98\n")
    listing.write(f"samples {' '.join(map(str, one_peak))}\n" * PEAKS + f"samples {LOW}\n")
    head = "2027-01-15T08:00:00Z ann"
    for start in starts:
        listing.write(f"redraw {head} {start} {start + WIDTH} {LOW} {LOW + 7}\n")
        listing.writelines(f"split {head} {start + offset}\n" for offset in (1111, 2222, 3333))

recheck("pack", "listing", "packed")
assert Path("packed").read_bytes() == file
