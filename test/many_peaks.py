#!/usr/bin/env python3
"""Replays a long history over very many peaks, as noise gives when the least height is low. The
work mustn't grow with the entries times the peaks."""
import os
import resource
import struct
import subprocess
import sys
from pathlib import Path

sys.dont_write_bytecode = True
import plain_model as model

PEAKS, ENTRIES, CPU_SECONDS = 100_000, 20_000, 10


def recheck(*arguments):
    def limit():
        resource.setrlimit(resource.RLIMIT_CPU, (CPU_SECONDS, CPU_SECONDS))

    return subprocess.run([os.environ["PROGRAM"], *arguments], capture_output=True,
                          encoding="utf-8", preexec_fn=limit)


# Each takes the start of a peak that's 2 samples wide. It's given with what the report says of it.
KINDS = {
    "a baseline": (lambda at: model.baseline_record(model.Line(at, at + 2, 1, 1)), "FAIL -> "),
}

sample_bytes = struct.pack("<3i", 0, 9, 0) * PEAKS
starts = range(0, 3 * PEAKS, 3 * PEAKS // ENTRIES)
for kind, (record_at, words) in KINDS.items():
    history = map(record_at, starts)
    file = model.lab_file(model.Settings(1000, 0, 0, 1, starts[-1], 98_000), sample_bytes, history)
    Path("lab").write_bytes(file)
    report = recheck("report", "lab")
    assert report.returncode == int("\n!" in report.stdout), (kind, report.returncode)
    assert report.stdout.count(words) == ENTRIES, kind
    assert recheck("peaks", "lab").returncode == 0, kind
