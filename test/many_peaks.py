#!/usr/bin/env python3
"""Replays a long history over very many peaks, as noise gives when the least height is low. The
work mustn't grow with the entries times the peaks."""
import sys

sys.dont_write_bytecode = True
import plain_model as model
from program import recheck, write_lab

PEAKS, ENTRIES = 100_000, 20_000

# Each takes the start of a peak that's 2 samples wide. It's given with what the report says of it.
KINDS = {
    "a baseline": (lambda at: model.baseline_record(model.Line(at, at + 2, 1, 1)), "FAIL -> "),
    "a split": (lambda at: model.split_record(at + 1), "FAIL -> "),
    "a split between peaks": (lambda at: model.split_record(at + 2), "isn't inside a peak"),
    "a baseline into a peak": (lambda at: model.baseline_record(model.Line(0, at + 1, 0, 0)),
                               "ends inside a peak"),
    "a baseline under nothing": (lambda at: model.baseline_record(model.Line(at + 2, at + 3, 0, 0)),
                                 "no peak above it"),
    "a result": (lambda at: model.result_record(model.Result(model.PASS, None, [(at, at + 2, 1)])),
                 "saved 0.0001 µV·s, recalculated 9.0000"),
    "a note": (lambda _: model.note_record(), "added a note"),
}

samples = [0, 9, 0] * PEAKS + [0]
starts = range(0, 3 * PEAKS, 3 * PEAKS // ENTRIES)
for kind, (record_at, words) in KINDS.items():
    history = map(record_at, starts)
    write_lab(model.Settings(1000, 0, 0, 1, starts[-1], 98_000), samples, history)
    # A split also moves the later peaks along, and a result prints two dozen lines.
    cpu_seconds = 15 if kind in ("a split", "a result") else 2
    report = recheck("report", "lab", cpu_seconds=cpu_seconds)
    assert report.returncode == int("\n!" in report.stdout), (kind, report.returncode)
    assert report.stdout.count(words) == ENTRIES, kind
    assert recheck("peaks", "lab", cpu_seconds=cpu_seconds).returncode == 0, kind
