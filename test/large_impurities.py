#!/usr/bin/env python3
"""Checks limits on 5 million samples with 1,000 peaks and 4,000 edits, in the shapes that could
make that slow, and on the most peaks and valleys that as many samples can hold."""
import sys
import time

sys.dont_write_bytecode = True
import plain_model as model
from program import recheck, write_lab, write_limits

PEAKS, WIDTH, EDITS, LOW, HIGH = 1000, 5000, 4000, -2**31, 2**31 - 1
LAST = PEAKS * WIDTH


def impurity_lines(shape, samples, history, limits, level=0, ms=1000, cpu_seconds=5):
    write_lab(model.Settings(ms, level, level, 1, 1, 0), samples, history)
    write_limits(limits)
    started = time.monotonic()
    done = recheck("report", "lab", "--limits", "limits", cpu_seconds=cpu_seconds)
    print(f"{shape}: {time.monotonic() - started:.2f} s")
    assert done.returncode == int("\n!" in done.stdout), (shape, done.returncode, done.stderr)
    assert "Edits that can't be replayed: none" in done.stdout, shape
    return done.stdout.split("\n\n")[-1].splitlines()


def splits_in(starts):
    return [model.split_record(start + offset) for start in starts for offset in (1000, 2000, 3000)]


BOTH_PASS = ["Impurities before any edit: PASS", "Impurities after all edits: PASS"]
starts = range(0, LAST, WIDTH)
even_peaks = ([LOW] + [HIGH] * (WIDTH - 1)) * PEAKS + [LOW]

# Every impurity has a name of its own, and the areas are as large as they can be.
history = splits_in(starts[1:])
history += [model.baseline_record(model.Line(at, at + WIDTH, LOW, LOW)) for at in starts]
names = [f"named N{at} {at * 65} {(at + WIDTH) * 65} 0.1" for at in starts[1:]]
lines = impurity_lines("a name for each peak", even_peaks, history,
                       names + ["unnamed 0", "total 99.9"], LOW, 65_000)
assert lines[:2] == BOTH_PASS and len(lines) == 2 + PEAKS + 1 + 4 * PEAKS - 3, lines[:9]
assert lines[2:PEAKS + 1] == [
    f"  N{at}: 0.100% PASS, limit 0.100%, window {at * 65} to {(at + WIDTH) * 65} s"
    for at in starts[1:]]

# Each baseline changes the area of every peak.
wide_lines = [model.baseline_record(model.Line(0, LAST, LOW, LOW + number % 7))
              for number in range(EDITS)]
for shape, history, peak_count in [
    ("baselines under all the peaks", wide_lines, PEAKS),
    ("splits, and then such baselines", splits_in(starts[:500]) + wide_lines[1500:], PEAKS + 1500),
]:
    lines = impurity_lines(shape, even_peaks, history, ["unnamed 0.2", "total 100"], LOW)
    assert lines[:2] == BOTH_PASS and len(lines) == 4 + peak_count, (shape, lines[:9])

# Each split takes one sample off a peak that's nearly the whole run, and leaves it a new top.
narrow_peaks = [0, 9] * (PEAKS - 1)
ramp = narrow_peaks + [0, *range(1, LAST - len(narrow_peaks)), 0]
history = [model.split_record(LAST - number) for number in range(1, EDITS + 1)]
lines = impurity_lines("splits of one wide peak", ramp, history,
                       [f"named Late {LAST - 2000} {LAST} 50", "unnamed 100", "total 100"])
assert lines[:3] == ["Impurities before any edit: FAIL",
                     "! Entry 2000 moved Late: 100.000% FAIL -> 0.080% PASS",
                     "Impurities after all edits: PASS"], lines[:9]

# The dips cancel all but 1 µV·s of each impurity.
lines = impurity_lines("the most peaks", [0, HIGH, 0] + [859, -858] * (LAST // 2 - 1), [],
                       ["unnamed 1", "total 1"], cpu_seconds=15)
assert lines[:3] == BOTH_PASS + ["! DOUBTFUL IMPURITY: total 50.001% FAIL"], lines[:9]
assert len(lines) == 5 + LAST // 2

# Each sample of a flat floor is a valley, so the second look has as many parts as there can be.
lines = impurity_lines("the most valleys", [0, 99 * LAST, 0, 3] + [1] * (LAST - 5) + [3, 0], [],
                       [f"named All 0 {LAST // 2} 2", "unnamed 0", "total 2"], cpu_seconds=15)
assert lines[:3] == BOTH_PASS + ["! DOUBTFUL IMPURITY: unnamed 0.001% FAIL"], lines
