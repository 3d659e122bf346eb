#!/usr/bin/env python3
"""Takes a second look at 5 million samples, in the shapes that could make it slow: those where a
valley's walls are far away, those with the most valleys or peaks, and one that's nearly all dip."""
import sys

sys.dont_write_bytecode = True
import plain_model as model
from program import recheck, write_lab

HALF, HIGH = 2_500_000, 2**31 - 1
LAST = 2 * HALF


def expect_doubt(shape, samples, main_at, doubt, least_purity=100_000, history=()):
    settings = model.Settings(1000, 0, 0, 5, main_at, least_purity)
    write_lab(settings, samples, history)
    done = recheck("report", "lab", cpu_seconds=5)
    context = shape, done.returncode, done.stdout, done.stderr
    assert done.returncode == int(any([doubt, model.cut_off_lines(settings, samples)])), context
    doubts = ["! DOUBTFUL PASS: {}% FAIL with dips filled and the main peak from {} to {} s"
              .format(*doubt)] if doubt else []
    final, *below = done.stdout.split("\nAfter all edits: ")[1].splitlines()[:-4]
    assert final.endswith("PASS") and below == doubts, context


expect_doubt("a flat top", [0, *[9] * (LAST - 1), 0], HALF, None)
expect_doubt("a flat floor", [9, *[1] * (LAST - 1), 9], HALF, ("0.000", HALF, HALF + 1))
expect_doubt("a hill", [*range(HALF), *range(HALF, -1, -1)], HALF, None)
expect_doubt("a bowl", [*range(HALF + 1, 1, -1), *range(1, HALF + 2)], 0, ("50.000", 0, HALF))
expect_doubt("shallow teeth", [5, 9] * HALF + [5], HALF, None)
expect_doubt("deep teeth", [1, 9] * HALF + [1], HALF, ("0.000", HALF, HALF + 2))

# The dips cancel all but 1 µV·s of each impurity.
expect_doubt("the most peaks", [0, HIGH, 0] + [859, -858] * (HALF - 1), 1, ("49.999", 0, 2), 99_000)

# The new baseline is above all of a wide impurity but its first samples, which make up for that.
under_line = model.baseline_record(model.Line(2, LAST, 2, 3))
expect_doubt("a wide dip", [0, HIGH, 0, 3 * HALF + HIGH // 100] + [1] * (LAST - 3), 1,
             ("98.555", 0, 2), 98_600, [under_line])
