#!/usr/bin/env python3
"""Draws small runs that are full of dips, valleys and ties, and reports each against limits on both
sides of the model's second look, before and after the edits. Just the passes that don't survive it may
be called doubtful, and just the doubts that are gone may be called removed."""
import random
import sys
from collections import Counter

sys.dont_write_bytecode = True
import plain_model as model
from program import recheck, write_lab
from random_runs import ROUGH, random_run


def check(seed, settings, samples, history, stages):
    """Returns the words that the doubt was flagged with, or None."""
    write_lab(settings, samples, history)
    done = recheck("report", "lab")
    doubts = model.doubt_lines(settings, samples, stages[-1])
    context = seed, settings, samples, doubts, done.stdout, done.stderr
    assert done.stdout.split("\nAfter all edits: ")[1].splitlines()[1:-4] == doubts, context
    verdicts = {model.result(settings, samples, peaks).verdict for peaks in stages}
    cut_offs = model.cut_off_lines(settings, samples)
    assert done.returncode == int(any([doubts, len(verdicts) > 1, cut_offs])), context
    return doubts[0].split(":")[0] if doubts else None


seen = Counter()
for seed in range(1000):
    # An edit that can't be made is flagged, so the exit code would say nothing of doubts.
    settings, samples, history, stages = random_run(
        random.Random(seed), level_sets=[ROUGH], least_heights=[0, 1, 2, 5, 6],
        kinds=["split", "redraw"], only_edits_that_apply=True)
    purity = model.result(settings, samples, stages[-1]).purity
    limits = {100_000}
    if purity is not None:
        second, start, end = model.second_look(settings, samples, stages[-1])
        main = model.main_peak(settings, stages[-1])
        seen["cut before"] += main.start < start
        seen["cut after"] += end < main.end
        limits = {min(limit, 100_000) for limit in (second, second + 1, purity, purity + 1)}
    if history and model.result(settings, samples, stages[0]).purity is not None:
        earlier = model.second_look(settings, samples, stages[0]).purity
        limits |= {earlier, min(earlier + 1, 100_000)}
    for limit in limits:
        seen[check(seed, settings._replace(least_purity=limit), samples, history, stages)] += 1

assert seen["! DOUBTFUL PASS"] >= 300 and seen[None] >= 300, seen
assert seen["! DOUBT REMOVED BY EDITS"] >= 30, seen
assert seen["cut before"] >= 100 and seen["cut after"] >= 100, seen
