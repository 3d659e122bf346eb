#!/usr/bin/env python3
"""Draws small runs that are full of dips, valleys and ties, with windows that end on or beside a
sample, or after the last, and limits on or beside a share. Each report has to be the one without
limits, and then just what the model gives."""
import math
import random
import sys
from collections import Counter

sys.dont_write_bytecode = True
import impurity_model
import plain_model as model
from impurity_model import Limits, Named
from program import recheck, write_lab, write_limits
from random_runs import random_run


def random_limits(rng, settings, samples, stages):
    positions = [rng.randrange(len(samples)) for _ in range(rng.randrange(8))]
    positions += rng.sample([len(samples) - 1, len(samples), 10**6], rng.choice([0, 0, 0, 1, 2]))
    times = sorted({max(at * settings.ms + rng.choice([-1, 0, 0, 0, 1]), 0) for at in positions})
    windows = list(zip(times, times[1:]))
    rng.shuffle(windows)
    ignored = windows[:rng.randrange(3)]
    named = [Named(f"N{number}", *window, 0)
             for number, window in enumerate(windows[len(ignored):][:3])]
    limits = Limits(ignored, named, 0, 0, 0)

    states = [impurity_model.rows_of(settings, samples, limits, peaks) for peaks in stages]
    if not impurity_model.no_verdict(states[-1]):
        states += [states[-1], *impurity_model.second_looks(settings, samples, limits, stages[-1])]
        if not impurity_model.no_verdict(states[0]):
            states[:0] = impurity_model.second_looks(settings, samples, limits, stages[0])
    states = [rows for rows in states if not impurity_model.no_verdict(rows)]
    if not states:
        return limits

    def near(name):
        rows = rng.choice(states[-3:] if rng.random() < 0.6 else states)
        share = math.ceil(impurity_model.exact_shares(limits, rows)[name])
        return max(share - (rng.random() < 0.15), 0)

    limits = limits._replace(threshold=rng.choice([0, *map(near, impurity_model.allowed(limits))]))
    return limits._replace(named=[limit._replace(most=near(limit.name)) for limit in named],
                           unnamed=near("unnamed"), total=near("total"))


WANTED = ["PASS -> ", "FAIL -> ", ") -> ", "-> NO VERDICT", "DOUBTFUL IMPURITY: N",
          "DOUBTFUL IMPURITY: unnamed", "DOUBTFUL IMPURITY: total", "all edits: PASS",
          "all edits: FAIL", "no main peak", "negative area", "area is zero", ": ignored",
          "not in the total", "PAST THE RUN: N0", "PAST THE RUN: N1", "EDITS: N",
          "EDITS: unnamed", "EDITS: total"]

seen = Counter()
for seed in range(3000):
    rng = random.Random(seed)
    settings, samples, history, stages = random_run(rng)
    limits = random_limits(rng, settings, samples, stages)
    write_lab(settings, samples, history)
    write_limits(impurity_model.file_lines(limits))

    lines = impurity_model.report_lines(settings, samples, limits, stages)
    section = "".join(f"\n{line}" for line in lines) + "\n"
    plain, done = recheck("report", "lab"), recheck("report", "lab", "--limits", "limits")
    context = seed, limits, section, done.returncode, done.stdout, done.stderr
    assert done.stdout == plain.stdout + section, context
    assert done.returncode == int(plain.returncode == 1 or "\n!" in section), context
    seen.update(words for words in WANTED if words in section)
    if "DOUBTFUL" in section:
        first, second = (impurity_model.outcomes(limits, rows) for rows
                         in impurity_model.second_looks(settings, samples, limits, stages[-1]))
        seen.update((first[name][0], second[name][0]) for name in first
                    if first[name] != second[name])

# A limit can fail just one way of the second look, or both with different shares.
WAYS = [("FAIL", "PASS"), ("PASS", "FAIL"), ("FAIL", "FAIL")]
assert all(seen[kind] >= 20 for kind in WANTED + WAYS), seen
