#!/usr/bin/env python3
"""Writes random laboratory files, and checks that the built program flags what the model does."""
import os
import random
import re
import struct
import subprocess
import sys
from collections import Counter
from pathlib import Path

sys.dont_write_bytecode = True
import plain_model as model

TOPICS = ["Edits that changed the verdict", "Edits that can't be replayed",
          "Results that are unexplained", "Results that were reproduced"]
CHANGED, IMPOSSIBLE, UNEXPLAINED, REPRODUCED = TOPICS


def tampered(rng, saved):
    choices = [saved._replace(verdict=(saved.verdict + 1) % 3),
               saved._replace(purity=(saved.purity or 0) + 1)]
    if saved.peaks:
        start, end, area = saved.peaks[-1]
        choices += [saved._replace(peaks=saved.peaks[:-1]),
                    saved._replace(peaks=saved.peaks[:-1] + [(start, end, area - 1)])]
    return rng.choice(choices)


def random_case(rng):
    """Returns a file, and the entries that the report should list under each topic."""
    scale = rng.choice([1, 7, 2**31 // 20])
    count = rng.randint(2, 24)

    def low_level():
        return rng.randint(-2 * scale, 2 * scale)

    samples = [rng.choice([-2 * scale, rng.randint(0, 20 * scale)]) for _ in range(count)]
    settings = model.Settings(rng.choice([1, 333, 65535]), low_level(), low_level(),
                              rng.randint(0, 8 * scale), rng.randrange(count),
                              rng.choice([0, 10_000, 30_000, 50_000, 100_000]))
    peaks = model.automatic_peaks(settings, samples)
    history, expected = [], {topic: [] for topic in TOPICS}
    for number in range(1, rng.randint(1, 14)):
        before = model.result(settings, samples, peaks)
        step = rng.choice(["split", "redraw", "save", "save", "tamper"])
        if step in ("save", "tamper"):
            history.append(model.result_record(before if step == "save" else tampered(rng, before)))
            expected[REPRODUCED if step == "save" else UNEXPLAINED].append(number)
            continue

        # Most edits are aimed at a peak, since few of those that land just anywhere can be made.
        is_aimed = peaks and rng.random() < 0.7
        start, end = rng.choice(peaks)[:2] if is_aimed else sorted(rng.sample(range(count + 1), 2))
        if step == "split":
            at = rng.randint(start, end)
            history.append(model.split_record(at))
            edited = model.split(peaks, at)
        else:
            line = model.Line(start, end, low_level(), low_level())
            history.append(model.baseline_record(line))
            edited = model.redraw(peaks, line, samples)

        if edited is None:
            expected[IMPOSSIBLE].append(number)
            continue
        peaks = edited
        if model.result(settings, samples, peaks).verdict != before.verdict:
            expected[CHANGED].append(number)

    return model.lab_file(settings, struct.pack(f"<{count}i", *samples), history), expected


seen = Counter()
for seed in range(1000):
    file, expected = random_case(random.Random(seed))
    Path("lab").write_bytes(file)
    done = subprocess.run([os.environ["PROGRAM"], "report", "lab"], capture_output=True,
                          encoding="utf-8")
    summary = [line.split(": ") for line in done.stdout.splitlines()[-4:]]
    listed = {topic: [int(n) for n in re.findall(r"\d+", entries)] for topic, entries in summary}
    assert listed == expected, (seed, expected, done.stdout, done.stderr)
    is_flagged = any(expected[topic] for topic in (CHANGED, IMPOSSIBLE, UNEXPLAINED))
    assert done.returncode == int(is_flagged), (seed, done.returncode)
    seen.update({topic: len(entries) for topic, entries in expected.items()})

assert all(seen[topic] >= 50 for topic in TOPICS), seen
