#!/usr/bin/env python3
"""Draws histories that are full of baselines that were drawn again, or nearly so. Each brief report
has to be the full one, less just the entries that the model leaves out, and with a line that names
those."""
import random
import re
import sys
from collections import Counter

sys.dont_write_bytecode = True
import impurity_model
import plain_model as model
from program import recheck, write_lab, write_limits

SAMPLES = [0, 9900, 0, 0, 60, 0, 0, 40, 0]
SETTINGS = model.Settings(1000, 0, 0, 2, 1, 99_000)
LIMITS = impurity_model.Limits([], [impurity_model.Named("A", 3000, 5000, 550)], 500, 1500, 0)
AUTHORS = ["ann", "Ann", "ann ", "", "Zo\u00eb", "Zoe\u0308", "a\n", "a\r"]
COMMENTS = ["", "Drift", "\n! 1. fake", "\nTries that were left out: none"]


def verdicts_of(peaks, options):
    """Returns the purity's verdict, and with --limits each limit's."""
    purity = [model.result(SETTINGS, SAMPLES, peaks).verdict]
    if not options:
        return purity
    rows = impurity_model.rows_of(SETTINGS, SAMPLES, LIMITS, peaks)
    return purity + [verdict for verdict, _ in impurity_model.outcomes(LIMITS, rows).values()]


def random_history(rng):
    """Returns the records, what each draws, and the peaks before and after each."""
    peaks = model.automatic_peaks(SETTINGS, SAMPLES)
    history, drawings, stages = [], [], [peaks]
    author, start, end = "ann", 3, 5
    for _ in range(rng.randrange(25)):
        author = rng.choice(AUTHORS) if rng.random() < 0.15 else author
        start = rng.choice([0, 2, 3, 4]) if rng.random() < 0.1 else start
        end = rng.choice([5, 6, 8, 9]) if rng.random() < 0.1 else end
        head = model.entry_head(rng.randrange(2**32), author, rng.choice(COMMENTS))
        kind = rng.choice(["redraw"] * 12 + ["split", "result", "note"])
        if kind == "redraw":
            line = model.Line(start, end, *rng.choices([-30, -1, 0, 1, 2, 9, 50], k=2))
            history.append(model.baseline_record(line, head))
            peaks = model.redraw(peaks, line, SAMPLES) or peaks
        elif kind == "split":
            at = rng.randrange(len(SAMPLES))
            history.append(model.split_record(at, head))
            peaks = model.split(peaks, at) or peaks
        elif kind == "result":
            true = model.result(SETTINGS, SAMPLES, peaks)
            history.append(model.result_record(rng.choice([true, true._replace(peaks=[])]), head))
        else:
            history.append(model.note_record(head))
        drawings.append((author, start, end) if kind == "redraw" else None)
        stages.append(peaks)
    return history, drawings, stages


def report(*options):
    done = recheck("report", "lab", *options, cpu_seconds=15)
    return done.returncode, done.stdout


def shortened(full, left_out):
    numbers = ", ".join(map(str, left_out))
    named = ["none", f"entry {numbers}", f"entries {numbers}"][min(len(left_out), 2)]
    listed = re.sub(r"^[! ] (\d+)\. .*\n(?: {5}.*\n)*",
                    lambda entry: "" if int(entry[1]) in left_out else entry[0], full, flags=re.M)
    return re.sub(r"^Results that were reproduced: .*\n",
                  rf"\g<0>Tries that were left out: {named}\n", listed, flags=re.M)


write_limits(impurity_model.file_lines(LIMITS))
seen = Counter()
for seed in range(1000):
    history, drawings, stages = random_history(random.Random(seed))
    write_lab(SETTINGS, SAMPLES, history)
    tries = model.earlier_tries(drawings)
    for options in [], ["--limits", "limits"]:
        verdicts = [verdicts_of(peaks, options) for peaks in stages]
        left_out = [number for number in tries if verdicts[number - 1] == verdicts[number]]
        code, full = report(*options)
        brief = report(*options, "--brief")
        assert brief == (code, shortened(full, left_out)), (seed, left_out, full, brief)

    # Each kind of flag that the full report has is still there.
    for words in "VERDICT CHANGED", "CAN'T BE REPLAYED", "UNEXPLAINED", "DOUBTFUL", "DOUBT REMOVED":
        assert (words in brief[1]) == (words in full), (seed, words, brief)

    seen[f"{min(len(left_out), 2)} left out"] += 1
    seen["kept"] += any(verdicts[number - 1][0] != verdicts[number][0] for number in tries)
    seen["moved"] += any(f"! Entry {number} moved" in full and f"\n  {number}. " in full
                         for number in tries)
    seen["impossible"] += any(f"\n! {number}. " in full for number in left_out)
    seen["doubtful"] += "DOUBTFUL PASS" in full

assert len(seen) == 7 and min(seen.values()) >= 20, seen
