#!/usr/bin/env python3
"""Writes random laboratory files, and checks that the built program prints the model's entries,
flags, purities, verdicts and areas."""
import random
import re
import sys
from collections import Counter, namedtuple
from datetime import datetime, timedelta
from decimal import Decimal
from fractions import Fraction

sys.dont_write_bytecode = True
import plain_model as model
from plain_model import seconds
from program import recheck, write_lab

TOPICS = ["Edits that changed the verdict", "Edits that can't be replayed",
          "Results that are unexplained", "Results that were reproduced"]
CHANGED, IMPOSSIBLE, UNEXPLAINED, REPRODUCED = TOPICS
WARNINGS = {CHANGED: "VERDICT CHANGED", IMPOSSIBLE: "CAN'T BE REPLAYED", UNEXPLAINED: "UNEXPLAINED"}
LABELS = ["PASS", "FAIL", "NO VERDICT"]

# `listed` has the entries under each topic, `shown` each result in the order that the report
# mentions it, and `states` the true result before the first entry and after each one.
Case = namedtuple("Case", "settings samples history listed shown states entries doubts cut_offs")

# What the report has to say of an entry, apart from its flag.
Entry = namedtuple("Entry", "time author comment deed differences", defaults=[[]])


def tampered(rng, saved):
    choices = [saved._replace(verdict=(saved.verdict + 1) % 3),
               saved._replace(purity=(saved.purity or 0) + 1)]
    if saved.peaks:
        start, end, area = saved.peaks[-1]
        choices += [saved._replace(peaks=saved.peaks[:-1]),
                    saved._replace(peaks=saved.peaks[:-1] + [(start, end, area - 1)]),
                    saved._replace(peaks=saved.peaks[:-1] + [(start, end + 1, area)]),
                    saved._replace(peaks=saved.peaks + [rng.choice(saved.peaks)]),
                    saved._replace(peaks=rng.choices(saved.peaks, k=rng.randrange(5))),
                    saved._replace(peaks=saved.peaks[::-1])]
    return rng.choice([choice for choice in choices if choice != saved])


def differences(settings, saved, true):
    unmatched = {(start, end): Decimal(area).scaleb(-4) for i, (start, end, area) in enumerate(true)
                 if i < len(saved) + 20 or any(start <= peak[0] < end for peak in saved)}
    rows, more = [], len(true) - len(unmatched)
    rest = [f"and {more} more unsaved peak{'s' * (more > 1)}, which the peaks command lists"]
    for start, end, units in saved:
        area, found = Decimal(units).scaleb(-4), unmatched.pop((start, end), None)
        if found != area:
            other = "but has no counterpart" if found is None else f"recalculated {found}"
            rows.append((start, end, f"saved {area} µV·s, {other}"))
    rows += [(*bounds, f"not saved, recalculated {area} µV·s") for bounds, area in unmatched.items()]
    if not rows and saved != true:
        return ["the saved peaks are out of order"]
    return [f"peak from {seconds(settings, start)} to {seconds(settings, end)} s: {difference}"
            for start, end, difference in sorted(rows, key=lambda row: row[0])] + rest[:more]


def random_case(rng):
    scale = rng.choice([1, 7, 2**31 // 20])
    count = rng.randint(70, 130) if rng.random() < 0.15 else rng.randint(2, 24)

    def low_level():
        return rng.randint(-2 * scale, 2 * scale)

    samples = [rng.choice([-2 * scale, rng.randint(0, 20 * scale)]) for _ in range(count)]
    settings = model.Settings(rng.choice([1, 333, 65535]), low_level(), low_level(),
                              rng.randint(0, 8 * scale), rng.randrange(count),
                              rng.choice([0, 10_000, 30_000, 50_000, 100_000]))
    peaks = model.automatic_peaks(settings, samples)
    history, expected = [], {topic: [] for topic in TOPICS}
    states = [model.result(settings, samples, peaks)]
    shown, entries = [states[0]], []
    for number in range(1, rng.randint(1, 28)):
        before = states[-1]
        signed = (rng.choice([0, 253_402_300_799, rng.randrange(253_402_300_800)]),
                  rng.choice(["ann", "bo", "Zoë Li"]), rng.choice(["", f"remark {number}"]))
        head = model.entry_head(*signed)
        step = rng.choice(["split", "redraw", "save", "save", "tamper", "note"])
        if step == "note":
            history.append(model.note_record(head))
            entries.append(Entry(*signed, "added a note"))
            states.append(before)
            continue

        if step in ("save", "tamper"):
            saved = before if step == "save" else tampered(rng, before)
            history.append(model.result_record(saved, head))
            percent = "" if saved.purity is None else f"{Decimal(saved.purity).scaleb(-3)}% "
            entries.append(Entry(*signed, f"saved a result: {percent}{LABELS[saved.verdict]}",
                                 differences(settings, saved.peaks, before.peaks)))
            shown += [saved] if step == "save" else [saved, before]
            states.append(before)
            expected[REPRODUCED if step == "save" else UNEXPLAINED].append(number)
            continue

        # Most edits are aimed at a peak, since few of those that land just anywhere can be made.
        is_aimed = peaks and rng.random() < 0.7
        start, end = rng.choice(peaks)[:2] if is_aimed else sorted(rng.sample(range(count + 1), 2))
        if step == "split":
            at = rng.randint(start, end)
            history.append(model.split_record(at, head))
            deed = f"split a peak at {seconds(settings, at)} s"
            edited = model.split(peaks, at)
        else:
            line = model.Line(start, end, low_level(), low_level())
            history.append(model.baseline_record(line, head))
            deed = (f"drew a baseline from {seconds(settings, start)} s ({line.start_level} µV) "
                    f"to {seconds(settings, end)} s ({line.end_level} µV)")
            edited = model.redraw(peaks, line, samples)

        entries.append(Entry(*signed, deed))
        if edited is None:
            expected[IMPOSSIBLE].append(number)
            states.append(before)
            continue
        peaks = edited
        states.append(model.result(settings, samples, peaks))
        shown += states[-2:]
        if states[-1].verdict != before.verdict:
            expected[CHANGED].append(number)

    doubts = model.doubt_lines(settings, samples, peaks)
    return Case(settings, samples, history, expected, shown + [states[-1]], states, entries, doubts,
                model.cut_off_lines(settings, samples))


def outcomes_in(text):
    return [(LABELS.index(label), Fraction(percent) * 1000 if percent else None)
            for percent, label in re.findall(rf"(?:(\S+)% )?({'|'.join(LABELS)})", text)]


def check_report(seed, case):
    done = recheck("report", "lab")
    summary = [line.split(": ") for line in done.stdout.splitlines()[-4:]]
    listed = {topic: [int(n) for n in re.findall(r"\d+", entries)] for topic, entries in summary}
    assert listed == case.listed, (seed, case.listed, done.stdout, done.stderr)
    is_flagged = any(case.listed[topic] for topic in (CHANGED, IMPOSSIBLE, UNEXPLAINED))
    assert done.returncode == int(any([is_flagged, case.doubts, case.cut_offs])), (seed, done)
    below_settings = done.stdout.split("\nBefore any edit: ")[0].splitlines()[3:]
    assert below_settings == case.cut_offs, (seed, case.cut_offs, done.stdout)
    below_final = done.stdout.split("\nAfter all edits: ")[1].splitlines()[1:-4]
    assert below_final == case.doubts, (seed, case.doubts, done.stdout)
    outcomes = [(each.verdict, each.purity) for each in case.shown]
    outcomes += outcomes_in("".join(case.doubts))
    assert outcomes_in(done.stdout) == outcomes, (seed, outcomes, done.stdout)
    settings = case.settings
    assert done.stdout.splitlines()[2] == (
        f"Settings: baseline from {settings.start_level} to {settings.end_level} µV, "
        f"least height {settings.least_height} µV"), (seed, done.stdout)
    check_entries(seed, case, done.stdout)


def check_entries(seed, case, report):
    printed = re.findall(r"^([! ] \d.*)\n((?: {5}.*\n)*)", report, re.MULTILINE)
    assert len(printed) == len(case.entries), (seed, report)
    for number, (entry, (headline, rest)) in enumerate(zip(case.entries, printed), 1):
        context = seed, number, entry, report
        warnings = [words for topic, words in WARNINGS.items() if number in case.listed[topic]]
        mark = "!" if warnings else " "
        time = (datetime(1970, 1, 1) + timedelta(seconds=entry.time)).isoformat()
        assert headline == f"{mark} {number}. {time}Z {entry.author} {entry.deed}", context
        assert [words for words in WARNINGS.values() if words in rest] == warnings, context
        below = [line.strip() for line in rest.splitlines()]
        if entry.comment:
            assert below.pop(0) == f'"{entry.comment}"', context
        assert below[1:] == entry.differences, context


def check_peaks(seed, case, after):
    done = recheck("peaks", "lab", "--after", str(after))
    assert done.returncode == 0, (seed, done.stderr)
    _, *rows, total, purity = done.stdout.splitlines()
    state, interval = case.states[after], Fraction(case.settings.ms, 1000)
    printed = [(*map(Fraction, row.split()[:3]), row.endswith("main peak")) for row in rows]
    assert printed == [(start * interval, end * interval, Fraction(area, 10_000),
                        start <= case.settings.main_at < end)
                       for start, end, area in state.peaks], (seed, state, done.stdout)
    assert Fraction(total.split()[1]) == sum(row[2] for row in printed), (seed, done.stdout)
    assert outcomes_in(purity) == [(state.verdict, state.purity)], (seed, state, done.stdout)


seen = Counter()
for seed in range(1000):
    rng = random.Random(seed)
    case = random_case(rng)
    write_lab(case.settings, case.samples, case.history)
    check_report(seed, case)
    check_peaks(seed, case, rng.randrange(len(case.states)))
    seen.update({topic: len(entries) for topic, entries in case.listed.items()})
    seen[LABELS[case.states[-1].verdict]] += 1
    seen[f"{len(case.cut_offs)} cut off"] += 1
    seen["counted"] += sum("more unsaved" in "".join(entry.differences) for entry in case.entries)

assert all(seen[topic] >= 50 for topic in TOPICS + LABELS) and seen["counted"] >= 10, seen
assert all(seen[f"{count} cut off"] >= 50 for count in range(3)), seen
