#!/usr/bin/env python3
"""Every check of size. Each gives the program far more than an instrument records, in the shapes
that could make it slow, and checks the answer as well as the time."""
import subprocess
import sys
import time
from pathlib import Path

sys.dont_write_bytecode = True
import plain_model as model
from program import PROGRAM, recheck, write_lab, write_limits

LOW, HIGH = -2**31, 2**31 - 1

# A long run has 5 million samples, and mostly 1,000 peaks and 4,000 edits.
PEAKS, WIDTH, EDITS = 1000, 5000, 4000
LAST = PEAKS * WIDTH
HALF = LAST // 2
STARTS = range(0, LAST, WIDTH)
ONE_PEAK = [LOW] + [HIGH] * (WIDTH - 1)
EVEN_PEAKS = ONE_PEAK * PEAKS + [LOW]

# The dips cancel all but 1 µV·s of each impurity.
MOST_PEAKS = [0, HIGH, 0] + [859, -858] * (HALF - 1)


def lines_of(*arguments, cpu_seconds=None):
    done = recheck(*arguments, cpu_seconds=cpu_seconds)
    assert done.returncode == 0, arguments
    return done.stdout.splitlines()


def check_every_command():
    """Runs each command on a long run whose samples are at the extremes of their range."""
    ms, offsets, history = 65535, (1111, 2222, 3333), []
    for start in STARTS:
        history.append(model.baseline_record(model.Line(start, start + WIDTH, LOW, LOW + 7)))
        history += [model.split_record(start + offset) for offset in offsets]

    file = write_lab(model.Settings(ms, LOW, LOW, 1, 1, 98_000), EVEN_PEAKS, history)

    assert "Edits that can't be replayed: none" in lines_of("report", "lab")

    total = PEAKS * 5 * ms * (2 * (WIDTH - 1) * (HIGH - LOW) - 7 * WIDTH)
    table = lines_of("peaks", "lab")
    assert len(table) == 4 * PEAKS + 3
    assert table[-2].split() == ["Total", f"{total // 10_000}.{total % 10_000:04}"], table[-2]

    # Twelve reviewers add notes at the same time.
    notes = [f"remark {number}" for number in range(12)]
    reviewers = [subprocess.Popen([PROGRAM, "note", "lab", "--by", "bo", note]) for note in notes]
    assert [reviewer.wait() for reviewer in reviewers] == [0] * len(notes)
    assert Path("lab").read_bytes().startswith(file)
    report = lines_of("report", "lab")
    assert all(report.count(f'     "{note}"') == 1 for note in notes)

    # `pack` writes the same bytes as the model does.
    with open("listing", "w") as listing:
        listing.write(f"batch B1\ninterval_ms {ms}\nbaseline {LOW} {LOW}\nleast_height 1\n")
        listing.write("main_peak_at 1\nleast_purity 98\n")
        listing.write(f"samples {' '.join(map(str, ONE_PEAK))}\n" * PEAKS + f"samples {LOW}\n")
        head = "2027-01-15T08:00:00Z ann"
        for start in STARTS:
            listing.write(f"redraw {head} {start} {start + WIDTH} {LOW} {LOW + 7}\n")
            listing.writelines(f"split {head} {start + offset}\n" for offset in offsets)

    lines_of("pack", "listing", "packed")
    assert Path("packed").read_bytes() == file


# Each takes the start of a peak that's 2 samples wide. It's given with what the report says of it.
ENTRY_KINDS = {
    "a baseline": (lambda at: model.baseline_record(model.Line(at, at + 2, 1, 1)), "FAIL -> "),
    "a split": (lambda at: model.split_record(at + 1), "FAIL -> "),
    "a split between peaks": (lambda at: model.split_record(at + 2), "isn't inside a peak"),
    "a baseline into a peak": (lambda at: model.baseline_record(model.Line(0, at + 1, 0, 0)),
                               "ends inside a peak"),
    "a baseline under nothing": (lambda at: model.baseline_record(model.Line(at + 2, at + 3, 0, 0)),
                                 "no peak above it"),
    "a result": (lambda at: model.result_record(model.Result(model.PASS, None, [(at, at + 2, 1)])),
                 "saved 0.0001 µV·s, recalculated 9.0000"),
    "a note": (lambda _: model.note_record(), "added a note"),
}


def check_many_peaks():
    """Replays a long history over very many peaks, as noise gives when the least height is low. The
    work mustn't grow with the entries times the peaks."""
    peaks, entries = 100_000, 20_000
    samples = [0, 9, 0] * peaks + [0]
    starts = range(0, 3 * peaks, 3 * peaks // entries)
    for kind, (record_at, words) in ENTRY_KINDS.items():
        history = map(record_at, starts)
        write_lab(model.Settings(1000, 0, 0, 1, starts[-1], 98_000), samples, history)
        # A split also moves the later peaks along, and a result prints two dozen lines.
        cpu_seconds = 15 if kind in ("a split", "a result") else 2
        report = recheck("report", "lab", cpu_seconds=cpu_seconds)
        assert report.returncode == int("\n!" in report.stdout), (kind, report.returncode)
        assert report.stdout.count(words) == entries, kind
        assert recheck("peaks", "lab", cpu_seconds=cpu_seconds).returncode == 0, kind


def check_many_tries():
    """Leaves all but the last of a million tries out of a brief report."""
    tries = 1_000_000
    write_lab(model.Settings(1000, 0, 0, 2, 1, 99_000), [0, 9900, 0, 0, 60, 0, 0, 40, 0],
              [model.baseline_record(model.Line(3, 5, 0, 0))] * tries)
    lines = lines_of("report", "lab", "--brief", cpu_seconds=15)
    assert len(lines) == 14 and lines[5].startswith(f"  {tries}. "), lines[:13]
    assert lines[-1] == f"Tries that were left out: entries {', '.join(map(str, range(1, tries)))}"


def expect_doubt(shape, samples, main_at, doubt, least_purity=100_000, history=()):
    settings = model.Settings(1000, 0, 0, 5, main_at, least_purity)
    write_lab(settings, samples, history)
    done = recheck("report", "lab", cpu_seconds=5)
    context = shape, done.returncode, done.stdout, done.stderr
    assert done.returncode == int(any([doubt, model.cut_off_lines(settings, samples)])), context
    doubts = ["! DOUBTFUL PASS: {}% FAIL with dips filled and the main peak from {} to {} s"
              .format(*doubt)] if doubt else []
    final, *below = done.stdout.split("\nAfter all edits: ")[1].splitlines()[:-4]
    assert final.endswith("PASS") and below == doubts, context


def check_second_look():
    """Takes a second look at long runs where a valley's walls are far away, at those with the most
    valleys or peaks, and at one that's nearly all dip."""
    expect_doubt("a flat top", [0, *[9] * (LAST - 1), 0], HALF, None)
    expect_doubt("a flat floor", [9, *[1] * (LAST - 1), 9], HALF, ("0.000", HALF, HALF + 1))
    expect_doubt("a hill", [*range(HALF), *range(HALF, -1, -1)], HALF, None)
    expect_doubt("a bowl", [*range(HALF + 1, 1, -1), *range(1, HALF + 2)], 0, ("50.000", 0, HALF))
    expect_doubt("shallow teeth", [5, 9] * HALF + [5], HALF, None)
    expect_doubt("deep teeth", [1, 9] * HALF + [1], HALF, ("0.000", HALF, HALF + 2))
    expect_doubt("the most peaks", MOST_PEAKS, 1, ("49.999", 0, 2), 99_000)

    # The new baseline is above all of a wide impurity but its first samples, which make up for it.
    under_line = model.baseline_record(model.Line(2, LAST, 2, 3))
    expect_doubt("a wide dip", [0, HIGH, 0, 3 * HALF + HIGH // 100] + [1] * (LAST - 3), 1,
                 ("98.555", 0, 2), 98_600, [under_line])


def impurity_lines(shape, samples, history, limits, level=0, ms=1000, cpu_seconds=5):
    write_lab(model.Settings(ms, level, level, 1, 1, 0), samples, history)
    write_limits(limits)
    done = recheck("report", "lab", "--limits", "limits", cpu_seconds=cpu_seconds)
    assert done.returncode == int("\n!" in done.stdout), (shape, done.returncode, done.stderr)
    assert "Edits that can't be replayed: none" in done.stdout, shape
    return done.stdout.split("\n\n")[-1].splitlines()


def splits_in(starts):
    return [model.split_record(start + offset) for start in starts for offset in (1000, 2000, 3000)]


def check_impurities():
    """Checks limits on long runs, and on the most peaks and valleys that they can hold."""
    both_pass = ["Impurities before any edit: PASS", "Impurities after all edits: PASS"]

    # Every impurity has a name of its own, and the areas are as large as they can be.
    history = splits_in(STARTS[1:])
    history += [model.baseline_record(model.Line(at, at + WIDTH, LOW, LOW)) for at in STARTS]
    names = [f"named N{at} {at * 65} {(at + WIDTH) * 65} 0.1" for at in STARTS[1:]]
    lines = impurity_lines("a name for each peak", EVEN_PEAKS, history,
                           names + ["unnamed 0", "total 99.9"], LOW, 65_000)
    assert lines[:2] == both_pass and len(lines) == 2 + PEAKS + 1 + 4 * PEAKS - 3, lines[:9]
    assert lines[2:PEAKS + 1] == [
        f"  N{at}: 0.100% PASS, limit 0.100%, window {at * 65} to {(at + WIDTH) * 65} s"
        for at in STARTS[1:]]

    # Each baseline changes the area of every peak.
    wide_lines = [model.baseline_record(model.Line(0, LAST, LOW, LOW + number % 7))
                  for number in range(EDITS)]
    for shape, history, peak_count in [
        ("baselines under all the peaks", wide_lines, PEAKS),
        ("splits, and then such baselines", splits_in(STARTS[:500]) + wide_lines[1500:],
         PEAKS + 1500),
    ]:
        lines = impurity_lines(shape, EVEN_PEAKS, history, ["unnamed 0.2", "total 100"], LOW)
        assert lines[:2] == both_pass and len(lines) == 4 + peak_count, (shape, lines[:9])

    # Each split takes one sample off a peak that's nearly the whole run, and leaves it a new top.
    narrow_peaks = [0, 9] * (PEAKS - 1)
    ramp = narrow_peaks + [0, *range(1, LAST - len(narrow_peaks)), 0]
    history = [model.split_record(LAST - number) for number in range(1, EDITS + 1)]
    lines = impurity_lines("splits of one wide peak", ramp, history,
                           [f"named Late {LAST - 2000} {LAST} 50", "unnamed 100", "total 100"])
    assert lines[:3] == ["Impurities before any edit: FAIL",
                         "! Entry 2000 moved Late: 100.000% FAIL -> 0.080% PASS",
                         "Impurities after all edits: PASS"], lines[:9]

    lines = impurity_lines("the most peaks", MOST_PEAKS, [], ["unnamed 1", "total 1"],
                           cpu_seconds=15)
    assert lines[:3] == both_pass + ["! DOUBTFUL IMPURITY: total 50.001% FAIL"], lines[:9]
    assert len(lines) == 5 + HALF

    # Each sample of a flat floor is a valley, so the second look has as many parts as there can be.
    lines = impurity_lines("the most valleys", [0, 99 * LAST, 0, 3] + [1] * (LAST - 5) + [3, 0], [],
                           [f"named All 0 {HALF} 2", "unnamed 0", "total 2"], cpu_seconds=15)
    assert lines[:3] == both_pass + ["! DOUBTFUL IMPURITY: unnamed 0.001% FAIL"], lines


for check in (check_every_command, check_many_peaks, check_many_tries, check_second_look,
              check_impurities):
    started = time.monotonic()
    check()
    print(f"{check.__name__}: {time.monotonic() - started:.1f} s")
