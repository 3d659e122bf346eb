"""A slow, plain reading of REPORT.md's limits on impurities, in exact fractions. Times are in
milliseconds, and percentages in thousandths."""
import math
from collections import namedtuple
from decimal import Decimal
from fractions import Fraction
from functools import reduce

import plain_model as model

Limits = namedtuple("Limits", "ignored named unnamed total threshold")
Named = namedtuple("Named", "name start end most")
Row = namedtuple("Row", "peak role area")


def thousandths(number):
    return Decimal(math.ceil(number)).scaleb(-3)


def file_lines(limits):
    return ([f"ignore {thousandths(start)} {thousandths(end)}" for start, end in limits.ignored]
            + [f"named {name} " + " ".join(str(thousandths(number)) for number in numbers)
               for name, *numbers in limits.named]
            + [f"{word} {thousandths(getattr(limits, word))}"
               for word in ("unnamed", "total", "threshold")])


def allowed(limits):
    return {**{limit.name: limit.most for limit in limits.named},
            "unnamed": limits.unnamed, "total": limits.total}


def ignoring(settings, limits, peak):
    return [(start, end) for start, end in limits.ignored
            if start <= peak.start * settings.ms and peak.end * settings.ms <= end]


def role(settings, samples, limits, peak):
    if peak.start <= settings.main_at < peak.end:
        return "main"
    if ignoring(settings, limits, peak):
        return "ignored"
    levels = samples[peak.start:peak.end]
    top = (peak.start + levels.index(max(levels))) * settings.ms
    return next((name for name, start, end, _ in limits.named if start <= top < end), "unnamed")


def rows_of(settings, samples, limits, peaks):
    return [Row(peak, role(settings, samples, limits, peak), model.area(settings, samples, peak))
            for peak in peaks]


def second_looks(settings, samples, limits, peaks):
    """Returns the rows with just the main peak's sides cut off, and those with every valley cut."""
    def filled_rows(cuts):
        return [Row(peak, role(settings, samples, limits, peak),
                    model.area(settings, model.filled(samples, peak.line), peak))
                for peak in reduce(model.split, cuts, peaks)]

    valleys = model.valleys(settings, samples, model.main_peak(settings, peaks))
    before = [at for at in valleys if at <= settings.main_at]
    return [filled_rows(before[-1:] + valleys[len(before):][:1]),
            filled_rows(at for peak in peaks for at in model.valleys(settings, samples, peak))]


def no_verdict(rows):
    areas = [row.area for row in rows if row.role != "ignored"]
    if not any(row.role == "main" for row in rows):
        return "NO VERDICT (no main peak)"
    if min(areas) < 0:
        return "NO VERDICT (a peak has a negative area)"
    return "NO VERDICT (the total area is zero)" if sum(areas) == 0 else None


def share(area, rows):
    return Fraction(area * 100_000, sum(row.area for row in rows if row.role != "ignored"))


def exact_shares(limits, rows):
    names = {limit.name: share(sum(row.area for row in rows if row.role == limit.name), rows)
             for limit in limits.named}
    unnamed = [share(row.area, rows) for row in rows if row.role == "unnamed"]
    counted = [each for each in [*names.values(), *unnamed] if math.ceil(each) > limits.threshold]
    return {**names, "unnamed": max(unnamed, default=0), "total": sum(counted)}


def outcomes(limits, rows):
    """Returns each limit's verdict, and how that's written."""
    if no_verdict(rows):
        return {name: (None, no_verdict(rows)) for name in allowed(limits)}
    shares = exact_shares(limits, rows)
    verdicts = {name: "PASS" if shares[name] <= most else "FAIL"
                for name, most in allowed(limits).items()}
    return {name: (verdict, f"{thousandths(shares[name])}% {verdict}")
            for name, verdict in verdicts.items()}


def overall(limits, rows):
    verdicts = {verdict for verdict, _ in outcomes(limits, rows).values()}
    return no_verdict(rows) or ("PASS" if verdicts == {"PASS"} else "FAIL")


def doubts(settings, samples, limits, peaks):
    """Returns how each limit that fails a second look is written, in order."""
    looks = [exact_shares(limits, rows) for rows in second_looks(settings, samples, limits, peaks)
             if not no_verdict(rows)]
    return {name: f"{name} {thousandths(max(shares[name] for shares in looks))}% FAIL"
            for name, most in allowed(limits).items()
            if any(shares[name] > most for shares in looks)}


def seconds(ms):
    return f"{thousandths(ms).normalize():f}"


def window_text(start, end):
    return f", window {seconds(start)} to {seconds(end)} s"


def peak_line(settings, limits, row, rows):
    start, end = (model.seconds(settings, at) for at in row.peak[:2])
    line = f"  peak from {start} to {end} s: {row.role}"
    if row.role == "main":
        return line
    if row.role == "ignored":
        [window] = ignoring(settings, limits, row.peak)
        return line + window_text(*window)
    own = share(row.area, rows)
    judged = own if row.role == "unnamed" else exact_shares(limits, rows)[row.role]
    return f"{line} {thousandths(own)}%" + ", not in the total" * (judged <= limits.threshold)


def report_lines(settings, samples, limits, stages):
    """`stages` has the peaks before the first entry, and after each one."""
    states = [rows_of(settings, samples, limits, peaks) for peaks in stages]
    judged = [outcomes(limits, rows) for rows in states]
    run_end = (len(samples) - 1) * settings.ms
    lines = [f"! WINDOW PAST THE RUN: {name} ends at {seconds(end)} s, and the run at "
             f"{seconds(run_end)} s" for name, _, end, _ in limits.named if end > run_end]
    lines.append(f"Impurities before any edit: {overall(limits, states[0])}")
    for number, (before, after) in enumerate(zip(judged, judged[1:]), 1):
        lines += [f"! Entry {number} moved {name}: {before[name][1]} -> {after[name][1]}"
                  for name in before if before[name][0] != after[name][0]]

    final = states[-1]
    lines.append(f"Impurities after all edits: {overall(limits, final)}")
    if no_verdict(final):
        return lines
    if overall(limits, final) == "PASS":
        doubtful = doubts(settings, samples, limits, stages[-1])
        lines += [f"! DOUBTFUL IMPURITY: {text}" for text in doubtful.values()]
        if overall(limits, states[0]) == "PASS":
            lines += [f"! DOUBT REMOVED BY EDITS: {text}"
                      for name, text in doubts(settings, samples, limits, stages[0]).items()
                      if name not in doubtful]
    endings = {name: window_text(start, end) for name, start, end, _ in limits.named}
    endings |= {"unnamed": "", "total": f", threshold {thousandths(limits.threshold)}%"}
    lines += [f"  {name}: {judged[-1][name][1]}, limit {thousandths(most)}%{endings[name]}"
              for name, most in allowed(limits).items()]
    return lines + [peak_line(settings, limits, row, final) for row in final]
