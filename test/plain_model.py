"""A slow, plain reading of FORMAT.md, and of REPORT.md's second look, cut-off peaks and brief
reports, in exact fractions. It shares no code with the program."""
import math
import struct
import zlib
from collections import namedtuple
from decimal import Decimal
from fractions import Fraction
from itertools import groupby, takewhile

Settings = namedtuple("Settings", "ms start_level end_level least_height main_at least_purity")
Line = namedtuple("Line", "start end start_level end_level")
Peak = namedtuple("Peak", "start end line")
Result = namedtuple("Result", "verdict purity peaks")
SecondLook = namedtuple("SecondLook", "purity start end")
PASS, FAIL, NO_VERDICT = range(3)


def height(line, at):
    rise = line.end_level - line.start_level
    return line.start_level + Fraction(rise * (at - line.start), line.end - line.start)


def automatic_peaks(settings, samples):
    last = len(samples) - 1
    line = Line(0, last, settings.start_level, settings.end_level)
    heights = [sample - height(line, at) for at, sample in enumerate(samples)]
    stretches = [list(positions) for is_raised, positions
                 in groupby(range(len(samples)), lambda at: heights[at] >= 1) if is_raised]
    return [Peak(max(stretch[0] - 1, 0), min(stretch[-1] + 1, last), line) for stretch in stretches
            if max(heights[at] for at in stretch) >= settings.least_height]


def split(peaks, at):
    """Returns the new peaks, or None if the edit can't be made. So does redraw."""
    parts = []
    for peak in peaks:
        is_cut = peak.start < at < peak.end
        parts += [peak._replace(end=at), peak._replace(start=at)] if is_cut else [peak]
    return parts if parts != peaks else None


def redraw(peaks, line, samples):
    above = [peak for peak in peaks if line.start <= peak.start and peak.end <= line.end]
    if not above or line.end >= len(samples) or split(peaks, line.start) or split(peaks, line.end):
        return None
    return [peak._replace(line=line) if peak in above else peak for peak in peaks]


def area(settings, samples, peak):
    def trapezoids(level, start, end):
        microvolt_samples = sum(Fraction(level(at) + level(at + 1), 2) for at in range(start, end))
        return microvolt_samples * Fraction(settings.ms, 1000) * 10_000

    def under_line(end):
        return math.floor(trapezoids(lambda at: height(peak.line, at), peak.line.start, end))

    under_signal = int(trapezoids(lambda at: samples[at], peak.start, peak.end))
    return under_signal - (under_line(peak.end) - under_line(peak.start))


def result(settings, samples, peaks):
    rows = [(peak.start, peak.end, area(settings, samples, peak)) for peak in peaks]
    areas = [size for _, _, size in rows]
    main = [size for start, end, size in rows if start <= settings.main_at < end]
    if not main or min(areas) < 0 or sum(areas) == 0:
        return Result(NO_VERDICT, None, rows)
    share = Fraction(main[0], sum(areas)) * 100_000
    return Result(PASS if share >= settings.least_purity else FAIL, math.floor(share), rows)


def filled(samples, line):
    return [math.ceil(height(line, at)) if sample < height(line, at) else sample
            for at, sample in enumerate(samples)]


def main_peak(settings, peaks):
    return next(peak for peak in peaks if peak.start <= settings.main_at < peak.end)


def valleys(settings, samples, peak):
    def gets_higher(level, onward):
        return any(sample - level >= max(settings.least_height, 1)
                   for sample in takewhile(lambda sample: sample >= level, onward))

    return [at for at in range(peak.start + 1, peak.end)
            if gets_higher(samples[at], reversed(samples[peak.start:at]))
            and gets_higher(samples[at], samples[at + 1:peak.end + 1])]


def second_look(settings, samples, peaks):
    for at in valleys(settings, samples, main_peak(settings, peaks)):
        peaks = split(peaks, at)
    areas = {peak: area(settings, filled(samples, peak.line), peak) for peak in peaks}
    main = main_peak(settings, peaks)
    share = Fraction(areas[main], sum(areas.values())) * 100_000
    return SecondLook(math.floor(share), main.start, main.end)


def seconds(settings, at):
    return f"{Decimal(at * settings.ms).scaleb(-3).normalize():f}"


def doubt_lines(settings, samples, final):
    """Returns what a report has between the final verdict and its summary."""
    for words, peaks in [("DOUBTFUL PASS", final),
                         ("DOUBT REMOVED BY EDITS", automatic_peaks(settings, samples))]:
        if result(settings, samples, peaks).verdict != PASS:
            break
        purity, start, end = second_look(settings, samples, peaks)
        if purity < settings.least_purity:
            return [f"! {words}: {Decimal(purity).scaleb(-3)}% FAIL with dips filled and the main "
                    f"peak from {seconds(settings, start)} to {seconds(settings, end)} s"]
    return []


def cut_off_lines(settings, samples):
    """Returns what a report has between the settings and the first verdict."""
    heights = {"starts": samples[0] - settings.start_level, "ends": samples[-1] - settings.end_level}
    return [f"! CUT-OFF PEAK: the run {verb} {above} µV above its baseline"
            for verb, above in heights.items() if above >= settings.least_height and above >= 1]


def earlier_tries(drawings):
    """Takes each entry's author, start and end, or None if it isn't a baseline. Returns the numbers
    of all but the last in each series."""
    numbered = groupby(enumerate(drawings, 1), lambda pair: pair[1])
    return [number for drawing, series in numbered if drawing for number, _ in list(series)[:-1]]


# The file. Each function that's named for a record returns its kind and body.

def sized(data):
    return struct.pack("<Q", len(data)) + data


def entry_head(time, author, comment):
    return struct.pack("<q", time) + sized(author.encode()) + sized(comment.encode())


HEAD = entry_head(1_800_000_000, "ann", "")


def split_record(at, head=HEAD):
    return 3, head + struct.pack("<I", at)


def baseline_record(line, head=HEAD):
    return 4, head + struct.pack("<IIii", *line)


def result_record(saved, head=HEAD):
    purity = b"\0" if saved.purity is None else struct.pack("<Bq", 1, saved.purity)
    rows = [struct.pack("<II", start, end) + size.to_bytes(16, "little", signed=True)
            for start, end, size in saved.peaks]
    return 5, head + bytes([saved.verdict]) + purity + b"".join(rows)


def note_record(head=HEAD):
    return 6, head


def lab_file(settings, samples, history):
    file = bytearray(b"CHROMAT1")
    settings_body = sized(b"B1") + struct.pack("<HiiIIq", *settings)
    samples_body = struct.pack(f"<{len(samples)}i", *samples)
    for kind, body in [(1, settings_body), (2, samples_body), *history, (7, b"")]:
        record = bytes([kind]) + sized(body)
        file += record + struct.pack("<I", zlib.crc32(record, zlib.crc32(file[-4:])))
    return file
