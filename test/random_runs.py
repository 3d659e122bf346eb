"""Draws small runs that are full of dips, valleys and ties."""
import plain_model as model

# A run's samples are all drawn from one of these.
ROUGH = [-9, -2, 0, 3, 3, 4, 5, 8, 9, 40]
LEVEL_SETS = [ROUGH, [-4, -4, 3, 9, 9, 40], [0, 0, 2, 4]]

# A "wide" baseline goes on past its peak, and a "flat" one joins the samples at its peak's ends.
ENTRY_KINDS = ["split", "split", "redraw", "wide", "flat", "note"]


def random_run(rng, level_sets=LEVEL_SETS, least_heights=(0, 1, 2, 5), kinds=ENTRY_KINDS,
               only_edits_that_apply=False):
    """Returns the settings, the samples, the history, and the peaks before and after each entry."""
    scale = rng.choice([1, 1, 1, 2**31 // 40])

    def low_level():
        return rng.randint(-4, 2) * scale

    levels = rng.choice(level_sets)
    samples = [rng.choice(levels) * scale for _ in range(rng.randint(3, 24))]
    settings = model.Settings(rng.choice([1, 333, 65535]), low_level(), low_level(),
                              rng.choice(least_heights) * scale, rng.randrange(len(samples)),
                              rng.choice([0, 50_000]))
    history, stages = [], [model.automatic_peaks(settings, samples)]
    for _ in range(rng.randrange(7) if stages[0] else 0):
        peaks, kind = stages[-1], rng.choice(kinds)
        start, end, _ = rng.choice(peaks)
        if kind == "note":
            record, edited = model.note_record(), None
        elif kind == "split":
            at = rng.randint(start, end)
            record, edited = model.split_record(at), model.split(peaks, at)
        else:
            end = rng.randint(end, len(samples)) if kind == "wide" else end
            ends = (samples[start], samples[end]) if kind == "flat" else (low_level(), low_level())
            line = model.Line(start, end, *ends)
            record, edited = model.baseline_record(line), model.redraw(peaks, line, samples)
        if edited or not only_edits_that_apply:
            history.append(record)
            stages.append(edited or peaks)
    return settings, samples, history, stages
