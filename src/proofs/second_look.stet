// Lemmas about the filled total, and the parts between valleys.
part of second_look

// Two stretches that don't overlap have no more area between them than all the peaks have.
proof fn stretches_fit_in_total(
  integration: Integration,
  a: Peak,
  a_start: Position,
  a_end: Position,
  b: Peak,
  b_start: Position,
  b_end: Position,
) {
  spec signal = integration.signal
  spec peaks = integration.peaks

  require peaks.has(a) and a.start <= a_start <= a_end <= a.end
  require peaks.has(b) and b.start <= b_start <= b_end <= b.end
  require a != b or a_end <= b_start or b_end <= a_start

  claim exact_filled_area(signal, a_start, a_end, a.baseline)
      + exact_filled_area(signal, b_start, b_end, b.baseline)
    <= filled_total(signal, peaks)

  prove every peak in peaks {
    exact_filled_area(signal, peak.start, peak.end, peak.baseline) >= 0
  } by {
    filling_only_adds(signal, peak.start, peak.end, peak.baseline)
  }

  if a != b {
    stretch_fits(signal, a.start, a_start, a_end, a.end, a.baseline)
    stretch_fits(signal, b.start, b_start, b_end, b.end, b.baseline)
  } else if a_end <= b_start {
    filled_areas_add_up(signal, a.start, a_end, a.end, a.baseline)
    stretch_fits(signal, a.start, a_start, a_end, a_end, a.baseline)
    stretch_fits(signal, a_end, b_start, b_end, a.end, a.baseline)
  } else {
    filled_areas_add_up(signal, a.start, b_end, a.end, a.baseline)
    stretch_fits(signal, a.start, b_start, b_end, b_end, a.baseline)
    stretch_fits(signal, b_end, a_start, a_end, a.end, a.baseline)
  }
}

proof fn stretch_fits(
  signal: Signal,
  from: Position,
  start: Position,
  end: Position,
  to: Position,
  line: Baseline,
) {
  require from <= start <= end <= to < signal.samples.size
  claim exact_filled_area(signal, start, end, line) <= exact_filled_area(signal, from, to, line)

  filled_areas_add_up(signal, from, start, to, line)
  filled_areas_add_up(signal, start, end, to, line)
  filling_only_adds(signal, from, start, line)
  filling_only_adds(signal, end, to, line)
}

// One of the parts is main and none has a negative area, so each is held to its limit.
proof fn parts_are_limited(
  limits: Limits,
  at: Position,
  least_height: u32,
  integration: Integration,
  parts: [Peak],
) {
  spec signal = integration.signal
  spec ledger = filled_ledger(limits, at, signal, parts)

  require any peak in integration.peaks { peak.start <= at < peak.end }
  require valleys.are_parts_of(parts, signal.samples, integration.peaks, least_height)
  require ledger.fails_none()

  claim ledger.limits_each_peak()

  prove every part in parts {
    exact_filled_area(signal, part.start, part.end, part.baseline) >= 0
  } by {
    filling_only_adds(signal, part.start, part.end, part.baseline)
  }

  prove every i, part in parts {
    (ledger.roles[i] is :main) == (part.start <= at < part.end)
      and if ledger.roles[i] is :named(name) { name < limits.named.size }
  }

  shares.each_peak_is_limited(ledger)
}
