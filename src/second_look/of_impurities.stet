// The second look at the impurities.
part of second_look

// If the impurities pass, returns the limits that fail once the dips are filled, and either the
// main peak is cut at the nearest valley on each side, or every peak is cut at every valley.
pub fn find_doubts(take breakdown: Breakdown, least_height: u32) -> List<Failure> {
  spec given = (old breakdown).classifier
  spec peaks = (old breakdown).integration.peaks
  claim are_doubts_of(result, given.limits, given.main_peak_at, least_height, given.signal, peaks)

  Classifier { signal, limits, main_peak_at: at, .. } = breakdown.classifier
  if not breakdown.passes() { return [] }

  index = breakdown.integration.find_peak_at(at) else panic("a pass has a main peak")
  main = valleys.part_at(signal.samples, breakdown.integration.peaks[index], at, least_height)

  parts = valleys.all_parts(breakdown.integration, least_height)
  by_parts = filled_shares(breakdown.classifier, parts)

  // On a side with no valley, the split is at the peak's own end, and changes nothing.
  breakdown.apply(:split(main.start))
  breakdown.apply(:split(main.end))
  by_sides = filled_shares(breakdown.classifier, breakdown.integration.peaks)

  doubts = by_sides.larger(by_parts).failures(limits)
  spec sides_ledger = ledger_by_sides(limits, at, signal, peaks, main.start, main.end)
  spec parts_ledger = filled_ledger(limits, at, signal, parts)
  proof shares.rounding_keeps_verdicts(sides_ledger, by_sides)
  proof shares.rounding_keeps_verdicts(parts_ledger, by_parts)
  prove shares.are_failures_of(doubts, sides_ledger, parts_ledger)
  doubts
}

pub fn without_limits_of(doubts: [Failure], others: [Failure]) -> List<Failure> {
  claim result == only_in(doubts, others)
  claim if others.is_empty() { result == doubts }

  taken = Set.of(others.map(other => other.limit))
  doubts.filter(doubt => not taken.has(doubt.limit))
}

fn filled_shares(classifier: Classifier, peaks: [Peak]) -> Shares {
  claim filled_ledger(classifier.limits, classifier.main_peak_at, classifier.signal, peaks)
    .gives(result)

  roles = peaks.map(peak => classifier.role(peak))
  areas = peaks.map(peak => classifier.signal.filled_area(peak.start, peak.end, peak.baseline))
  shares.measure(classifier.limits, roles, areas)
}

// ## Which limits are doubtful

pub spec fn are_doubts_of(
  doubts: [Failure],
  limits: Limits,
  at: Position,
  least_height: Int,
  signal: Signal,
  peaks: [Peak],
) -> Bool {
  if not ledger_of(limits, at, signal, peaks).passes() { return doubts.is_empty() }

  main = peaks.first_where(peak => peak.start <= at < peak.end) else return false
  any start: Position, end: Position, parts: [Peak] {
    valleys.is_part_at(start, end, signal.samples, main, at, least_height)
      and valleys.are_parts_of(parts, signal.samples, peaks, least_height)
      and shares.are_failures_of(
        doubts,
        ledger_by_sides(limits, at, signal, peaks, start, end),
        filled_ledger(limits, at, signal, parts),
      )
  }
}

pub spec fn only_in(doubts: [Failure], others: [Failure]) -> [Failure] {
  doubts.filter(doubt => not others.any(other => other.limit == doubt.limit))
}

// The main peak's sides are cut off at `start` and `end`, and every peak's dips are filled.
spec fn ledger_by_sides(
  limits: Limits,
  main_peak_at: Position,
  signal: Signal,
  peaks: [Peak],
  start: Position,
  end: Position,
) -> Ledger {
  cut = edited(edited(peaks, :split(start), signal), :split(end), signal)
  filled_ledger(limits, main_peak_at, signal, cut)
}

spec fn filled_ledger(
  limits: Limits,
  main_peak_at: Position,
  signal: Signal,
  peaks: [Peak],
) -> Ledger {
  areas = peaks.map(peak => exact_filled_area(signal, peak.start, peak.end, peak.baseline))
  Ledger { ..ledger_of(limits, main_peak_at, signal, peaks), areas }
}

// ## What must never happen

// In a pass that isn't doubted, no impurity shelters under the limit of one that it's joined to.
// Each part between valleys is within the limit that it would have as a peak of its own.
pub proof fn no_joined_impurity_escapes(
  limits: Limits,
  at: Position,
  least_height: u32,
  integration: Integration,
) {
  spec signal = integration.signal
  spec peaks = integration.peaks

  require ledger_of(limits, at, signal, peaks).passes()
  require are_doubts_of([], limits, at, least_height, signal, peaks)

  claim any parts: [Peak] {
    valleys.are_parts_of(parts, signal.samples, peaks, least_height)
      and filled_ledger(limits, at, signal, parts).limits_each_peak()
  }

  prove any peak in peaks { peak.start <= at < peak.end }
  prove every parts: [Peak] {
    if valleys.are_parts_of(parts, signal.samples, peaks, least_height)
        and filled_ledger(limits, at, signal, parts).fails_none() {
      filled_ledger(limits, at, signal, parts).limits_each_peak()
    }
  } by {
    parts_are_limited(limits, at, least_height, integration, parts)
  }
}
