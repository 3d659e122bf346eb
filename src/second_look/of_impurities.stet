// The second look at the impurities.
part of second_look

// Returns the standing doubts and then the removed ones, each in the limits' order.
pub fn impurity_doubts(
  unedited: Integration,
  take final: Breakdown,
  least_height: u32,
) -> List<Doubt<Failure>> {
  spec given = (old final).classifier
  proved require unedited.signal == final.classifier.signal
  claim are_doubts_of(
    result,
    given.limits,
    given.main_peak_at,
    least_height,
    unedited.signal,
    unedited.peaks,
    (old final).integration.peaks,
  )

  if not final.passes() { return [] }

  Classifier { limits, main_peak_at, .. } = final.classifier
  standing = find_failures(final, least_height)
  breakdown = Breakdown(Classifier(unedited.signal, limits, main_peak_at), unedited)
  removed = without_limits_of(find_failures(breakdown, least_height), standing)
  standing.map(failure => Doubt { kind: :standing, failure })
    + removed.map(failure => Doubt { kind: :removed, failure })
}

// If the impurities pass, returns the limits that fail once the dips are filled, and either the
// main peak is cut at the nearest valley on each side, or every peak is cut at every valley.
fn find_failures(take breakdown: Breakdown, least_height: u32) -> List<Failure> {
  spec given = (old breakdown).classifier
  spec peaks = (old breakdown).integration.peaks
  claim are_second_failures_of(
    result, given.limits, given.main_peak_at, least_height, given.signal, peaks,
  )

  Classifier { signal, limits, main_peak_at: at, .. } = breakdown.classifier
  if not breakdown.passes() { return [] }

  index = breakdown.integration.find_peak_at(at) else panic("a pass has a main peak")
  main = valleys.part_at(signal.samples, breakdown.integration.peaks[index], at, least_height)

  parts = valleys.all_parts(breakdown.integration, least_height)
  by_parts = filled_shares(breakdown.classifier, parts)

  // On a side with no valley, the split is at the peak's own end, and changes nothing.
  breakdown.apply(:split(main.start))
  breakdown.apply(:split(main.end))
  by_sides = filled_shares(breakdown.classifier, breakdown.integration.peaks)

  failures = by_sides.larger(by_parts).failures(limits)
  spec sides_ledger = ledger_by_sides(limits, at, signal, peaks, main.start, main.end)
  spec parts_ledger = filled_ledger(limits, at, signal, parts)
  proof shares.rounding_keeps_verdicts(sides_ledger, by_sides)
  proof shares.rounding_keeps_verdicts(parts_ledger, by_parts)
  prove shares.are_failures_of(failures, sides_ledger, parts_ledger)
  failures
}

fn without_limits_of(failures: [Failure], others: [Failure]) -> List<Failure> {
  claim result == only_in(failures, others)
  claim if others.is_empty() { result == failures }

  taken = Set.of(others.map(other => other.limit))
  failures.filter(failure => not taken.has(failure.limit))
}

fn filled_shares(classifier: Classifier, peaks: [Peak]) -> Shares {
  claim filled_ledger(classifier.limits, classifier.main_peak_at, classifier.signal, peaks)
    .gives(result)

  roles = peaks.map(peak => classifier.role(peak))
  areas = peaks.map(peak => classifier.signal.filled_area(peak.start, peak.end, peak.baseline))
  shares.measure(classifier.limits, roles, areas)
}

// ## Which limits are doubtful

// Only a final pass has doubts. They're those of the final peaks, and then those of the unedited
// ones for any other limits.
pub spec fn are_doubts_of(
  doubts: [Doubt<Failure>],
  limits: Limits,
  at: Position,
  least_height: Int,
  signal: Signal,
  unedited: [Peak],
  final: [Peak],
) -> Bool {
  if not ledger_of(limits, at, signal, final).passes() { return doubts.is_empty() }

  any standing: [Failure], earlier: [Failure] {
    are_second_failures_of(standing, limits, at, least_height, signal, final)
      and are_second_failures_of(earlier, limits, at, least_height, signal, unedited)
      and doubts == as_doubts(:standing, standing) + as_doubts(:removed, only_in(earlier, standing))
  }
}

spec fn as_doubts(kind: DoubtKind, failures: [Failure]) -> [Doubt<Failure>] {
  failures.map(failure => Doubt { kind, failure })
}

// If these peaks pass, the failures are those of either way of looking again. Otherwise there are
// none.
pub spec fn are_second_failures_of(
  failures: [Failure],
  limits: Limits,
  at: Position,
  least_height: Int,
  signal: Signal,
  peaks: [Peak],
) -> Bool {
  if not ledger_of(limits, at, signal, peaks).passes() { return failures.is_empty() }

  main = peaks.first_where(peak => peak.start <= at < peak.end) else return false
  any start: Position, end: Position, parts: [Peak] {
    valleys.is_part_at(start, end, signal.samples, main, at, least_height)
      and valleys.are_parts_of(parts, signal.samples, peaks, least_height)
      and shares.are_failures_of(
        failures,
        ledger_by_sides(limits, at, signal, peaks, start, end),
        filled_ledger(limits, at, signal, parts),
      )
  }
}

spec fn only_in(failures: [Failure], others: [Failure]) -> [Failure] {
  failures.filter(failure => not others.any(other => other.limit == failure.limit))
}

// The main peak's sides are cut off at `start` and `end`, and every peak's dips are filled.
spec fn ledger_by_sides(
  limits: Limits,
  main_peak_at: Position,
  signal: Signal,
  peaks: [Peak],
  start: Position,
  end: Position,
) -> Ledger {
  cut = edited(edited(peaks, :split(start), signal), :split(end), signal)
  filled_ledger(limits, main_peak_at, signal, cut)
}

spec fn filled_ledger(
  limits: Limits,
  main_peak_at: Position,
  signal: Signal,
  peaks: [Peak],
) -> Ledger {
  areas = peaks.map(peak => exact_filled_area(signal, peak.start, peak.end, peak.baseline))
  Ledger { ..ledger_of(limits, main_peak_at, signal, peaks), areas }
}

// ## What must never happen

// In a pass that isn't doubted, no impurity shelters under the limit of one that it's joined to.
// Each part between valleys is within the limit that it would have as a peak of its own.
pub proof fn no_joined_impurity_escapes(
  limits: Limits,
  at: Position,
  least_height: u32,
  integration: Integration,
) {
  spec signal = integration.signal
  spec peaks = integration.peaks

  require ledger_of(limits, at, signal, peaks).passes()
  require are_second_failures_of([], limits, at, least_height, signal, peaks)

  claim any parts: [Peak] {
    valleys.are_parts_of(parts, signal.samples, peaks, least_height)
      and filled_ledger(limits, at, signal, parts).limits_each_peak()
  }

  prove any peak in peaks { peak.start <= at < peak.end }
  prove every parts: [Peak] {
    if valleys.are_parts_of(parts, signal.samples, peaks, least_height)
        and filled_ledger(limits, at, signal, parts).fails_none() {
      filled_ledger(limits, at, signal, parts).limits_each_peak()
    }
  } by {
    parts_are_limited(limits, at, least_height, integration, parts)
  }
}
