// The second look at the purity.
part of second_look

// The purity that falls short of the limit on a second look, and the ends of its main peak.
pub data Shortfall { purity: Percent, start: Position, end: Position }

pub fn purity_doubt(
  unedited: Integration,
  final: Integration,
  criterion: Criterion,
  least_height: u32,
) -> Doubt<Shortfall>? {
  proved require unedited.signal == final.signal
  claim is_doubt_of(result, criterion, least_height, final.signal, unedited.peaks, final.peaks)

  if not criterion.is_met_by(final) { return none }

  if find_shortfall(final, criterion, least_height) is some(failure) {
    return Doubt { kind: :standing, failure }
  }

  Doubt { kind: :removed, failure: try find_shortfall(unedited, criterion, least_height) }
}

// Returns none if the batch doesn't pass, or if it still does with its dips filled and its main
// peak cut at every valley.
fn find_shortfall(integration: Integration, criterion: Criterion, least_height: u32) -> Shortfall? {
  claim is_shortfall_of(result, criterion, least_height, integration.signal, integration.peaks)

  if not criterion.is_met_by(integration) { return none }

  signal = integration.signal
  index = integration.find_peak_at(criterion.main_peak_at) else panic("a pass has a main peak")
  main =
    valleys.part_at(signal.samples, integration.peaks[index], criterion.main_peak_at, least_height)

  // The parts of a peak add up to the whole, so cutting it doesn't change the total.
  total: Area =
    integration.peaks.sum(peak => signal.filled_area(peak.start, peak.end, peak.baseline))
  purity = share_rounded_down(signal.filled_area(main.start, main.end, main.baseline), total)
  if purity >= criterion.least_purity { return none }

  Shortfall { purity, start: main.start, end: main.end }
}

// ## Which passes are doubtful

// Only a final pass has a doubt. It's that of the final peaks, or else that of the unedited ones.
pub spec fn is_doubt_of(
  doubt: Doubt<Shortfall>?,
  criterion: Criterion,
  least_height: Int,
  signal: Signal,
  unedited: [Peak],
  final: [Peak],
) -> Bool {
  if verdict_of(criterion, signal, final) is not :within_limit { return doubt is none }

  if doubt is some(found) and found.kind is :standing {
    return is_shortfall_of(found.failure, criterion, least_height, signal, final)
  }

  is_shortfall_of(none, criterion, least_height, signal, final)
    and is_shortfall_of(doubt?.failure, criterion, least_height, signal, unedited)
}

pub spec fn is_shortfall_of(
  shortfall: Shortfall?,
  criterion: Criterion,
  least_height: Int,
  signal: Signal,
  peaks: [Peak],
) -> Bool {
  if verdict_of(criterion, signal, peaks) is not :within_limit { return shortfall is none }

  at = criterion.main_peak_at
  main = peaks.first_where(peak => peak.start <= at < peak.end) else return false
  total = filled_total(signal, peaks)
  total > 0 and any start: Position, end: Position {
    thousandths = exact_filled_area(signal, start, end, main.baseline) * 100_000 / total
    valleys.is_part_at(start, end, signal.samples, main, at, least_height) and match shortfall {
      some(found) => thousandths < criterion.least_purity.units
        and found.purity.units == thousandths
        and found.start == start
        and found.end == end
      none => thousandths >= criterion.least_purity.units
    }
  }
}

spec fn filled_total(signal: Signal, peaks: [Peak]) -> Int {
  peaks.sum(peak => exact_filled_area(signal, peak.start, peak.end, peak.baseline))
}

// ## What must never happen

// In a pass that isn't doubted, no impurity is larger than the limit leaves room for, whatever dips
// are beside it. That goes for any stretch of another peak, or of the main one beyond a valley.
pub proof fn no_impurity_is_hidden(
  integration: Integration,
  criterion: Criterion,
  least_height: u32,
  peak: Peak,
  start: Position,
  end: Position,
) {
  spec signal = integration.signal
  spec peaks = integration.peaks
  spec at = criterion.main_peak_at

  require verdict_of(criterion, signal, peaks) is :within_limit
  require is_shortfall_of(none, criterion, least_height, signal, peaks)
  require peaks.has(peak) and peak.start <= start < end <= peak.end
  require not (peak.start <= at < peak.end)
    or (at < start and valleys.is_valley(signal.samples, peak, start, least_height))
    or (end <= at and valleys.is_valley(signal.samples, peak, end, least_height))

  claim exact_area(signal, start, end, peak.baseline) * 100_000
    <= (100_000 - criterion.least_purity.units) * filled_total(signal, peaks)

  filling_only_adds(signal, start, end, peak.baseline)
  if peaks.first_where(each => each.start <= at < each.end) is some(main) {
    prove every from: Position, to: Position {
      if valleys.is_part_at(from, to, signal.samples, main, at, least_height) {
        exact_filled_area(signal, from, to, main.baseline) * 100_000 / filled_total(signal, peaks)
            < criterion.least_purity.units
          or exact_area(signal, start, end, peak.baseline) * 100_000
            <= (100_000 - criterion.least_purity.units) * filled_total(signal, peaks)
      }
    } by {
      stretches_fit_in_total(integration, main, from, to, peak, start, end)
      filling_only_adds(signal, from, to, main.baseline)
    }
  }
}

// A batch with no dip, and no valley in its main peak, is never doubted.
pub proof fn no_clean_batch_is_doubted(
  integration: Integration,
  criterion: Criterion,
  least_height: u32,
  shortfall: Shortfall?,
) {
  spec signal = integration.signal
  spec peaks = integration.peaks

  require is_shortfall_of(shortfall, criterion, least_height, signal, peaks)
  require every peak in peaks { has_no_dip(signal, peak.start, peak.end, peak.baseline) }
  require every peak in peaks {
    if peak.start <= criterion.main_peak_at < peak.end {
      every at in peak.start..peak.end {
        not valleys.is_valley(signal.samples, peak, at, least_height)
      }
    }
  }

  claim shortfall is none

  prove every peak in peaks {
    exact_filled_area(signal, peak.start, peak.end, peak.baseline) == area_of(signal, peak)
  } by {
    filling_only_adds(signal, peak.start, peak.end, peak.baseline)
  }

  prove filled_total(signal, peaks) == total_area(signal, peaks)
}
