// A second look at a pass, which mustn't rest on a dip that cancels an impurity's area, or on an
// impurity that's counted as part of the main peak.
import ./peaks { Integration, Peak }
import ./purity { Criterion, Percent, share, verdict_of }
import ./signal { Area, Position, Signal, exact_filled_area }
import ./valleys

// The purity that falls short of the limit on a second look, and the ends of its main peak.
pub data Doubt { purity: Percent, start: Position, end: Position }

// Returns none if the batch doesn't pass, or if it still does with its dips filled and its main
// peak cut at every valley.
pub fn find_doubt(integration: Integration, criterion: Criterion, least_height: u32) -> Doubt? {
  claim is_doubt_of(result, criterion, least_height, integration.signal, integration.peaks)

  if criterion.verdict(criterion.purity(integration)) is not :within_limit { return none }

  signal = integration.signal
  index = integration.find_peak_at(criterion.main_peak_at) else panic("a pass has a main peak")
  main =
    valleys.part_at(signal.samples, integration.peaks[index], criterion.main_peak_at, least_height)

  // The parts of a peak add up to the whole, so cutting it doesn't change the total.
  total: Area =
    integration.peaks.sum(peak => signal.filled_area(peak.start, peak.end, peak.baseline))
  purity = share(signal.filled_area(main.start, main.end, main.baseline), total)
  if purity >= criterion.least_purity { return none }

  Doubt { purity, start: main.start, end: main.end }
}

// ## Which passes are doubtful

pub spec fn is_doubt_of(
  doubt: Doubt?,
  criterion: Criterion,
  least_height: Int,
  signal: Signal,
  peaks: [Peak],
) -> Bool {
  if verdict_of(criterion, signal, peaks) is not :within_limit { return doubt is none }

  at = criterion.main_peak_at
  main = peaks.first_where(peak => peak.start <= at < peak.end) else return false
  total = filled_total(signal, peaks)
  total > 0 and any start: Position, end: Position {
    thousandths = exact_filled_area(signal, start, end, main.baseline) * 100_000 / total
    valleys.is_part_at(start, end, signal.samples, main, at, least_height) and match doubt {
      some(found) => thousandths < criterion.least_purity.units
        and found.purity.units == thousandths
        and found.start == start
        and found.end == end
      none => thousandths >= criterion.least_purity.units
    }
  }
}

spec fn filled_total(signal: Signal, peaks: [Peak]) -> Int {
  peaks.sum(peak => exact_filled_area(signal, peak.start, peak.end, peak.baseline))
}
