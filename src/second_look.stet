// A second look at a pass, which mustn't rest on a dip that cancels an impurity's area, or on an
// impurity that's counted as part of the main peak.
import ./peaks { Integration }
import ./purity { Criterion, Percent, share }
import ./signal { Area, Position }
import ./valleys

// The purity that falls short of the limit on a second look, and the ends of its main peak.
pub data Doubt { purity: Percent, start: Position, end: Position }

// Returns none if the batch doesn't pass, or if it still does with its dips filled and its main
// peak cut at every valley.
pub fn find_doubt(integration: Integration, criterion: Criterion, least_height: u32) -> Doubt? {
  if criterion.verdict(criterion.purity(integration)) is not :within_limit { return none }

  signal = integration.signal
  index = integration.find_peak_at(criterion.main_peak_at) else panic("a pass has a main peak")
  main =
    valleys.part_at(signal.samples, integration.peaks[index], criterion.main_peak_at, least_height)

  // The parts of a peak add up to the whole, so cutting it doesn't change the total.
  total: Area =
    integration.peaks.sum(peak => signal.filled_area(peak.start, peak.end, peak.baseline))
  purity = share(signal.filled_area(main.start, main.end, main.baseline), total)
  if purity >= criterion.least_purity { return none }

  Doubt { purity, start: main.start, end: main.end }
}
