// A second look at a pass, which mustn't rest on a dip that cancels an impurity's area.
import ./peaks { Integration }
import ./purity { Criterion, Percent, share }
import ./signal { Area, Position }

// The purity that falls short of the limit on a second look, and the ends of its main peak.
pub data Doubt { purity: Percent, start: Position, end: Position }

// Returns none if the batch doesn't pass, or if it still does with its dips filled.
pub fn find_doubt(integration: Integration, criterion: Criterion) -> Doubt? {
  if criterion.verdict(criterion.purity(integration)) is not :within_limit { return none }

  signal = integration.signal
  index = integration.find_peak_at(criterion.main_peak_at) else panic("a pass has a main peak")
  main = integration.peaks[index]
  total: Area =
    integration.peaks.sum(peak => signal.filled_area(peak.start, peak.end, peak.baseline))
  purity = share(signal.filled_area(main.start, main.end, main.baseline), total)
  if purity >= criterion.least_purity { return none }

  Doubt { purity, start: main.start, end: main.end }
}
