// A batch's purity, and its verdict against the supplied limit.
import ./peaks { Integration, Peak, Tally, area_of, total_area }
import ./signal { Area, Position, Signal }

pub type Thousandths = Decimal(3)
pub type Percent = Thousandths where 0 <= it <= 100

pub const thousandths_in_whole = 100_000

// What a batch has to meet.
pub data Criterion {
  main_peak_at: Position,  // The peak that covers this position is the medicine itself.
  least_purity: Percent,
}

pub table Verdict | label: Str {
  within_limit    | "PASS"
  outside_limit   | "FAIL"
  undecided       | "NO VERDICT"
}

// Why there's no purity to compare with the limit.
pub table Defect | reason: Str {
  no_main_peak   | "no main peak"
  negative_area  | "a peak has a negative area"
  no_area        | "the total area is zero"
}

// The main peak's share of the total area. It's rounded down, to as many places as the limit has,
// so it reaches the limit just when the exact share does.
pub type Purity = measured(Percent) | unmeasurable(Defect)

pub fn Purity.percent(self) -> Thousandths? {
  match self {
    :measured(percent) => percent
    :unmeasurable(_) => none
  }
}

pub fn Criterion.purity(self, integration: Integration) -> Purity {
  claim is_purity_of(result, self, integration.signal, integration.peaks)
  claim @verdict(result) == verdict_of(self, integration.signal, integration.peaks)

  main = integration.find_peak_at(@main_peak_at) else return :unmeasurable(:no_main_peak)
  Tally { total, negative_peaks } = integration.tally

  // The count stands in for a look at each peak.
  prove (negative_peaks > 0) == integration.peaks.any(peak => area_of(integration.signal, peak) < 0)
  if negative_peaks > 0 { return :unmeasurable(:negative_area) }
  if total == 0 { return :unmeasurable(:no_area) }

  :measured(share_rounded_down(integration.area(integration.peaks[main]), total))
}

// Returns a part of an area as a percentage of the whole.
pub fn share_rounded_down(part: Area, whole: Area) -> Percent {
  require 0 <= part <= whole and whole > 0

  Thousandths.units(Int(part * thousandths_in_whole / whole))
}

pub fn Criterion.verdict(self, purity: Purity) -> Verdict {
  match purity {
    :measured(percent) => if percent >= @least_purity { :within_limit } else { :outside_limit }
    :unmeasurable(_) => :undecided
  }
}

pub fn Criterion.is_met_by(self, integration: Integration) -> Bool {
  @verdict(@purity(integration)) is :within_limit
}

// ## What the purity and the verdict are

// Returns the purity in thousandths of a percent, or none if it can't be measured.
pub spec fn purity_of(criterion: Criterion, signal: Signal, peaks: [Peak]) -> Int? {
  main = try peaks.find_where(peak => peak.start <= criterion.main_peak_at < peak.end)
  total = total_area(signal, peaks)
  if total <= 0 or peaks.any(peak => area_of(signal, peak) < 0) { return none }

  area_of(signal, peaks[main]) * 100_000 / total
}

pub spec fn verdict_of(criterion: Criterion, signal: Signal, peaks: [Peak]) -> Verdict {
  thousandths = purity_of(criterion, signal, peaks) else return :undecided
  if thousandths >= criterion.least_purity.units { :within_limit } else { :outside_limit }
}

pub spec fn is_purity_of(
  purity: Purity,
  criterion: Criterion,
  signal: Signal,
  peaks: [Peak],
) -> Bool {
  match purity {
    :measured(percent) => purity_of(criterion, signal, peaks) is some(n) and n == percent.units
    :unmeasurable(_) => purity_of(criterion, signal, peaks) is none
  }
}

// Neither rounding nor a negative area can get a batch through.
pub proof fn no_impure_batch_passes(criterion: Criterion, integration: Integration) {
  spec signal = integration.signal
  spec total = total_area(signal, integration.peaks)
  claim if verdict_of(criterion, signal, integration.peaks) is :within_limit {
    total > 0
      and (every peak in integration.peaks { area_of(signal, peak) >= 0 })
      and any peak in integration.peaks {
        peak.start <= criterion.main_peak_at < peak.end
          and area_of(signal, peak) * 100_000 >= criterion.least_purity.units * total
      }
  }
}
