// How percentages, verdicts, times and areas are written, in the reports and the table of peaks.
import ./purity { Criterion, Defect, Purity, Thousandths, Verdict }
import ./runs { Settings }
import ./signal { Area, Position, ms_at }

pub fn purity_text(purity: Purity, criterion: Criterion) -> Text {
  match purity {
    :measured(percent) => outcome_text(percent, criterion.verdict(purity))
    :unmeasurable(defect) => no_verdict_text(defect)
  }
}

pub fn no_verdict_text(defect: Defect) -> Text { "{Verdict.undecided.label} ({defect.reason})" }

pub fn outcome_text(purity: Thousandths?, verdict: Verdict) -> Text {
  if purity is some(percent) { "{percent}% {verdict.label}" } else { verdict.label }
}

pub fn seconds(at: Position, settings: Settings) -> Text {
  seconds_text(Thousandths.units(ms_at(at, settings.interval_ms)))
}

pub fn seconds_text(elapsed: Thousandths) -> Text { elapsed.text().without_trailing_zeros() }

// Shows every digit, in µV·s.
pub fn area_text(area: Area) -> Text {
  sign = if area < 0 { "-" } else { "" }
  "{sign}{(area / 10_000).abs()}.{Int(area % 10_000).abs().zero_pad(4)}"
}

expect area_text(-5) == "-0.0005" and area_text(12_5000) == "12.5000"
expect area_text(i128.min_value()) == "-17014118346046923173168730371588410.5728"
