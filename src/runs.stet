// What a laboratory file holds: one run of the instrument, and all that people have done to it.
import ./peaks { Detection, Edit, Integration, are_automatic }
import ./purity { Criterion, Thousandths, Verdict }
import ./signal { Area, IntervalMs, Position, Samples, Signal }

pub data Run { settings: Settings, samples: Samples, history: List<Entry> }

pub data Settings {
  batch: Text,
  interval_ms: IntervalMs,
  detection: Detection,
  criterion: Criterion,
}

// Seconds since the start of 1970 in UTC, up to the end of the year 9999.
pub type EntryTime = Int where 0 <= it <= 253_402_300_799

// The comment is an edit's reason, a remark on a result, or the text of a note.
pub data Entry { time: EntryTime, author: Text, action: Action, comment: Text }

pub type Action = changed(Edit) | saved(Result) | noted

// A result as it was saved. Its numbers needn't agree with each other, or even be possible.
pub data Result { peaks: List<PeakArea>, purity: Thousandths?, verdict: Verdict }

pub data PeakArea { start: Position, end: Position, area: Area }

// Returns the peaks as they were before any edit.
pub fn Run.automatic_integration(self) -> Integration {
  claim @starts_as(result)

  Integration.automatic(Signal(@samples, @settings.interval_ms), @settings.detection)
}

// The integration has this run's signal, and the peaks that its settings find there.
pub spec fn Run.starts_as(self, integration: Integration) -> Bool {
  integration.signal.samples == @samples
    and integration.signal.interval_ms == @settings.interval_ms
    and are_automatic(integration.peaks, @samples, @settings.detection)
}
