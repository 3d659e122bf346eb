// Listings, and pieces of reports, that the tests of several modules share.
import ./listing
import ./runs { Run }

// A run with a sample each second, whose main peak is at 1 s.
pub fn listing_of(batch: Str, samples: Str, history: Str = "") -> Text {
  """
    batch {batch}
    interval_ms 1000
    baseline 0 0
    least_height 2
    main_peak_at 1
    least_purity 98
    samples {samples}
    {history}
    """
}

// What a report says of that run's settings.
pub const usual_settings = """
  Limit: at least 98.000% of the area in the peak at 1 s
  Settings: baseline from 0 to 0 µV, least height 2 µV
  """

// Returns such a run. Each entry is a line of a listing without its time, as in "split ann 4".
pub fn run_of(samples: Str, history: [Str]) -> Run {
  listing.parse(listing_of("B1", samples, history.map(with_time).join("\n")))
}

// A listing has an entry's time directly after its keyword.
fn with_time(entry: Str) -> Text {
  (keyword, some(rest)) = entry.cut(' ') else panic("an entry has an author")
  "{keyword} 2027-01-09T09:00:00Z {rest}"
}

pub const empty_summary = """
  Edits that changed the verdict: none
  Edits that can't be replayed: none
  Results that are unexplained: none
  Results that were reproduced: none

  """

// A main peak of 97 µV·s and an impurity of 3, so the batch starts below its limit.
pub fn small_run(history: Str = "") -> Text {
  """
    batch B1
    interval_ms 1000
    baseline 0 0
    least_height 1
    main_peak_at 1
    least_purity 98
    samples 0 97 0 3 0
    {history}
    """
}

// A run, and its report without limits.
pub data ReportedRun { listing: Text, report: Text }
