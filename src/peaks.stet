// The peaks of a signal: how they're found, and how an analyst's edits change them.
import ./signal { Area, Baseline, Microvolts, Position, Signal, areas_add_up, exact_area }

// The settings by which peaks are found before anyone edits them.
pub data Detection {
  start_level: Microvolts,  // the baseline at the first sample
  end_level: Microvolts,    // and at the last
  least_height: u32,        // in µV above that baseline
}

// A peak keeps the whole baseline that was drawn, which may run under its neighbors too.
pub data Peak { start: Position, end: Position, baseline: Baseline }
  where baseline.start <= start < end <= baseline.end

pub fn Peak.is_cut_by(self, at: Position) -> Bool { @start < at < @end }

// A signal, and how it's currently divided into peaks.
pub type Integration { pub readonly signal: Signal, pub readonly peaks: List<Peak> }
  claim every peak in @peaks { peak.end < @signal.samples.size }

  // No part of the signal is counted twice.
  claim every i in 1..@peaks.size { @peaks[i - 1].end <= @peaks[i].start }

// A peak is an unbroken stretch of samples that are at least 1 µV above the baseline, one of which
// reaches the least height. It also takes in the sample on each side, so that its tails are
// counted.
pub fn Integration.automatic(take signal: Signal, detection: Detection) -> Integration {
  last = signal.last_position()
  Detection { start_level, end_level, least_height } = detection
  baseline = Baseline { start: 0, end: last, start_level, end_level }

  var peaks = List<Peak>(), start: Position = 0, is_tall_enough = false
  for index, sample in signal.samples {
    at = Position(index)
    is_raised = baseline.is_cleared_by(at, sample, 1)
    if is_raised and baseline.is_cleared_by(at, sample, least_height) { is_tall_enough = true }
    if is_raised and at < last { continue }

    if is_tall_enough { peaks.push(Peak { start, end: at, baseline }) }
    (start, is_tall_enough) = (at, false)
  }

  Integration { signal, peaks }
}

pub fn Integration.area(self, peak: Peak) -> Area {
  require peak.end < @signal.samples.size
  claim result == area_of(@signal, peak)

  @signal.area(peak.start, peak.end, peak.baseline)
}

pub spec fn area_of(signal: Signal, peak: Peak) -> Int {
  exact_area(signal, peak.start, peak.end, peak.baseline)
}

pub spec fn total_area(signal: Signal, peaks: [Peak]) -> Int {
  peaks.sum(peak => area_of(signal, peak))
}

// ## Edits

pub type Edit =
  | split(Position)   // Cuts the peak at this position in two, over the same baseline.
  | redraw(Baseline)  // Gives this baseline to every peak that it spans.

// Why an edit can't be made.
pub table Obstacle | reason: Str {
  outside_peaks    | "it isn't inside a peak"
  past_the_end     | "it runs past the last sample"
  ends_inside_peak | "it starts or ends inside a peak"
  under_no_peak    | "there's no peak above it"
}

fn obstacle_to(change: Edit, peaks: [Peak], signal: Signal) -> Obstacle? {
  claim (result is none) == is_possible(change, peaks, signal)

  match change {
    :split(at) => if peaks.any(peak => peak.is_cut_by(at)) { none } else { :outside_peaks }
    :redraw(line) => {
      if line.end > signal.last_position() { return :past_the_end }
      if peaks.any(peak => peak.is_cut_by(line.start) or peak.is_cut_by(line.end)) {
        return :ends_inside_peak
      }

      if peaks.any(peak => line.spans(peak.start, peak.end)) { none } else { :under_no_peak }
    }
  }
}

// Makes an edit, or else changes nothing and returns what's in its way.
pub fn Integration.apply(edit self, change: Edit) -> Obstacle? {
  claim @signal == old @signal
  claim (result is none) == is_possible(change, old @peaks, @signal)
  claim @peaks == edited(old @peaks, change, @signal)

  // Splitting a peak never changes the total area.
  claim if change is :split(_) {
    total_area(@signal, @peaks) == total_area(@signal, old @peaks)
  }

  if obstacle_to(change, @peaks, @signal) is some(obstacle) { return obstacle }

  match change {
    :split(at) => @split(at)
    :redraw(baseline) => for edit peak in @peaks {
      if baseline.spans(peak.start, peak.end) { peak = Peak { ..peak, baseline } }
    }
  }

  none
}

fn Integration.split(edit self, at: Position) {
  claim @signal == old @signal
  claim total_area(@signal, @peaks) == total_area(@signal, old @peaks)

  index = @peaks.find_where(peak => peak.is_cut_by(at)) else panic("the position is inside a peak")
  whole = @peaks[index]
  proof areas_add_up(@signal, whole.start, at, whole.end, whole.baseline)
  @peaks[index] = Peak { ..whole, end: at }
  @peaks.insert(index + 1, Peak { ..whole, start: at })
}

// ## What an edit does

pub spec fn is_possible(change: Edit, peaks: [Peak], signal: Signal) -> Bool {
  match change {
    :split(at) => any peak in peaks { peak.start < at < peak.end }
    :redraw(line) => line.end < signal.samples.size
      and (any peak in peaks { line.start <= peak.start and peak.end <= line.end })
      and every peak in peaks {
        not (peak.start < line.start < peak.end or peak.start < line.end < peak.end)
      }
  }
}

// The peaks after an edit.
pub spec fn edited(peaks: [Peak], change: Edit, signal: Signal) -> [Peak] {
  if not is_possible(change, peaks, signal) { return peaks }

  match change {
    :split(at) => {
      index = peaks.find_where(peak => peak.start < at < peak.end) else return peaks
      parts = [Peak { ..peaks[index], end: at }, Peak { ..peaks[index], start: at }]
      peaks[..index] + parts + peaks[index + 1..]
    }
    :redraw(baseline) => peaks.map(peak => {
      is_above = baseline.start <= peak.start and peak.end <= baseline.end
      if is_above { Peak { ..peak, baseline } } else { peak }
    })
  }
}
