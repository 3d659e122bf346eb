// The peaks of a signal: how they're found, and how an analyst's edits change them.
import ./signal { Area, Baseline, Microvolts, Position, Signal, areas_add_up, exact_area }

// The settings by which peaks are found before anyone edits them.
pub data Detection {
  start_level: Microvolts,  // the baseline at the first sample
  end_level: Microvolts,    // and at the last
  least_height: u32,        // in µV above that baseline
}

// Returns how many µV the signal has to climb to make a peak. The least height may be 0, but a
// signal that stays level doesn't climb at all, or a flat top would be full of valleys.
pub fn least_climb(least_height: u32) -> u32 { max(least_height, 1) }

// A peak keeps the whole baseline that was drawn, which may run under its neighbors too.
pub data Peak { start: Position, end: Position, baseline: Baseline }
  where baseline.start <= start < end <= baseline.end

// A signal, and how it's currently divided into peaks.
pub type Integration {
  pub readonly signal: Signal,
  pub readonly peaks: List<Peak>,
  pub readonly tally: Tally,
}
  claim every peak in @peaks { peak.end < @signal.samples.size }

  // No part of the signal is counted twice.
  claim every later in 0..@peaks.size {
    every earlier in 0..later { @peaks[earlier].end <= @peaks[later].start }
  }

  claim @tally.is_of(@signal, @peaks)

// A peak is an unbroken stretch of samples that are at least 1 µV above the baseline, one of which
// reaches the least height. It also takes in the sample on each side, so that its tails are
// counted.
pub fn Integration.automatic(take signal: Signal, detection: Detection) -> Integration {
  claim result.signal == old signal
  claim are_automatic(result.peaks, result.signal.samples, detection)

  last = signal.last_position()
  Detection { start_level, end_level, least_height } = detection
  baseline = Baseline { start: 0, end: last, start_level, end_level }

  var peaks = List<Peak>(), start: Position = 0, is_tall_enough = false
  spec samples = signal.samples
  spec var tall_at = 0
  for index, sample in signal.samples {
    // The peaks so far are right, and the one that's under way began at `start`.
    invariant every peak in peaks { is_automatic(peak, samples, detection) }
    invariant start == 0 or index == samples.size or not rises(samples, detection, start)
    invariant every i in start + 1..index { rises(samples, detection, i) }
    invariant if is_tall_enough {
      start <= tall_at < index and is_tall(samples, detection, tall_at)
    }

    // Each tall sample so far is in one of them.
    invariant every i in 0..index {
      if is_tall(samples, detection, i) {
        (is_tall_enough and start <= i) or any peak in peaks { peak.start <= i <= peak.end }
      }
    }

    at = Position(index)
    is_raised = baseline.is_cleared_by(at, sample, 1)
    prove (is_raised and baseline.is_cleared_by(at, sample, least_height))
      == is_tall(samples, detection, index)
    if is_raised and baseline.is_cleared_by(at, sample, least_height) {
      is_tall_enough = true
      spec tall_at = index
    }

    if is_raised and at < last { continue }

    if is_tall_enough { peaks.push(Peak { start, end: at, baseline }) }
    (start, is_tall_enough) = (at, false)
  }

  tally = tally_of(signal, peaks)
  Integration { signal, peaks, tally }
}

// A position that two peaks share belongs to the later one.
pub fn Integration.find_peak_at(self, at: Position) -> Int? {
  claim result == @peaks.find_where(peak => peak.start <= at < peak.end)

  index = @count_ended_by(at)
  if index < @peaks.size and @peaks[index].start <= at { index } else { none }
}

// Returns how many peaks end at a position or before it.
pub fn Integration.count_ended_by(self, at: Position) -> Int {
  claim 0 <= result <= @peaks.size
  claim every i, peak in @peaks { (i < result) == (peak.end <= at) }

  @peaks.partition_point(peak => peak.end <= at)
}

pub fn Integration.area(self, peak: Peak) -> Area {
  require peak.end < @signal.samples.size
  claim result == area_of(@signal, peak)

  @signal.area(peak.start, peak.end, peak.baseline)
}

pub spec fn area_of(signal: Signal, peak: Peak) -> Int {
  exact_area(signal, peak.start, peak.end, peak.baseline)
}

pub spec fn total_area(signal: Signal, peaks: [Peak]) -> Int {
  peaks.sum(peak => area_of(signal, peak))
}

// ## The running total

// What the purity needs to know of all the peaks. An edit only recounts those that it changes.
pub data Tally { total: Area, negative_peaks: Int }

spec fn Tally.is_of(self, signal: Signal, peaks: [Peak]) -> Bool {
  @total == total_area(signal, peaks)
    and @negative_peaks == peaks.count(peak => area_of(signal, peak) < 0)
}

fn tally_of(signal: Signal, peaks: [Peak]) -> Tally {
  claim result.is_of(signal, peaks)

  var tally = Tally { total: 0, negative_peaks: 0 }
  for done, peak in peaks {
    invariant tally.is_of(signal, peaks[..done])

    area = signal.area(peak.start, peak.end, peak.baseline)
    tally.total += area
    if area < 0 { tally.negative_peaks += 1 }
  }

  tally
}

fn Tally.exchange(edit self, removed: Tally, added: Tally) {
  @total += added.total - removed.total
  @negative_peaks += added.negative_peaks - removed.negative_peaks
}

// ## Edits

pub type Edit =
  | split(Position)   // Cuts the peak at this position in two, over the same baseline.
  | redraw(Baseline)  // Gives this baseline to every peak that it spans.

// Why an edit can't be made.
pub table Obstacle | reason: Str {
  outside_peaks    | "it isn't inside a peak"
  past_the_end     | "it runs past the last sample"
  ends_inside_peak | "it starts or ends inside a peak"
  under_no_peak    | "there's no peak above it"
}

fn Integration.obstacle_to(self, change: Edit) -> Obstacle? {
  claim (result is none) == is_possible(change, @peaks, @signal)

  match change {
    :split(at) => if @is_inside_peak(at) { none } else { :outside_peaks }
    :redraw(line) => {
      if line.end > @signal.last_position() { return :past_the_end }
      if @is_inside_peak(line.start) or @is_inside_peak(line.end) { return :ends_inside_peak }

      if @count_ended_by(line.start) < @count_ended_by(line.end) { none } else { :under_no_peak }
    }
  }
}

fn Integration.is_inside_peak(self, at: Position) -> Bool {
  claim result == any peak in @peaks { peak.start < at < peak.end }

  @find_peak_at(at) is some(index) and @peaks[index].start < at
}

// Makes an edit, or else changes nothing and returns what's in its way.
pub fn Integration.apply(edit self, change: Edit) -> Obstacle? {
  claim @signal == old @signal
  claim (result is none) == is_possible(change, old @peaks, @signal)
  claim @peaks == edited(old @peaks, change, @signal)

  // Splitting a peak never changes the total area.
  claim if change is :split(_) {
    total_area(@signal, @peaks) == total_area(@signal, old @peaks)
  }

  if @obstacle_to(change) is some(obstacle) { return obstacle }

  match change {
    :split(at) => @split(at)
    :redraw(baseline) => @redraw(baseline)
  }

  none
}

fn Integration.split(edit self, at: Position) {
  proved require is_possible(:split(at), @peaks, @signal)
  claim @signal == old @signal and @peaks == edited(old @peaks, :split(at), @signal)
  claim total_area(@signal, @peaks) == total_area(@signal, old @peaks)

  index = @count_ended_by(at)
  whole = @peaks[index]
  (left, right) = (Peak { ..whole, end: at }, Peak { ..whole, start: at })
  proof areas_add_up(@signal, whole.start, at, whole.end, whole.baseline)
  @peaks[index] = left
  @peaks.insert(index + 1, right)
  @tally.exchange(tally_of(@signal, [whole]), tally_of(@signal, [left, right]))
}

fn Integration.redraw(edit self, baseline: Baseline) {
  proved require is_possible(:redraw(baseline), @peaks, @signal)
  claim @signal == old @signal and @peaks == edited(old @peaks, :redraw(baseline), @signal)

  (from, to) = (@count_ended_by(baseline.start), @count_ended_by(baseline.end))
  removed = tally_of(@signal, @peaks[from..to])
  for edit peak in @peaks[from..to] { peak = Peak { ..peak, baseline } }
  prove old @peaks == (old @peaks)[..from] + (old @peaks)[from..to] + (old @peaks)[to..]
  prove @peaks == (old @peaks)[..from] + @peaks[from..to] + (old @peaks)[to..]
  @tally.exchange(removed, tally_of(@signal, @peaks[from..to]))
}

// ## Which peaks are found

// Each of the peaks is one that the settings define, and no sample that's tall enough is left out.
pub spec fn are_automatic(peaks: [Peak], samples: [Microvolts], detection: Detection) -> Bool {
  (every peak in peaks { is_automatic(peak, samples, detection) }) and every at in 0..samples.size {
    if is_tall(samples, detection, at) {
      any peak in peaks { peak.start <= at <= peak.end }
    }
  }
}

// None of the peaks is still tall where it starts or ends, with more of it that wasn't recorded.
pub spec fn are_whole(peaks: [Peak], samples: [Microvolts], detection: Detection) -> Bool {
  every peak in peaks {
    not is_tall(samples, detection, peak.start) and not is_tall(samples, detection, peak.end)
  }
}

// The peak is over the settings' baseline, and is tall enough. It ends on each side just where the
// signal first comes down to that baseline, or else where the run does.
spec fn is_automatic(peak: Peak, samples: [Microvolts], detection: Detection) -> Bool {
  line = peak.baseline
  last = samples.size - 1
  (line.start == 0 and line.start_level == detection.start_level)
    and (line.end == last and line.end_level == detection.end_level)
    and (any at in peak.start..=peak.end { is_tall(samples, detection, at) })
    and (every at in peak.start + 1..peak.end { rises(samples, detection, at) })
    and (peak.start == 0 or not rises(samples, detection, peak.start))
    and (peak.end == last or not rises(samples, detection, peak.end))
}

spec fn rises(samples: [Microvolts], detection: Detection, at: Int) -> Bool {
  reaches(samples, detection, at, 1)
}

pub spec fn is_tall(samples: [Microvolts], detection: Detection, at: Int) -> Bool {
  rises(samples, detection, at) and reaches(samples, detection, at, detection.least_height)
}

// The sample is at least `height` µV above the settings' baseline, whose level is the weighted mean
// of its two ends.
spec fn reaches(samples: [Microvolts], detection: Detection, at: Int, height: Int) -> Bool {
  opaque
  level = samples.get(at) else return false
  last = samples.size - 1
  (level - height) * last >= detection.start_level * (last - at) + detection.end_level * at
}

// An impurity can't raise the purity by being dropped, or by being joined to the main peak. If the
// signal comes down to the baseline between two tall samples, they're in two different peaks.
pub proof fn no_impurity_is_lost(signal: Signal, detection: Detection, a: Int, dip: Int, b: Int) {
  require a < dip < b and not rises(signal.samples, detection, dip)
  require is_tall(signal.samples, detection, a) and is_tall(signal.samples, detection, b)

  claim if Integration.automatic(signal, detection) returns found {
    (any peak in found.peaks { peak.start <= a < peak.end <= dip })
      and any peak in found.peaks { dip <= peak.start < b <= peak.end }
  }
}

// ## What an edit does

pub spec fn is_possible(change: Edit, peaks: [Peak], signal: Signal) -> Bool {
  match change {
    :split(at) => any peak in peaks { peak.start < at < peak.end }
    :redraw(line) => line.end < signal.samples.size
      and (any peak in peaks { line.start <= peak.start and peak.end <= line.end })
      and every peak in peaks {
        not (peak.start < line.start < peak.end or peak.start < line.end < peak.end)
      }
  }
}

// The peaks after an edit.
pub spec fn edited(peaks: [Peak], change: Edit, signal: Signal) -> [Peak] {
  if not is_possible(change, peaks, signal) { return peaks }

  match change {
    :split(at) => {
      index = peaks.find_where(peak => peak.start < at < peak.end) else return peaks
      parts = [Peak { ..peaks[index], end: at }, Peak { ..peaks[index], start: at }]
      peaks[..index] + parts + peaks[index + 1..]
    }
    :redraw(baseline) => peaks.map(peak => {
      is_above = baseline.start <= peak.start and peak.end <= baseline.end
      if is_above { Peak { ..peak, baseline } } else { peak }
    })
  }
}
