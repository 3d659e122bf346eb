// The detector's signal, and the area between it and a straight baseline. All of the arithmetic is
// on whole numbers, so areas are the same on every machine and add up exactly.
part proofs/signal

// The number of a sample. The first is 0.
pub type Position = u32

pub type Microvolts = i32

// The time from one sample to the next.
pub type IntervalMs = u16 where it >= 1

// Returns a sample's time, in milliseconds from the first.
pub fn ms_at(at: Position, interval_ms: IntervalMs) -> Int { Int(at) * interval_ms }

pub type Samples = List<Microvolts> where 2 <= it.size <= 0xffff_ffff

// An area in units of 0.0001 µV·s, in which every trapezoid between two samples is a whole number.
pub type Area = i128

// A trapezoid is half the sum of its two sides times its width, and half a µV·ms is 5 units.
const units_per_half_microvolt_ms = 5

// A straight line from one sample's position to a later one's.
pub data Baseline { start: Position, end: Position, start_level: Microvolts, end_level: Microvolts }
  where start < end

pub fn Baseline.spans(self, start: Position, end: Position) -> Bool {
  @start <= start <= end <= @end
}

// Returns true if `level` is at least `margin` above the line at a position.
pub fn Baseline.is_cleared_by(self, at: Position, level: Microvolts, margin: u32) -> Bool {
  width = i128(@end) - @start
  rise = i128(@end_level) - @start_level
  (i128(level) - margin - @start_level) * width >= rise * (i128(at) - @start)
}

// Returns `level`, or if that's below the line at a position, the line's level there rounded up.
fn Baseline.filled(self, at: Position, level: Microvolts) -> i128 {
  claim result == filled_level(self, at, level)

  if @is_cleared_by(at, level, 0) { return level }

  width = i128(@end) - @start
  rise = i128(@end_level) - @start_level
  (rise * (i128(at) - @start) + width - 1).floor_div(width) + @start_level
}

// Returns the area under the line from its start up to a position, rounded down. It's measured from
// the line's start, and not from a peak's, so that the peaks on both sides of a split share one
// rounding, which cancels in their sum. At the line's own ends there's nothing to round.
fn Baseline.area_up_to(self, at: Position, interval_ms: IntervalMs) -> Area {
  claim result == rounded_area_up_to(self, at, interval_ms)

  width = i128(@end) - @start
  rise = i128(@end_level) - @start_level
  run = i128(at) - @start
  sides_times_width = 2 * width * @start_level + rise * run
  (sides_times_width * run * interval_ms * units_per_half_microvolt_ms).floor_div(width)
}

// `sums[n]` is the sum of the first n samples, so a wide peak takes no longer than a narrow one.
pub type Signal {
  pub readonly samples: Samples,
  pub readonly interval_ms: IntervalMs,
  sums: List<Int>,
}
  claim @sums.size == @samples.size + 1
  claim every n in 0..@sums.size { @sums[n] == @samples[..n].sum() }

pub fn Signal.new(samples: Samples, interval_ms: IntervalMs) -> Signal {
  claim result.samples == samples and result.interval_ms == interval_ms

  var sums: List<Int> = [0]
  for at, sample in samples { sums.push(sums[at] + sample) }

  Signal { samples, interval_ms, sums }
}

pub fn Signal.last_position(self) -> Position { Position(@samples.size - 1) }

// Returns the area between the signal and a baseline from `start` to `end`, by the trapezoid rule.
// Where the signal is below the baseline, it counts as negative.
pub fn Signal.area(self, start: Position, end: Position, baseline: Baseline) -> Area {
  require baseline.spans(start, end) and end < @samples.size
  claim result == exact_area(self, start, end, baseline)

  left_sides = i128(@sums[end]) - @sums[start]
  right_sides = i128(@sums[Int(end) + 1]) - @sums[Int(start) + 1]
  under_signal = (left_sides + right_sides) * @interval_ms * units_per_half_microvolt_ms
  under_baseline = baseline.area_up_to(end, @interval_ms) - baseline.area_up_to(start, @interval_ms)
  under_signal - under_baseline
}

// Returns what `area` would if each sample that's below the baseline were raised to it.
pub fn Signal.filled_area(self, start: Position, end: Position, baseline: Baseline) -> Area {
  require baseline.spans(start, end) and end < @samples.size
  claim result == exact_filled_area(self, start, end, baseline)

  var sides: i128 = 0, left = baseline.filled(start, @samples[start])
  for at in start..end {
    invariant sides == filled_sides(self, start, at, baseline)
    invariant left == filled_sample(self, at, baseline)

    right = baseline.filled(at + 1, @samples[at + 1])
    sides += left + right
    left = right
  }

  under_signal = sides * @interval_ms * units_per_half_microvolt_ms
  under_baseline = baseline.area_up_to(end, @interval_ms) - baseline.area_up_to(start, @interval_ms)
  under_signal - under_baseline
}

// ## What an area is

// The trapezoids between the raw samples, less the area under the baseline.
pub spec fn exact_area(signal: Signal, start: Position, end: Position, baseline: Baseline) -> Int {
  under_baseline = rounded_area_up_to(baseline, end, signal.interval_ms)
    - rounded_area_up_to(baseline, start, signal.interval_ms)
  area_under_samples(signal, start, end) - under_baseline
}

spec fn area_under_samples(signal: Signal, start: Position, end: Position) -> Int {
  if not (start <= end < signal.samples.size) { return 0 }

  sides = signal.samples[start..end].sum() + signal.samples[start + 1..end + 1].sum()
  sides * signal.interval_ms * 5
}

spec fn rounded_area_up_to(line: Baseline, at: Position, interval_ms: IntervalMs) -> Int {
  scaled_area_under(line, line.start, at, interval_ms).floor_div(line.end - line.start)
}

// The true area under a line, which may be a fraction, times the line's width.
spec fn scaled_area_under(line: Baseline, start: Int, end: Int, interval_ms: Int) -> Int {
  left_side = line.start_level * (line.end - start) + line.end_level * (start - line.start)
  right_side = line.start_level * (line.end - end) + line.end_level * (end - line.start)
  (left_side + right_side) * (end - start) * interval_ms * 5
}

// Cutting an area in two anywhere loses nothing.
pub proof fn areas_add_up(
  signal: Signal,
  start: Position,
  cut: Position,
  end: Position,
  baseline: Baseline,
) {
  require start <= cut <= end < signal.samples.size
  claim exact_area(signal, start, cut, baseline) + exact_area(signal, cut, end, baseline)
    == exact_area(signal, start, end, baseline)
}

// Rounding moves an area by less than one unit from what geometry gives.
pub proof fn area_is_close(signal: Signal, start: Position, end: Position, baseline: Baseline) {
  spec width = baseline.end - baseline.start
  spec scaled_true_area = area_under_samples(signal, start, end) * width
    - scaled_area_under(baseline, start, end, signal.interval_ms)
  claim -width < exact_area(signal, start, end, baseline) * width - scaled_true_area < width
}

// ## What an area is with its dips filled

pub spec fn exact_filled_area(
  signal: Signal,
  start: Position,
  end: Position,
  baseline: Baseline,
) -> Int {
  under_baseline = rounded_area_up_to(baseline, end, signal.interval_ms)
    - rounded_area_up_to(baseline, start, signal.interval_ms)
  filled_sides(signal, start, end, baseline) * signal.interval_ms * 5 - under_baseline
}

spec fn filled_sides(signal: Signal, start: Int, end: Int, line: Baseline) -> Int {
  range_list(start, end)
    .sum(at => filled_sample(signal, at, line) + filled_sample(signal, at + 1, line))
}

spec fn filled_sample(signal: Signal, at: Int, line: Baseline) -> Int {
  filled_level(line, at, signal.samples.get(at) else 0)
}

spec fn filled_level(line: Baseline, at: Int, level: Int) -> Int {
  width = line.end - line.start
  if level * width < scaled_level(line, at) {
    scaled_level(line, at).ceil_div(width)
  } else {
    level
  }
}

// A line's true level, times its width.
spec fn scaled_level(line: Baseline, at: Int) -> Int {
  line.start_level * (line.end - at) + line.end_level * (at - line.start)
}

// A filled area can be cut in two like any other.
pub proof fn filled_areas_add_up(
  signal: Signal,
  start: Position,
  cut: Position,
  end: Position,
  baseline: Baseline,
) {
  require start <= cut <= end
  claim exact_filled_area(signal, start, cut, baseline)
      + exact_filled_area(signal, cut, end, baseline)
    == exact_filled_area(signal, start, end, baseline)
}

// Filling takes no area away and leaves none that's negative. If there's no dip, it changes
// nothing.
pub proof fn filling_only_adds(signal: Signal, start: Position, end: Position, baseline: Baseline) {
  require start <= end < signal.samples.size

  spec filled = exact_filled_area(signal, start, end, baseline)
  claim filled >= 0 and filled >= exact_area(signal, start, end, baseline)
  claim if has_no_dip(signal, start, end, baseline) {
    filled == exact_area(signal, start, end, baseline)
  }

  decreases end - start

  if start < end {
    filling_only_adds(signal, start, end - 1, baseline)
    filled_areas_add_up(signal, start, end - 1, end, baseline)
    areas_add_up(signal, start, end - 1, end, baseline)
    filling_one_step(signal, end - 1, baseline)
  }
}

pub spec fn has_no_dip(signal: Signal, start: Int, end: Int, line: Baseline) -> Bool {
  every at, sample in signal.samples {
    if start <= at <= end { sample * (line.end - line.start) >= scaled_level(line, at) }
  }
}
