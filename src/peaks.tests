import ./signal { Samples }

const flat = Detection { start_level: 0, end_level: 0, least_height: 5 }

fn found_in(samples: Samples, detection: Detection = flat) -> Integration {
  Integration.automatic(Signal(samples, 1000), detection)
}

fn Integration.bounds(self) -> List<(Position, Position)> {
  @peaks.map(peak => (peak.start, peak.end))
}

fn Integration.areas(self) -> List<Area> { @peaks.map(peak => @area(peak)) }

// Peaks from 0 to 4 and from 5 to 7, with areas of 40 and 6 µV·s.
fn two_peaks() -> Integration { found_in([0, 10, 20, 10, 0, 0, 6, 0, 0]) }

fn level_line(start: Position, end: Position, level: Microvolts) -> Edit {
  require start < end

  :redraw(Baseline { start, end, start_level: level, end_level: level })
}

test "a peak runs from the baseline to the baseline" {
  expect two_peaks().bounds() == [(0, 4), (5, 7)]
  expect two_peaks().areas() == [40_0000, 6_0000]
}

test "a bump counts once it reaches the least height" {
  expect found_in([0, 4, 0, 1, 5, 1, 0]).bounds() == [(2, 6)]
  expect found_in([0, 0, 0], Detection { ..flat, least_height: 0 }).bounds() == []
}

test "peaks may touch each other and the ends of the run" {
  expect found_in([9, 0, 9, -1, 9]).bounds() == [(0, 1), (1, 3), (3, 4)]
  expect found_in([9, 9]).bounds() == [(0, 1)]
}

test "a drifting baseline isn't a peak" {
  found = found_in([0, 10, 26, 30, 40], Detection { ..flat, end_level: 40 })
  expect found.bounds() == [(1, 3)] and found.areas() == [6_0000]
}

test "one sample on the baseline parts an impurity from the main peak, and one above it doesn't" {
  expect found_in([0, 90, 0, 5, 0]).bounds() == [(0, 2), (2, 4)]
  expect found_in([0, 90, 1, 5, 0]).bounds() == [(0, 4)]

  // This baseline is at 0.5 µV in the middle, so the sample there is less than 1 µV above it.
  expect found_in([0, 90, 1, 6, 1], Detection { ..flat, end_level: 1 }).bounds() == [(0, 2), (2, 4)]
}

test "a split shares out a peak's area" {
  var integration = two_peaks()
  expect integration.apply(:split(1)) is none
  expect integration.bounds() == [(0, 1), (1, 4), (5, 7)]
  expect integration.areas() == [5_0000, 35_0000, 6_0000]
}

test "a new baseline changes just the peaks above it" {
  var integration = two_peaks()
  expect integration.apply(level_line(4, 8, 1)) is none
  expect integration.areas() == [40_0000, 4_0000]
  expect integration.apply(level_line(0, 7, 2)) is none
  expect integration.areas() == [32_0000, 2_0000]
}

test "an edit that can't be made changes nothing" {
  var integration = two_peaks()
  expect integration.apply(:split(each(0, 4, 5, 7, 8, 99))) == :outside_peaks
  expect integration.apply(level_line(0, 9, 1)) == :past_the_end
  expect integration.apply(level_line(1, 7, 1)) == :ends_inside_peak
  expect integration.apply(level_line(0, 6, 1)) == :ends_inside_peak
  expect integration.apply(level_line(4, 5, 1)) == :under_no_peak
  expect integration.peaks == two_peaks().peaks
}

test "splits over any baseline keep the total" (
  samples: Samples,
  detection: Detection,
  cuts: List<u8>,
) {
  var integration = found_in(samples, detection)
  total = integration.areas().sum()
  for cut in cuts {
    _ = integration.apply(:split(Position(Int(cut) % samples.size)))
    expect integration.areas().sum() == total
  }
}
