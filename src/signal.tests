fn line(
  start: Position,
  end: Position,
  start_level: Microvolts,
  end_level: Microvolts,
) -> Baseline {
  require start < end

  Baseline { start, end, start_level, end_level }
}

test "a triangle 10 µV high and 2 s wide has an area of 10 µV·s" {
  expect Signal([0, 10, 0], 1000).area(0, 2, line(0, 2, 0, 0)) == 10_0000
}

test "a sloping baseline is taken off" {
  expect Signal([0, 15, 10], 1000).area(0, 2, line(0, 2, 0, 10)) == 10_0000
}

test "an area below the baseline is negative" {
  expect Signal([0, 0], 1).area(0, 1, line(0, 1, 0, 1)) == -5
}

test "the parts of a baseline that can't be cut evenly still add up" {
  signal = Signal([0, 0, 0, 0], 1)
  baseline = line(0, 3, 0, 1)  // The true areas under its thirds are 5/3, 5 and 25/3 units.
  expect signal.area(0, 1, baseline) == -1
  expect signal.area(1, 2, baseline) == -5
  expect signal.area(2, 3, baseline) == -9
  expect signal.area(0, 3, baseline) == -15
}

test "the largest levels on the longest baseline don't overflow" {
  (low, high) = (i32.min_value(), i32.max_value())
  expect Signal([high, high], 65535).area(0, 1, line(0, 0xffff_ffff, low, low))
    == i128(0xffff_ffff) * 65535 * 10
  expect line(0, 0xffff_ffff, low, high).area_up_to(0xffff_ffff, 65535)
    == i128(-0xffff_ffff) * 65535 * 5
}

test "over a whole baseline, the area is the sum of the trapezoids" (
  samples: Samples,
  interval_ms: IntervalMs,
  start_level: Microvolts,
  end_level: Microvolts,
) {
  last = Position(samples.size - 1)
  var sides: i128 = 0
  for at in 1..samples.size { sides += i128(samples[at - 1]) + samples[at] }
  sides -= (i128(start_level) + end_level) * last

  expect Signal(samples, interval_ms).area(0, last, line(0, last, start_level, end_level))
    == sides * interval_ms * 5
}

test "a level is compared with the line exactly" {
  baseline = line(0, 3, 0, 1)
  expect baseline.is_cleared_by(0, 0, 0)
  expect not baseline.is_cleared_by(1, 0, 0)
  expect not baseline.is_cleared_by(1, 5, 5)
  expect baseline.is_cleared_by(3, 6, 5)
}

test "a dip is filled up to the baseline, at the ends too" {
  expect Signal([-4, 10, -18, 10, -1], 1000).filled_area(0, 4, line(0, 4, 0, 0)) == 20_0000
}

test "a sloping baseline's level is rounded up to fill a dip, below zero too" {
  expect line(0, 3, 0, 1).filled(each(1, 2, 3), -9) == 1
  expect line(0, 3, -5, -6).filled(each(0, 1, 2), -9) == -5
  expect line(0, 3, -5, -6).filled(3, -9) == -6
}
