// The baseline falls from 10 to -10 µV.
fn heights_of(samples: Samples, least_height: u32) -> List<(Edge, Int)> {
  detection = Detection { start_level: 10, end_level: -10, least_height }
  find_cut_offs(samples, detection).map(each => (each.edge, each.height))
}

test "each edge is measured from its own end of the baseline" {
  expect heights_of([15, 99, -5], 5) == [(:first, 5), (:last, 5)]
  expect heights_of([14, 99, -5], 5) == [(:last, 5)]
  expect heights_of([15, 99, -6], 5) == [(:first, 5)]
}

test "with no least height, an edge still has to be above the baseline" {
  expect heights_of([10, -10], 0) == []
  expect heights_of([11, -9], 0) == [(:first, 1), (:last, 1)]
}

test "the greatest height doesn't overflow" {
  (low, high) = (i32.min_value(), i32.max_value())
  detection = Detection { start_level: high, end_level: low, least_height: u32.max_value() }
  expect find_cut_offs([low, high], detection) == [CutOff { edge: :last, height: 0xffff_ffff }]
}
