import ./peaks { Detection }
import ./signal { Baseline, Signal }

// Returns the ends of the part that holds a position, in a peak from `start` to `end`.
fn cut(
  samples: [Microvolts],
  start: Position,
  end: Position,
  at: Position,
  least_height: u32 = 5,
) -> (Position, Position) {
  baseline = Baseline { start, end, start_level: 0, end_level: 0 }
  part = part_at(samples, Peak { start, end, baseline }, at, least_height)
  (part.start, part.end)
}

test "a valley is at least the least height deep on both sides" {
  expect cut([0, 90, 10, 15, 0], 0, 4, 1) == (0, 2)
  expect cut([0, 90, 10, 14, 0], 0, 4, 1) == (0, 4)
  expect cut([0, 15, 10, 90, 0], 0, 4, 3) == (2, 4)
  expect cut([0, 14, 10, 90, 0], 0, 4, 3) == (0, 4)
}

test "a valley belongs to the later part" { expect cut([0, 90, 10, 15, 0], 0, 4, 2) == (2, 4) }

test "the signal may waver on its way up, but not get any lower" {
  expect cut([0, 90, 10, 12, 10, 15, 0], 0, 6, 1) == (0, 2)
  expect cut([0, 90, 10, 12, 9, 15, 0], 0, 6, 1) == (0, 4)
}

test "each sample of a flat floor is a valley" {
  floor: List<Microvolts> = [0, 90, 7, 7, 7, 90, 0]
  expect cut(floor, 0, 6, 1) == (0, 2) and cut(floor, 0, 6, 5) == (4, 6)
  expect cut(floor, 0, 6, 3) == (3, 4)
}

test "with no least height, a flat top or a shoulder still has no valley" {
  expect cut([0, 9, 9, 9, 4, 4, 4, 0], 0, 7, 1, least_height: 0) == (0, 7)
  expect cut([0, 9, 8, 9, 0], 0, 4, 1, least_height: 0) == (0, 2)
}

test "the climb may reach the peak's end, but not go past it" {
  expect cut([0, 90, 10, 12, 15, 0], 0, 4, 1) == (0, 2)
  expect cut([0, 90, 10, 12, 15, 0], 0, 3, 1) == (0, 3)
  expect cut([0, 15, 12, 10, 90, 0], 1, 5, 4) == (3, 5)
  expect cut([0, 15, 12, 10, 90, 0], 2, 5, 4) == (2, 5)
}

test "the deepest valley doesn't overflow" {
  (low, high) = (i32.min_value(), i32.max_value())
  expect cut([high, low, high], 0, 2, 0, u32.max_value()) == (0, 1)
  expect cut([high, low + 1, high], 0, 2, 0, u32.max_value()) == (0, 2)
}

test "every peak is cut at each of its own valleys, and not between peaks" {
  detection = Detection { start_level: 0, end_level: 0, least_height: 5 }
  signal = Signal([0, 90, 7, 7, 12, 0, 0, 9, 5, 9, 0, 9, 4, 9, 0], 1000)
  expect all_parts(Integration.automatic(signal, detection), 5).map(part => (part.start, part.end))
    == [(0, 2), (2, 3), (3, 5), (6, 10), (10, 12), (12, 14)]
}
