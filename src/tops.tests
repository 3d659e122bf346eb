import random

test "the top leaves out the last sample, and is the earliest on a tie" {
  samples: List<Microvolts> = [9, -3, 5, 2, 5, 7]
  tops = Tops(samples)
  expect tops.between(1, 5) == 2 and tops.between(1, 6) == 5
  expect tops.between(0, 6) == 0 and tops.between(1, 2) == 1
}

test "a top is found wherever it is among the blocks" {
  edges = [0, 1, 1023, 1024, 1025, 2047, 2048, 3071, 3072, 3073]
  var samples = List.filled(3075, i32(-7))
  (first, second) = (edges[each(0..10)], edges[each(0..10)])
  (samples[first], samples[second]) = (-6, -6)
  tops = Tops(samples)
  for start in edges {
    for end in edges.filter(edge => edge > start) {
      inside = [first, second].filter(at => start <= at < end)
      expect tops.between(start, end) == (inside.min() else start)
    }
  }
}

test "the blocks give what a plain search does" {
  var rng = random.new(each(0..20))
  samples = List.filled_by(6000, _ => i32(rng.below(900)))
  tops = Tops(samples)
  for _ in 0..50 {
    start = rng.below(samples.size)
    end = start + 1 + rng.below(samples.size - start)
    highest = samples[start..end].max() else panic("it isn't empty")
    expect samples[start..end].find(highest) == tops.between(start, end) - start
  }
}
