// Where a peak is really several, though the signal doesn't come down to the baseline between them.
import ./peaks { Integration, Peak, least_climb }
import ./signal { Microvolts, Position }

// Returns the part that would hold a position if the peak were split at every valley. A valley
// belongs to the later part.
pub fn part_at(samples: [Microvolts], peak: Peak, at: Position, least_height: u32) -> Peak {
  require peak.start <= at < peak.end < samples.size
  claim result.baseline == peak.baseline
  claim is_part_at(result.start, result.end, samples, peak, at, least_height)

  valleys = find_valleys(samples[peak.start..=peak.end], least_climb(least_height))
  var start = at, end = at + 1
  while start > peak.start and not valleys[start - peak.start] { start -= 1 }
  while end < peak.end and not valleys[end - peak.start] { end += 1 }

  Peak { ..peak, start, end }
}

// Returns the parts that there would be if each peak were split at every one of its valleys.
pub fn all_parts(integration: Integration, least_height: u32) -> List<Peak> {
  spec samples = integration.signal.samples
  claim are_parts_of(result, samples, integration.peaks, least_height)

  var parts = List<Peak>()
  for peak in integration.peaks {
    parts.append(parts_of(integration.signal.samples, peak, least_height))
  }

  parts
}

fn parts_of(samples: [Microvolts], peak: Peak, least_height: u32) -> List<Peak> {
  require peak.end < samples.size
  claim are_parts_of(result, samples, [peak], least_height)

  valleys = find_valleys(samples[peak.start..=peak.end], least_climb(least_height))
  var parts = List<Peak>(), start = peak.start
  for at in peak.start + 1..peak.end {
    // The parts so far reach up to `start`, and there's been no valley since.
    invariant peak.start <= start < at
    invariant start == peak.start or is_valley(samples, peak, start, least_height)
    invariant every inside in start + 1..at { not is_valley(samples, peak, inside, least_height) }
    invariant every part in parts {
      part.end <= start and is_part_of(part, samples, peak, least_height)
    }

    invariant every covered in peak.start..start {
      any part in parts { part.start <= covered < part.end }
    }

    if valleys[at - peak.start] {
      parts.push(Peak { ..peak, start, end: at })
      start = at
    }
  }

  parts.push(Peak { ..peak, start })
  parts
}

// Says of each level whether the signal climbs out of it on both sides.
fn find_valleys(levels: [Microvolts], height: u32) -> List<Bool> {
  claim result.size == levels.size
  claim every at, found in result {
    found
      == (climbs_before(levels, at, levels[at], height)
        and climbs_after(levels, at, levels[at], height))
  }

  before = find_climbs(levels, height)
  after = find_climbs(levels.reversed(), height)
  List.filled_by(levels.size, at => before[at] and after[levels.size - 1 - at])
}

// Says of each level whether the signal, going back from it, gets `height` higher before it gets
// any lower. Looking back from each would take too long on a wide, flat floor. But if it climbs out
// of one level it would climb out of any lower one, so it's enough to keep the highest.
fn find_climbs(levels: [Microvolts], height: u32) -> List<Bool> {
  claim result.size == levels.size
  claim every at, found in result { found == climbs_before(levels, at, levels[at], height) }

  var climbs = List<Bool>(), highest_floor = Int.min_value()
  for at, level in levels {
    invariant every floor: Microvolts {
      (floor <= highest_floor) == climbs_before(levels, at, floor, height)
    }

    climbs.push(level <= highest_floor)
    highest_floor = max(Int(level) - height, min(highest_floor, Int(level)))
  }

  climbs
}

// ## What a valley is

// They're the peaks cut at every valley, with nothing left out and nothing counted twice.
pub spec fn are_parts_of(
  parts: [Peak],
  samples: [Microvolts],
  peaks: [Peak],
  least_height: Int,
) -> Bool {
  (every part in parts {
    any peak in peaks { is_part_of(part, samples, peak, least_height) }
  })
    and (every peak in peaks {
      every at in peak.start..peak.end {
        any part in parts { part.start <= at < part.end }
      }
    })
    and every later in 1..parts.size { parts[later - 1].end <= parts[later].start }
}

spec fn is_part_of(part: Peak, samples: [Microvolts], peak: Peak, least_height: Int) -> Bool {
  part.baseline == peak.baseline
    and is_part_at(part.start, part.end, samples, peak, part.start, least_height)
}

// The part holds the position. It ends on each side at the nearest valley, or else where the peak
// does.
pub spec fn is_part_at(
  start: Int,
  end: Int,
  samples: [Microvolts],
  peak: Peak,
  at: Int,
  least_height: Int,
) -> Bool {
  peak.start <= start <= at < end <= peak.end
    and (start == peak.start or is_valley(samples, peak, start, least_height))
    and (end == peak.end or is_valley(samples, peak, end, least_height))
    and every inside in start + 1..end { not is_valley(samples, peak, inside, least_height) }
}

pub spec fn is_valley(samples: [Microvolts], peak: Peak, at: Int, least_height: Int) -> Bool {
  if not (peak.start < at < peak.end < samples.size) { return false }

  levels = samples[peak.start..=peak.end]
  height = max(least_height, 1)
  climbs_before(levels, at - peak.start, samples[at], height)
    and climbs_after(levels, at - peak.start, samples[at], height)
}

// Going back from a position, the signal gets `height` above the floor before it gets below it.
spec fn climbs_before(levels: [Microvolts], at: Int, floor: Int, height: Int) -> Bool {
  at <= levels.size and any top in 0..at {
    levels[top] >= floor + height and every between in top + 1..at { levels[between] >= floor }
  }
}

spec fn climbs_after(levels: [Microvolts], at: Int, floor: Int, height: Int) -> Bool {
  at >= 0 and any top in at + 1..levels.size {
    levels[top] >= floor + height and every between in at + 1..top { levels[between] >= floor }
  }
}
