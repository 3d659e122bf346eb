// Where a peak is really several, though the signal doesn't come down to the baseline between them.
import ./peaks { Peak }
import ./signal { Microvolts, Position }

// Returns the part that would hold a position if the peak were split at every valley. A valley
// belongs to the later part.
pub fn part_at(samples: [Microvolts], peak: Peak, at: Position, least_height: u32) -> Peak {
  require peak.start <= at < peak.end < samples.size

  is_valley = find_valleys(samples[peak.start..=peak.end], max(least_height, 1))
  var start = at, end = at + 1
  while start > peak.start and not is_valley[start - peak.start] { start -= 1 }
  while end < peak.end and not is_valley[end - peak.start] { end += 1 }

  Peak { ..peak, start, end }
}

// Says of each level whether the signal climbs out of it on both sides.
fn find_valleys(levels: [Microvolts], height: u32) -> List<Bool> {
  before = find_climbs(levels, height)
  after = find_climbs(levels.reversed(), height)
  List.filled_by(levels.size, at => before[at] and after[levels.size - 1 - at])
}

// Says of each level whether the signal, going back from it, gets `height` higher before it gets
// any lower. Looking back from each would take too long on a wide, flat floor. But if it climbs out
// of one level it would climb out of any lower one, so it's enough to keep the highest.
fn find_climbs(levels: [Microvolts], height: u32) -> List<Bool> {
  var climbs = List<Bool>(), highest_floor = Int.min_value()
  for level in levels {
    climbs.push(level <= highest_floor)
    highest_floor = max(Int(level) - height, min(highest_floor, Int(level)))
  }

  climbs
}
