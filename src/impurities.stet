// Replays a run's history against the limits on its impurities, and says which edits moved them.
import ./breakdown { Breakdown }
import ./limits { Limits }
import ./peaks { Integration }
import ./roles { Classifier, Role }
import ./runs { Entry }
import ./shares { Failure, PeakShare, Share, Shares }
import ./signal { Position }
import ./valleys

// An edit that changed a limit's verdict. Both are counted from 0.
pub data Move { entry: Size, limit: Size, before: Share, after: Share }

pub data FinalPeak { start: Position, end: Position, role: Role, share: PeakShare? }

pub data ImpurityAudit {
  automatic: Shares,
  moves: List<Move>,  // by entry, and then by limit
  final: Shares,
  peaks: List<FinalPeak>,  // There are none if there's no final verdict.
  doubts: List<Failure>,   // the limits that fail the second look at a final pass
}

pub fn ImpurityAudit.has_flag(self) -> Bool { not @moves.is_empty() or not @doubts.is_empty() }

pub fn audit(
  start: Integration,
  limits: Limits,
  main_peak_at: Position,
  least_height: u32,
  history: [Entry],
) -> ImpurityAudit {
  var breakdown = Breakdown(Classifier(start.signal, limits, main_peak_at), start)
  automatic = breakdown.shares()
  var latest = automatic, moves = List<Move>()
  for index, entry in history {
    :changed(change) = entry.action else continue
    breakdown.apply(change)
    next = breakdown.shares()
    moves.append(moves_between(latest, next, limits, index))
    latest = next
  }

  peaks = if latest is :measured(_) { final_peaks(breakdown) } else { [] }
  passes = latest.verdict(limits) is :within_limit
  doubts = if passes { second_look(breakdown, least_height).failures(limits) } else { [] }
  ImpurityAudit { automatic, moves, final: latest, peaks, doubts }
}

fn moves_between(earlier: Shares, later: Shares, limits: Limits, entry: Size) -> List<Move> {
  var moves = List<Move>()
  for limit in 0..limits.count() {
    (before, after, most) = (earlier.at(limit), later.at(limit), limits.at(limit).most)
    if before.verdict(most) != after.verdict(most) {
      moves.push(Move { entry, limit, before, after })
    }
  }

  moves
}

fn final_peaks(breakdown: Breakdown) -> List<FinalPeak> {
  own = shares.peak_shares(breakdown.classifier.limits, breakdown.roles, breakdown.areas)
  List.filled_by(own.size, index => {
    peak = breakdown.integration.peaks[index]
    FinalPeak { start: peak.start, end: peak.end, role: breakdown.roles[index], share: own[index] }
  })
}

// Returns the shares with the dips filled and the main peak cut at the nearest valley on each side.
fn second_look(take breakdown: Breakdown, least_height: u32) -> Shares {
  at = breakdown.classifier.main_peak_at
  signal = breakdown.classifier.signal
  index = breakdown.integration.find_peak_at(at) else panic("a pass has a main peak")
  main = valleys.part_at(signal.samples, breakdown.integration.peaks[index], at, least_height)

  // On a side with no valley, the split is at the peak's own end, and changes nothing.
  breakdown.apply(:split(main.start))
  breakdown.apply(:split(main.end))
  filled = breakdown.integration.peaks.map(peak => {
    signal.filled_area(peak.start, peak.end, peak.baseline)
  })

  shares.measure(breakdown.classifier.limits, breakdown.roles, filled)
}
