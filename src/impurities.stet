// Replays a run's history against the limits on its impurities, and says which edits moved them.
part proofs/impurities

import ./breakdown { Breakdown, ledger_of }
import ./limits { Limits }
import ./peaks { Integration, Peak, area_of }
import ./purity { Percent }
import ./replay { peaks_after }
import ./roles { Classifier, Role, role_of }
import ./runs { Entry }
import ./second_look { Doubt, are_doubts_of, are_second_failures_of, impurity_doubts }
import ./shares { Failure, Ledger, PeakShare, Share, Shares }
import ./signal { Position, Signal, ms_at }

// An edit that changed a limit's verdict. Both are counted from 0.
pub data Move { entry: Size, limit: Size, before: Share, after: Share }

pub data FinalPeak { start: Position, end: Position, role: Role, share: PeakShare? }

pub data ImpurityAudit {
  late_windows: List<Size>,  // the named limits whose windows end after the run does
  automatic: Shares,
  moves: List<Move>,  // by entry, and then by limit
  final: Shares,
  peaks: List<FinalPeak>,  // There are none if there's no final verdict.
  doubts: List<Doubt<Failure>>,
}

pub fn ImpurityAudit.has_flag(self) -> Bool {
  claim result == (@late_windows.size + @moves.size + @doubts.size > 0)

  not @late_windows.is_empty() or not @moves.is_empty() or not @doubts.is_empty()
}

pub fn audit(
  start: Integration,
  limits: Limits,
  main_peak_at: Position,
  least_height: u32,
  history: [Entry],
) -> ImpurityAudit {
  spec signal = start.signal
  spec final_peaks = peaks_after(start, history)
  claim are_late_windows(result.late_windows, limits, signal)
  claim ledger_of(limits, main_peak_at, signal, start.peaks).gives(result.automatic)
  claim ledger_of(limits, main_peak_at, signal, final_peaks).gives(result.final)
  claim are_moves_of(result.moves, ledgers_of(start, limits, main_peak_at, history))
  claim are_doubts_of(
    result.doubts, limits, main_peak_at, least_height, signal, start.peaks, final_peaks,
  )

  // Each final peak is listed, with its role.
  claim if result.final is :measured(_) {
    result.peaks.size == final_peaks.size and every i, row in result.peaks {
      row.start == final_peaks[i].start
        and row.end == final_peaks[i].end
        and row.role == role_of(limits, main_peak_at, signal, row.start, row.end)
    }
  }

  // No edits can leave a report unflagged if the pass was doubtful before them.
  claim result.has_flag()
    or are_second_failures_of([], limits, main_peak_at, least_height, signal, start.peaks)

  spec ledgers = ledgers_of(start, limits, main_peak_at, history)
  var breakdown = Breakdown(Classifier(start.signal, limits, main_peak_at), start)
  automatic = breakdown.shares()
  var latest = automatic, moves = List<Move>()
  for index, entry in history {
    invariant breakdown.classifier.limits == limits
      and breakdown.classifier.main_peak_at == main_peak_at
    invariant breakdown.classifier.signal == signal
    invariant breakdown.integration.peaks == peaks_after(start, history[..index])
    invariant ledgers[index].gives(latest)
    invariant are_moves_up_to(moves, ledgers, index)
    invariant if moves.is_empty() and ledgers[0].passes() { ledgers[index].passes() }

    :changed(change) = entry.action else continue
    breakdown.apply(change)
    next = breakdown.shares()
    added = moves_between(latest, next, limits, index)
    proof moves_extend(moves, added, ledgers, index, latest, next, limits)
    moves.append(added)
    latest = next
  }

  peaks = if latest is :measured(_) { list_peaks(breakdown) } else { [] }
  doubts = impurity_doubts(start, breakdown, least_height)
  late_windows = find_late_windows(limits, start.signal)
  ImpurityAudit { late_windows, automatic, moves, final: latest, peaks, doubts }
}

fn find_late_windows(limits: Limits, signal: Signal) -> List<Size> {
  claim are_late_windows(result, limits, signal)

  run_end_ms = ms_at(signal.last_position(), signal.interval_ms)
  var late = List<Size>()
  for index, limit in limits.named {
    if limit.window.to.units > run_end_ms { late.push(index) }
  }

  late
}

fn moves_between(earlier: Shares, later: Shares, limits: Limits, entry: Size) -> List<Move> {
  claim lists_changes(result, earlier, later, limits, entry)

  var moves = List<Move>()
  for limit in 0..limits.count() {
    (before, after, most) = (earlier.at(limit), later.at(limit), limits.at(limit).most)
    if before.verdict(most) != after.verdict(most) {
      moves.push(Move { entry, limit, before, after })
    }
  }

  moves
}

fn list_peaks(breakdown: Breakdown) -> List<FinalPeak> {
  own = shares.peak_shares(breakdown.classifier.limits, breakdown.roles, breakdown.areas)
  List.filled_by(own.size, index => {
    peak = breakdown.integration.peaks[index]
    FinalPeak { start: peak.start, end: peak.end, role: breakdown.roles[index], share: own[index] }
  })
}

// ## Which windows are late

// They're just the named windows that end after the last sample, each once and in order.
spec fn are_late_windows(late: [Size], limits: Limits, signal: Signal) -> Bool {
  (every index in late { index < limits.named.size })
    and (every index, limit in limits.named {
      late.has(index) == (limit.window.to.units > (signal.samples.size - 1) * signal.interval_ms)
    })
    and every later in 1..late.size { late[later - 1] < late[later] }
}

// ## Which edits are moves

// Returns the ledger before the first entry, and after each one.
spec fn ledgers_of(
  start: Integration,
  limits: Limits,
  main_peak_at: Position,
  history: [Entry],
) -> [Ledger] {
  range_list(0, history.size + 1).map(done => {
    ledger_of(limits, main_peak_at, start.signal, peaks_after(start, history[..done]))
  })
}

spec fn are_moves_of(moves: [Move], ledgers: [Ledger]) -> Bool {
  are_moves_up_to(moves, ledgers, ledgers.size - 1)
}

// There's a move for just those entries and limits whose verdicts change, each once and in order.
spec fn are_moves_up_to(moves: [Move], ledgers: [Ledger], done: Int) -> Bool {
  done < ledgers.size
    and (every move in moves {
      move.entry < done and is_move(move, ledgers[move.entry], ledgers[move.entry + 1])
    })
    and (every entry in 0..done {
      every limit in 0..ledgers[entry].limit_count() {
        if ledgers[entry].verdict(limit) != ledgers[entry + 1].verdict(limit) {
          any move in moves { move.entry == entry and move.limit == limit }
        }
      }
    })
    and every later in 1..moves.size { comes_before(moves[later - 1], moves[later]) }
}

spec fn is_move(move: Move, before: Ledger, after: Ledger) -> Bool {
  move.limit < before.limit_count()
    and before.verdict(move.limit) != after.verdict(move.limit)
    and before.gives_share(move.limit, move.before)
    and after.gives_share(move.limit, move.after)
}

spec fn comes_before(a: Move, b: Move) -> Bool {
  a.entry < b.entry or (a.entry == b.entry and a.limit < b.limit)
}

// The moves are just those of the limits whose verdicts differ between the two sets of shares.
spec fn lists_changes(
  moves: [Move],
  earlier: Shares,
  later: Shares,
  limits: Limits,
  entry: Int,
) -> Bool {
  count = limits.named.size + 2
  (every move in moves {
    move.entry == entry
      and move.limit < count
      and earlier.has_at(move.limit, move.before)
      and later.has_at(move.limit, move.after)
      and earlier.verdict_at(move.limit, limits) != later.verdict_at(move.limit, limits)
  })
    and (every limit in 0..count {
      if earlier.verdict_at(limit, limits) != later.verdict_at(limit, limits) {
        any move in moves { move.limit == limit }
      }
    })
    and every i in 1..moves.size { comes_before(moves[i - 1], moves[i]) }
}

// ## What must never happen

// Whatever the windows and the threshold, a pass has no impurity that's larger than every limit on
// a single one, unless it's wholly inside an ignore window. And with no threshold, all of those
// impurities together are within the total.
pub proof fn no_impurity_escapes(
  limits: Limits,
  at: Position,
  integration: Integration,
  loosest: Percent,
) {
  spec signal = integration.signal
  spec peaks = integration.peaks
  spec impure =
    peaks.sum(peak => if is_impurity(peak, limits, at, signal) { area_of(signal, peak) } else { 0 })
  spec main = peaks.sum(peak => if peak.start <= at < peak.end { area_of(signal, peak) } else { 0 })

  require ledger_of(limits, at, signal, peaks).passes()
  require limits.unnamed <= loosest and every limit in limits.named { limit.most <= loosest }

  claim every peak in peaks {
    if is_impurity(peak, limits, at, signal) {
      0 <= area_of(signal, peak) * 100_000 <= loosest.units * (main + impure)
    }
  }

  claim if limits.threshold == 0 { impure * 100_000 <= limits.total.units * (main + impure) }

  spec ledger = ledger_of(limits, at, signal, peaks)
  prove every i, peak in peaks {
    (ledger.roles[i] is :main) == (peak.start <= at < peak.end)
      and (ledger.roles[i] is :named(_) | :unnamed) == is_impurity(peak, limits, at, signal)
      and if ledger.roles[i] is :named(name) { name < limits.named.size }
  }

  prove ledger.whole() == main + impure
  prove every i, peak in peaks {
    if is_impurity(peak, limits, at, signal) {
      0 <= area_of(signal, peak) * 100_000 <= loosest.units * ledger.whole()
    }
  } by {
    shares.peak_is_limited(ledger, i, loosest)
  }

  if limits.threshold == 0 { shares.total_is_limited(ledger) }
}

spec fn is_impurity(peak: Peak, limits: Limits, main_peak_at: Position, signal: Signal) -> Bool {
  not (peak.start <= main_peak_at < peak.end) and every window in limits.ignored {
    peak.start * signal.interval_ms < window.from.units
      or peak.end * signal.interval_ms > window.to.units
  }
}
