// Lemmas about the list of moves, and the parts between valleys.
part of impurities

// The changes between an entry's rounded shares are just that entry's moves.
proof fn moves_extend(
  moves: [Move],
  added: [Move],
  ledgers: [Ledger],
  entry: Int,
  earlier: Shares,
  later: Shares,
  limits: Limits,
) {
  require 0 <= entry and entry + 1 < ledgers.size and are_moves_up_to(moves, ledgers, entry)
  require ledgers[entry].limits == limits and ledgers[entry].gives(earlier)
  require ledgers[entry + 1].limits == limits and ledgers[entry + 1].gives(later)
  require lists_changes(added, earlier, later, limits, entry)
  claim are_moves_up_to(moves + added, ledgers, entry + 1)

  shares.rounding_keeps_verdicts(ledgers[entry], earlier)
  shares.rounding_keeps_verdicts(ledgers[entry + 1], later)
}

// One of the parts is main and none has a negative area, so each is held to its limit.
proof fn parts_are_limited(
  limits: Limits,
  at: Position,
  least_height: u32,
  integration: Integration,
  parts: [Peak],
) {
  spec signal = integration.signal
  spec ledger = filled_ledger(limits, at, signal, parts)

  require any peak in integration.peaks { peak.start <= at < peak.end }
  require valleys.are_parts_of(parts, signal.samples, integration.peaks, least_height)
  require ledger.fails_none()

  claim ledger.limits_each_peak()

  prove every part in parts {
    exact_filled_area(signal, part.start, part.end, part.baseline) >= 0
  } by {
    filling_only_adds(signal, part.start, part.end, part.baseline)
  }

  prove every i, part in parts {
    (ledger.roles[i] is :main) == (part.start <= at < part.end)
      and if ledger.roles[i] is :named(name) { name < limits.named.size }
  }

  shares.each_peak_is_limited(ledger)
}
