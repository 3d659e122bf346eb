// Lemmas about the list of moves.
part of impurities

// The changes between an entry's rounded shares are just that entry's moves.
proof fn moves_extend(
  moves: [Move],
  added: [Move],
  ledgers: [Ledger],
  entry: Int,
  earlier: Shares,
  later: Shares,
  limits: Limits,
) {
  require 0 <= entry and entry + 1 < ledgers.size and are_moves_up_to(moves, ledgers, entry)
  require ledgers[entry].limits == limits and ledgers[entry].gives(earlier)
  require ledgers[entry + 1].limits == limits and ledgers[entry + 1].gives(later)
  require lists_changes(added, earlier, later, limits, entry)
  claim are_moves_up_to(moves + added, ledgers, entry + 1)

  shares.rounding_keeps_verdicts(ledgers[entry], earlier)
  shares.rounding_keeps_verdicts(ledgers[entry + 1], later)
}
