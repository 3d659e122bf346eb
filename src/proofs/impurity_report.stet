// Why the impurities' flags are still there when they're printed.
part of impurity_report

// Replacing control characters neither takes a flag away nor makes one.
proof fn flags_survive(lines: [Text], shown: [[u8]], audit: ImpurityAudit, limits: Limits) {
  require shows_flags(lines, audit, limits) and printable.shows(shown, lines)
  require every line in lines { line.is_empty() or printable.is_plain(line.bytes[..1]) }
  claim shows_flags(shown, audit, limits)

  report.start_survives(lines, shown, "Impurities before any edit: ")
  report.start_survives(lines, shown, "Impurities after all edits: ")
  prove every i, move in audit.moves { begins(shown, 2 + i, move_mark(move, limits)) } by {
    report.start_survives(lines, shown, move_mark(move, limits))
  }

  prove every i, doubt in audit.doubts {
    begins(shown, 3 + audit.moves.size + i, doubt_mark(doubt, limits))
  } by {
    report.start_survives(lines, shown, doubt_mark(doubt, limits))
  }
}
