// Why a report's flags are still there when it's printed.
part of report

// Replacing control characters neither takes a flag away nor makes one.
proof fn flags_survive(lines: [Text], shown: [[u8]], findings: [Finding], omitted: [Bool]) {
  require shows_flags(lines, findings, omitted) and printable.shows(shown, lines)
  require every line in lines { line.is_empty() or printable.is_plain(line.bytes[..1]) }
  claim shows_flags(shown, findings, omitted)

  prove every i in 0..findings.size { printable.is_plain(mark_of(i + 1)) }

  prove every i, finding in findings {
    if warning(finding) is some(words) {
      every at in 0..lines.size {
        if is_flagged_at(lines, at, i + 1, words) { is_flagged_at(shown, at, i + 1, words) }
      }
    }
  } by {
    if warning(finding) is some(words) { start_survives(lines, shown, words) }
  }
}

// Nor does it make a doubt, since any other line that begins with "!" goes on with a number.
proof fn doubt_survives(
  lines: [Text],
  shown: [[u8]],
  findings: [Finding],
  omitted: [Bool],
  is_doubtful: Bool,
) {
  require shows_flags(lines, findings, omitted) and printable.shows(shown, lines)
  require every line in lines { line.is_empty() or printable.is_plain(line.bytes[..1]) }
  require shows_doubt(lines, is_doubtful)
  claim shows_doubt(shown, is_doubtful)

  start_survives(lines, shown, "After all edits: ")
  prove every i in 0..findings.size { printable.is_plain(mark_of(i + 1)) }
  prove every at, line in lines {
    if shown[at].starts_with(doubt_mark) { line.bytes.starts_with(doubt_mark) }
  }
}

proof fn start_survives(lines: [Text], shown: [[u8]], start: [u8]) {
  require printable.shows(shown, lines) and printable.is_plain(start)
  claim every at, line in lines {
    if line.bytes.starts_with(start) { shown[at].starts_with(start) }
  }
}
