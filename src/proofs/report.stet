// Why a report's flags are still there when it's printed.
part of report

// Replacing control characters neither takes a flag away nor makes one.
proof fn flags_survive(lines: [Text], shown: [[u8]], findings: [Finding], omitted: [Bool]) {
  require shows_flags(lines, findings, omitted) and printable.shows(shown, lines)
  require have_plain_starts(lines)
  claim shows_flags(shown, findings, omitted)

  prove every i, finding in findings {
    if warning(finding) is some(words) {
      every at in 0..lines.size {
        if is_flagged_at(lines, at, i + 1, words) { is_flagged_at(shown, at, i + 1, words) }
      }
    }
  } by {
    if warning(finding) is some(words) { start_survives(lines, shown, words) }
  }
}

// Nor does it make a doubt, since any other line that begins with "!" has a plain mark of its own.
proof fn doubt_survives(lines: [Text], shown: [[u8]], audit: Audit, omitted: [Bool]) {
  require shows_flags(lines, audit.findings, omitted) and printable.shows(shown, lines)
  require have_plain_starts(lines)
  require shows_doubt(lines, audit)
  claim shows_doubt(shown, audit)

  prove every at, line in lines {
    if shown[at].starts_with("!") { line.bytes.starts_with("!") }
  }

  prove every i in 0..audit.findings.size { printable.is_plain(mark_of(i + 1)) }
  prove every at, line in lines {
    shown[at].starts_with(doubt_mark(:standing)) == line.bytes.starts_with(doubt_mark(:standing))
  }

  // These characters tell a removed doubt's mark from all the others.
  prove every line in shown {
    if line.starts_with(doubt_mark(:removed)) {
      line[0] == '!' and line[2] == 'D' and line[7] == ' '
    }
  }

  prove every at, line in lines {
    shown[at].starts_with(doubt_mark(:removed)) == line.bytes.starts_with(doubt_mark(:removed))
  }
}

proof fn cut_offs_survive(
  lines: [Text],
  shown: [[u8]],
  findings: [Finding],
  omitted: [Bool],
  cut_offs: [CutOff],
) {
  require shows_flags(lines, findings, omitted) and printable.shows(shown, lines)
  require have_plain_starts(lines)
  require shows_cut_offs(lines, cut_offs)
  claim shows_cut_offs(shown, cut_offs)

  start_survives(lines, shown, "Settings: ")
  start_survives(lines, shown, cut_off_mark.bytes + "starts".bytes)
  start_survives(lines, shown, cut_off_mark.bytes + "ends".bytes)
  prove every i in 0..findings.size { printable.is_plain(mark_of(i + 1)) }
  prove every at, line in lines {
    if shown[at].starts_with(cut_off_mark) { line.bytes.starts_with(cut_off_mark) }
  }
}

proof fn start_survives(lines: [Text], shown: [[u8]], start: [u8]) {
  require printable.shows(shown, lines) and printable.is_plain(start)
  claim every at, line in lines {
    if line.bytes.starts_with(start) { shown[at].starts_with(start) }
  }
}

// Each entry that isn't omitted has a heading. Any other line shows that it's no heading by its
// first few characters, which no text from a file can be among.
spec fn has_headings(lines: [[u8]], omitted: [Bool]) -> Bool {
  (every i, is_omitted in omitted {
    is_omitted or any line in lines { is_heading(line, i + 1) }
  })
    and every line in lines {
      is_no_heading(line)
        or any i, is_omitted in omitted { not is_omitted and is_heading(line, i + 1) }
    }
}

spec fn is_no_heading(line: [u8]) -> Bool {
  line.is_empty() or 'A' <= line[0] <= 'Z' or line.starts_with("     ") or is_run_flag(line)
}

proof fn headings_survive(lines: [Text], shown: [[u8]], omitted: [Bool]) {
  require has_headings(lines, omitted) and printable.shows(shown, lines)
  claim lists_the_rest(shown, omitted)

  prove every i in 0..omitted.size {
    printable.is_plain(mark_of(i + 1)) and printable.is_plain(unmarked(i + 1))
  }

  prove has_headings(shown, omitted)
  prove every line in shown {
    every i in 0..omitted.size {
      every j in 0..omitted.size {
        if is_heading(line, i + 1) and is_heading(line, j + 1) { i == j }
      }
    }
  } by {
    one_number(line, i + 1, j + 1)
  }
}

// The point after a number ends it, so entry 1 can't be taken for entry 12.
proof fn one_number(line: [u8], a: Int, b: Int) {
  require a > 0 and b > 0
  claim if is_heading(line, a) and is_heading(line, b) { a == b }
}

proof fn list_is_plain(numbers: [[u8]]) {
  require every number in numbers { printable.is_plain(number) }
  claim printable.is_plain(numbers.join(", ".bytes))

  if numbers.size > 1 { list_is_plain(numbers[..numbers.size - 1]) }
}
