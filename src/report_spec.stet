// What a report has to show. This is only for claims, and the code that writes one uses none of it.
part of report

pub spec fn shows_audit(lines: [[u8]], audit: Audit, omitted: [Bool]) -> Bool {
  opaque
  shows_flags(lines, audit.findings, omitted)
    and shows_cut_offs(lines, audit.cut_offs)
    and shows_doubt(lines, audit)
}

// Each finding that needs attention has a marked line, unless its entry is omitted. No other line
// is marked, apart from those about the whole run.
spec fn shows_flags(lines: [[u8]], findings: [Finding], omitted: [Bool]) -> Bool {
  (every i, finding in findings {
    if warning(finding) is some(words) and omitted.get(i) != true {
      any at in 0..lines.size { is_flagged_at(lines, at, i + 1, words) }
    }
  })
    and every line in lines {
      if line.starts_with("!") and not is_run_flag(line) {
        any i, finding in findings {
          warning(finding) is not none and line.starts_with(mark_of(i + 1))
        }
      }
    }
}

const cut_off_mark = "! CUT-OFF PEAK: the run "

spec fn doubt_mark(kind: DoubtKind) -> [u8] {
  match kind {
    :standing => "! DOUBTFUL PASS: ".bytes
    :removed => "! DOUBT REMOVED BY EDITS: ".bytes
  }
}

spec fn is_run_flag(line: [u8]) -> Bool { line.starts_with(cut_off_mark) or is_doubt_flag(line) }

spec fn is_doubt_flag(line: [u8]) -> Bool {
  line.starts_with(doubt_mark(:standing)) or line.starts_with(doubt_mark(:removed))
}

// The edges that are cut off are marked directly under the settings, and nowhere else.
spec fn shows_cut_offs(lines: [[u8]], cut_offs: [CutOff]) -> Bool {
  begins(lines, 2, "Settings: ")
    and (every i, cut_off in cut_offs {
      begins(lines, 3 + i, cut_off_mark.bytes + cut_off.edge.verb.bytes)
    })
    and every at, line in lines {
      if line.starts_with(cut_off_mark) { 3 <= at < 3 + cut_offs.size }
    }
}

// A doubt has the mark of its kind, directly under the final verdict. No other line has either
// mark.
spec fn shows_doubt(lines: [[u8]], audit: Audit) -> Bool {
  any final in 0..lines.size { shows_doubt_under(lines, final, audit) }
}

spec fn shows_doubt_under(lines: [[u8]], final: Int, audit: Audit) -> Bool {
  begins(lines, final, "After all edits: ")
    and (if audit.doubt is some(doubt) { begins(lines, final + 1, doubt_mark(doubt.kind)) })
    and every at, line in lines {
      if is_doubt_flag(line) { audit.doubt is not none and at == final + 1 }
    }
}

// An entry has a line with its number just when it isn't omitted.
spec fn lists_the_rest(lines: [[u8]], omitted: [Bool]) -> Bool {
  every i, is_omitted in omitted { is_omitted != lists(lines, i + 1) }
}

pub spec fn lists(lines: [[u8]], number: Int) -> Bool {
  any line in lines { is_heading(line, number) }
}

spec fn is_heading(line: [u8], number: Int) -> Bool {
  line.starts_with(mark_of(number)) or line.starts_with(unmarked(number))
}

spec fn ends_with_line(parts: [[u8]], line: [u8]) -> Bool {
  parts.size >= 2 and parts[parts.size - 2] == line and parts[parts.size - 1].is_empty()
}

spec fn omissions_line(omitted: [Bool]) -> [u8] {
  "Tries that were left out: ".bytes + entry_list(omitted_numbers(omitted))
}

spec fn omitted_numbers(omitted: [Bool]) -> [[u8]] {
  claim every number in result { printable.is_plain(number) }

  is_last_omitted = omitted.last() else return []
  earlier = omitted_numbers(omitted[..omitted.size - 1])
  if is_last_omitted { earlier + [signed_decimal(omitted.size)] } else { earlier }
}

spec fn entry_list(numbers: [[u8]]) -> [u8] {
  if numbers.is_empty() { return "none".bytes }
  (if numbers.size == 1 { "entry ".bytes } else { "entries ".bytes }) + numbers.join(", ".bytes)
}

// The entry's line is marked, and its warning is below that, after any comment.
spec fn is_flagged_at(lines: [[u8]], at: Int, number: Int, words: [u8]) -> Bool {
  begins(lines, at, mark_of(number))
    and (begins(lines, at + 1, words)
      or (begins(lines, at + 1, "     \"") and begins(lines, at + 2, words)))
}

spec fn mark_of(number: Int) -> [u8] { "! ".bytes + signed_decimal(number) + ". ".bytes }

spec fn unmarked(number: Int) -> [u8] { "  ".bytes + signed_decimal(number) + ". ".bytes }

spec fn warning(finding: Finding) -> [u8]? {
  match finding {
    :changed_verdict(_) => "     VERDICT CHANGED: ".bytes
    :impossible_edit(_) => "     CAN'T BE REPLAYED: ".bytes
    :unexplained(_, _) => "     UNEXPLAINED: ".bytes
    :kept_verdict(_) | :reproduced | :note => none
  }
}
