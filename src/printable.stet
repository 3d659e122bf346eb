// Text from a file mustn't be able to forge a line of a report, or to hide one on a terminal.
part proofs/printable

import printf

// Ends each line, and replaces the control characters in it.
pub fn text_of(lines: [Text]) -> Text {
  claim shows(result.bytes.parts('\n'), lines)

  var text = ""
  for line in lines {
    spec before = text.bytes
    safe = safe_line(line)
    text.add("{safe}\n")
    proof line_is_added(before, safe.bytes)
  }

  text
}

fn safe_line(line: Str) -> Text {
  claim not result.bytes.has('\n')
  claim is_shown_as(line.bytes, result.bytes)

  printf.replace_control_chars(line)
}

// `parts` are what's between the line feeds of a text, so the last is empty.
pub spec fn shows(parts: [[u8]], lines: [Text]) -> Bool {
  parts.size == lines.size + 1
    and parts[lines.size].is_empty()
    and every i, line in lines { is_shown_as(line.bytes, parts[i]) }
}

// Whatever plain words a line begins with are still there, and a plain line is unchanged.
pub spec fn is_shown_as(line: [u8], shown: [u8]) -> Bool {
  line.is_empty() == shown.is_empty()
    and (not is_plain(line) or shown == line)
    and every n in 0..=line.size {
      if is_plain(line[..n]) { shown.starts_with(line[..n]) }
    }
}

pub spec fn is_plain(text: [u8]) -> Bool {
  every byte in text { ' ' <= byte <= '~' }
}

// Only a line's plain start is known to be shown as it is. So it takes a plain first character to
// prove that a line that isn't a flag can't be shown as one, with a "!" in front.
pub spec fn have_plain_starts(lines: [Text]) -> Bool {
  every line in lines { line.is_empty() or is_plain(line.bytes[..1]) }
}

pub spec fn begins(lines: [[u8]], at: Int, start: [u8]) -> Bool {
  0 <= at < lines.size and lines[at].starts_with(start)
}
