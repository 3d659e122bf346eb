// Lemmas about lines and their characters.
part of printable

proof fn line_is_added(text: [u8], line: [u8]) {
  require not line.has('\n')

  spec parts = text.parts('\n')

  require parts[parts.size - 1].is_empty()

  claim (text + line + ['\n']).parts('\n') == parts[..parts.size - 1] + [line, []]
}

proof fn plain_start_is_kept(line: [u8], shown: [u8], n: Int) {
  require is_utf8(line) and is_utf8(shown) and 0 <= n <= line.size and is_plain(line[..n])
  require utf8_chars(line).size == utf8_chars(shown).size
  require every i, c in utf8_chars(line) {
    if 32 <= c <= 126 { utf8_chars(shown)[i] == c }
  }

  claim shown.starts_with(line[..n])

  if n > 0 {
    utf8_rest(line)
    utf8_rest(shown)
    prove shown[0] == line[0]
    prove utf8_chars(line) == [Int(line[0])] + utf8_chars(line[1..])
    prove utf8_chars(shown) == [Int(line[0])] + utf8_chars(shown[1..])
    plain_start_is_kept(line[1..], shown[1..], n - 1)
  }
}
