// Lemmas about lines and their characters.
part of printable

proof fn line_is_added(text: [u8], line: [u8]) {
  require not line.has('\n')

  spec parts = text.parts('\n')

  require parts[parts.size - 1].is_empty()

  claim (text + line + ['\n']).parts('\n') == parts[..parts.size - 1] + [line, []]
}
