// One line of a text file that people write, which is read a word at a time.

pub data Mistake { message: Text }

// `rest` is what hasn't been read, with no space at either end.
pub data Line { number: Int, rest: Str }

// Returns none for a blank line or a comment.
pub fn Line.read(number: Int, text: Str) -> Line? {
  line = Line { number, rest: text.trim() }
  if has_line_break(line.rest) { fail line.mistake("a line has to end with LF or CR LF") }

  if line.rest.is_empty() or line.rest.starts_with("#") { none } else { line }
}

// An editor may show a new line after one of these, which would be lost in a comment.
fn has_line_break(text: Str) -> Bool {
  text.chars.any(char => char is '\u{b}' | '\u{c}' | '\r' | '\u{85}' | '\u{2028}' | '\u{2029}')
}

pub fn Line.word(edit self) -> Str {
  if @rest.is_empty() { fail @mistake("the line ends too soon") }

  size = @rest.find_in(blank) else @rest.size
  word = @rest[..size]
  @rest = @rest[size..].trim_start()
  word
}

const blank = ascii_set(" \t")

pub fn Line.next<T>(edit self, expected: Str, parse_word: fn(Str) -> T?) -> T {
  word = @word()
  parse_word(word) else fail @mistake("expected {expected}, but found \"{word}\"")
}

pub fn Line.finish(self) {
  if not @rest.is_empty() { fail @mistake("didn't expect \"{@rest}\"") }
}

pub fn Line.mistake(self, problem: Str) -> Mistake {
  Mistake { message: "line {@number}: {problem}" }
}
