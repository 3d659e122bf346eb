// Reads a run from a text listing. FORMAT.md has its syntax.
import time
import ./peaks { Detection }
import ./purity { Criterion, Percent, Thousandths, Verdict }
import ./runs { Action, Entry, EntryTime, PeakArea, Result, Run, Settings }
import ./signal { Area, Baseline, IntervalMs, Microvolts, Position, Samples }

pub data Mistake { message: Text }

type Setting = batch | interval_ms | baseline | least_height | main_peak_at | least_purity

pub fn parse(listing: Str) -> Run fails Mistake {
  var settings = Map<Setting, Line>(), levels = List<Microvolts>(), history = List<Entry>()
  for index, text in listing.lines() {
    var line = Line { number: index + 1, rest: text.trim() }
    if has_line_break(line.rest) { fail line.mistake("a line has to end with LF or CR LF") }
    if line.rest.is_empty() or line.rest.starts_with("#") { continue }

    keyword = line.word()
    if Setting.from_name(keyword) is some(setting) {
      if settings.has(setting) { fail line.mistake("{keyword} is given twice") }
      settings[setting] = line
    } else if keyword == "samples" {
      while not line.rest.is_empty() { levels.push(line.level()) }
    } else {
      history.push(read_entry(keyword, edit line))
    }
  }

  samples = Samples.of(levels)
    else fail Mistake { message: "there have to be from 2 to 4,294,967,295 samples" }
  Run { settings: read_settings(settings), samples, history }
}

// An editor may show a new line after one of these, which would be lost in a comment.
fn has_line_break(text: Str) -> Bool {
  text.chars.any(char => char is '\u{b}' | '\u{c}' | '\r' | '\u{85}' | '\u{2028}' | '\u{2029}')
}

fn read_settings(lines: Map<Setting, Line>) -> Settings {
  (start_level, end_level) =
    read_setting(lines, :baseline, (edit line) => { (line.level(), line.level()) })

  Settings {
    batch: read_setting(lines, :batch, (edit line) => Text(line.word())),
    interval_ms: read_setting(lines, :interval_ms, (edit line) => {
      line.next("1 to 65,535 ms", word => IntervalMs.of(try word.to_int()))
    }),
    detection: Detection {
      start_level,
      end_level,
      least_height: read_setting(lines, :least_height, (edit line) => {
        line.next("a height in whole µV", word => u32.of(try word.to_int()))
      }),
    },
    criterion: Criterion {
      main_peak_at: read_setting(lines, :main_peak_at, (edit line) => line.position()),
      least_purity: read_setting(lines, :least_purity, (edit line) => {
        line.next("0 to 100, with up to 3 places", word => Percent.of(try Thousandths.read(word)))
      }),
    },
  }
}

fn read_setting<T>(
  lines: Map<Setting, Line>,
  setting: Setting,
  read_value: fn(edit Line) -> T fails Mistake,
) -> T {
  var line = copy (lines.get(setting) else fail Mistake { message: "{setting.name} is missing" })
  value = read_value(edit line)
  line.finish()
  value
}

type EntryKind = split | redraw | result | note

fn read_entry(keyword: Str, edit line: Line) -> Entry {
  kind = EntryKind.from_name(keyword) else fail line.mistake("unknown keyword \"{keyword}\"")
  (fields, comment) = line.rest.cut('|')
  line.rest = fields.trim()

  seconds = line.next("a time such as 2027-01-05T09:30:00Z", parse_time)
  author = line.word()
  action: Action = match kind {
    :split => :changed(:split(line.position()))
    :redraw => :changed(:redraw(read_baseline(edit line)))
    :result => :saved(read_result(edit line))
    :note => :noted
  }

  line.finish()
  Entry { time: seconds, author, action, comment: (comment else "").trim() }
}

fn read_baseline(edit line: Line) -> Baseline {
  (start, end) = (line.position(), line.position())
  if start >= end { fail line.mistake("a baseline has to end after it starts") }

  Baseline { start, end, start_level: line.level(), end_level: line.level() }
}

fn read_result(edit line: Line) -> Result {
  verdict = line.next("pass, fail or none", parse_verdict)
  purity = line.next("a purity with up to 3 places, or none", parse_purity)
  var peaks = List<PeakArea>()
  while not line.rest.is_empty() {
    (start, end) = (line.position(), line.position())
    peaks.push(PeakArea { start, end, area: line.next("an area with up to 4 places", parse_area) })
  }

  Result { peaks, purity, verdict }
}

table parse_verdict(word: Str) -> Verdict? {
  "pass" => :within_limit
  "fail" => :below_limit
  "none" => :undecided
  else   => none
}

fn parse_purity(word: Str) -> Thousandths?? {
  if word == "none" { some(none) } else { some(try Thousandths.read(word)) }
}

fn parse_time(word: Str) -> EntryTime? {
  // The fraction is checked as it's written, since a Moment keeps only its first six digits.
  fraction = word.cut('.').1 else ""
  if fraction.get(fraction.skip(0, "0")) is some('1'..='9') { return none }

  moment = try time.parse(word)
  EntryTime.of(moment.seconds())
}

// An area may be too large for a Decimal.
fn parse_area(word: Str) -> Area? {
  (whole, after_point) = word.cut('.')
  fraction = after_point else "0"
  if whole.to_float() is none or fraction.size > 4 or fraction.to_u64() is none { return none }

  i128.parse("{whole}{fraction.pad_end(4, '0')}") catch _ { return none }
}

// ## The words of a line

// `rest` is what hasn't been read, with no space at either end.
type Line { number: Int, rest: Str }

fn Line.word(edit self) -> Str {
  if @rest.is_empty() { fail @mistake("the line ends too soon") }

  size = @rest.find_in(blank) else @rest.size
  word = @rest[..size]
  @rest = @rest[size..].trim_start()
  word
}

const blank = ascii_set(" \t")

fn Line.next<T>(edit self, expected: Str, parse_word: fn(Str) -> T?) -> T {
  word = @word()
  parse_word(word) else fail @mistake("expected {expected}, but found \"{word}\"")
}

fn Line.level(edit self) -> Microvolts {
  @next("a level in whole µV that fits in 32 bits", word => i32.of(try word.to_int()))
}

fn Line.position(edit self) -> Position {
  @next("a sample's number", word => u32.of(try word.to_int()))
}

fn Line.finish(self) {
  if not @rest.is_empty() { fail @mistake("didn't expect \"{@rest}\"") }
}

fn Line.mistake(self, problem: Str) -> Mistake { Mistake { message: "line {@number}: {problem}" } }
