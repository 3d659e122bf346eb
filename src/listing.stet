// Reads a run from a text listing. FORMAT.md has its syntax.
import time
import ./peaks { Detection }
import ./purity { Criterion, Percent, Thousandths, Verdict }
import ./runs { Action, Entry, EntryTime, PeakArea, Result, Run, Settings }
import ./signal { Area, Baseline, IntervalMs, Microvolts, Position, Samples }
import ./text_line { Line, Mistake }

type Setting = batch | interval_ms | baseline | least_height | main_peak_at | least_purity

pub fn parse(listing: Str) -> Run fails Mistake {
  var settings = Map<Setting, Line>(), levels = List<Microvolts>(), history = List<Entry>()
  for index, text in listing.lines() {
    var line = Line.read(index + 1, text) else continue
    keyword = line.word()
    if Setting.from_name(keyword) is some(setting) {
      if settings.has(setting) { fail line.mistake("{keyword} is given twice") }
      settings[setting] = line
    } else if keyword == "samples" {
      while not line.rest.is_empty() { levels.push(read_level(edit line)) }
    } else {
      history.push(read_entry(keyword, edit line))
    }
  }

  samples = Samples.of(levels)
    else fail Mistake { message: "there have to be from 2 to 4,294,967,295 samples" }
  Run { settings: read_settings(settings), samples, history }
}

fn read_settings(lines: Map<Setting, Line>) -> Settings {
  (start_level, end_level) = read_setting(lines, :baseline, (edit line) => {
    (read_level(edit line), read_level(edit line))
  })

  Settings {
    batch: read_setting(lines, :batch, (edit line) => Text(line.word())),
    interval_ms: read_setting(lines, :interval_ms, (edit line) => {
      line.next("1 to 65,535 ms", word => IntervalMs.of(try word.to_int()))
    }),
    detection: Detection {
      start_level,
      end_level,
      least_height: read_setting(lines, :least_height, (edit line) => {
        line.next("a height in whole µV", word => u32.of(try word.to_int()))
      }),
    },
    criterion: Criterion {
      main_peak_at: read_setting(lines, :main_peak_at, (edit line) => read_position(edit line)),
      least_purity: read_setting(lines, :least_purity, (edit line) => {
        line.next("0 to 100, with up to 3 places", word => Percent.of(try Thousandths.read(word)))
      }),
    },
  }
}

fn read_setting<T>(
  lines: Map<Setting, Line>,
  setting: Setting,
  read_value: fn(edit Line) -> T fails Mistake,
) -> T {
  var line = copy (lines.get(setting) else fail Mistake { message: "{setting.name} is missing" })
  value = read_value(edit line)
  line.finish()
  value
}

type EntryKind = split | redraw | result | note

fn read_entry(keyword: Str, edit line: Line) -> Entry {
  kind = EntryKind.from_name(keyword) else fail line.mistake("unknown keyword \"{keyword}\"")
  (fields, comment) = line.rest.cut('|')
  line.rest = fields.trim()

  seconds = line.next("a time such as 2027-01-05T09:30:00Z", parse_time)
  author = line.word()
  action: Action = match kind {
    :split => :changed(:split(read_position(edit line)))
    :redraw => :changed(:redraw(read_baseline(edit line)))
    :result => :saved(read_result(edit line))
    :note => :noted
  }

  line.finish()
  Entry { time: seconds, author, action, comment: (comment else "").trim() }
}

fn read_baseline(edit line: Line) -> Baseline {
  (start, end) = (read_position(edit line), read_position(edit line))
  if start >= end { fail line.mistake("a baseline has to end after it starts") }

  Baseline { start, end, start_level: read_level(edit line), end_level: read_level(edit line) }
}

fn read_result(edit line: Line) -> Result {
  verdict = line.next("pass, fail or none", parse_verdict)
  purity = line.next("a purity with up to 3 places, or none", parse_purity)
  var peaks = List<PeakArea>()
  while not line.rest.is_empty() {
    (start, end) = (read_position(edit line), read_position(edit line))
    peaks.push(PeakArea { start, end, area: line.next("an area with up to 4 places", parse_area) })
  }

  Result { peaks, purity, verdict }
}

table parse_verdict(word: Str) -> Verdict? {
  "pass" => :within_limit
  "fail" => :outside_limit
  "none" => :undecided
  else   => none
}

fn parse_purity(word: Str) -> Thousandths?? {
  if word == "none" { some(none) } else { some(try Thousandths.read(word)) }
}

fn parse_time(word: Str) -> EntryTime? {
  // The fraction is checked as it's written, since a Moment keeps only its first six digits.
  fraction = word.cut('.').1 else ""
  if fraction.get(fraction.skip(0, "0")) is some('1'..='9') { return none }

  moment = try time.parse(word)
  EntryTime.of(moment.seconds())
}

// An area may be too large for a Decimal.
fn parse_area(word: Str) -> Area? {
  (whole, after_point) = word.cut('.')
  fraction = after_point else "0"
  if whole.to_float() is none or fraction.size > 4 or fraction.to_u64() is none { return none }

  i128.parse("{whole}{fraction.pad_end(4, '0')}") catch _ { return none }
}

fn read_level(edit line: Line) -> Microvolts {
  line.next("a level in whole µV that fits in 32 bits", word => i32.of(try word.to_int()))
}

fn read_position(edit line: Line) -> Position {
  line.next("a sample's number", word => u32.of(try word.to_int()))
}
