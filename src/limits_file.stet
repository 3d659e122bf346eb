// Reads the limits on impurities from a text file. FORMAT.md has its syntax.
import ./limits { Limits, NamedLimit, Seconds, Window }
import ./purity { Percent, Thousandths }
import ./text_line { Line, Mistake }

const byte_order_mark = "\u{feff}"

type Setting = unnamed | total | threshold

// The report uses these words where it would have a name.
const reserved_names: List<Text> = ["main", "ignored", "unnamed", "total"]

// What the lines so far have given.
type Draft { ignored: List<Window>, named: List<NamedLimit>, percents: Map<Setting, Percent> }

pub fn parse(file: [u8]) -> Limits fails Mistake {
  var draft = Draft { ignored: [], named: [], percents: Map() }
  for index, bytes in (file.strip_prefix(byte_order_mark) else file).split('\n').list() {
    text = bytes.utf8() else fail Mistake { message: "line {index + 1}: it isn't UTF-8" }
    var line = Line.read(index + 1, text) else continue
    draft.add(edit line)
    line.finish()
  }

  Limits {
    ignored: draft.ignored,
    named: draft.named,
    unnamed: draft.required(:unnamed),
    total: draft.required(:total),
    threshold: draft.percents.get(:threshold) else 0,
  }
}

fn Draft.add(edit self, edit line: Line) {
  keyword = line.word()
  if keyword == "ignore" {
    @ignored.push(@read_window(edit line))
  } else if keyword == "named" {
    name = @read_name(edit line)
    window = @read_window(edit line)
    @named.push(NamedLimit { name, window, most: read_percent(edit line) })
  } else {
    setting = Setting.from_name(keyword) else fail line.mistake("unknown keyword \"{keyword}\"")
    if @percents.has(setting) { fail line.mistake("{keyword} is given twice") }
    @percents[setting] = read_percent(edit line)
  }
}

fn Draft.required(self, setting: Setting) -> Percent {
  @percents.get(setting) else fail Mistake { message: "{setting.name} is missing" }
}

fn Draft.read_name(self, edit line: Line) -> Text {
  name = line.word()
  if reserved_names.has(name) { fail line.mistake("\"{name}\" can't be a name") }
  if @named.any(limit => limit.name == name) { fail line.mistake("\"{name}\" is named twice") }

  name
}

fn Draft.read_window(self, edit line: Line) -> Window {
  (from, to) = (read_seconds(edit line), read_seconds(edit line))
  if from >= to { fail line.mistake("a window has to end after it starts") }

  window = Window { from, to }
  is_taken = @ignored.any(other => other.overlaps(window))
    or @named.any(limit => limit.window.overlaps(window))
  if is_taken { fail line.mistake("this window overlaps an earlier one") }

  window
}

fn read_seconds(edit line: Line) -> Seconds {
  line.next("seconds from 0, with up to 3 places", word => Seconds.of(try parse_number(word)))
}

fn read_percent(edit line: Line) -> Percent {
  line.next("0 to 100, with up to 3 places", word => Percent.of(try parse_number(word)))
}

// A Decimal would also take a sign, an exponent, or zeros after the third place.
fn parse_number(word: Str) -> Thousandths? {
  places = word.cut('.').1 else ""
  if places.size > 3 or not word.bytes.all(byte => byte is '0'..='9' | '.') { return none }

  Thousandths.read(word)
}
