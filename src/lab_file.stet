// Reads and writes the binary laboratory file. FORMAT.md has its layout.
import crc
import cursor { Cursor }
import ./layout { Contents }
import ./peaks { Detection }
import ./purity { Criterion, Percent, Thousandths, Verdict }
import ./runs { Action, Entry, EntryTime, PeakArea, Result, Run, Settings }
import ./signal { Area, Baseline, IntervalMs, Microvolts, Samples }

const magic = "CHROMAT1"
const checksum_size = 4

table Kind | code: u8 {
  settings | 1
  samples  | 2
  split    | 3
  baseline | 4
  result   | 5
  note     | 6
  close    | 7
}

table verdict_code(verdict: Verdict) -> u8 {
  :within_limit => 0
  :below_limit  => 1
  :undecided    => 2
}

// ## Writing

pub fn encode(run: Run) -> List<u8> {
  claim layout.holds(result, run)

  var file = copy magic.bytes
  put_record(edit file, :settings, settings_body(run.settings))
  put_record(edit file, :samples, samples_body(run.samples))
  spec head = file
  spec var records: [Entry?] = []
  for done, entry in run.history {
    invariant file == layout.with_records(head, records)
    invariant layout.entries(records) == run.history[..done]

    spec records = records + [some(entry)]
    put_record(edit file, kind_of(entry.action), entry_body(entry))
  }

  put_record(edit file, :close, [])
  spec contents = Contents {
    settings: run.settings,
    samples: run.samples,
    records: records + [none],
  }

  prove file == layout.file_bytes(contents) and contents.is_whole(run)
  file
}

// Returns the file with one more entry. A damaged file is refused, since a new close record could
// make one that was cut short look whole.
pub fn with_entry(file: [u8], entry: Entry) -> List<u8> fails Damage {
  claim if succeeds { result.starts_with(file) and result.size > file.size }

  _ = decode(file)
  var longer = copy file
  put_record(edit longer, kind_of(entry.action), entry_body(entry))
  put_record(edit longer, :close, [])
  longer
}

fn put_record(edit file: List<u8>, kind: Kind, body: [u8]) {
  require file.size >= checksum_size
  claim file == layout.with_record(old file, kind.code, body)

  checked_from = file.size - checksum_size
  file.push(kind.code)
  put_sized(edit file, body)
  file.put_le32(crc.crc32(0, file[checked_from..]))
}

fn kind_of(action: Action) -> Kind {
  match action {
    :changed(:split(_)) => :split
    :changed(:redraw(_)) => :baseline
    :saved(_) => :result
    :noted => :note
  }
}

fn settings_body(settings: Settings) -> List<u8> {
  claim result == layout.settings_bytes(settings)

  var body = List<u8>()
  put_sized(edit body, settings.batch)
  body.put_le16(settings.interval_ms)
  put_level(edit body, settings.detection.start_level)
  put_level(edit body, settings.detection.end_level)
  body.put_le32(settings.detection.least_height)
  body.put_le32(settings.criterion.main_peak_at)
  put_int(edit body, settings.criterion.least_purity.units)
  body
}

fn samples_body(samples: Samples) -> List<u8> {
  claim result == layout.samples_bytes(samples)

  samples.flat_map(level => u32.wrap(level).le_bytes())
}

fn entry_body(entry: Entry) -> List<u8> {
  claim result == layout.body_of(entry)

  var body = List<u8>()
  put_int(edit body, entry.time)
  put_sized(edit body, entry.author)
  put_sized(edit body, entry.comment)
  match entry.action {
    :changed(:split(at)) => body.put_le32(at)
    :changed(:redraw(baseline)) => {
      body.put_le32(baseline.start)
      body.put_le32(baseline.end)
      put_level(edit body, baseline.start_level)
      put_level(edit body, baseline.end_level)
    }
    :saved(saved) => put_result(edit body, saved)
    :noted => {}
  }

  body
}

fn put_result(edit body: List<u8>, saved: Result) {
  claim body == old body + layout.outcome_bytes(saved) + saved.peaks.flat_map(layout.peak_bytes)

  body.push(verdict_code(saved.verdict))
  body.push(if saved.purity is none { 0 } else { 1 })
  if saved.purity is some(percent) { put_int(edit body, percent.units) }
  for done, peak in saved.peaks {
    invariant body
      == old body + layout.outcome_bytes(saved) + saved.peaks[..done].flat_map(layout.peak_bytes)

    body.put_le32(peak.start)
    body.put_le32(peak.end)
    body.put_le64(u64.wrap(peak.area))
    put_int(edit body, Int(peak.area >> 64))
  }
}

fn put_int(edit out: List<u8>, n: Int) {
  claim out == old out + layout.int_bytes(n)

  out.put_le64(u64.wrap(n))
}

fn put_level(edit out: List<u8>, level: Microvolts) {
  claim out == old out + layout.level_bytes(level)

  out.put_le32(u32.wrap(level))
}

fn put_sized(edit out: List<u8>, bytes: [u8]) {
  claim out == old out + layout.sized(bytes)

  out.put_le64(u64(bytes.size))
  out.extend(bytes)
}

// ## Reading

pub table Flaw   | message: Str {
  wrong_format   | "this isn't a laboratory file"
  cut_short      | "the file is cut short"
  wrong_checksum | "the record doesn't match its checksum"
  unknown_kind   | "the record is of an unknown kind"
  out_of_order   | "the record is out of order"
  wrong_size     | "the record is the wrong size for its fields"
  invalid_value  | "the record has an invalid value"
}

// `offset` is where the record with the flaw starts.
pub data Damage { offset: Size, flaw: Flaw }

pub fn decode(file: [u8]) -> Run fails Damage {
  if not file.starts_with(magic) { fail Damage { offset: 0, flaw: :wrong_format } }

  var offset: Size = magic.size
  settings = read_record(file, edit offset, read_settings)
  samples = read_record(file, edit offset, read_samples)
  var history = List<Entry>()
  loop {
    match read_record(file, edit offset, read_entry_or_close) {
      some(entry) => history.push(entry)
      none => if offset == file.size { return Run { settings, samples, history } }
    }
  }
}

// Checks the record at `offset`, has `read_body` read all of its body, and moves past it.
fn read_record<T>(
  file: [u8],
  edit offset: Size,
  read_body: fn(Kind, edit Cursor) -> T fails Flaw | cursor.Error,
) -> T fails Damage {
  require checksum_size <= offset <= file.size

  start = offset
  var input = cursor.new(file[start..])
  (code, body, checksum) = (input.u8(), read_sized(edit input), input.le32()) catch _ {
    fail Damage { offset: start, flaw: :cut_short }
  }

  offset = file.size - input.remaining()
  if checksum != crc.crc32(0, file[start - checksum_size..offset - checksum_size]) {
    fail Damage { offset: start, flaw: :wrong_checksum }
  }

  kind = Kind.all.first_where(each => each.code == code)
    else fail Damage { offset: start, flaw: :unknown_kind }
  var fields = cursor.new(body)
  value = read_body(kind, edit fields) catch e {
    fail Damage { offset: start, flaw: if e is Flaw(flaw) { flaw } else { :wrong_size } }
  }

  if not fields.is_at_end() { fail Damage { offset: start, flaw: :wrong_size } }
  value
}

fn read_settings(kind: Kind, edit body: Cursor) -> Settings {
  if kind is not :settings { fail Flaw.out_of_order }

  batch = read_text(edit body)
  interval_ms = IntervalMs.of(body.le16()) else fail Flaw.invalid_value
  (start_level, end_level) = (read_level(edit body), read_level(edit body))
  detection = Detection { start_level, end_level, least_height: body.le32() }
  main_peak_at = body.le32()
  least_purity = Percent.of(Thousandths.units(read_int(edit body))) else fail Flaw.invalid_value
  Settings { batch, interval_ms, detection, criterion: Criterion { main_peak_at, least_purity } }
}

fn read_samples(kind: Kind, edit body: Cursor) -> Samples {
  if kind is not :samples { fail Flaw.out_of_order }

  var levels = List<Microvolts>()
  while not body.is_at_end() { levels.push(read_level(edit body)) }
  Samples.of(levels) else fail Flaw.invalid_value
}

// Returns none for a close record.
fn read_entry_or_close(kind: Kind, edit body: Cursor) -> Entry? {
  if kind is :settings | :samples { fail Flaw.out_of_order }
  if kind is :close { return none }

  time = EntryTime.of(read_int(edit body)) else fail Flaw.invalid_value
  (author, comment) = (read_text(edit body), read_text(edit body))
  action: Action = match kind {
    :split => :changed(:split(body.le32()))
    :baseline => :changed(:redraw(read_baseline(edit body)))
    :result => :saved(read_result(edit body))
    else => :noted
  }

  Entry { time, author, action, comment }
}

fn read_baseline(edit body: Cursor) -> Baseline {
  (start, end) = (body.le32(), body.le32())
  if start >= end { fail Flaw.invalid_value }

  Baseline { start, end, start_level: read_level(edit body), end_level: read_level(edit body) }
}

fn read_result(edit body: Cursor) -> Result {
  code = body.u8()
  verdict = Verdict.all.first_where(each => verdict_code(each) == code) else fail Flaw.invalid_value
  purity: Thousandths? = match body.u8() {
    0 => none
    1 => Thousandths.units(read_int(edit body))
    else => fail Flaw.invalid_value
  }

  var peaks = List<PeakArea>()
  while not body.is_at_end() {
    peaks.push(PeakArea { start: body.le32(), end: body.le32(), area: read_area(edit body) })
  }

  Result { peaks, purity, verdict }
}

fn read_area(edit body: Cursor) -> Area {
  (low, high) = (body.le64(), read_int(edit body))
  (i128(high) << 64) + low
}

fn read_int(edit body: Cursor) -> Int { Int.wrap(body.le64()) }

fn read_level(edit body: Cursor) -> Microvolts { i32.wrap(body.le32()) }

fn read_text(edit body: Cursor) -> Text {
  read_sized(edit body).utf8() else fail Flaw.invalid_value
}

fn read_sized(edit input: Cursor) -> [u8] {
  size = Int.of(input.le64()) else fail Flaw.wrong_size
  input.bytes(size)
}
