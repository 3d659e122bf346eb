// Reads and writes the binary laboratory file. FORMAT.md has its layout.
import crc
import cursor { Cursor }
import ./layout { Contents }
import ./peaks { Detection }
import ./purity { Criterion, Percent, Thousandths, Verdict }
import ./runs { Action, Entry, EntryTime, PeakArea, Result, Run, Settings }
import ./signal { Area, Baseline, IntervalMs, Microvolts, Samples }

const magic = "CHROMAT1"
const checksum_size = 4

table Kind | code: u8 {
  settings | 1
  samples  | 2
  split    | 3
  baseline | 4
  result   | 5
  note     | 6
  close    | 7
}

table verdict_code(verdict: Verdict) -> u8 {
  :within_limit  => 0
  :outside_limit => 1
  :undecided     => 2
}

// ## Writing

pub fn encode(run: Run) -> List<u8> {
  claim layout.holds(result, run)

  var file = copy magic.bytes
  put_record(edit file, :settings, settings_body(run.settings))
  put_record(edit file, :samples, samples_body(run.samples))
  spec head = file
  spec var records: [Entry?] = []
  for done, entry in run.history {
    invariant file == layout.with_records(head, records)
    invariant layout.entries(records) == run.history[..done]

    spec records = records + [some(entry)]
    put_record(edit file, kind_of(entry.action), entry_body(entry))
  }

  put_record(edit file, :close, [])
  spec contents = Contents {
    settings: run.settings,
    samples: run.samples,
    records: records + [none],
  }

  prove file == layout.file_bytes(contents) and contents.is_closed() and contents.are_of(run)
  file
}

// Returns the file with one more entry. A damaged file is refused, since a new close record could
// make one that was cut short look whole.
pub fn with_entry(file: [u8], entry: Entry) -> List<u8> fails Damage {
  claim if succeeds { result.starts_with(file) and result.size > file.size }

  // The new file reads back as the old one did, and then has this entry and no other.
  claim succeeds == (decode(file) succeeds)
  claim if succeeds { is_extended(decode(file), entry, decode(result)) }

  _run = decode(file)
  var longer = copy file
  put_record(edit longer, kind_of(entry.action), entry_body(entry))
  put_record(edit longer, :close, [])
  prove every contents: Contents {
    if file == layout.file_bytes(contents) and contents.are_of(_run) {
      longer == layout.file_bytes(contents.with_entry(entry))
        and contents.with_entry(entry).is_closed()
        and layout.entries(contents.with_entry(entry).records) == _run.history + [entry]
    }
  }

  longer
}

pub spec fn is_extended(before: Run, entry: Entry, after: Run) -> Bool {
  after.settings == before.settings
    and after.samples == before.samples
    and after.history == before.history + [entry]
}

fn put_record(edit file: List<u8>, kind: Kind, body: [u8]) {
  require file.size >= checksum_size
  claim file == layout.with_record(old file, kind.code, body)

  checked_from = file.size - checksum_size
  file.push(kind.code)
  put_sized(edit file, body)
  file.put_le32(crc.crc32(0, file[checked_from..]))
}

fn kind_of(action: Action) -> Kind {
  match action {
    :changed(:split(_)) => :split
    :changed(:redraw(_)) => :baseline
    :saved(_) => :result
    :noted => :note
  }
}

fn settings_body(settings: Settings) -> List<u8> {
  claim result == layout.settings_bytes(settings)

  var body = List<u8>()
  put_sized(edit body, settings.batch)
  body.put_le16(settings.interval_ms)
  put_level(edit body, settings.detection.start_level)
  put_level(edit body, settings.detection.end_level)
  body.put_le32(settings.detection.least_height)
  body.put_le32(settings.criterion.main_peak_at)
  put_int(edit body, settings.criterion.least_purity.units)
  body
}

fn samples_body(samples: Samples) -> List<u8> {
  claim result == layout.samples_bytes(samples)

  samples.flat_map(level => u32.wrap(level).le_bytes())
}

fn entry_body(entry: Entry) -> List<u8> {
  claim result == layout.body_of(entry)

  var body = List<u8>()
  put_int(edit body, entry.time)
  put_sized(edit body, entry.author)
  put_sized(edit body, entry.comment)
  match entry.action {
    :changed(:split(at)) => body.put_le32(at)
    :changed(:redraw(baseline)) => {
      body.put_le32(baseline.start)
      body.put_le32(baseline.end)
      put_level(edit body, baseline.start_level)
      put_level(edit body, baseline.end_level)
    }
    :saved(saved) => put_result(edit body, saved)
    :noted => {}
  }

  body
}

fn put_result(edit body: List<u8>, saved: Result) {
  claim body == old body + layout.result_bytes(saved)

  body.push(verdict_code(saved.verdict))
  body.push(if saved.purity is none { 0 } else { 1 })
  if saved.purity is some(percent) { put_int(edit body, percent.units) }
  for done, peak in saved.peaks {
    invariant body
      == old body
        + layout.outcome_bytes(saved.verdict, saved.purity)
        + layout.peaks_bytes(saved.peaks[..done])

    body.put_le32(peak.start)
    body.put_le32(peak.end)
    body.put_le64(u64.wrap(peak.area))
    put_int(edit body, Int(peak.area >> 64))
  }
}

fn put_int(edit out: List<u8>, n: Int) {
  claim out == old out + layout.int_bytes(n)

  out.put_le64(u64.wrap(n))
}

fn put_level(edit out: List<u8>, level: Microvolts) {
  claim out == old out + layout.level_bytes(level)

  out.put_le32(u32.wrap(level))
}

fn put_sized(edit out: List<u8>, bytes: [u8]) {
  claim out == old out + layout.sized(bytes)

  out.put_le64(u64(bytes.size))
  out.extend(bytes)
}

// ## Reading

pub table Flaw   | message: Str {
  wrong_format   | "this isn't a laboratory file"
  cut_short      | "the file is cut short"
  wrong_checksum | "the record doesn't match its checksum"
  unknown_kind   | "the record is of an unknown kind"
  out_of_order   | "the record is out of order"
  wrong_size     | "the record is the wrong size for its fields"
  invalid_value  | "the record has an invalid value"
}

// `offset` is where the record with the flaw starts.
pub data Damage { offset: Size, flaw: Flaw }

// Each reader below makes the same two claims about its own part: that the bytes it has read are
// those of its result, and that it returns any value whose bytes come next.
pub fn decode(file: [u8]) -> Run fails Damage {
  claim never panics
  claim terminates

  // A file is only accepted if every byte of it is as the format says, for the run that's returned.
  claim if succeeds { layout.holds(file, result) }

  // And every such file is accepted.
  claim every contents: Contents {
    if file == layout.file_bytes(contents) and contents.is_closed() {
      succeeds and contents.are_of(result)
    }
  }

  if not file.starts_with(magic) { fail Damage { offset: 0, flaw: :wrong_format } }

  var offset: Size = magic.size
  settings = next_settings(file, edit offset)
  samples = next_samples(file, edit offset)
  var history = List<Entry>()
  spec head = layout.head_bytes(settings, samples)
  spec var records: [Entry?] = []
  loop {
    // What has been read is these records, and the history is their entries.
    invariant history == layout.entries(records)
    invariant checksum_size <= offset <= file.size
      and file[..offset] == layout.with_records(head, records)

    // If the file is well formed, they're the first of its records, and there's another to come.
    invariant every contents: Contents {
      if file == layout.file_bytes(contents) and contents.is_closed() {
        contents.settings == settings
          and contents.samples == samples
          and records.size < contents.records.size
          and records == contents.records[..records.size]
      }
    }

    prove every contents: Contents {
      if file == layout.file_bytes(contents) and contents.is_closed() {
        comes_next(
          file,
          offset,
          layout.code_of(contents.records[records.size]),
          layout.body_of(contents.records[records.size]),
        )
          and (records.size + 1 == contents.records.size)
            == (file.size == offset + 13 + layout.body_of(contents.records[records.size]).size)
      }
    } by {
      layout.file_only_grows(head, contents.records, records.size + 1)
    }

    record = next_entry_or_close(file, edit offset)
    spec records = records + [record]
    if record is some(entry) {
      history.push(entry)
    } else if offset == file.size {
      spec contents = Contents { settings, samples, records }
      run = Run { settings, samples, history }
      prove file == layout.file_bytes(contents) and contents.is_closed() and contents.are_of(run)
      return run
    }
  }
}

// Every run reads back as it was written.
pub proof fn reads_back(run: Run) { claim decode(encode(run)) == run }

// ## Reading a record

fn next_settings(file: [u8], edit offset: Size) -> Settings fails Damage {
  require checksum_size <= offset <= file.size
  claim if succeeds {
    has_passed(file, old offset, offset, 1, layout.settings_bytes(result))
  }

  claim every settings: Settings {
    if comes_next(file, old offset, 1, layout.settings_bytes(settings)) {
      succeeds and result == settings
    }
  }

  read_record(file, edit offset, read_settings)
}

fn next_samples(file: [u8], edit offset: Size) -> Samples fails Damage {
  require checksum_size <= offset <= file.size
  claim if succeeds {
    has_passed(file, old offset, offset, 2, layout.samples_bytes(result))
  }

  claim every samples: Samples {
    if comes_next(file, old offset, 2, layout.samples_bytes(samples)) {
      succeeds and result == samples
    }
  }

  read_record(file, edit offset, read_samples)
}

fn next_entry_or_close(file: [u8], edit offset: Size) -> Entry? fails Damage {
  require checksum_size <= offset <= file.size
  claim if succeeds {
    has_passed(file, old offset, offset, layout.code_of(result), layout.body_of(result))
  }

  claim every record: Entry? {
    if comes_next(file, old offset, layout.code_of(record), layout.body_of(record)) {
      succeeds and result == record
    }
  }

  read_record(file, edit offset, read_entry_or_close)
}

spec fn comes_next(file: [u8], at: Int, code: u8, body: [u8]) -> Bool {
  0 <= at <= file.size and file.starts_with(layout.with_record(file[..at], code, body))
}

spec fn has_passed(file: [u8], start: Int, end: Int, code: u8, body: [u8]) -> Bool {
  0 <= start <= end <= file.size and file[..end] == layout.with_record(file[..start], code, body)
}

// Checks the record at `offset`, has `read_body` read all of its body, and moves past it.
fn read_record<T>(
  file: [u8],
  edit offset: Size,
  read_body: fn(Kind, edit Cursor) -> T fails Flaw | cursor.Error,
) -> T fails Damage {
  require checksum_size <= offset <= file.size

  start = offset
  (kind, body) = check_record(file, edit offset)
  var fields = cursor.new(body)
  value = read_body(kind, edit fields) catch e {
    fail Damage { offset: start, flaw: if e is Flaw(flaw) { flaw } else { :wrong_size } }
  }

  if not fields.is_at_end() { fail Damage { offset: start, flaw: :wrong_size } }
  value
}

fn check_record(file: [u8], edit offset: Size) -> (Kind, [u8]) fails Damage {
  require checksum_size <= offset <= file.size
  claim if succeeds {
    has_passed(file, old offset, offset, result.0.code, result.1)
  }

  claim every expected: (Kind, List<u8>) {
    if comes_next(file, old offset, expected.0.code, expected.1) {
      succeeds and result.0 == expected.0 and result.1 == expected.1
    }
  }

  start = offset
  var input = cursor.new(file[start..])
  (code, body, checksum) = (input.u8(), read_sized(edit input), read_u32(edit input)) catch _ {
    fail Damage { offset: start, flaw: :cut_short }
  }

  offset = file.size - input.remaining()
  prove file[start..] == [code] + layout.sized(body) + layout.le32(checksum) + input.rest
  prove file[start - checksum_size..offset - checksum_size]
    == file[..start].last_items(4) + ([code] + layout.sized(body))
  if checksum != crc.crc32(0, file[start - checksum_size..offset - checksum_size]) {
    fail Damage { offset: start, flaw: :wrong_checksum }
  }

  kind = Kind.all.first_where(each => each.code == code)
    else fail Damage { offset: start, flaw: :unknown_kind }
  (kind, body)
}

// ## Reading a body

fn read_settings(kind: Kind, edit body: Cursor) -> Settings {
  claim if succeeds {
    kind is :settings and old body.rest == layout.settings_bytes(result) + body.rest
  }

  claim every settings: Settings {
    if kind is :settings and old body.rest == layout.settings_bytes(settings) {
      succeeds and result == settings
    }
  }

  if kind is not :settings { fail Flaw.out_of_order }

  batch = read_text(edit body)
  interval_ms = IntervalMs.of(body.le16()) else fail Flaw.invalid_value
  (start_level, end_level) = (read_level(edit body), read_level(edit body))
  detection = Detection { start_level, end_level, least_height: read_u32(edit body) }
  main_peak_at = read_u32(edit body)
  least_purity = Percent.of(Thousandths.units(read_int(edit body))) else fail Flaw.invalid_value
  Settings { batch, interval_ms, detection, criterion: Criterion { main_peak_at, least_purity } }
}

fn read_samples(kind: Kind, edit body: Cursor) -> Samples {
  claim if succeeds {
    kind is :samples and old body.rest == layout.samples_bytes(result) + body.rest
  }

  claim every samples: Samples {
    if kind is :samples and old body.rest == layout.samples_bytes(samples) {
      succeeds and result == samples
    }
  }

  if kind is not :samples { fail Flaw.out_of_order }

  var levels = List<Microvolts>()
  while not body.is_at_end() {
    invariant old body.rest == layout.samples_bytes(levels) + body.rest
    invariant every samples: Samples {
      if old body.rest == layout.samples_bytes(samples) {
        levels.size <= samples.size and levels == samples[..levels.size]
      }
    }

    levels.push(read_level(edit body))
  }

  Samples.of(levels) else fail Flaw.invalid_value
}

// Returns none for a close record.
fn read_entry_or_close(kind: Kind, edit body: Cursor) -> Entry? {
  claim if succeeds {
    kind.code == layout.code_of(result) and old body.rest == layout.body_of(result) + body.rest
  }

  claim every record: Entry? {
    if kind.code == layout.code_of(record) and old body.rest == layout.body_of(record) {
      succeeds and result == record
    }
  }

  if kind is :settings | :samples { fail Flaw.out_of_order }
  if kind is :close { return none }

  time = EntryTime.of(read_int(edit body)) else fail Flaw.invalid_value
  (author, comment) = (read_text(edit body), read_text(edit body))
  Entry { time, author, action: read_action(kind, edit body), comment }
}

fn read_action(kind: Kind, edit body: Cursor) -> Action {
  claim if succeeds and kind is :split | :baseline | :result | :note { kind == kind_of(result) }
  claim every action: Action {
    if kind == kind_of(action) and old body.rest == layout.action_bytes(action) {
      succeeds and result == action
    }
  }

  claim if succeeds { old body.rest == layout.action_bytes(result) + body.rest }

  match kind {
    :split => :changed(:split(read_u32(edit body)))
    :baseline => :changed(:redraw(read_baseline(edit body)))
    :result => :saved(read_result(edit body))
    else => :noted
  }
}

fn read_baseline(edit body: Cursor) -> Baseline {
  claim if succeeds { old body.rest == layout.baseline_bytes(result) + body.rest }
  claim every line: Baseline {
    if (old body.rest).starts_with(layout.baseline_bytes(line)) { succeeds and result == line }
  }

  (start, end) = (read_u32(edit body), read_u32(edit body))
  if start >= end { fail Flaw.invalid_value }

  Baseline { start, end, start_level: read_level(edit body), end_level: read_level(edit body) }
}

fn read_result(edit body: Cursor) -> Result {
  claim if succeeds { old body.rest == layout.result_bytes(result) + body.rest }
  claim every saved: Result {
    if old body.rest == layout.result_bytes(saved) { succeeds and result == saved }
  }

  (verdict, purity) = read_outcome(edit body)
  Result { peaks: read_peaks(edit body), purity, verdict }
}

fn read_outcome(edit body: Cursor) -> (Verdict, Thousandths?) {
  claim if succeeds {
    old body.rest == layout.outcome_bytes(result.0, result.1) + body.rest
  }

  claim every outcome: (Verdict, Thousandths?) {
    if (old body.rest).starts_with(layout.outcome_bytes(outcome.0, outcome.1)) {
      succeeds and result == outcome
    }
  }

  code = body.u8()
  verdict = Verdict.all.first_where(each => verdict_code(each) == code) else fail Flaw.invalid_value
  purity: Thousandths? = match body.u8() {
    0 => none
    1 => Thousandths.units(read_int(edit body))
    else => fail Flaw.invalid_value
  }

  (verdict, purity)
}

fn read_peaks(edit body: Cursor) -> List<PeakArea> {
  claim if succeeds { old body.rest == layout.peaks_bytes(result) + body.rest }
  claim every listed: List<PeakArea> {
    if old body.rest == layout.peaks_bytes(listed) { succeeds and result == listed }
  }

  var peaks = List<PeakArea>()
  while not body.is_at_end() {
    invariant old body.rest == layout.peaks_bytes(peaks) + body.rest
    invariant every listed: List<PeakArea> {
      if old body.rest == layout.peaks_bytes(listed) {
        peaks.size <= listed.size and peaks == listed[..peaks.size]
      }
    }

    peaks.push(read_peak(edit body))
  }

  peaks
}

fn read_peak(edit body: Cursor) -> PeakArea {
  claim if succeeds { old body.rest == layout.peak_bytes(result) + body.rest }
  claim every peak: PeakArea {
    if (old body.rest).starts_with(layout.peak_bytes(peak)) { succeeds and result == peak }
  }

  PeakArea { start: read_u32(edit body), end: read_u32(edit body), area: read_area(edit body) }
}

// ## Reading a field

fn read_area(edit body: Cursor) -> Area {
  claim if succeeds { old body.rest == layout.area_bytes(result) + body.rest }
  claim every area: Area {
    if (old body.rest).starts_with(layout.area_bytes(area)) { succeeds and result == area }
  }

  (low, high) = (read_u64(edit body), read_int(edit body))
  (i128(high) << 64) + low
}

fn read_int(edit body: Cursor) -> Int {
  claim if succeeds { old body.rest == layout.int_bytes(result) + body.rest }
  claim every n: Int {
    if (old body.rest).starts_with(layout.int_bytes(n)) { succeeds and result == n }
  }

  Int.wrap(read_u64(edit body))
}

fn read_level(edit body: Cursor) -> Microvolts {
  claim if succeeds { old body.rest == layout.level_bytes(result) + body.rest }
  claim every level: Microvolts {
    if (old body.rest).starts_with(layout.level_bytes(level)) { succeeds and result == level }
  }

  i32.wrap(read_u32(edit body))
}

fn read_text(edit body: Cursor) -> Text {
  claim if succeeds { old body.rest == layout.sized(result.bytes) + body.rest }
  claim every text: Text {
    if (old body.rest).starts_with(layout.sized(text.bytes)) { succeeds and result == text }
  }

  read_sized(edit body).utf8() else fail Flaw.invalid_value
}

fn read_sized(edit input: Cursor) -> [u8] {
  claim if succeeds { old input.rest == layout.sized(result) + input.rest }
  claim every bytes: List<u8> {
    if (old input.rest).starts_with(layout.sized(bytes)) { succeeds and result == bytes }
  }

  size = Int.of(read_u64(edit input)) else fail Flaw.wrong_size
  input.bytes(size)
}

fn read_u32(edit input: Cursor) -> u32 {
  claim if succeeds { old input.rest == layout.le32(result) + input.rest }
  claim every n: u32 {
    if (old input.rest).starts_with(layout.le32(n)) { succeeds and result == n }
  }

  input.le32()
}

fn read_u64(edit input: Cursor) -> u64 {
  claim if succeeds { old input.rest == layout.le64(result) + input.rest }
  claim every n: u64 {
    if (old input.rest).starts_with(layout.le64(n)) { succeeds and result == n }
  }

  input.le64()
}
