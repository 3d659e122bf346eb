// The bytes of a laboratory file, as FORMAT.md gives them. This is only for claims, and shares no
// code with the reader or the writer.
import crc
import ./purity { Thousandths, Verdict }
import ./runs { Action, Entry, PeakArea, Result, Run, Settings }
import ./signal { Baseline, Microvolts, Samples }

// The file is whole, every checksum in it is right, and it holds just this run.
pub spec fn holds(file: [u8], run: Run) -> Bool {
  any contents: Contents {
    file == file_bytes(contents) and contents.is_closed() and contents.are_of(run)
  }
}

// `records` are those after the samples. Each is an entry, or none for a close record.
pub spec data Contents { settings: Settings, samples: Samples, records: List<Entry?> }

pub spec fn Contents.is_closed(self) -> Bool {
  @records.size > 0 and @records[@records.size - 1] is none
}

pub spec fn Contents.are_of(self, run: Run) -> Bool {
  @settings == run.settings and @samples == run.samples and entries(@records) == run.history
}

pub spec fn Contents.with_entry(self, entry: Entry) -> Contents {
  Contents { ..self, records: @records + [some(entry)] + [none] }
}

pub spec fn entries(records: [Entry?]) -> [Entry] { records.filter_map(record => record) }

// ## Records

pub spec fn file_bytes(contents: Contents) -> [u8] {
  with_records(head_bytes(contents.settings, contents.samples), contents.records)
}

pub spec fn head_bytes(settings: Settings, samples: [Microvolts]) -> [u8] {
  with_record(with_record("CHROMAT1".bytes, 1, settings_bytes(settings)), 2, samples_bytes(samples))
}

pub spec fn with_records(head: [u8], records: [Entry?]) -> [u8] {
  claim result.starts_with(head)

  latest = records.last() else return head
  with_record(with_records(head, records[..records.size - 1]), code_of(latest), body_of(latest))
}

pub proof fn file_only_grows(head: [u8], records: [Entry?], count: Int) {
  require 0 <= count <= records.size
  claim with_records(head, records).starts_with(with_records(head, records[..count]))
  claim if count < records.size {
    with_records(head, records).size > with_records(head, records[..count]).size
  }

  if count < records.size { file_only_grows(head, records[..records.size - 1], count) }
}

// The checksum takes in the 4 bytes before the record.
pub spec fn with_record(file: [u8], code: u8, body: [u8]) -> [u8] {
  opaque

  claim result.starts_with(file) and result.size == file.size + 13 + body.size

  record = [code] + sized(body)
  file + record + le32(crc.crc32_of(0, file.last_items(4) + record))
}

pub spec fn code_of(record: Entry?) -> u8 {
  entry = record else return 7
  match entry.action {
    :changed(:split(_)) => 3
    :changed(:redraw(_)) => 4
    :saved(_) => 5
    :noted => 6
  }
}

// ## Bodies

pub spec fn settings_bytes(settings: Settings) -> [u8] {
  sized(settings.batch.bytes)
    + le16(settings.interval_ms)
    + level_bytes(settings.detection.start_level)
    + level_bytes(settings.detection.end_level)
    + le32(settings.detection.least_height)
    + le32(settings.criterion.main_peak_at)
    + int_bytes(settings.criterion.least_purity.units)
}

pub spec fn samples_bytes(samples: [Microvolts]) -> [u8] { samples.flat_map(level_bytes) }

pub spec fn body_of(record: Entry?) -> [u8] {
  entry = record else return []
  int_bytes(entry.time)
    + sized(entry.author.bytes)
    + sized(entry.comment.bytes)
    + action_bytes(entry.action)
}

pub spec fn action_bytes(action: Action) -> [u8] {
  match action {
    :changed(:split(at)) => le32(at)
    :changed(:redraw(line)) => baseline_bytes(line)
    :saved(saved) => result_bytes(saved)
    :noted => []
  }
}

pub spec fn baseline_bytes(line: Baseline) -> [u8] {
  le32(line.start) + le32(line.end) + level_bytes(line.start_level) + level_bytes(line.end_level)
}

pub spec fn result_bytes(saved: Result) -> [u8] {
  outcome_bytes(saved.verdict, saved.purity) + peaks_bytes(saved.peaks)
}

pub spec fn outcome_bytes(verdict: Verdict, purity: Thousandths?) -> [u8] {
  code: u8 = match verdict {
    :within_limit => 0
    :outside_limit => 1
    :undecided => 2
  }

  if purity is some(percent) { [code, 1] + int_bytes(percent.units) } else { [code, 0] }
}

pub spec fn peaks_bytes(peaks: [PeakArea]) -> [u8] { peaks.flat_map(peak_bytes) }

pub spec fn peak_bytes(peak: PeakArea) -> [u8] {
  le32(peak.start) + le32(peak.end) + area_bytes(peak.area)
}

// ## Fields

pub spec fn sized(bytes: [u8]) -> [u8] { le64(u64.wrap(bytes.size)) + bytes }

pub spec fn area_bytes(area: i128) -> [u8] { le64(u64.wrap(area)) + int_bytes(area >> 64) }

pub spec fn int_bytes(n: Int) -> [u8] { le64(u64.wrap(n)) }

pub spec fn level_bytes(level: Microvolts) -> [u8] { le32(u32.wrap(level)) }

pub spec fn le16(n: u16) -> [u8] { [u8.wrap(n), u8.wrap(n >> 8)] }

pub spec fn le32(n: u32) -> [u8] {
  opaque

  claim result.size == 4

  [u8.wrap(n), u8.wrap(n >> 8), u8.wrap(n >> 16), u8.wrap(n >> 24)]
}

pub spec fn le64(n: u64) -> [u8] {
  opaque

  claim result.size == 8

  [
    u8.wrap(n),
    u8.wrap(n >> 8),
    u8.wrap(n >> 16),
    u8.wrap(n >> 24),
    u8.wrap(n >> 32),
    u8.wrap(n >> 40),
    u8.wrap(n >> 48),
    u8.wrap(n >> 56),
  ]
}
