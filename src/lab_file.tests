fn entry(action: Action) -> Entry {
  Entry { time: 1_800_000_000, author: "Zoë", action, comment: "" }
}

// Has a record of every kind.
fn sample_run() -> Run {
  peaks: List<PeakArea> = [
    PeakArea { start: 0, end: 1, area: i128.min_value() },
    PeakArea { start: 1, end: 2, area: i128.max_value() },
  ]

  Run {
    settings: Settings {
      batch: "B1",
      interval_ms: 200,
      detection: Detection { start_level: -1, end_level: 1, least_height: 5 },
      criterion: Criterion { main_peak_at: 1, least_purity: 98 },
    },
    samples: [0, -9, 0],
    history: [
      entry(:changed(:split(1))),
      entry(:changed(:redraw(Baseline { start: 0, end: 2, start_level: -3, end_level: 4 }))),
      entry(:saved(Result { peaks, purity: 99.5, verdict: :within_limit })),
      entry(:noted),
    ],
  }
}

// Makes a file whose checksums are right, whatever its records hold.
fn file_of(records: [(Kind, List<u8>)]) -> List<u8> {
  var file = copy magic.bytes
  for (kind, body) in records { put_record(edit file, kind, body) }
  file
}

fn sample_records() -> List<(Kind, List<u8>)> {
  run = sample_run()
  var records: List<(Kind, List<u8>)> = [
    (:settings, settings_body(run.settings)),
    (:samples, List.filled(12, u8(0))),
  ]

  for each in run.history { records.push((kind_of(each.action), entry_body(each))) }
  records.push((:close, []))
  records
}

test "any run reads back" (run: Run) { expect decode(encode(run)) == run }

test "the extreme areas read back" { expect decode(encode(sample_run())) == sample_run() }

test "a file that's cut anywhere is refused" {
  file = encode(sample_run())
  for size in 0..file.size {
    flaw: Flaw = if size < magic.size { :wrong_format } else { :cut_short }
    expect decode(file[..size]) fails Damage { flaw: found, .. } and found == flaw
  }
}

test "a file with any bit flipped is refused" {
  var file = encode(sample_run())
  for at in 0..file.size {
    for bit in 0..8 {
      file[at] ^= u8(1) << bit
      expect decode(file) fails Damage { .. }
      file[at] ^= u8(1) << bit
    }
  }
}

test "a file with a record taken out is refused" {
  records = sample_records()
  removed = each(0..6)
  (start, end) = (file_of(records[..removed]).size, file_of(records[..removed + 1]).size)
  var file = file_of(records)
  file.remove_range(start, end)
  expect decode(file) fails Damage { flaw: :wrong_checksum, .. }
}

test "the settings and the samples can't be given again" {
  var records = sample_records()
  records.insert(3, records[each(0, 1)])
  expect decode(file_of(records)) fails Damage { flaw: :out_of_order, .. }
}

test "the settings and the samples have to come first" {
  var records = sample_records()
  records.remove(each(0, 1))
  expect decode(file_of(records)) fails Damage { flaw: :out_of_order, .. }
}

test "a run needs two samples" {
  var records = sample_records()
  records[1].1.truncate(each(0, 4))
  expect decode(file_of(records)) fails Damage { flaw: :invalid_value, .. }
}

test "a record of an unknown kind isn't skipped" {
  var file = encode(sample_run())
  start = file.size
  file.push(each(0, 8))
  put_sized(edit file, [])
  file.put_le32(crc.crc32(0, file[start - checksum_size..]))
  put_record(edit file, :close, [])
  expect decode(file) fails Damage { flaw: :unknown_kind, offset } and offset == start
}

test "a record can't carry bytes that nobody reads" {
  var records = sample_records()
  records[each(0..7)].1.push(0)
  expect decode(file_of(records)) fails Damage { flaw: :wrong_size, .. }
}

test "a value that's out of range is refused" {
  // No time between samples, a huge limit, a negative time, an author that isn't UTF-8, a baseline
  // that runs backward, an unknown verdict, and a purity that's neither there nor absent.
  (record, at, byte) =
    each((0, 10, 0), (0, 31, 1), (2, 7, 255), (2, 16, 255), (3, 28, 2), (4, 28, 3), (4, 29, 2))

  var records = sample_records()
  records[record].1[at] = u8(byte)
  expect decode(file_of(records)) fails Damage { flaw: :invalid_value, .. }
}

test "an added entry leaves all the rest as it was" (run: Run, added: Entry) {
  expect decode(with_entry(encode(run), added)) == Run { ..run, history: run.history + [added] }
}

test "a file with notes that's cut is refused, unless that leaves an earlier version of it" {
  first = encode(sample_run())
  second = with_entry(first, entry(:noted))
  third = with_entry(second, entry(:noted))
  for size in 0..third.size {
    if size != first.size and size != second.size {
      expect decode(third[..size]) fails Damage { .. }
      expect with_entry(third[..size], entry(:noted)) fails Damage { .. }
    }
  }

  expect decode(third).history == sample_run().history + [entry(:noted), entry(:noted)]
}
