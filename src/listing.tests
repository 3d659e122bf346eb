const head = """
  batch B1
  interval_ms 200
  baseline -1 1
  least_height 5
  main_peak_at 1
  least_purity 98.5
  samples 0 9
  """

fn mistake_in(listing: Str) -> Text {
  _ = parse(listing) catch e { return e.message }
  "nothing"
}

test "every kind of line is read" {
  run = parse(
    head + "\n" + """
      # The samples may go on.

        samples \t-3
      split 1970-01-01T00:01:00Z ann 1 | a shoulder | or two
      redraw 1970-01-01T01:02:00+01:00 ann 0 2 -3 4
      result 1970-01-01T00:03:00Z bo pass 99.5  0 1 12.5  1 2 -0.0001
      result 1970-01-01T00:03:00Z bo none none
      note 1970-01-01T00:04:00Z cy | seen
      """
  )

  expect run.samples == [0, 9, -3]
  expect run.settings == Settings {
    batch: "B1",
    interval_ms: 200,
    detection: Detection { start_level: -1, end_level: 1, least_height: 5 },
    criterion: Criterion { main_peak_at: 1, least_purity: 98.5 },
  }

  peaks: List<PeakArea> = [
    PeakArea { start: 0, end: 1, area: 12_5000 },
    PeakArea { start: 1, end: 2, area: -1 },
  ]

  expect run.history.map(entry => entry.action) == [
    :changed(:split(1)),
    :changed(:redraw(Baseline { start: 0, end: 2, start_level: -3, end_level: 4 })),
    :saved(Result { peaks, purity: 99.5, verdict: :within_limit }),
    :saved(Result { peaks: [], purity: none, verdict: :undecided }),
    :noted,
  ]

  expect run.history.map(entry => "{entry.time} {entry.author} {entry.comment}")
    == ["60 ann a shoulder | or two", "120 ann ", "180 bo ", "180 bo ", "240 cy seen"]
}

test "a mistake is reported with its line" {
  (line, problem) = each(
    ("batch B2", "batch is given twice"),
    ("merge 1 2", `unknown keyword "merge"`),
    (
      "samples 2147483648",
      `expected a level in whole µV that fits in 32 bits, but found "2147483648"`,
    ),
    ("split 2027-01-05T09:30:00Z ann", "the line ends too soon"),
    ("split 2027-01-05T09:30:00Z ann 1 2", `didn't expect "2"`),
    ("split 2027-01-05T09:30:00Z ann -1", `expected a sample's number, but found "-1"`),
    ("redraw 2027-01-05T09:30:00Z ann 1 1 0 0", "a baseline has to end after it starts"),
  )

  expect mistake_in("{head}\n{line}") == "line 8: {problem}"
}

test "the settings and the samples are checked" {
  expect mistake_in(head.replace("batch B1", "")) == "batch is missing"
  expect mistake_in(head.replace("200", "0")) == `line 2: expected 1 to 65,535 ms, but found "0"`
  expect mistake_in(head.replace("0 9", "0")) == "there have to be from 2 to 4,294,967,295 samples"
  expect mistake_in(head.replace("98.5", each("100.001", "-1", "98.0001")))
    .starts_with("line 6: expected 0 to 100")
}

test "a comment can't swallow the samples after a lone carriage return" {
  expect mistake_in("{head}\n# the impurity\rsamples 0 3 0\n")
    == "line 8: a line has to end with LF or CR LF"
}

test "however a line ends, the next is read or the listing is refused" {
  first = each("# remark", "note 2027-01-05T09:30:00Z cy | seen", "samples 1")
  next = each("samples 3 0", "result 2027-01-05T09:30:00Z bo pass 99", "# remark")
  whole = parse("{head}\n{first}\n{next}\n")
  expect parse("{head}\r\n{first}\r\n{next}\r\n") == whole

  // These are all the other characters at which Unicode ends a line.
  ending = each("\u{b}", "\u{c}", "\r", "\u{85}", "\u{2028}", "\u{2029}")
  expect mistake_in("{head}\n{first}{ending}{next}\n")
    == "line 8: a line has to end with LF or CR LF"
}

test "nothing is rounded to fit" {
  expect parse_area(each("1.00001", "1.", ".5", "-.5", "1.-5", "1e3", "", "-")) is none
  expect parse_time(each("2027-01-05T09:30:00.5Z", "1969-12-31T23:59:59Z")) is none
  expect parse_time("2027-01-05T09:30:00.0000009Z") is none
}

test "a time's fraction can only be zeros, however long it is" {
  start = "1970-01-01T00:01:00.{"0".repeat(each(0..20))}"
  (zone, seconds) = each(("Z", 60), ("-01:00", 3660))
  expect parse_time("{start}0{zone}") == seconds
  expect parse_time("{start}{each(1..10)}{zone}") is none
}
