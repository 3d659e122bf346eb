const head = """
  ignore 1 2
  named A 5.5 7 0.2
  unnamed 0.1
  total 0.5
  """

fn mistake_in(file: [u8]) -> Text {
  _ = parse(file) catch e { return e.message }
  "nothing"
}

test "every kind of line is read, in any order" {
  text = """
    # Windows may touch.
    threshold 0.05
    named Total 7 8.001 100

      total \t0.5
    ignore 9 10
    named Ä 5.5 7 0
    unnamed .1
    ignore 0 5.5
    """

  file = each("", "\u{feff}") + text.replace("\n", each("\n", "\r\n")) + each("", "\n")
  expect parse(file) == Limits {
    ignored: [Window { from: 9, to: 10 }, Window { from: 0, to: 5.5 }],
    named: [
      NamedLimit { name: "Total", window: Window { from: 7, to: 8.001 }, most: 100 },
      NamedLimit { name: "Ä", window: Window { from: 5.5, to: 7 }, most: 0 },
    ],
    unnamed: 0.1,
    total: 0.5,
    threshold: 0.05,
  }
}

test "only unnamed and total have to be given" {
  expect parse("unnamed 1\ntotal 2")
    == Limits { ignored: [], named: [], unnamed: 1, total: 2, threshold: 0 }
  expect mistake_in(each("", "total 1")) == "unnamed is missing"
  expect mistake_in("unnamed 1\n# total 1") == "total is missing"
}

test "a mistake is reported with its line" {
  (line, problem) = each(
    ("unnamed 0.1", "unnamed is given twice"),
    ("total 1", "total is given twice"),
    ("limit 1", `unknown keyword "limit"`),
    ("named B 8 9", "the line ends too soon"),
    ("threshold 1 # remark", `didn't expect "# remark"`),
    ("ignore 8 9 | remark", `didn't expect "| remark"`),
    ("named A 8 9 1", `"A" is named twice`),
    ("ignore 8 8", "a window has to end after it starts"),
    ("named B 9 8 1", "a window has to end after it starts"),
    ("ignore -1 1", `expected seconds from 0, with up to 3 places, but found "-1"`),
    ("threshold 100.001", `expected 0 to 100, with up to 3 places, but found "100.001"`),
    ("# remark\rthreshold 1", "a line has to end with LF or CR LF"),
  )

  expect mistake_in("{head}\n\n{line}\nanother mistake") == "line 6: {problem}"
}

test "the threshold is given at most once" {
  expect mistake_in("threshold 0\n{head}\nthreshold 0") == "line 6: threshold is given twice"
}

test "a name isn't one of the report's own words" {
  name = each("main", "ignored", "unnamed", "total")
  expect mistake_in("named {name} 0 1 1\n{head}") == "line 1: \"{name}\" can't be a name"
}

test "of two windows that overlap, the later is the mistake" {
  window = each("0 1.001", "1.999 3", "1.2 1.8", "1 2", "0 3", "5 5.501", "6.999 8", "6 6.5", "5 8")
  line = each("ignore {window}", "named B {window} 1")
  expect mistake_in("{head}\n{line}") == "line 5: this window overlaps an earlier one"
}

test "a line that isn't UTF-8 is named" {
  expect mistake_in(concat(["{head}\n# ", [0xb5]])) == "line 5: it isn't UTF-8"
}

test "a number has only digits, and up to three places" {
  word = each("0.0001", "0.1000", "1e1", "1e-3", "+1", "-0", ".", "1.2.3", "1,5", "1%", "nan")
  expect parse_number(word) is none
}

test "no file can crash the reader" (file: List<u8>) { _ = mistake_in(file) }
