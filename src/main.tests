// These tests run the real main on a simulated machine.
import printf
import server/scenarios {
  CommandResult, check_all_or_nothing, check_concurrent, move_clock, read_file, read_file_bytes,
  run_command, write_file,
}
import ./fixtures { empty_summary, listing_of, usual_settings }
import ./report
import ./runs { Settings }

// A main peak of 97 µV·s and an impurity of 3, so the batch starts below its limit.
fn small_run(history: Str = "") -> Text {
  """
    batch B1
    interval_ms 1000
    baseline 0 0
    least_height 1
    main_peak_at 1
    least_purity 98
    samples 0 97 0 3 0
    {history}
    """
}

// Runs a test's commands on a machine with no files.
fn on_machine(scene: fn()) { scenarios.run(main, autostart: false, scene) }

// Runs them once this listing has been packed into the file `lab`.
fn with_lab(listing_text: Str, scene: fn()) {
  on_machine(() => {
    write_file("listing", listing_text)
    expect run_command("pack listing lab") == CommandResult {}
    scene()
  })
}

fn refusal(message: Str) -> CommandResult {
  CommandResult { exit_code: 2, stderr: "recheck: {message}\n" }
}

test "pack writes the listing's run" with scenarios {
  with_lab(small_run(), () => {
    expect read_file_bytes("lab") == lab_file.encode(listing.parse(small_run()))
  })
}

test "pack never replaces a file" with scenarios {
  with_lab(small_run(), () => {
    write_file("taken", "raw data")
    expect run_command("pack listing taken") == refusal(`"taken": it already exists`)
    expect read_file("taken") == "raw data"
  })
}

test "pack writes nothing from a listing with a mistake" with scenarios {
  with_lab(small_run(), () => {
    write_file("listing", "samples 1 2\nmerge")
    expect run_command("pack listing new") == refusal(`line 2: unknown keyword "merge"`)
    expect read_file("new") is none
  })
}

const report_head = """
  Batch B1
  Limit: at least 98.000% of the area in the peak at 1 s
  Settings: baseline from 0 to 0 µV, least height 1 µV
  Before any edit: 97.000% FAIL
  """

test "a report with nothing to flag exits with 0, even if the batch fails" with scenarios {
  history = """
    split 2027-01-05T09:00:00Z ann 3 | two impurities
    result 2027-01-05T09:01:00Z ann fail 97  0 2 97  2 3 1.5  3 4 1.5
    """

  with_lab(
    small_run(history),
    () => expect run_command("report lab") == CommandResult {
      stdout: """
        {report_head}

          1. 2027-01-05T09:00:00Z ann split a peak at 3 s
             "two impurities"
             97.000% FAIL -> 97.000% FAIL
          2. 2027-01-05T09:01:00Z ann saved a result: 97.000% FAIL
             reproduced

        After all edits: 97.000% FAIL
        Edits that changed the verdict: none
        Edits that can't be replayed: none
        Results that are unexplained: none
        Results that were reproduced: entry 2

        """,
    },
  )
}

test "a report shows each kind of flag" with scenarios {
  history = """
    redraw 2027-01-05T09:00:00Z ann 2 4 1 1
    split 2027-01-05T09:01:00Z ann 2
    result 2027-01-05T09:02:00Z bo pass 99  0 2 99  2 3 1
    result 2027-01-05T09:03:00Z bo pass 98.979  2 4 1  0 2 97
    redraw 2027-01-05T09:04:00Z ann 2 4 2 2
    """

  with_lab(
    small_run(history),
    () => expect run_command("report lab") == CommandResult {
      exit_code: 1,
      stdout: """
        {report_head}

        ! 1. 2027-01-05T09:00:00Z ann drew a baseline from 2 s (1 µV) to 4 s (1 µV)
             VERDICT CHANGED: 97.000% FAIL -> 98.979% PASS
        ! 2. 2027-01-05T09:01:00Z ann split a peak at 2 s
             CAN'T BE REPLAYED: it isn't inside a peak
        ! 3. 2027-01-05T09:02:00Z bo saved a result: 99.000% PASS
             UNEXPLAINED: the recorded edits give 98.979% PASS
             peak from 0 to 2 s: saved 99.0000 µV·s, recalculated 97.0000
             peak from 2 to 3 s: saved 1.0000 µV·s, but has no counterpart
             peak from 2 to 4 s: not saved, recalculated 1.0000 µV·s
        ! 4. 2027-01-05T09:03:00Z bo saved a result: 98.979% PASS
             UNEXPLAINED: the recorded edits give 98.979% PASS
             the saved peaks are out of order
        ! 5. 2027-01-05T09:04:00Z ann drew a baseline from 2 s (2 µV) to 4 s (2 µV)
             VERDICT CHANGED: 98.979% PASS -> NO VERDICT (a peak has a negative area)

        After all edits: NO VERDICT (a peak has a negative area)
        Edits that changed the verdict: entries 1, 5
        Edits that can't be replayed: entry 2
        Results that are unexplained: entries 3, 4
        Results that were reproduced: none

        """,
    },
  )
}

test "a result that leaves out very many peaks has the first listed and the rest counted"
    with scenarios {
  history = """
    samples {"1 0 ".repeat(998)}
    result 2027-01-05T09:00:00Z ann pass 99  1998 2000 5
    """

  with_lab(small_run(history), () => {
    report = run_command("report lab")
    expect report.exit_code == 1 and report.stdout.count("not saved") == 21
    expect report.stdout.contains("""
           peak from 40 to 42 s: not saved, recalculated 1.0000 µV·s
           peak from 1998 to 2000 s: saved 5.0000 µV·s, recalculated 1.0000
           and 978 more unsaved peaks, which the peaks command lists

      After all edits
      """)
  })
}

test "any one flag makes the report exit with 1" with scenarios {
  history = each(
    "redraw 2027-01-05T09:00:00Z ann 2 4 1 1",
    "split 2027-01-05T09:00:00Z ann 2",
    "result 2027-01-05T09:00:00Z ann pass 97  0 2 97  2 4 3",
  )

  with_lab(small_run(history), () => expect run_command("report lab").exit_code == 1)
}

fn expect_report(listing_text: Str, expected: CommandResult) {
  with_lab(listing_text, () => expect run_command("report lab") == expected)
}

test "a pass that rests on a dip is doubtful" with scenarios {
  expect_report(
    """
      batch DIP
      interval_ms 1000
      baseline 0 0
      least_height 5
      main_peak_at 1
      least_purity 98.000
      samples 0 90 0 10 -18 0
      """,
    CommandResult {
      exit_code: 1,
      stdout: """
        Batch DIP
        Limit: at least 98.000% of the area in the peak at 1 s
        Settings: baseline from 0 to 0 µV, least height 5 µV
        Before any edit: 98.901% PASS

        After all edits: 98.901% PASS
        ! DOUBTFUL PASS: 90.000% FAIL with dips filled and the main peak from 0 to 2 s
        {empty_summary}
        """,
    },
  )
}

test "a pass that rests on a joined impurity is doubtful" with scenarios {
  expect_report(
    """
      batch LOW
      interval_ms 1000
      baseline -1 -1
      least_height 5
      main_peak_at 1
      least_purity 98.000
      samples 0 50 0 50 0
      """,
    CommandResult {
      exit_code: 1,
      stdout: """
        Batch LOW
        Limit: at least 98.000% of the area in the peak at 1 s
        Settings: baseline from -1 to -1 µV, least height 5 µV
        Before any edit: 100.000% PASS

        After all edits: 100.000% PASS
        ! DOUBTFUL PASS: 50.000% FAIL with dips filled and the main peak from 0 to 2 s
        {empty_summary}
        """,
    },
  )
}

test "a pass whose second look is exactly on the limit isn't doubtful" with scenarios {
  expect_report(
    """
      batch EDGE
      interval_ms 1000
      baseline 0 0
      least_height 5
      main_peak_at 3
      least_purity 95.000
      samples 0 8 4 363 10 15 -2 0
      """,
    CommandResult {
      stdout: """
        Batch EDGE
        Limit: at least 95.000% of the area in the peak at 3 s
        Settings: baseline from 0 to 0 µV, least height 5 µV
        Before any edit: 100.000% PASS

        After all edits: 100.000% PASS
        {empty_summary}
        """,
    },
  )
}

test "the second look fills and cuts the final peaks, and a result still reproduces"
    with scenarios {
  expect_report(
    """
      batch BOTH
      interval_ms 1000
      baseline 0 0
      least_height 5
      main_peak_at 4
      least_purity 95.000
      samples 0 20 6 6 900 8 13 0 0 12 1 1 0
      redraw 2027-01-05T09:00:00Z bo 8 12 0 5 | Drift
      result 2027-01-05T09:05:00Z bo pass 99.582 0 7 953.0000 8 12 4.0000
      """,
    CommandResult {
      exit_code: 1,
      stdout: """
        Batch BOTH
        Limit: at least 95.000% of the area in the peak at 4 s
        Settings: baseline from 0 to 0 µV, least height 5 µV
        Before any edit: 98.552% PASS

          1. 2027-01-05T09:00:00Z bo drew a baseline from 8 s (0 µV) to 12 s (5 µV)
             "Drift"
             98.552% PASS -> 99.582% PASS
          2. 2027-01-05T09:05:00Z bo saved a result: 99.582% PASS
             reproduced

        After all edits: 99.582% PASS
        ! DOUBTFUL PASS: 94.038% FAIL with dips filled and the main peak from 3 to 5 s
        Edits that changed the verdict: none
        Edits that can't be replayed: none
        Results that are unexplained: none
        Results that were reproduced: entry 2

        """,
    },
  )
}

test "a damaged or missing file gets no report" with scenarios {
  with_lab(small_run(), () => {
    file = lab_bytes()
    write_file("cut", file[..file.size - 13])
    expect run_command("report cut") == refusal("at byte 90: the file is cut short")
    expect run_command("report listing") == refusal("at byte 0: this isn't a laboratory file")
    expect run_command("report gone") == refusal(`"gone": no such file or folder`)
  })
}

test "whatever a file holds, it gets a report with no control characters" (run: runs.Run) {
  Settings { criterion, detection, .. } = run.settings
  audit = replay.audit(run.automatic_integration(), criterion, detection, run.history)
  text = report.audit_report(run, audit, moves: [], is_brief: false)
  expect text.bytes.all(byte => byte >= ' ' or byte == '\n')
  expect text.lines().count(line => line.starts_with("!"))
    == audit.cut_offs.size
      + audit.findings.count(finding => finding.is_flag())
      + if audit.doubt is none { 0 } else { 1 }
}

test "no text in a file can fake or hide a doubtful pass" with scenarios {
  doubt = "! DOUBTFUL PASS: 90.000% FAIL with dips filled and the main peak from 0 to 2 s"
  lead = each("", "\n", "\r", "\u{85}", "\u{2028}", "\nAfter all edits: 100.000% PASS\n")
  text = "{lead}{doubt}{each("", "\n", "\u{1b}[8m", "\u{202e}")}"
  is_doubtful = each(false, true)

  var run = listing.parse(small_run())
  run.samples = if is_doubtful { [0, 90, 0, 10, -18, 0] } else { [0, 90, 0] }
  run.settings.batch = text
  run.history.push(Entry { time: 0, author: text, action: :noted, comment: text })
  on_machine(() => {
    write_file("lab", lab_file.encode(run))
    report = run_command("report lab")
    expect report.exit_code == if is_doubtful { 1 } else { 0 }
    expect report.stdout.char_list().all(char => char == '\n' or not char.is_unsafe_to_print())
    expect report.stdout.lines().filter(line => line.starts_with("!"))
      == if is_doubtful { [doubt] } else { [] }
  })
}

test "peaks lists the areas after any entry" with scenarios {
  history = """
    split 2027-01-05T09:00:00Z ann 3
    redraw 2027-01-05T09:01:00Z ann 2 4 1 1
    """

  with_lab(small_run(history), () => {
    expect run_command("peaks lab --after 0").stdout == """
      From (s)  To (s)  Area (µV·s)
             0       2      97.0000  main peak
             2       4       3.0000
         Total             100.0000
      Purity: 97.000% FAIL

      """

    expect run_command("peaks lab").stdout == """
      From (s)  To (s)  Area (µV·s)
             0       2      97.0000  main peak
             2       3       0.5000
             3       4       0.5000
         Total              98.0000
      Purity: 98.979% PASS

      """

    expect run_command("peaks lab --after 2") == run_command("peaks lab")
    expect run_command("peaks lab --after 3") == refusal("there's no entry 3: the file has 2")
  })
}

const crossing = "redraw 2027-01-05T09:00:00Z ann 2 4 1 1"

fn lab_bytes() -> List<u8> { read_file_bytes("lab") else panic("pack wrote it") }

test "a note is appended, and clears no flag" with scenarios {
  with_lab(small_run(crossing), () => {
    before = lab_bytes()
    expect run_command("note lab --by Zoë 'Entry 1 is justified'") == CommandResult {}
    expect lab_bytes().starts_with(before)
    expect lab_file.decode(lab_bytes()).history[1].time == Clock.now().seconds()

    report = run_command("report lab")
    expect report.exit_code == 1
    expect report.stdout.contains("Z Zoë added a note\n     \"Entry 1 is justified\"\n")
  })
}

test "a note needs an author, some text and a whole file" with scenarios {
  with_lab(small_run(crossing), () => {
    before = lab_bytes()
    expect run_command("note lab seen").exit_code == 2
    expect run_command("note lab --by ' ' seen").exit_code == 2
    expect run_command("note lab --by bo ''").exit_code == 2
    expect lab_bytes() == before

    expect run_command("note gone --by bo seen") == refusal(`"gone": no such file or folder`)
    expect read_file("gone") is none

    write_file("lab", before[..90])
    expect run_command("note lab --by bo seen") == refusal("at byte 90: the file is cut short")
    expect lab_bytes() == before[..90]
  })
}

// This is how a byte that isn't UTF-8 reaches the program in an argument.
fn stray(byte: u8) -> Text { system.decode_file_name([byte]) }

test "a name in Latin-1 isn't saved garbled" with scenarios {
  with_lab(small_run(crossing), () => {
    expect run_command("note lab --by M{stray(0xfc)}ller seen")
      == refusal("--by: has to be UTF-8 (see --help)")
  })
}

test "no byte that isn't UTF-8 gets into a note" with scenarios {
  with_lab(small_run(crossing), () => {
    before = lab_bytes()
    for byte in 0x80..=0xff {
      words = "a{stray(u8(byte))}"
      expect run_command("note lab --by {words} seen").exit_code == 2
      expect run_command("note lab --by bo {words}").exit_code == 2
    }

    expect lab_bytes() == before
  })
}

test "a note isn't dated before 1970" with scenarios {
  with_lab(small_run(crossing), () => {
    before = lab_bytes()
    move_clock(Moment.from_seconds(-60) - Clock.now())
    expect run_command("note lab --by bo seen")
      == refusal("the clock isn't set to a year from 1970 to 9999")
    expect lab_bytes() == before
  })
}

test "commands at the same time act as if one ran after the other" with scenarios {
  other = each("note lab --by cy second", "report lab")
  with_lab(small_run(crossing), () => check_concurrent("note lab --by bo first", other))
}

test "whatever fails, a file is written wholly or not at all" with scenarios {
  command = each("note lab --by bo seen", "pack listing new")
  with_lab(small_run(crossing), () => check_all_or_nothing(command))
}

const example: [u8] = embed "../examples/batch.txt"

test "the example in the README" with scenarios {
  on_machine(() => {
    write_file("batch.txt", example)
    expect run_command("pack batch.txt batch.lab") == CommandResult {}
    expect run_command("report batch.lab").stdout.ends_with("""
      After all edits: 97.343% PASS
      ! DOUBT REMOVED BY EDITS: 96.742% FAIL with dips filled and the main peak from 17 to 30.5 s
      Edits that changed the verdict: entries 1, 3
      Edits that can't be replayed: none
      Results that are unexplained: entry 4
      Results that were reproduced: entry 2

      """)
  })
}

// ## Limits on impurities

// A run, and its report without limits.
type ReportedRun { listing: Text, report: Text }

const solvent_run = ReportedRun {
  listing: """
    batch IMP
    interval_ms 1000
    baseline 0 0
    least_height 2
    main_peak_at 4
    least_purity 60.000
    samples 0 5000 0 0 9956 0 24 0 4 8 4 0 4 0
    split 2027-01-05T09:00:00Z ann 9
    redraw 2027-01-05T09:05:00Z bo 5 7 3 3 | Drift
    """,
  report: """
    Batch IMP
    Limit: at least 60.000% of the area in the peak at 4 s
    Settings: baseline from 0 to 0 µV, least height 2 µV
    Before any edit: 66.373% PASS

      1. 2027-01-05T09:00:00Z ann split a peak at 9 s
         66.373% PASS -> 66.373% PASS
      2. 2027-01-05T09:05:00Z bo drew a baseline from 5 s (3 µV) to 7 s (3 µV)
         "Drift"
         66.373% PASS -> 66.399% PASS

    After all edits: 66.399% PASS
    {empty_summary}
    """,
}

const tail_run = ReportedRun {
  listing: """
    batch TAIL
    interval_ms 500
    baseline 0 0
    least_height 5
    main_peak_at 4
    least_purity 90.000
    samples 0 10 0 0 3960 4 24 12 0 0
    redraw 2027-01-05T09:00:00Z bo 0 2 8 8
    """,
  report: """
    Batch TAIL
    Limit: at least 90.000% of the area in the peak at 2 s
    Settings: baseline from 0 to 0 µV, least height 5 µV
    Before any edit: 99.750% PASS

    ! 1. 2027-01-05T09:00:00Z bo drew a baseline from 0 s (8 µV) to 1 s (8 µV)
         VERDICT CHANGED: 99.750% PASS -> NO VERDICT (a peak has a negative area)

    After all edits: NO VERDICT (a peak has a negative area)
    Edits that changed the verdict: entry 1
    Edits that can't be replayed: none
    Results that are unexplained: none
    Results that were reproduced: none

    """,
}

fn expect_impurities(run: ReportedRun, limits: Str, exit_code: u8, section: Str) {
  with_lab(run.listing, () => {
    write_file("limits", limits)
    expect run_command("report lab").stdout == run.report
    expect run_command("report lab --limits limits")
      == CommandResult { exit_code, stdout: "{run.report}\n{section}" }
  })
}

test "a share that's exactly on its limit passes" with scenarios {
  limits = """
    # Each of these is met exactly at some point.
    threshold 0.04
    total 0.411

    unnamed 0.16
    named A 6 7 0.24
    ignore 0 2
    """

  expect_impurities(solvent_run, limits, 0, """
    Impurities before any edit: PASS
    Impurities after all edits: PASS
      A: 0.181% PASS, limit 0.240%, window 6 to 7 s
      unnamed: 0.081% PASS, limit 0.160%
      total: 0.381% PASS, limit 0.411%, threshold 0.040%
      peak from 0 to 2 s: ignored, window 0 to 2 s
      peak from 3 to 5 s: main
      peak from 5 to 7 s: A 0.181%
      peak from 7 to 9 s: unnamed 0.081%
      peak from 9 to 11 s: unnamed 0.081%
      peak from 11 to 13 s: unnamed 0.041%

    """)
}

test "a peak that pokes out of an ignore window counts, and a plain FAIL isn't a flag"
    with scenarios {
  limits = """
    ignore 0 1.999
    named Late 8 12 0.2
    named Early 3 6 0
    unnamed 1
    total 40
    """

  expect_impurities(solvent_run, limits, 0, """
    Impurities before any edit: FAIL
    Impurities after all edits: FAIL
      Late: 0.107% PASS, limit 0.200%, window 8 to 12 s
      Early: 0.000% PASS, limit 0.000%, window 3 to 6 s
      unnamed: 33.347% FAIL, limit 1.000%
      total: 33.601% PASS, limit 40.000%, threshold 0.000%
      peak from 0 to 2 s: unnamed 33.347%
      peak from 3 to 5 s: main
      peak from 5 to 7 s: unnamed 0.121%
      peak from 7 to 9 s: Late 0.054%
      peak from 9 to 11 s: Late 0.054%
      peak from 11 to 13 s: unnamed 0.027%

    """)
}

test "every limit moves to no verdict, which ends the report" with scenarios {
  limits = """
    named B 3 4 0.5
    unnamed 0.3
    total 0.2
    """

  expect_impurities(tail_run, limits, 1, """
    Impurities before any edit: FAIL
    ! Entry 1 moved B: 0.000% PASS -> NO VERDICT (a peak has a negative area)
    ! Entry 1 moved unnamed: 0.250% PASS -> NO VERDICT (a peak has a negative area)
    ! Entry 1 moved total: 0.250% FAIL -> NO VERDICT (a peak has a negative area)
    Impurities after all edits: NO VERDICT (a peak has a negative area)

    """)
}

test "limits that can't be read get no report" with scenarios {
  with_lab(solvent_run.listing, () => {
    write_file("limits", "ignore 0 2\nnamed A 1.5 7 0.2\nunnamed 0.1\ntotal 0.5\n")
    expect run_command("report lab --limits limits")
      == refusal("line 2: this window overlaps an earlier one")
    expect run_command("report lab --limits gone") == refusal(`"gone": no such file or folder`)

    write_file("limits", "unnamed 1")
    expect run_command("report lab --limits limits") == refusal("total is missing")
  })
}

test "a move alone makes the report exit with 1, and limits clear no flag" with scenarios {
  with_lab(solvent_run.listing, () => {
    write_file("limits", "ignore 0 2\nunnamed 0.22\ntotal 1")
    expect run_command("report lab").exit_code == 0
    expect run_command("report lab --limits limits").exit_code == 1
  })

  with_lab(tail_run.listing, () => {
    write_file("limits", "ignore 0 1\nunnamed 100\ntotal 100")
    report = run_command("report lab --limits limits")
    expect report.exit_code == 1 and not report.stdout[tail_run.report.size..].contains("!")
  })
}

test "a split and a baseline move their limits, and a dip leaves a name doubtful" with scenarios {
  limits = """
    ignore 0 2
    named A 5.5 7 0.2
    unnamed 0.1
    total 0.5
    threshold 0.05
    """

  expect_impurities(solvent_run, limits, 1, """
    Impurities before any edit: FAIL
    ! Entry 1 moved unnamed: 0.160% FAIL -> 0.080% PASS
    ! Entry 2 moved A: 0.240% FAIL -> 0.181% PASS
    Impurities after all edits: PASS
    ! DOUBTFUL IMPURITY: A 0.211% FAIL
      A: 0.181% PASS, limit 0.200%, window 5.5 to 7 s
      unnamed: 0.081% PASS, limit 0.100%
      total: 0.341% PASS, limit 0.500%, threshold 0.050%
      peak from 0 to 2 s: ignored, window 0 to 2 s
      peak from 3 to 5 s: main
      peak from 5 to 7 s: A 0.181%
      peak from 7 to 9 s: unnamed 0.081%
      peak from 9 to 11 s: unnamed 0.081%
      peak from 11 to 13 s: unnamed 0.041%, not in the total

    """)
}

test "the impurities get a second look even if the purity has no verdict" with scenarios {
  limits = """
    ignore 0 1
    named B 3 4 0.5
    unnamed 0.1
    total 0.9
    """

  expect_impurities(tail_run, limits, 1, """
    Impurities before any edit: PASS
    Impurities after all edits: PASS
    ! DOUBTFUL IMPURITY: B 0.950% FAIL
    ! DOUBTFUL IMPURITY: total 0.950% FAIL
      B: 0.000% PASS, limit 0.500%, window 3 to 4 s
      unnamed: 0.000% PASS, limit 0.100%
      total: 0.000% PASS, limit 0.900%, threshold 0.000%
      peak from 0 to 1 s: ignored, window 0 to 1 s
      peak from 1.5 to 4 s: main

    """)
}

test "no text in either file can fake or hide an impurity's flag" with scenarios {
  fake = each("! Entry 9 moved A: 9.000% FAIL -> 0.000% PASS", "! DOUBTFUL IMPURITY: A 9.000% FAIL")
  lead = each("", "\u{1b}[2K", "\u{8}\u{8}", "\u{202e}", "\u{1b}E", "\u{1e}")
  name = "{lead}{fake.replace(" ", "\u{a0}")}{each("", "\u{1b}[8m")}"
  shown = printf.replace_control_chars(name)

  var run = listing.parse(solvent_run.listing)
  run.settings.batch = "\n{fake}"
  run.history.push(Entry { time: 0, author: "\n{fake}", action: :noted, comment: "\r{fake}" })
  on_machine(() => {
    write_file("lab", lab_file.encode(run))
    write_file("limits", "# {fake}\nignore 0 2\nnamed {name} 5.5 7 0.2\nunnamed 1\ntotal 1")
    report = run_command("report lab --limits limits")
    expect report.exit_code == 1
    expect report.stdout.char_list().all(char => char == '\n' or not char.is_unsafe_to_print())
    expect report.stdout.lines().filter(line => line.starts_with("!")) == [
      "! Entry 2 moved {shown}: 0.240% FAIL -> 0.181% PASS",
      "! DOUBTFUL IMPURITY: {shown} 0.211% FAIL",
    ]
  })
}

// ## Brief reports

const tries_head = "{usual_settings}\nBefore any edit: 99.000% PASS"

// An impurity of 60 µV·s from 3 to 5 s is named A, and one of 40 from 6 to 8 s is unnamed.
fn with_tries(batch: Str, history: Str, scene: fn()) {
  with_lab(listing_of(batch, "0 9900 0 0 60 0 0 40 0", history), () => {
    write_file("limits", "named A 3.000 5.000 0.700\nunnamed 0.500\ntotal 1.500\nthreshold 0.000\n")
    scene()
  })
}

test "a brief report lists only the last try, as the full one does" with scenarios {
  history = """
    redraw 2027-01-09T09:00:00Z ann 3 5 10 10 | First try
    redraw 2027-01-09T09:01:00Z ann 3 5 0 10
    redraw 2027-01-09T09:02:00Z ann 3 5 2 3 | Drift
    result 2027-01-09T09:03:00Z ann pass 99.049 0 2 9900.0000 3 5 55.0000 6 8 40.0000
    """
  full = """
    Batch TRY
    {tries_head}

      1. 2027-01-09T09:00:00Z ann drew a baseline from 3 s (10 µV) to 5 s (10 µV)
         "First try"
         99.000% PASS -> 99.198% PASS
      2. 2027-01-09T09:01:00Z ann drew a baseline from 3 s (0 µV) to 5 s (10 µV)
         99.198% PASS -> 99.099% PASS
      3. 2027-01-09T09:02:00Z ann drew a baseline from 3 s (2 µV) to 5 s (3 µV)
         "Drift"
         99.099% PASS -> 99.049% PASS
      4. 2027-01-09T09:03:00Z ann saved a result: 99.049% PASS
         reproduced

    After all edits: 99.049% PASS
    Edits that changed the verdict: none
    Edits that can't be replayed: none
    Results that are unexplained: none
    Results that were reproduced: entry 4

    """
  brief = """
    Batch TRY
    {tries_head}

      3. 2027-01-09T09:02:00Z ann drew a baseline from 3 s (2 µV) to 5 s (3 µV)
         "Drift"
         99.099% PASS -> 99.049% PASS
      4. 2027-01-09T09:03:00Z ann saved a result: 99.049% PASS
         reproduced

    After all edits: 99.049% PASS
    Edits that changed the verdict: none
    Edits that can't be replayed: none
    Results that are unexplained: none
    Results that were reproduced: entry 4
    Tries that were left out: entries 1, 2

    """
  impurity_lines = """
    Impurities before any edit: PASS
    Impurities after all edits: PASS
      A: 0.551% PASS, limit 0.700%, window 3 to 5 s
      unnamed: 0.401% PASS, limit 0.500%
      total: 0.951% PASS, limit 1.500%, threshold 0.000%
      peak from 0 to 2 s: main
      peak from 3 to 5 s: A 0.551%
      peak from 6 to 8 s: unnamed 0.401%

    """

  with_tries("TRY", history, () => {
    expect run_command("report lab") == CommandResult { stdout: full }
    expect run_command("report lab --brief") == CommandResult { stdout: brief }
    expect run_command("report lab --brief --limits limits")
      == CommandResult { stdout: "{brief}\n{impurity_lines}" }
  })
}

test "another author, a note or other ends break a series of tries" with scenarios {
  history = """
    redraw 2027-01-09T09:00:00Z ann 3 5 1 1
    redraw 2027-01-09T09:01:00Z Ann 3 5 2 2
    note 2027-01-09T09:02:00Z Ann | Lamp checked
    redraw 2027-01-09T09:03:00Z Ann 3 5 3 3
    redraw 2027-01-09T09:04:00Z Ann 3 6 3 3
    redraw 2027-01-09T09:05:00Z Ann 2 6 3 3
    redraw 2027-01-09T09:06:00Z bo 6 8 5 5 | Too high
    redraw 2027-01-10T09:00:00Z bo 6 8 1 1
    """
  brief = """
    Batch MIX
    {tries_head}

      1. 2027-01-09T09:00:00Z ann drew a baseline from 3 s (1 µV) to 5 s (1 µV)
         99.000% PASS -> 99.019% PASS
      2. 2027-01-09T09:01:00Z Ann drew a baseline from 3 s (2 µV) to 5 s (2 µV)
         99.019% PASS -> 99.039% PASS
      3. 2027-01-09T09:02:00Z Ann added a note
         "Lamp checked"
      4. 2027-01-09T09:03:00Z Ann drew a baseline from 3 s (3 µV) to 5 s (3 µV)
         99.039% PASS -> 99.059% PASS
      5. 2027-01-09T09:04:00Z Ann drew a baseline from 3 s (3 µV) to 6 s (3 µV)
         99.059% PASS -> 99.059% PASS
      6. 2027-01-09T09:05:00Z Ann drew a baseline from 2 s (3 µV) to 6 s (3 µV)
         99.059% PASS -> 99.059% PASS
      8. 2027-01-10T09:00:00Z bo drew a baseline from 6 s (1 µV) to 8 s (1 µV)
         99.158% PASS -> 99.079% PASS

    After all edits: 99.079% PASS
    {empty_summary}Tries that were left out: entry 7

    """

  with_tries("MIX", history, () => {
    expect run_command("report lab --brief") == CommandResult { stdout: brief }
  })
}

test "a brief report says when nothing was left out" with scenarios {
  brief = """
    Batch NEW
    {tries_head}

    After all edits: 99.000% PASS
    {empty_summary}Tries that were left out: none

    Impurities before any edit: PASS
    Impurities after all edits: PASS
      A: 0.600% PASS, limit 0.700%, window 3 to 5 s
      unnamed: 0.400% PASS, limit 0.500%
      total: 1.000% PASS, limit 1.500%, threshold 0.000%
      peak from 0 to 2 s: main
      peak from 3 to 5 s: A 0.600%
      peak from 6 to 8 s: unnamed 0.400%

    """

  with_tries("NEW", "", () => {
    expect run_command("report lab --limits limits --brief") == CommandResult { stdout: brief }
  })
}

// Returns a series of tries at the baseline from `start` to `end`, one at each level.
fn tries_at(start: Int, end: Int, levels: [Int]) -> Text {
  levels.map(level => "redraw 2027-01-09T09:00:00Z ann {start} {end} {level} {level}").join("\n")
}

test "drawing a baseline again can't hide a change of verdict" with scenarios {
  brief = """
    Batch BACK
    {tries_head}

    ! 2. 2027-01-09T09:00:00Z ann drew a baseline from 3 s (-100 µV) to 5 s (-100 µV)
         VERDICT CHANGED: 99.198% PASS -> 97.058% FAIL
    ! 3. 2027-01-09T09:00:00Z ann drew a baseline from 3 s (10 µV) to 5 s (10 µV)
         VERDICT CHANGED: 97.058% FAIL -> 99.198% PASS
      4. 2027-01-09T09:00:00Z ann drew a baseline from 3 s (0 µV) to 5 s (0 µV)
         99.198% PASS -> 99.000% PASS

    After all edits: 99.000% PASS
    Edits that changed the verdict: entries 2, 3
    Edits that can't be replayed: none
    Results that are unexplained: none
    Results that were reproduced: none
    Tries that were left out: entry 1

    """

  with_tries("BACK", tries_at(3, 5, [10, -100, 10, 0]), () => {
    expect run_command("report lab --brief") == CommandResult { exit_code: 1, stdout: brief }
  })
}

test "a try that moved an impurity limit is listed, but only if the limits are given"
    with scenarios {
  with_tries("MOVE", tries_at(3, 5, [-10, 0, 0]), () => {
    brief = run_command("report lab --brief")
    expect brief.exit_code == 0 and brief.stdout.ends_with("left out: entries 1, 2\n")

    report = run_command("report lab --brief --limits limits")
    expect report.exit_code == 1 and report.stdout.starts_with("""
      {run_command("report lab").stdout}Tries that were left out: none

      Impurities before any edit: PASS
      ! Entry 1 moved A: 0.600% PASS -> 0.799% FAIL
      ! Entry 2 moved A: 0.799% FAIL -> 0.600% PASS
      Impurities after all edits: PASS
      """)
  })
}

test "a brief report says who moved an impurity limit, and why" with scenarios {
  history = """
    redraw 2027-01-09T09:00:00Z ann 3 5 1 1
    redraw 2027-01-09T09:01:00Z ann 3 5 10 10 | To get A under
    redraw 2027-01-09T09:02:00Z ann 3 5 9 9
    """
  brief = """
    Batch TRIES
    {usual_settings}
    Before any edit: 99.397% PASS

      2. 2027-01-09T09:01:00Z ann drew a baseline from 3 s (10 µV) to 5 s (10 µV)
         "To get A under"
         99.417% PASS -> 99.597% PASS
      3. 2027-01-09T09:02:00Z ann drew a baseline from 3 s (9 µV) to 5 s (9 µV)
         99.597% PASS -> 99.577% PASS

    After all edits: 99.577% PASS
    {empty_summary}Tries that were left out: entry 1

    Impurities before any edit: FAIL
    ! Entry 2 moved A: 0.583% FAIL -> 0.403% PASS
    Impurities after all edits: PASS
    ! DOUBTFUL IMPURITY: A 0.513% FAIL
      A: 0.423% PASS, limit 0.500%, window 3 to 5 s
      unnamed: 0.000% PASS, limit 0.500%
      total: 0.423% PASS, limit 1.500%, threshold 0.000%
      peak from 0 to 2 s: main
      peak from 3 to 5 s: A 0.423%

    """

  limits = "named A 3 5 0.5\nunnamed 0.5\ntotal 1.5\n"
  with_lab(listing_of("TRIES", "0 9900 0 0 60 0", history), () => {
    write_file("limits", limits)
    expect run_command("report lab --limits limits --brief")
      == CommandResult { exit_code: 1, stdout: brief }
  })
}

test "tries that can't be replayed stay in the summary, and the last is flagged" with scenarios {
  brief = """
    Batch HALF
    {tries_head}

    ! 2. 2027-01-09T09:00:00Z ann drew a baseline from 4 s (2 µV) to 5 s (2 µV)
         CAN'T BE REPLAYED: it starts or ends inside a peak

    After all edits: 99.000% PASS
    Edits that changed the verdict: none
    Edits that can't be replayed: entries 1, 2
    Results that are unexplained: none
    Results that were reproduced: none
    Tries that were left out: entry 1

    """

  with_tries("HALF", tries_at(4, 5, [1, 2]), () => {
    expect run_command("report lab --brief") == CommandResult { exit_code: 1, stdout: brief }
  })
}

// ## Runs that are cut off

const short_report = """
  Batch SHORT
  {usual_settings}
  ! CUT-OFF PEAK: the run ends 100 µV above its baseline
  Before any edit: 99.397% PASS

  After all edits: 99.397% PASS
  {empty_summary}
  """

test "a run that stops partway up a peak is flagged" with scenarios {
  expect_report(listing_of("SHORT", "0 9900 0 10 100"), CommandResult {
    exit_code: 1,
    stdout: short_report,
  })
}

test "a cut-off start comes first, and neither a verdict nor an edit clears one" with scenarios {
  history = each("", "redraw 2027-01-09T09:00:00Z ann 0 3 2 50")
  with_lab(listing_of("BOTH", "2 {each(90, 9900)} 0 50", history), () => {
    report = run_command("report lab {each("", "--brief")}")
    expect report.exit_code == 1 and report.stdout.starts_with("""
      Batch BOTH
      {usual_settings}
      ! CUT-OFF PEAK: the run starts 2 µV above its baseline
      ! CUT-OFF PEAK: the run ends 50 µV above its baseline
      Before any edit:
      """)
  })
}

// ## Mistaken windows

test "a window that ends after the run is flagged" with scenarios {
  short_run = ReportedRun { listing: listing_of("SHORT", "0 9900 0 10 100"), report: short_report }
  expect_impurities(short_run, "named G 5 7 0.01\nunnamed 1\ntotal 1\nthreshold 0.05\n", 1, """
    ! WINDOW PAST THE RUN: G ends at 7 s, and the run at 4 s
    Impurities before any edit: PASS
    Impurities after all edits: PASS
      G: 0.000% PASS, limit 0.010%, window 5 to 7 s
      unnamed: 0.603% PASS, limit 1.000%
      total: 0.603% PASS, limit 1.000%, threshold 0.050%
      peak from 0 to 2 s: main
      peak from 2 to 4 s: unnamed 0.603%

    """)
}

test "a window in minutes, or one that ignores the whole run, can be seen" with scenarios {
  (window, line) = each(
    ("named G 0.05 0.08 0.01", "  G: 0.000% PASS, limit 0.010%, window 0.05 to 0.08 s"),
    ("ignore 0 20", "  peak from 3 to 5 s: ignored, window 0 to 20 s"),
  )

  with_lab(listing_of("G", "0 9900 0 0 8 0"), () => {
    write_file("limits", "{window}\nunnamed 0.1\ntotal 1")
    report = run_command("report lab --limits limits")
    expect report.exit_code == 0 and report.stdout.lines().has(line)
  })
}

test "each late name is flagged in order, whatever the verdict, and nothing else is"
    with scenarios {
  limits = "named Z 7 9 1\nnamed On 4 5 1\nnamed A 5 5.001 1\nignore 10 20\nunnamed 0.1\ntotal 1"
  samples = each("0 9900 0 0 8 0", "0 9900 0 0 80 0", "0 0 0 0 0 0")
  with_lab(listing_of("LATE", samples), () => {
    write_file("limits", limits)
    report = run_command("report lab --limits limits")
    expect report.exit_code == 1 and report.stdout.count("!") == 2
    expect report.stdout.contains("""
      Results that were reproduced: none

      ! WINDOW PAST THE RUN: Z ends at 9 s, and the run at 5 s
      ! WINDOW PAST THE RUN: A ends at 5.001 s, and the run at 5 s
      Impurities before any edit:
      """)
  })
}

// ## Joined impurities

test "an impurity that's joined to another is held to its own limit" with scenarios {
  joined_run = ReportedRun {
    listing: listing_of("JOINED", "0 9900 0 0 50 1 40 0"),
    report: """
      Batch JOINED
      {usual_settings}
      Before any edit: 99.089% PASS

      After all edits: 99.089% PASS
      {empty_summary}
      """,
  }

  limits = "named A 3 5 1\nnamed G 0.05 0.08 0.01\nunnamed 0.1\ntotal 2\n"
  expect_impurities(joined_run, limits, 1, """
    Impurities before any edit: PASS
    Impurities after all edits: PASS
    ! DOUBTFUL IMPURITY: unnamed 0.406% FAIL
      A: 0.911% PASS, limit 1.000%, window 3 to 5 s
      G: 0.000% PASS, limit 0.010%, window 0.05 to 0.08 s
      unnamed: 0.000% PASS, limit 0.100%
      total: 0.911% PASS, limit 2.000%, threshold 0.000%
      peak from 0 to 2 s: main
      peak from 3 to 7 s: A 0.911%

    """)
}

// ## Doubts that edits removed

test "a baseline through a joined impurity doesn't clear its doubts" with scenarios {
  redraw = "redraw 2027-01-09T09:00:00Z ann 0 4 0 500 | Drift"
  hidden_run = ReportedRun {
    listing: listing_of("HID", "0 9000 20 400 0", redraw),
    report: """
      Batch HID
      {usual_settings}
      Before any edit: 100.000% PASS

        1. 2027-01-09T09:00:00Z ann drew a baseline from 0 s (0 µV) to 4 s (500 µV)
           "Drift"
           100.000% PASS -> 100.000% PASS

      After all edits: 100.000% PASS
      ! DOUBT REMOVED BY EDITS: 95.647% FAIL with dips filled and the main peak from 0 to 2 s
      {empty_summary}
      """,
  }

  expect_report(hidden_run.listing, CommandResult { exit_code: 1, stdout: hidden_run.report })
  expect_impurities(hidden_run, "unnamed 0.5\ntotal 1\n", 1, """
    Impurities before any edit: PASS
    Impurities after all edits: PASS
    ! DOUBT REMOVED BY EDITS: unnamed 4.353% FAIL
    ! DOUBT REMOVED BY EDITS: total 4.353% FAIL
      unnamed: 0.000% PASS, limit 0.500%
      total: 0.000% PASS, limit 1.000%, threshold 0.000%
      peak from 0 to 4 s: main

    """)
}
