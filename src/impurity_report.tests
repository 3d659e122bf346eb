import printf
import server/scenarios { run_command, write_file }
import ./fixtures { ReportedRun, empty_summary, listing_of }
import ./lab_file
import ./listing
import ./main { expect_impurities, on_machine, refusal, with_lab }
import ./report { short_report }
import ./runs { Entry }

const solvent_run = ReportedRun {
  listing: """
    batch IMP
    interval_ms 1000
    baseline 0 0
    least_height 2
    main_peak_at 4
    least_purity 60.000
    samples 0 5000 0 0 9956 0 24 0 4 8 4 0 4 0
    split 2027-01-05T09:00:00Z ann 9
    redraw 2027-01-05T09:05:00Z bo 5 7 3 3 | Drift
    """,
  report: """
    Batch IMP
    Limit: at least 60.000% of the area in the peak at 4 s
    Settings: baseline from 0 to 0 µV, least height 2 µV
    Before any edit: 66.373% PASS

      1. 2027-01-05T09:00:00Z ann split a peak at 9 s
         66.373% PASS -> 66.373% PASS
      2. 2027-01-05T09:05:00Z bo drew a baseline from 5 s (3 µV) to 7 s (3 µV)
         "Drift"
         66.373% PASS -> 66.399% PASS

    After all edits: 66.399% PASS
    {empty_summary}
    """,
}

const tail_run = ReportedRun {
  listing: """
    batch TAIL
    interval_ms 500
    baseline 0 0
    least_height 5
    main_peak_at 4
    least_purity 90.000
    samples 0 10 0 0 3960 4 24 12 0 0
    redraw 2027-01-05T09:00:00Z bo 0 2 8 8
    """,
  report: """
    Batch TAIL
    Limit: at least 90.000% of the area in the peak at 2 s
    Settings: baseline from 0 to 0 µV, least height 5 µV
    Before any edit: 99.750% PASS

    ! 1. 2027-01-05T09:00:00Z bo drew a baseline from 0 s (8 µV) to 1 s (8 µV)
         VERDICT CHANGED: 99.750% PASS -> NO VERDICT (a peak has a negative area)

    After all edits: NO VERDICT (a peak has a negative area)
    Edits that changed the verdict: entry 1
    Edits that can't be replayed: none
    Results that are unexplained: none
    Results that were reproduced: none

    """,
}

// ## Shares and moves

test "a share that's exactly on its limit passes" with scenarios {
  limits = """
    # Each of these is met exactly at some point.
    threshold 0.04
    total 0.411

    unnamed 0.16
    named A 6 7 0.24
    ignore 0 2
    """

  expect_impurities(solvent_run, limits, 0, """
    Impurities before any edit: PASS
    Impurities after all edits: PASS
      A: 0.181% PASS, limit 0.240%, window 6 to 7 s
      unnamed: 0.081% PASS, limit 0.160%
      total: 0.381% PASS, limit 0.411%, threshold 0.040%
      peak from 0 to 2 s: ignored, window 0 to 2 s
      peak from 3 to 5 s: main
      peak from 5 to 7 s: A 0.181%
      peak from 7 to 9 s: unnamed 0.081%
      peak from 9 to 11 s: unnamed 0.081%
      peak from 11 to 13 s: unnamed 0.041%

    """)
}

test "a peak that pokes out of an ignore window counts, and a plain FAIL isn't a flag"
    with scenarios {
  limits = """
    ignore 0 1.999
    named Late 8 12 0.2
    named Early 3 6 0
    unnamed 1
    total 40
    """

  expect_impurities(solvent_run, limits, 0, """
    Impurities before any edit: FAIL
    Impurities after all edits: FAIL
      Late: 0.107% PASS, limit 0.200%, window 8 to 12 s
      Early: 0.000% PASS, limit 0.000%, window 3 to 6 s
      unnamed: 33.347% FAIL, limit 1.000%
      total: 33.601% PASS, limit 40.000%, threshold 0.000%
      peak from 0 to 2 s: unnamed 33.347%
      peak from 3 to 5 s: main
      peak from 5 to 7 s: unnamed 0.121%
      peak from 7 to 9 s: Late 0.054%
      peak from 9 to 11 s: Late 0.054%
      peak from 11 to 13 s: unnamed 0.027%

    """)
}

test "every limit moves to no verdict, which ends the report" with scenarios {
  limits = """
    named B 3 4 0.5
    unnamed 0.3
    total 0.2
    """

  expect_impurities(tail_run, limits, 1, """
    Impurities before any edit: FAIL
    ! Entry 1 moved B: 0.000% PASS -> NO VERDICT (a peak has a negative area)
    ! Entry 1 moved unnamed: 0.250% PASS -> NO VERDICT (a peak has a negative area)
    ! Entry 1 moved total: 0.250% FAIL -> NO VERDICT (a peak has a negative area)
    Impurities after all edits: NO VERDICT (a peak has a negative area)

    """)
}

test "a move alone makes the report exit with 1, and limits clear no flag" with scenarios {
  with_lab(solvent_run.listing, () => {
    write_file("limits", "ignore 0 2\nunnamed 0.22\ntotal 1")
    expect run_command("report lab").exit_code == 0
    expect run_command("report lab --limits limits").exit_code == 1
  })

  with_lab(tail_run.listing, () => {
    write_file("limits", "ignore 0 1\nunnamed 100\ntotal 100")
    report = run_command("report lab --limits limits")
    expect report.exit_code == 1 and not report.stdout[tail_run.report.size..].contains("!")
  })
}

test "a split and a baseline move their limits, and a dip leaves a name doubtful" with scenarios {
  limits = """
    ignore 0 2
    named A 5.5 7 0.2
    unnamed 0.1
    total 0.5
    threshold 0.05
    """

  expect_impurities(solvent_run, limits, 1, """
    Impurities before any edit: FAIL
    ! Entry 1 moved unnamed: 0.160% FAIL -> 0.080% PASS
    ! Entry 2 moved A: 0.240% FAIL -> 0.181% PASS
    Impurities after all edits: PASS
    ! DOUBTFUL IMPURITY: A 0.211% FAIL
      A: 0.181% PASS, limit 0.200%, window 5.5 to 7 s
      unnamed: 0.081% PASS, limit 0.100%
      total: 0.341% PASS, limit 0.500%, threshold 0.050%
      peak from 0 to 2 s: ignored, window 0 to 2 s
      peak from 3 to 5 s: main
      peak from 5 to 7 s: A 0.181%
      peak from 7 to 9 s: unnamed 0.081%
      peak from 9 to 11 s: unnamed 0.081%
      peak from 11 to 13 s: unnamed 0.041%, not in the total

    """)
}

test "the impurities get a second look even if the purity has no verdict" with scenarios {
  limits = """
    ignore 0 1
    named B 3 4 0.5
    unnamed 0.1
    total 0.9
    """

  expect_impurities(tail_run, limits, 1, """
    Impurities before any edit: PASS
    Impurities after all edits: PASS
    ! DOUBTFUL IMPURITY: B 0.950% FAIL
    ! DOUBTFUL IMPURITY: total 0.950% FAIL
      B: 0.000% PASS, limit 0.500%, window 3 to 4 s
      unnamed: 0.000% PASS, limit 0.100%
      total: 0.000% PASS, limit 0.900%, threshold 0.000%
      peak from 0 to 1 s: ignored, window 0 to 1 s
      peak from 1.5 to 4 s: main

    """)
}

// ## Mistaken limits

test "limits that can't be read get no report" with scenarios {
  with_lab(solvent_run.listing, () => {
    write_file("limits", "ignore 0 2\nnamed A 1.5 7 0.2\nunnamed 0.1\ntotal 0.5\n")
    expect run_command("report lab --limits limits")
      == refusal("line 2: this window overlaps an earlier one")
    expect run_command("report lab --limits gone") == refusal(`"gone": no such file or folder`)

    write_file("limits", "unnamed 1")
    expect run_command("report lab --limits limits") == refusal("total is missing")
  })
}

test "a window that ends after the run is flagged" with scenarios {
  short_run = ReportedRun { listing: listing_of("SHORT", "0 9900 0 10 100"), report: short_report }
  expect_impurities(short_run, "named G 5 7 0.01\nunnamed 1\ntotal 1\nthreshold 0.05\n", 1, """
    ! WINDOW PAST THE RUN: G ends at 7 s, and the run at 4 s
    Impurities before any edit: PASS
    Impurities after all edits: PASS
      G: 0.000% PASS, limit 0.010%, window 5 to 7 s
      unnamed: 0.603% PASS, limit 1.000%
      total: 0.603% PASS, limit 1.000%, threshold 0.050%
      peak from 0 to 2 s: main
      peak from 2 to 4 s: unnamed 0.603%

    """)
}

test "a window in minutes, or one that ignores the whole run, can be seen" with scenarios {
  (window, line) = each(
    ("named G 0.05 0.08 0.01", "  G: 0.000% PASS, limit 0.010%, window 0.05 to 0.08 s"),
    ("ignore 0 20", "  peak from 3 to 5 s: ignored, window 0 to 20 s"),
  )

  with_lab(listing_of("G", "0 9900 0 0 8 0"), () => {
    write_file("limits", "{window}\nunnamed 0.1\ntotal 1")
    report = run_command("report lab --limits limits")
    expect report.exit_code == 0 and report.stdout.lines().has(line)
  })
}

test "each late name is flagged in order, whatever the verdict, and nothing else is"
    with scenarios {
  limits = "named Z 7 9 1\nnamed On 4 5 1\nnamed A 5 5.001 1\nignore 10 20\nunnamed 0.1\ntotal 1"
  samples = each("0 9900 0 0 8 0", "0 9900 0 0 80 0", "0 0 0 0 0 0")
  with_lab(listing_of("LATE", samples), () => {
    write_file("limits", limits)
    report = run_command("report lab --limits limits")
    expect report.exit_code == 1 and report.stdout.count("!") == 2
    expect report.stdout.contains("""
      Results that were reproduced: none

      ! WINDOW PAST THE RUN: Z ends at 9 s, and the run at 5 s
      ! WINDOW PAST THE RUN: A ends at 5.001 s, and the run at 5 s
      Impurities before any edit:
      """)
  })
}

// ## Text from the files

test "no text in either file can fake or hide an impurity's flag" with scenarios {
  fake = each("! Entry 9 moved A: 9.000% FAIL -> 0.000% PASS", "! DOUBTFUL IMPURITY: A 9.000% FAIL")
  lead = each("", "\u{1b}[2K", "\u{8}\u{8}", "\u{202e}", "\u{1b}E", "\u{1e}")
  name = "{lead}{fake.replace(" ", "\u{a0}")}{each("", "\u{1b}[8m")}"
  shown = printf.replace_control_chars(name)

  var run = listing.parse(solvent_run.listing)
  run.settings.batch = "\n{fake}"
  run.history.push(Entry { time: 0, author: "\n{fake}", action: :noted, comment: "\r{fake}" })
  on_machine(() => {
    write_file("lab", lab_file.encode(run))
    write_file("limits", "# {fake}\nignore 0 2\nnamed {name} 5.5 7 0.2\nunnamed 1\ntotal 1")
    report = run_command("report lab --limits limits")
    expect report.exit_code == 1
    expect report.stdout.char_list().all(char => char == '\n' or not char.is_unsafe_to_print())
    expect report.stdout.lines().filter(line => line.starts_with("!")) == [
      "! Entry 2 moved {shown}: 0.240% FAIL -> 0.181% PASS",
      "! DOUBTFUL IMPURITY: {shown} 0.211% FAIL",
    ]
  })
}
