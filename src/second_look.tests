import server/scenarios { CommandResult }
import ./fixtures { ReportedRun, empty_summary, listing_of, usual_settings }
import ./impurities { audit_of }
import ./main { expect_impurities, expect_report }

// ## The purity

test "a pass that rests on a dip is doubtful" with scenarios {
  expect_report(
    """
      batch DIP
      interval_ms 1000
      baseline 0 0
      least_height 5
      main_peak_at 1
      least_purity 98.000
      samples 0 90 0 10 -18 0
      """,
    CommandResult {
      exit_code: 1,
      stdout: """
        Batch DIP
        Limit: at least 98.000% of the area in the peak at 1 s
        Settings: baseline from 0 to 0 µV, least height 5 µV
        Before any edit: 98.901% PASS

        After all edits: 98.901% PASS
        ! DOUBTFUL PASS: 90.000% FAIL with dips filled and the main peak from 0 to 2 s
        {empty_summary}
        """,
    },
  )
}

test "a pass that rests on a joined impurity is doubtful" with scenarios {
  expect_report(
    """
      batch LOW
      interval_ms 1000
      baseline -1 -1
      least_height 5
      main_peak_at 1
      least_purity 98.000
      samples 0 50 0 50 0
      """,
    CommandResult {
      exit_code: 1,
      stdout: """
        Batch LOW
        Limit: at least 98.000% of the area in the peak at 1 s
        Settings: baseline from -1 to -1 µV, least height 5 µV
        Before any edit: 100.000% PASS

        After all edits: 100.000% PASS
        ! DOUBTFUL PASS: 50.000% FAIL with dips filled and the main peak from 0 to 2 s
        {empty_summary}
        """,
    },
  )
}

test "a pass whose second look is exactly on the limit isn't doubtful" with scenarios {
  expect_report(
    """
      batch EDGE
      interval_ms 1000
      baseline 0 0
      least_height 5
      main_peak_at 3
      least_purity 95.000
      samples 0 8 4 363 10 15 -2 0
      """,
    CommandResult {
      stdout: """
        Batch EDGE
        Limit: at least 95.000% of the area in the peak at 3 s
        Settings: baseline from 0 to 0 µV, least height 5 µV
        Before any edit: 100.000% PASS

        After all edits: 100.000% PASS
        {empty_summary}
        """,
    },
  )
}

test "the second look fills and cuts the final peaks, and a result still reproduces"
    with scenarios {
  expect_report(
    """
      batch BOTH
      interval_ms 1000
      baseline 0 0
      least_height 5
      main_peak_at 4
      least_purity 95.000
      samples 0 20 6 6 900 8 13 0 0 12 1 1 0
      redraw 2027-01-05T09:00:00Z bo 8 12 0 5 | Drift
      result 2027-01-05T09:05:00Z bo pass 99.582 0 7 953.0000 8 12 4.0000
      """,
    CommandResult {
      exit_code: 1,
      stdout: """
        Batch BOTH
        Limit: at least 95.000% of the area in the peak at 4 s
        Settings: baseline from 0 to 0 µV, least height 5 µV
        Before any edit: 98.552% PASS

          1. 2027-01-05T09:00:00Z bo drew a baseline from 8 s (0 µV) to 12 s (5 µV)
             "Drift"
             98.552% PASS -> 99.582% PASS
          2. 2027-01-05T09:05:00Z bo saved a result: 99.582% PASS
             reproduced

        After all edits: 99.582% PASS
        ! DOUBTFUL PASS: 94.038% FAIL with dips filled and the main peak from 3 to 5 s
        Edits that changed the verdict: none
        Edits that can't be replayed: none
        Results that are unexplained: none
        Results that were reproduced: entry 2

        """,
    },
  )
}

// ## The impurities

fn standing(limit: Size, share: Percent) -> Doubt<Failure> {
  Doubt { kind: :standing, failure: Failure { limit, share } }
}

fn removed(limit: Size, share: Percent) -> Doubt<Failure> {
  Doubt { kind: :removed, failure: Failure { limit, share } }
}

test "a dip beside an impurity is filled, and only a pass gets a second look" {
  dip = "0 90 0 10 -18 0"
  expect audit_of(dip, "unnamed 9.999\ntotal 10").doubts == [standing(0, 10)]
  expect not audit_of(dip, "unnamed 10\ntotal 10").has_flag()
  expect not audit_of(dip, "unnamed 2\ntotal 1").has_flag()
}

test "all that's cut off one side of the main peak counts as one peak, and then each part does" {
  found = audit_of("0 84 2 6 2 6 0", "named A 3 4 14\nunnamed 0\ntotal 15")
  expect found.final == :measured([0, 0, 0]) and found.peaks.size == 1
  expect found.doubts == [standing(0, 15), standing(1, 7)]
}

test "what's cut off is ignored only if it's wholly inside a window" {
  expect audit_of("0 90 2 8 0", "ignore 2 4\nunnamed 0\ntotal 9").doubts.is_empty()
  expect audit_of("0 90 2 8 0", "ignore 2.001 4\nunnamed 0\ntotal 9").doubts == [standing(0, 9)]
}

test "no limit fails a second look that has no area" {
  found = audit_of("5 5 1 90 1", "ignore 2 4\nunnamed 0\ntotal 0", ["redraw ann 0 4 5 5"])
  expect found.final == :measured([0, 0]) and not found.has_flag()
}

test "a second impurity on the main peak doesn't hide the first" {
  expect audit_of("0 9900 1 8 1 5 0", "named G 4.5 6 0.01\nunnamed 0.2\ntotal 1").doubts
    == [standing(0, 0.056)]
}

test "a limit that fails both ways gets the larger share" {
  limits = "named A 5 6 99\nunnamed 0\ntotal 99"
  expect audit_of("0 84 2 6 2 6 0", "unnamed 0\ntotal 99").doubts == [standing(0, 15)]
  expect audit_of("0 70 2 4 0 12 2 10 0", limits).doubts == [standing(1, 11)]
}

test "the parts of an ignored peak are ignored, and so is one that's wholly inside a window" {
  limits = "named A 3 5 1\nunnamed 0.1\ntotal 2"
  expect not audit_of("0 9900 0 0 50 1 40 0", "ignore 5 7\n{limits}").has_flag()
  expect not audit_of("0 9900 0 0 0 0 50 1 40 0", "ignore 5 9\n{limits}").has_flag()
}

test "an impurity that's joined to another is held to its own limit" with scenarios {
  joined_run = ReportedRun {
    listing: listing_of("JOINED", "0 9900 0 0 50 1 40 0"),
    report: """
      Batch JOINED
      {usual_settings}
      Before any edit: 99.089% PASS

      After all edits: 99.089% PASS
      {empty_summary}
      """,
  }

  limits = "named A 3 5 1\nnamed G 0.05 0.08 0.01\nunnamed 0.1\ntotal 2\n"
  expect_impurities(joined_run, limits, 1, """
    Impurities before any edit: PASS
    Impurities after all edits: PASS
    ! DOUBTFUL IMPURITY: unnamed 0.406% FAIL
      A: 0.911% PASS, limit 1.000%, window 3 to 5 s
      G: 0.000% PASS, limit 0.010%, window 0.05 to 0.08 s
      unnamed: 0.000% PASS, limit 0.100%
      total: 0.911% PASS, limit 2.000%, threshold 0.000%
      peak from 0 to 2 s: main
      peak from 3 to 7 s: A 0.911%

    """)
}

// ## Doubts that edits removed

test "a baseline through a joined impurity doesn't clear its doubts" with scenarios {
  redraw = "redraw 2027-01-09T09:00:00Z ann 0 4 0 500 | Drift"
  hidden_run = ReportedRun {
    listing: listing_of("HID", "0 9000 20 400 0", redraw),
    report: """
      Batch HID
      {usual_settings}
      Before any edit: 100.000% PASS

        1. 2027-01-09T09:00:00Z ann drew a baseline from 0 s (0 µV) to 4 s (500 µV)
           "Drift"
           100.000% PASS -> 100.000% PASS

      After all edits: 100.000% PASS
      ! DOUBT REMOVED BY EDITS: 95.647% FAIL with dips filled and the main peak from 0 to 2 s
      {empty_summary}
      """,
  }

  expect_report(hidden_run.listing, CommandResult { exit_code: 1, stdout: hidden_run.report })
  expect_impurities(hidden_run, "unnamed 0.5\ntotal 1\n", 1, """
    Impurities before any edit: PASS
    Impurities after all edits: PASS
    ! DOUBT REMOVED BY EDITS: unnamed 4.353% FAIL
    ! DOUBT REMOVED BY EDITS: total 4.353% FAIL
      unnamed: 0.000% PASS, limit 0.500%
      total: 0.000% PASS, limit 1.000%, threshold 0.000%
      peak from 0 to 4 s: main

    """)
}

test "splits that halve a doubtful impurity are flagged in either order" {
  history: [Str; 2] = each(["split ann 4", "split ann 2"], ["split ann 2", "split ann 4"])
  expect audit_of("0 10000 1 5 6 5 0", "unnamed 0.1\ntotal 0.5", history).has_flag()
}

test "a doubt is removed only if its limit no longer has one, and the impurities still pass" {
  (samples, limits) = ("0 9000 20 400 0 0 30 -50 0", "named A 5 7 0.2\nunnamed 0.5\ntotal 9")
  expect audit_of(samples, limits).doubts.all(doubt => doubt.kind is :standing)

  passing = audit_of(samples, limits, ["redraw ann 0 4 0 500"])
  expect passing.doubts == [standing(0, 0.336), removed(1, 4.339)]

  failing = audit_of(samples, limits, ["redraw ann 0 4 0 500", "redraw ann 5 7 -50 -50"])
  expect failing.moves.size == 1 and failing.doubts.is_empty()
}

// There's no second look between edits. README.md gives that as a limit.
test "a doubt that one edit raises and the next removes isn't flagged" with scenarios {
  history = """
    redraw 2027-01-09T09:00:00Z ann 3 5 -100 100
    redraw 2027-01-09T09:01:00Z ann 3 5 0 0
    """
  report = """
    Batch BACK
    {usual_settings}
    Before any edit: 98.116% PASS

      1. 2027-01-09T09:00:00Z ann drew a baseline from 3 s (-100 µV) to 5 s (100 µV)
         98.116% PASS -> 98.116% PASS
      2. 2027-01-09T09:01:00Z ann drew a baseline from 3 s (0 µV) to 5 s (0 µV)
         98.116% PASS -> 98.116% PASS

    After all edits: 98.116% PASS
    {empty_summary}
    """

  expect_report(listing_of("BACK", "0 9900 0 0 190 0", history), CommandResult { stdout: report })
}
