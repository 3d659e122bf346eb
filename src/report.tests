import server/scenarios { CommandResult, run_command, write_file }
import ./fixtures { empty_summary, listing_of, small_run, usual_settings }
import ./lab_file
import ./listing
import ./main { expect_report, on_machine, with_lab }

// ## Entries

const report_head = """
  Batch B1
  Limit: at least 98.000% of the area in the peak at 1 s
  Settings: baseline from 0 to 0 µV, least height 1 µV
  Before any edit: 97.000% FAIL
  """

test "a report with nothing to flag exits with 0, even if the batch fails" with scenarios {
  history = """
    split 2027-01-05T09:00:00Z ann 3 | two impurities
    result 2027-01-05T09:01:00Z ann fail 97  0 2 97  2 3 1.5  3 4 1.5
    """

  expect_report(small_run(history), CommandResult {
    stdout: """
      {report_head}

        1. 2027-01-05T09:00:00Z ann split a peak at 3 s
           "two impurities"
           97.000% FAIL -> 97.000% FAIL
        2. 2027-01-05T09:01:00Z ann saved a result: 97.000% FAIL
           reproduced

      After all edits: 97.000% FAIL
      Edits that changed the verdict: none
      Edits that can't be replayed: none
      Results that are unexplained: none
      Results that were reproduced: entry 2

      """,
  })
}

test "a report shows each kind of flag" with scenarios {
  history = """
    redraw 2027-01-05T09:00:00Z ann 2 4 1 1
    split 2027-01-05T09:01:00Z ann 2
    result 2027-01-05T09:02:00Z bo pass 99  0 2 99  2 3 1
    result 2027-01-05T09:03:00Z bo pass 98.979  2 4 1  0 2 97
    redraw 2027-01-05T09:04:00Z ann 2 4 2 2
    """

  expect_report(small_run(history), CommandResult {
    exit_code: 1,
    stdout: """
      {report_head}

      ! 1. 2027-01-05T09:00:00Z ann drew a baseline from 2 s (1 µV) to 4 s (1 µV)
           VERDICT CHANGED: 97.000% FAIL -> 98.979% PASS
      ! 2. 2027-01-05T09:01:00Z ann split a peak at 2 s
           CAN'T BE REPLAYED: it isn't inside a peak
      ! 3. 2027-01-05T09:02:00Z bo saved a result: 99.000% PASS
           UNEXPLAINED: the recorded edits give 98.979% PASS
           peak from 0 to 2 s: saved 99.0000 µV·s, recalculated 97.0000
           peak from 2 to 3 s: saved 1.0000 µV·s, but has no counterpart
           peak from 2 to 4 s: not saved, recalculated 1.0000 µV·s
      ! 4. 2027-01-05T09:03:00Z bo saved a result: 98.979% PASS
           UNEXPLAINED: the recorded edits give 98.979% PASS
           the saved peaks are out of order
      ! 5. 2027-01-05T09:04:00Z ann drew a baseline from 2 s (2 µV) to 4 s (2 µV)
           VERDICT CHANGED: 98.979% PASS -> NO VERDICT (a peak has a negative area)

      After all edits: NO VERDICT (a peak has a negative area)
      Edits that changed the verdict: entries 1, 5
      Edits that can't be replayed: entry 2
      Results that are unexplained: entries 3, 4
      Results that were reproduced: none

      """,
  })
}

test "a result that leaves out very many peaks has the first listed and the rest counted"
    with scenarios {
  history = """
    samples {"1 0 ".repeat(998)}
    result 2027-01-05T09:00:00Z ann pass 99  1998 2000 5
    """

  with_lab(small_run(history), () => {
    report = run_command("report lab")
    expect report.exit_code == 1 and report.stdout.count("not saved") == 21
    expect report.stdout.contains("""
           peak from 40 to 42 s: not saved, recalculated 1.0000 µV·s
           peak from 1998 to 2000 s: saved 5.0000 µV·s, recalculated 1.0000
           and 978 more unsaved peaks, which the peaks command lists

      After all edits
      """)
  })
}

test "any one flag makes the report exit with 1" with scenarios {
  history = each(
    "redraw 2027-01-05T09:00:00Z ann 2 4 1 1",
    "split 2027-01-05T09:00:00Z ann 2",
    "result 2027-01-05T09:00:00Z ann pass 97  0 2 97  2 4 3",
  )

  with_lab(small_run(history), () => expect run_command("report lab").exit_code == 1)
}

// ## Runs that are cut off

pub const short_report = """
  Batch SHORT
  {usual_settings}
  ! CUT-OFF PEAK: the run ends 100 µV above its baseline
  Before any edit: 99.397% PASS

  After all edits: 99.397% PASS
  {empty_summary}
  """

test "a run that stops partway up a peak is flagged" with scenarios {
  expect_report(listing_of("SHORT", "0 9900 0 10 100"), CommandResult {
    exit_code: 1,
    stdout: short_report,
  })
}

test "a cut-off start comes first, and neither a verdict nor an edit clears one" with scenarios {
  history = each("", "redraw 2027-01-09T09:00:00Z ann 0 3 2 50")
  with_lab(listing_of("BOTH", "2 {each(90, 9900)} 0 50", history), () => {
    report = run_command("report lab {each("", "--brief")}")
    expect report.exit_code == 1 and report.stdout.starts_with("""
      Batch BOTH
      {usual_settings}
      ! CUT-OFF PEAK: the run starts 2 µV above its baseline
      ! CUT-OFF PEAK: the run ends 50 µV above its baseline
      Before any edit:
      """)
  })
}

// ## Text from the file

test "whatever a file holds, it gets a report with no control characters" (run: runs.Run) {
  Settings { criterion, detection, .. } = run.settings
  audit = replay.audit(run.automatic_integration(), criterion, detection, run.history)
  text = audit_report(run, audit, moves: [], is_brief: false)
  expect text.bytes.all(byte => byte >= ' ' or byte == '\n')
  expect text.lines().count(line => line.starts_with("!"))
    == audit.cut_offs.size
      + audit.findings.count(finding => finding.is_flag())
      + if audit.doubt is none { 0 } else { 1 }
}

test "no text in a file can fake or hide a doubtful pass" with scenarios {
  doubt = "! DOUBTFUL PASS: 90.000% FAIL with dips filled and the main peak from 0 to 2 s"
  lead = each("", "\n", "\r", "\u{85}", "\u{2028}", "\nAfter all edits: 100.000% PASS\n")
  text = "{lead}{doubt}{each("", "\n", "\u{1b}[8m", "\u{202e}")}"
  is_doubtful = each(false, true)

  var run = listing.parse(small_run())
  run.samples = if is_doubtful { [0, 90, 0, 10, -18, 0] } else { [0, 90, 0] }
  run.settings.batch = text
  run.history.push(Entry { time: 0, author: text, action: :noted, comment: text })
  on_machine(() => {
    write_file("lab", lab_file.encode(run))
    report = run_command("report lab")
    expect report.exit_code == if is_doubtful { 1 } else { 0 }
    expect report.stdout.char_list().all(char => char == '\n' or not char.is_unsafe_to_print())
    expect report.stdout.lines().filter(line => line.starts_with("!"))
      == if is_doubtful { [doubt] } else { [] }
  })
}
