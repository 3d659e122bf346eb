// What `report --brief` prints. Which entries count as tries is tested in tries.tests.
import server/scenarios { CommandResult, run_command, write_file }
import ./fixtures { empty_summary, listing_of, usual_settings }
import ./main { with_lab }

const tries_head = "{usual_settings}\nBefore any edit: 99.000% PASS"

// An impurity of 60 µV·s from 3 to 5 s is named A, and one of 40 from 6 to 8 s is unnamed.
fn with_tries(batch: Str, history: Str, scene: fn()) {
  with_lab(listing_of(batch, "0 9900 0 0 60 0 0 40 0", history), () => {
    write_file("limits", "named A 3.000 5.000 0.700\nunnamed 0.500\ntotal 1.500\nthreshold 0.000\n")
    scene()
  })
}

test "a brief report lists only the last try, as the full one does" with scenarios {
  history = """
    redraw 2027-01-09T09:00:00Z ann 3 5 10 10 | First try
    redraw 2027-01-09T09:01:00Z ann 3 5 0 10
    redraw 2027-01-09T09:02:00Z ann 3 5 2 3 | Drift
    result 2027-01-09T09:03:00Z ann pass 99.049 0 2 9900.0000 3 5 55.0000 6 8 40.0000
    """
  full = """
    Batch TRY
    {tries_head}

      1. 2027-01-09T09:00:00Z ann drew a baseline from 3 s (10 µV) to 5 s (10 µV)
         "First try"
         99.000% PASS -> 99.198% PASS
      2. 2027-01-09T09:01:00Z ann drew a baseline from 3 s (0 µV) to 5 s (10 µV)
         99.198% PASS -> 99.099% PASS
      3. 2027-01-09T09:02:00Z ann drew a baseline from 3 s (2 µV) to 5 s (3 µV)
         "Drift"
         99.099% PASS -> 99.049% PASS
      4. 2027-01-09T09:03:00Z ann saved a result: 99.049% PASS
         reproduced

    After all edits: 99.049% PASS
    Edits that changed the verdict: none
    Edits that can't be replayed: none
    Results that are unexplained: none
    Results that were reproduced: entry 4

    """
  brief = """
    Batch TRY
    {tries_head}

      3. 2027-01-09T09:02:00Z ann drew a baseline from 3 s (2 µV) to 5 s (3 µV)
         "Drift"
         99.099% PASS -> 99.049% PASS
      4. 2027-01-09T09:03:00Z ann saved a result: 99.049% PASS
         reproduced

    After all edits: 99.049% PASS
    Edits that changed the verdict: none
    Edits that can't be replayed: none
    Results that are unexplained: none
    Results that were reproduced: entry 4
    Tries that were left out: entries 1, 2

    """
  impurity_lines = """
    Impurities before any edit: PASS
    Impurities after all edits: PASS
      A: 0.551% PASS, limit 0.700%, window 3 to 5 s
      unnamed: 0.401% PASS, limit 0.500%
      total: 0.951% PASS, limit 1.500%, threshold 0.000%
      peak from 0 to 2 s: main
      peak from 3 to 5 s: A 0.551%
      peak from 6 to 8 s: unnamed 0.401%

    """

  with_tries("TRY", history, () => {
    expect run_command("report lab") == CommandResult { stdout: full }
    expect run_command("report lab --brief") == CommandResult { stdout: brief }
    expect run_command("report lab --brief --limits limits")
      == CommandResult { stdout: "{brief}\n{impurity_lines}" }
  })
}

test "another author, a note or other ends break a series of tries" with scenarios {
  history = """
    redraw 2027-01-09T09:00:00Z ann 3 5 1 1
    redraw 2027-01-09T09:01:00Z Ann 3 5 2 2
    note 2027-01-09T09:02:00Z Ann | Lamp checked
    redraw 2027-01-09T09:03:00Z Ann 3 5 3 3
    redraw 2027-01-09T09:04:00Z Ann 3 6 3 3
    redraw 2027-01-09T09:05:00Z Ann 2 6 3 3
    redraw 2027-01-09T09:06:00Z bo 6 8 5 5 | Too high
    redraw 2027-01-10T09:00:00Z bo 6 8 1 1
    """
  brief = """
    Batch MIX
    {tries_head}

      1. 2027-01-09T09:00:00Z ann drew a baseline from 3 s (1 µV) to 5 s (1 µV)
         99.000% PASS -> 99.019% PASS
      2. 2027-01-09T09:01:00Z Ann drew a baseline from 3 s (2 µV) to 5 s (2 µV)
         99.019% PASS -> 99.039% PASS
      3. 2027-01-09T09:02:00Z Ann added a note
         "Lamp checked"
      4. 2027-01-09T09:03:00Z Ann drew a baseline from 3 s (3 µV) to 5 s (3 µV)
         99.039% PASS -> 99.059% PASS
      5. 2027-01-09T09:04:00Z Ann drew a baseline from 3 s (3 µV) to 6 s (3 µV)
         99.059% PASS -> 99.059% PASS
      6. 2027-01-09T09:05:00Z Ann drew a baseline from 2 s (3 µV) to 6 s (3 µV)
         99.059% PASS -> 99.059% PASS
      8. 2027-01-10T09:00:00Z bo drew a baseline from 6 s (1 µV) to 8 s (1 µV)
         99.158% PASS -> 99.079% PASS

    After all edits: 99.079% PASS
    {empty_summary}Tries that were left out: entry 7

    """

  with_tries("MIX", history, () => {
    expect run_command("report lab --brief") == CommandResult { stdout: brief }
  })
}

test "a brief report says when nothing was left out" with scenarios {
  brief = """
    Batch NEW
    {tries_head}

    After all edits: 99.000% PASS
    {empty_summary}Tries that were left out: none

    Impurities before any edit: PASS
    Impurities after all edits: PASS
      A: 0.600% PASS, limit 0.700%, window 3 to 5 s
      unnamed: 0.400% PASS, limit 0.500%
      total: 1.000% PASS, limit 1.500%, threshold 0.000%
      peak from 0 to 2 s: main
      peak from 3 to 5 s: A 0.600%
      peak from 6 to 8 s: unnamed 0.400%

    """

  with_tries("NEW", "", () => {
    expect run_command("report lab --limits limits --brief") == CommandResult { stdout: brief }
  })
}

// Returns a series of tries at the baseline from `start` to `end`, one at each level.
fn tries_at(start: Int, end: Int, levels: [Int]) -> Text {
  levels.map(level => "redraw 2027-01-09T09:00:00Z ann {start} {end} {level} {level}").join("\n")
}

test "drawing a baseline again can't hide a change of verdict" with scenarios {
  brief = """
    Batch BACK
    {tries_head}

    ! 2. 2027-01-09T09:00:00Z ann drew a baseline from 3 s (-100 µV) to 5 s (-100 µV)
         VERDICT CHANGED: 99.198% PASS -> 97.058% FAIL
    ! 3. 2027-01-09T09:00:00Z ann drew a baseline from 3 s (10 µV) to 5 s (10 µV)
         VERDICT CHANGED: 97.058% FAIL -> 99.198% PASS
      4. 2027-01-09T09:00:00Z ann drew a baseline from 3 s (0 µV) to 5 s (0 µV)
         99.198% PASS -> 99.000% PASS

    After all edits: 99.000% PASS
    Edits that changed the verdict: entries 2, 3
    Edits that can't be replayed: none
    Results that are unexplained: none
    Results that were reproduced: none
    Tries that were left out: entry 1

    """

  with_tries("BACK", tries_at(3, 5, [10, -100, 10, 0]), () => {
    expect run_command("report lab --brief") == CommandResult { exit_code: 1, stdout: brief }
  })
}

test "a try that moved an impurity limit is listed, but only if the limits are given"
    with scenarios {
  with_tries("MOVE", tries_at(3, 5, [-10, 0, 0]), () => {
    brief = run_command("report lab --brief")
    expect brief.exit_code == 0 and brief.stdout.ends_with("left out: entries 1, 2\n")

    report = run_command("report lab --brief --limits limits")
    expect report.exit_code == 1 and report.stdout.starts_with("""
      {run_command("report lab").stdout}Tries that were left out: none

      Impurities before any edit: PASS
      ! Entry 1 moved A: 0.600% PASS -> 0.799% FAIL
      ! Entry 2 moved A: 0.799% FAIL -> 0.600% PASS
      Impurities after all edits: PASS
      """)
  })
}

test "a brief report says who moved an impurity limit, and why" with scenarios {
  history = """
    redraw 2027-01-09T09:00:00Z ann 3 5 1 1
    redraw 2027-01-09T09:01:00Z ann 3 5 10 10 | To get A under
    redraw 2027-01-09T09:02:00Z ann 3 5 9 9
    """
  brief = """
    Batch TRIES
    {usual_settings}
    Before any edit: 99.397% PASS

      2. 2027-01-09T09:01:00Z ann drew a baseline from 3 s (10 µV) to 5 s (10 µV)
         "To get A under"
         99.417% PASS -> 99.597% PASS
      3. 2027-01-09T09:02:00Z ann drew a baseline from 3 s (9 µV) to 5 s (9 µV)
         99.597% PASS -> 99.577% PASS

    After all edits: 99.577% PASS
    {empty_summary}Tries that were left out: entry 1

    Impurities before any edit: FAIL
    ! Entry 2 moved A: 0.583% FAIL -> 0.403% PASS
    Impurities after all edits: PASS
    ! DOUBTFUL IMPURITY: A 0.513% FAIL
      A: 0.423% PASS, limit 0.500%, window 3 to 5 s
      unnamed: 0.000% PASS, limit 0.500%
      total: 0.423% PASS, limit 1.500%, threshold 0.000%
      peak from 0 to 2 s: main
      peak from 3 to 5 s: A 0.423%

    """

  limits = "named A 3 5 0.5\nunnamed 0.5\ntotal 1.5\n"
  with_lab(listing_of("TRIES", "0 9900 0 0 60 0", history), () => {
    write_file("limits", limits)
    expect run_command("report lab --limits limits --brief")
      == CommandResult { exit_code: 1, stdout: brief }
  })
}

test "tries that can't be replayed stay in the summary, and the last is flagged" with scenarios {
  brief = """
    Batch HALF
    {tries_head}

    ! 2. 2027-01-09T09:00:00Z ann drew a baseline from 4 s (2 µV) to 5 s (2 µV)
         CAN'T BE REPLAYED: it starts or ends inside a peak

    After all edits: 99.000% PASS
    Edits that changed the verdict: none
    Edits that can't be replayed: entries 1, 2
    Results that are unexplained: none
    Results that were reproduced: none
    Tries that were left out: entry 1

    """

  with_tries("HALF", tries_at(4, 5, [1, 2]), () => {
    expect run_command("report lab --brief") == CommandResult { exit_code: 1, stdout: brief }
  })
}
