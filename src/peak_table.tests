import server/scenarios { run_command }
import ./fixtures { small_run }
import ./main { refusal, with_lab }

test "peaks lists the areas after any entry" with scenarios {
  history = """
    split 2027-01-05T09:00:00Z ann 3
    redraw 2027-01-05T09:01:00Z ann 2 4 1 1
    """

  with_lab(small_run(history), () => {
    expect run_command("peaks lab --after 0").stdout == """
      From (s)  To (s)  Area (µV·s)
             0       2      97.0000  main peak
             2       4       3.0000
         Total             100.0000
      Purity: 97.000% FAIL

      """

    expect run_command("peaks lab").stdout == """
      From (s)  To (s)  Area (µV·s)
             0       2      97.0000  main peak
             2       3       0.5000
             3       4       0.5000
         Total              98.0000
      Purity: 98.979% PASS

      """

    expect run_command("peaks lab --after 2") == run_command("peaks lab")
    expect run_command("peaks lab --after 3") == refusal("there's no entry 3: the file has 2")
  })
}
