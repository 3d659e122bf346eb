// These tests run the real main on a simulated machine.
import server/scenarios { CommandResult, read_file, read_file_bytes, run_command, write_file }

// A main peak of 97 µV·s and an impurity of 3, so the batch starts below its limit.
const small_run = """
  batch B1
  interval_ms 1000
  baseline 0 0
  least_height 1
  main_peak_at 1
  least_purity 98
  samples 0 97 0 3 0
  """

// Runs a test's commands on a machine where the small run, with this history, is in the file `lab`.
fn with_history(history: Str, scene: fn()) {
  scenarios.run(main, autostart: false, () => {
    write_file("listing", "{small_run}\n{history}")
    expect run_command("pack listing lab") == CommandResult {}
    scene()
  })
}

fn refusal(message: Str) -> CommandResult {
  CommandResult { exit_code: 2, stderr: "recheck: {message}\n" }
}

test "pack writes the listing's run" with scenarios {
  with_history("", () => {
    expect read_file_bytes("lab") == lab_file.encode(listing.parse(small_run))
  })
}

test "pack never replaces a file" with scenarios {
  with_history("", () => {
    write_file("taken", "raw data")
    expect run_command("pack listing taken") == refusal(`"taken": it already exists`)
    expect read_file("taken") == "raw data"
  })
}

test "pack writes nothing from a listing with a mistake" with scenarios {
  with_history("", () => {
    write_file("listing", "samples 1 2\nmerge")
    expect run_command("pack listing new") == refusal(`line 2: unknown keyword "merge"`)
    expect read_file("new") is none
  })
}
