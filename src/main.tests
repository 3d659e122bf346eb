// These tests run the real main on a simulated machine. The tests of what each command prints are
// beside the module that words it, and use the helpers here.
import server/scenarios {
  CommandResult, check_all_or_nothing, check_concurrent, move_clock, read_file, read_file_bytes,
  run_command, write_file,
}
import ./fixtures { ReportedRun, small_run }

// Runs a test's commands on a machine with no files.
pub fn on_machine(scene: fn()) { scenarios.run(main, autostart: false, scene) }

// Runs them once this listing has been packed into the file `lab`.
pub fn with_lab(listing_text: Str, scene: fn()) {
  on_machine(() => {
    write_file("listing", listing_text)
    expect run_command("pack listing lab") == CommandResult {}
    scene()
  })
}

pub fn expect_report(listing_text: Str, expected: CommandResult) {
  with_lab(listing_text, () => expect run_command("report lab") == expected)
}

pub fn expect_impurities(run: ReportedRun, limits: Str, exit_code: u8, section: Str) {
  with_lab(run.listing, () => {
    write_file("limits", limits)
    expect run_command("report lab").stdout == run.report
    expect run_command("report lab --limits limits")
      == CommandResult { exit_code, stdout: "{run.report}\n{section}" }
  })
}

pub fn refusal(message: Str) -> CommandResult {
  CommandResult { exit_code: 2, stderr: "recheck: {message}\n" }
}

fn lab_bytes() -> List<u8> { read_file_bytes("lab") else panic("pack wrote it") }

// ## Packing

test "pack writes the listing's run" with scenarios {
  with_lab(small_run(), () => {
    expect read_file_bytes("lab") == lab_file.encode(listing.parse(small_run()))
  })
}

test "pack never replaces a file" with scenarios {
  with_lab(small_run(), () => {
    write_file("taken", "raw data")
    expect run_command("pack listing taken") == refusal(`"taken": it already exists`)
    expect read_file("taken") == "raw data"
  })
}

test "pack writes nothing from a listing with a mistake" with scenarios {
  with_lab(small_run(), () => {
    write_file("listing", "samples 1 2\nmerge")
    expect run_command("pack listing new") == refusal(`line 2: unknown keyword "merge"`)
    expect read_file("new") is none
  })
}

// ## Damaged files

test "a damaged or missing file gets no report" with scenarios {
  with_lab(small_run(), () => {
    file = lab_bytes()
    write_file("cut", file[..file.size - 13])
    expect run_command("report cut") == refusal("at byte 90: the file is cut short")
    expect run_command("report listing") == refusal("at byte 0: this isn't a laboratory file")
    expect run_command("report gone") == refusal(`"gone": no such file or folder`)
  })
}

// ## Notes

const crossing = "redraw 2027-01-05T09:00:00Z ann 2 4 1 1"

test "a note is appended, and clears no flag" with scenarios {
  with_lab(small_run(crossing), () => {
    before = lab_bytes()
    expect run_command("note lab --by Zoë 'Entry 1 is justified'") == CommandResult {}
    expect lab_bytes().starts_with(before)
    expect lab_file.decode(lab_bytes()).history[1].time == Clock.now().seconds()

    report = run_command("report lab")
    expect report.exit_code == 1
    expect report.stdout.contains("Z Zoë added a note\n     \"Entry 1 is justified\"\n")
  })
}

test "a note needs an author, some text and a whole file" with scenarios {
  with_lab(small_run(crossing), () => {
    before = lab_bytes()
    expect run_command("note lab seen").exit_code == 2
    expect run_command("note lab --by ' ' seen").exit_code == 2
    expect run_command("note lab --by bo ''").exit_code == 2
    expect lab_bytes() == before

    expect run_command("note gone --by bo seen") == refusal(`"gone": no such file or folder`)
    expect read_file("gone") is none

    write_file("lab", before[..90])
    expect run_command("note lab --by bo seen") == refusal("at byte 90: the file is cut short")
    expect lab_bytes() == before[..90]
  })
}

// This is how a byte that isn't UTF-8 reaches the program in an argument.
fn stray(byte: u8) -> Text { system.decode_file_name([byte]) }

test "a name in Latin-1 isn't saved garbled" with scenarios {
  with_lab(small_run(crossing), () => {
    expect run_command("note lab --by M{stray(0xfc)}ller seen")
      == refusal("--by: has to be UTF-8 (see --help)")
  })
}

test "no byte that isn't UTF-8 gets into a note" with scenarios {
  with_lab(small_run(crossing), () => {
    before = lab_bytes()
    for byte in 0x80..=0xff {
      words = "a{stray(u8(byte))}"
      expect run_command("note lab --by {words} seen").exit_code == 2
      expect run_command("note lab --by bo {words}").exit_code == 2
    }

    expect lab_bytes() == before
  })
}

test "a note isn't dated before 1970" with scenarios {
  with_lab(small_run(crossing), () => {
    before = lab_bytes()
    move_clock(Moment.from_seconds(-60) - Clock.now())
    expect run_command("note lab --by bo seen")
      == refusal("the clock isn't set to a year from 1970 to 9999")
    expect lab_bytes() == before
  })
}

// ## Races and crashes

test "commands at the same time act as if one ran after the other" with scenarios {
  other = each("note lab --by cy second", "report lab")
  with_lab(small_run(crossing), () => check_concurrent("note lab --by bo first", other))
}

test "whatever fails, a file is written wholly or not at all" with scenarios {
  command = each("note lab --by bo seen", "pack listing new")
  with_lab(small_run(crossing), () => check_all_or_nothing(command))
}

// ## The README

const example: [u8] = embed "../examples/batch.txt"

test "the example in the README" with scenarios {
  on_machine(() => {
    write_file("batch.txt", example)
    expect run_command("pack batch.txt batch.lab") == CommandResult {}
    expect run_command("report batch.lab").stdout.ends_with("""
      After all edits: 97.343% PASS
      ! DOUBT REMOVED BY EDITS: 96.742% FAIL with dips filled and the main peak from 17 to 30.5 s
      Edits that changed the verdict: entries 1, 3
      Edits that can't be replayed: none
      Results that are unexplained: entry 4
      Results that were reproduced: entry 2

      """)
  })
}
