// These tests run the real main on a simulated machine. The tests of what each command prints are
// beside the module that words it, and use the helpers here.
import server/scenarios {
  CommandResult, check_all_or_nothing, check_concurrent, move_clock, read_file, read_file_bytes,
  run_command, write_file,
}
import ./fixtures { ReportedRun, small_run }

// Runs a test's commands on a machine with no files.
pub fn on_machine(scene: fn()) { scenarios.run(main, autostart: false, scene) }

// Runs them once this listing has been packed into the file `lab`.
pub fn with_lab(listing_text: Str, scene: fn()) {
  on_machine(() => {
    write_file("listing", listing_text)
    expect run_command("pack listing lab") == CommandResult {}
    scene()
  })
}

pub fn expect_report(listing_text: Str, expected: CommandResult) {
  with_lab(listing_text, () => expect run_command("report lab") == expected)
}

pub fn expect_impurities(run: ReportedRun, limits: Str, exit_code: u8, section: Str) {
  with_lab(run.listing, () => {
    write_file("limits", limits)
    expect run_command("report lab").stdout == run.report
    expect run_command("report lab --limits limits")
      == CommandResult { exit_code, stdout: "{run.report}\n{section}" }
  })
}

pub fn refusal(message: Str) -> CommandResult {
  CommandResult { exit_code: 2, stderr: "recheck: {message}\n" }
}

fn lab_bytes() -> List<u8> { read_file_bytes("lab") else panic("pack wrote it") }

// ## Packing

test "pack writes the listing's run" with scenarios {
  with_lab(small_run(), () => {
    expect read_file_bytes("lab") == lab_file.encode(listing.parse(small_run()))
  })
}

test "pack never replaces a file" with scenarios {
  with_lab(small_run(), () => {
    write_file("taken", "raw data")
    expect run_command("pack listing taken") == refusal(`"taken": it already exists`)
    expect read_file("taken") == "raw data"
  })
}

test "pack writes nothing from a listing with a mistake" with scenarios {
  with_lab(small_run(), () => {
    write_file("listing", "samples 1 2\nmerge")
    expect run_command("pack listing new") == refusal(`line 2: unknown keyword "merge"`)
    expect read_file("new") is none
  })
}

// ## Damaged files

test "a damaged or missing file gets no report" with scenarios {
  with_lab(small_run(), () => {
    file = lab_bytes()
    write_file("cut", file[..file.size - 13])
    expect run_command("report cut") == refusal("at byte 90: the file is cut short")
    expect run_command("report listing") == refusal("at byte 0: this isn't a laboratory file")
    expect run_command("report gone") == refusal(`"gone": no such file or folder`)
  })
}

// ## Notes

const crossing = "redraw 2027-01-05T09:00:00Z ann 2 4 1 1"

test "a note is appended, and clears no flag" with scenarios {
  with_lab(small_run(crossing), () => {
    before = lab_bytes()
    expect run_command("note lab --by Zoë 'Entry 1 is justified'") == CommandResult {}
    expect lab_bytes().starts_with(before)
    expect lab_file.decode(lab_bytes()).history[1].time == Clock.now().seconds()

    report = run_command("report lab")
    expect report.exit_code == 1
    expect report.stdout.contains("Z Zoë added a note\n     \"Entry 1 is justified\"\n")
  })
}

test "a note needs an author, some text and a whole file" with scenarios {
  with_lab(small_run(crossing), () => {
    before = lab_bytes()
    expect run_command("note lab seen").exit_code == 2
    expect run_command("note lab --by ' ' seen").exit_code == 2
    expect run_command("note lab --by bo ''").exit_code == 2
    expect lab_bytes() == before

    expect run_command("note gone --by bo seen") == refusal(`"gone": no such file or folder`)
    expect read_file("gone") is none

    write_file("lab", before[..90])
    expect run_command("note lab --by bo seen") == refusal("at byte 90: the file is cut short")
    expect lab_bytes() == before[..90]
  })
}

// This is how a byte that isn't UTF-8 reaches the program in an argument.
fn stray(byte: u8) -> Text { system.decode_file_name([byte]) }

test "a name in Latin-1 isn't saved garbled" with scenarios {
  with_lab(small_run(crossing), () => {
    expect run_command("note lab --by M{stray(0xfc)}ller seen")
      == refusal("--by: has to be UTF-8 (see --help)")
  })
}

test "no byte that isn't UTF-8 gets into a note" with scenarios {
  with_lab(small_run(crossing), () => {
    before = lab_bytes()
    for byte in 0x80..=0xff {
      words = "a{stray(u8(byte))}"
      expect run_command("note lab --by {words} seen").exit_code == 2
      expect run_command("note lab --by bo {words}").exit_code == 2
    }

    expect lab_bytes() == before
  })
}

test "a note isn't dated before 1970" with scenarios {
  with_lab(small_run(crossing), () => {
    before = lab_bytes()
    move_clock(Moment.from_seconds(-60) - Clock.now())
    expect run_command("note lab --by bo seen")
      == refusal("the clock isn't set to a year from 1970 to 9999")
    expect lab_bytes() == before
  })
}

// ## Races and crashes

test "commands at the same time act as if one ran after the other" with scenarios {
  other = each("note lab --by cy second", "report lab")
  with_lab(small_run(crossing), () => check_concurrent("note lab --by bo first", other))
}

test "whatever fails, a file is written wholly or not at all" with scenarios {
  command = each("note lab --by bo seen", "pack listing new")
  with_lab(small_run(crossing), () => check_all_or_nothing(command))
}

// ## One file through every command

test "a file with every kind of entry is packed, reported, noted and listed" with scenarios {
  odd_listing = """
    batch ODD
    interval_ms 500
    baseline 0 0
    least_height 2
    main_peak_at 3
    least_purity 98.000
    samples 6 0 0 1960 0 0 20 40 20 0
    split 2027-01-09T09:00:00Z ann 7 | Two impurities
    split 2027-01-09T09:01:00Z ann 4
    redraw 2027-01-09T09:02:00Z bo 7 9 40 0
    result 2027-01-09T09:03:00Z bo pass 98.840 0 1 1.5000 2 4 980.0000 5 7 10.0000
    note 2027-01-09T09:04:00Z cy | Ask bo

    """
  odd_report = """
    Batch ODD
    Limit: at least 98.000% of the area in the peak at 1.5 s
    Settings: baseline from 0 to 0 µV, least height 2 µV
    ! CUT-OFF PEAK: the run starts 6 µV above its baseline
    Before any edit: 95.937% FAIL

      1. 2027-01-09T09:00:00Z ann split a peak at 3.5 s
         "Two impurities"
         95.937% FAIL -> 95.937% FAIL
    ! 2. 2027-01-09T09:01:00Z ann split a peak at 2 s
         CAN'T BE REPLAYED: it isn't inside a peak
      3. 2027-01-09T09:02:00Z bo drew a baseline from 3.5 s (40 µV) to 4.5 s (0 µV)
         95.937% FAIL -> 97.853% FAIL
    ! 4. 2027-01-09T09:03:00Z bo saved a result: 98.840% PASS
         UNEXPLAINED: the recorded edits give 97.853% FAIL
         peak from 2.5 to 3.5 s: saved 10.0000 µV·s, recalculated 20.0000
         peak from 3.5 to 4.5 s: not saved, recalculated 0.0000 µV·s
      5. 2027-01-09T09:04:00Z cy added a note
         "Ask bo"

    After all edits: 97.853% FAIL
    Edits that changed the verdict: none
    Edits that can't be replayed: entry 2
    Results that are unexplained: entry 4
    Results that were reproduced: none

    """
  odd_peaks = """
    From (s)  To (s)  Area (µV·s)
           0     0.5       1.5000
           1       2     980.0000  main peak
         2.5     3.5      20.0000
         3.5     4.5      20.0000
       Total            1021.5000
    Purity: 95.937% FAIL

    """

  with_lab(odd_listing, () => {
    expect run_command("report lab") == CommandResult { exit_code: 1, stdout: odd_report }
    expect run_command("note lab --by 'Cy Okafor' 'Entry 4 needs an investigation'")
      == CommandResult {}
    expect run_command("peaks lab --after 1") == CommandResult { stdout: odd_peaks }
    expect run_command("pack listing lab") == refusal(`"lab": it already exists`)
    expect run_command("report listing") == refusal("at byte 0: this isn't a laboratory file")
  })
}

// ## The README

const readme: [u8] = embed "../README.md"
const example_listing: [u8] = embed "../examples/batch.txt"
const example_limits: [u8] = embed "../examples/usual.lim"

// Runs a command, which has to be in the README, and returns what it prints.
fn run_as_shown(arguments: Str, exit_code: u8) -> Text {
  expect is_in_readme("tmp/recheck {arguments}")
  result = run_command(arguments)
  expect result.exit_code == exit_code and result.stderr == ""
  result.stdout
}

// The README indents each example.
fn is_in_readme(example: Str) -> Bool {
  lines = example.lines().map(line => if line.is_empty() { "" } else { "    {line}" })
  readme.contains("\n{lines.join("\n")}\n")
}

test "every example in the README runs as shown" with scenarios {
  on_machine(() => {
    write_file("examples/batch.txt", example_listing)
    write_file("examples/usual.lim", example_limits)
    write_file("tmp/recheck", "")  // This stands for the build, which makes the folder.
    expect run_as_shown("pack examples/batch.txt tmp/batch.lab", 0) == ""

    report = run_as_shown("report tmp/batch.lab", 1)
    expect is_in_readme(report) and report.ends_with("""
      After all edits: 97.343% PASS
      ! DOUBT REMOVED BY EDITS: 96.742% FAIL with dips filled and the main peak from 17 to 30.5 s
      Edits that changed the verdict: entries 1, 3
      Edits that can't be replayed: none
      Results that are unexplained: entry 4
      Results that were reproduced: entry 2

      """)

    with_limits = run_as_shown("report tmp/batch.lab --limits examples/usual.lim", 1)
    expect with_limits.starts_with(report) and is_in_readme(with_limits[report.size..])
    expect run_as_shown("report tmp/batch.lab --brief", 1).starts_with(report)
    expect run_as_shown("peaks tmp/batch.lab --after 1", 0).ends_with("Purity: 96.743% FAIL\n")

    note = `note tmp/batch.lab --by "Cy Okafor" "Entry 4 needs an investigation"`
    expect run_as_shown(note, 0) == ""
  })
}
