// The command line. This is the only module that reads or writes anything.
import cli
import io
import system
import unicode
import ./lab_file
import ./limits { Limits }
import ./limits_file
import ./listing
import ./peak_table
import ./replay
import ./review { Review }
import ./runs { Entry, EntryTime, Run }
import ./text_line

// A file is only ever written by making a new one, or by adding a note to the end of one.
claim never uses files except [files.read, io.save_new, io.update]
claim never uses io.update except [add_note]

// Rechecks a chromatogram's results from its raw signal and edit history.
data Recheck { command: Command }

type Command =
  | report(file: cli.File, ReportOptions)  // replay the edits, and check each saved result
  | peaks(file: cli.File, PeaksOptions)  // list the recalculated peaks and their areas
  | note(file: cli.File, text: Words, NoteOptions)  // append a review note
  | pack(listing: cli.File, file: cli.File)  // make a new laboratory file from a text listing

data ReportOptions {
  limits: cli.File?,  // also check each impurity against the limits in this file
  brief: Bool,        // leave out baselines that were drawn again, unless they changed a verdict
}

data PeaksOptions {
  after: Size?,  // stop after this entry of the report, or with 0 before any edit
}

data NoteOptions {
  by: Words,  // the reviewer's name
}

// An argument's bytes that aren't UTF-8 arrive as escapes, which mustn't be saved as if they were
// text.
type Words = Text
  where not unicode.trim(it).is_empty(), "can't be blank",
    system.raw_name_bytes(it) == it.bytes, "has to be UTF-8"

Recheck is cli.Cli { command as "COMMAND" }
ReportOptions is cli.Cli { limits as "--limits LIMITS" }
NoteOptions is cli.Cli { by as "--by NAME" }
PeaksOptions is cli.Cli { after as "--after ENTRY" }

data NoSuchEntry { number: Int, count: Int }
data WrongClock {}

const exit_ok: u8 = 0
const exit_flagged: u8 = 1
const exit_error: u8 = 2

fn main() -> u8 {
  // An error can't pass for a file with nothing to flag, and nor can a flag be lost on the way out.
  claim every perform(_) returned code { result == code }
  claim if perform failed _ { result == 2 }

  // The command that's carried out is the one that was typed, and there's no other way to a note.
  claim after cli.read<Recheck> returned typed { perform(typed.command) called }
  claim before perform(command) {
    any cli.read<Recheck> returned typed { command == typed.command }
  }

  claim perform.calls.size <= 1
  claim never uses files except [perform]

  options = cli.read<Recheck>("recheck") catch e { return cli.report(e) }
  perform(options.command) catch e {
    message = match e {
      io.Error(problem) => "{problem}"
      lab_file.Damage(damage) => "at byte {damage.offset}: {damage.flaw.message}"
      NoSuchEntry(missing) => "there's no entry {missing.number}: the file has {missing.count}"
      WrongClock(_) => "the clock isn't set to a year from 1970 to 9999"
      text_line.Mistake(mistake) => mistake.message
    }

    io.report(exit_error, "recheck: {system.unquoted_line(message)}")
  }
}

fn perform(command: Command) -> u8 {
  claim if fails and command is :report(file, options) {
    print_report(file.path(), options.limits?.path(), options.brief) failed _
  }

  claim if succeeds and command is :report(file, options) {
    any print_report(path, limits_path, is_brief) returned code {
      path == file.path()
        and limits_path == options.limits?.path()
        and is_brief == options.brief
        and result == code
    }
  }

  claim if succeeds and command is :peaks(file, options) {
    print_peaks(file.path(), options.after) returned _
  }

  // A note that's reported as done was added, and just once.
  claim if succeeds and command is :note(_, _, _) { add_note returned _ }
  claim add_note.calls.size <= 1

  // No other command changes a file that's there.
  claim before add_note(path, author, text) {
    command is :note(file, words, options)
      and path == file.path()
      and author == options.by
      and text == words
  }

  match command {
    :report(file, options) => print_report(file.path(), options.limits?.path(), options.brief)
    :peaks(file, options) => print_peaks(file.path(), options.after)
    :note(file, text, options) => add_note(file.path(), options.by, text)
    :pack(source, file) => pack(source.path(), file.path())
  }
}

fn print_report(path: Path, limits_path: Path?, is_brief: Bool) -> u8 {
  // What's printed is the review of just these files, and any flag in it sets the exit code.
  claim if succeeds {
    any Review.new(run, limits) returned review {
      was_read_from(run, path)
        and were_read_from(limits, limits_path)
        and io.printed() == review.text(is_brief).bytes
        and result == if review.has_flag() { 1 } else { 0 }
    }
  }

  // A whole file is never refused its report, unless it's for its limits.
  claim if fails {
    (io.read(path, _) failed _)
      or (any io.read(from, _) returned file {
        from == path and not (lab_file.decode(file) succeeds)
      })
      or (limits_path is some(source)
        and ((io.read(source, _) failed _) or limits_file.parse failed _))
      or io.write_stdout failed _
  }

  run = lab_file.decode(io.read(path))
  limits = limits_path.map(source => limits_file.parse(io.read(source)))
  review = Review(run, limits)
  io.write_stdout(review.text(is_brief))
  if review.has_flag() { exit_flagged } else { exit_ok }
}

fn print_peaks(path: Path, after: Size?) -> u8 {
  // The table is of this file's peaks, after just the entries that were asked for.
  claim if succeeds {
    any io.read(from, _) returned file {
      from == path
        and lab_file.decode(file) returns run
        and any replay.integration_after(start, history) returned integration {
          run.starts_as(start)
            and history == run.history[..after else run.history.size]
            and io.printed() == peak_table.text_of(integration, run.settings).bytes
        }
    }
  }

  run = lab_file.decode(io.read(path))
  number = after else run.history.size
  if number > run.history.size { fail NoSuchEntry { number, count: run.history.size } }

  integration = replay.integration_after(run.automatic_integration(), run.history[..number])
  io.write_stdout(peak_table.text_of(integration, run.settings))
  exit_ok
}

// The file is replaced in one step, so a crash can't leave half a note in it. Reviewers who add
// notes at the same time take turns.
fn add_note(path: Path, author: Str, text: Str) -> u8 {
  claim io.update.calls.size <= 1
  claim if succeeds { io.update(path: path) returned _ }

  time = EntryTime.of(Clock.now().seconds()) else fail WrongClock {}
  io.update(path, found => {
    claim if succeeds { found is some(file) and result.starts_with(file) }

    // What's saved reads back as the same run, with just this reviewer's note after its history.
    claim if succeeds {
      spec added = Entry { time, author, action: :noted, comment: text }
      found is some(file)
        and lab_file.is_extended(lab_file.decode(file), added, lab_file.decode(result))
    }

    note = Entry { time, author, action: :noted, comment: text }
    lab_file.with_entry(found else fail io.error(path, :missing), note)
  })

  exit_ok
}

// This never replaces a file, which might be the only copy of a run.
fn pack(source: Path, path: Path) -> u8 {
  io.save_new(path, lab_file.encode(listing.parse(io.read_text(source))))
  exit_ok
}

// ## What was read

spec fn was_read_from(run: Run, path: Path) -> Bool {
  any io.read(from, _) returned file {
    from == path
      and any lab_file.decode(bytes) returned decoded { bytes == file and decoded == run }
  }
}

spec fn were_read_from(limits: Limits?, path: Path?) -> Bool {
  if path is some(source) {
    any io.read(from, _) returned file {
      from == source
        and any limits_file.parse(bytes) returned parsed { bytes == file and parsed == limits }
    }
  } else {
    limits is none
  }
}
