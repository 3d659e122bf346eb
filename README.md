# recheck

A medicine maker tests a batch's purity with a chromatogram, a signal over time whose peaks are
substances. Analysts may split a peak or redraw the baseline under it, which changes the measured
areas, and can turn a failing batch into a passing one.

`recheck` is for the person who reviews that work. It recalculates the areas from the raw signal in a
laboratory file, and replays the edits in order. It shows which edits changed the verdict, and flags
each saved result that they don't explain.

## Checking a batch
Run these in the project's folder. The first two build the program, and make a laboratory file from
an example's text listing.

    stet build -o tmp/recheck
    tmp/recheck pack examples/batch.txt tmp/batch.lab
    tmp/recheck report tmp/batch.lab

The report marks what needs attention with `!`:

    Batch PCM-2701
    Limit: at least 97.000% of the area in the peak at 25 s
    Settings: baseline from 100 to 140 µV, least height 50 µV
    Before any edit: 98.213% PASS

    ! 1. 2027-01-05T09:12:00Z ann split a peak at 30.5 s
         "Shoulder on the main peak"
         VERDICT CHANGED: 98.213% PASS -> 96.743% FAIL
      2. 2027-01-05T09:14:00Z ann saved a result: 96.743% FAIL
         reproduced
    ! 3. 2027-01-05T16:40:00Z bo drew a baseline from 30.5 s (600 µV) to 37.5 s (125 µV)
         "Tail of the main peak"
         VERDICT CHANGED: 96.743% FAIL -> 97.343% PASS
    ! 4. 2027-01-05T16:45:00Z bo saved a result: 98.028% PASS
         UNEXPLAINED: the recorded edits give 97.343% PASS
         peak from 30.5 to 37.5 s: saved 431.5000 µV·s, recalculated 2321.5000

    After all edits: 97.343% PASS
    ! DOUBT REMOVED BY EDITS: 96.742% FAIL with dips filled and the main peak from 17 to 30.5 s
    Edits that changed the verdict: entries 1, 3
    Edits that can't be replayed: none
    Results that are unexplained: entry 4
    Results that were reproduced: entry 2

`report` exits with 1 if anything is flagged, and otherwise with 0. **Exit code 0 doesn't mean that the
batch passes,** since neither FAIL nor NO VERDICT is a flag. Every command exits with 2 for a damaged
file or another error.

To check each impurity too, give it a limits file, such as [examples/usual.lim](examples/usual.lim):

    tmp/recheck report tmp/batch.lab --limits examples/usual.lim

That prints the same report, and then this:

    Impurities before any edit: PASS
    ! Entry 1 moved A: 0.000% PASS -> 1.482% FAIL
    ! Entry 1 moved total: 0.970% PASS -> 2.452% FAIL
    ! Entry 3 moved A: 1.482% FAIL -> 0.866% PASS
    ! Entry 3 moved total: 2.452% FAIL -> 1.842% PASS
    Impurities after all edits: PASS
    ! DOUBT REMOVED BY EDITS: A 1.482% FAIL
    ! DOUBT REMOVED BY EDITS: total 2.452% FAIL
      A: 0.866% PASS, limit 1.000%, window 31 to 35 s
      unnamed: 0.976% PASS, limit 1.000%
      total: 1.842% PASS, limit 2.000%, threshold 0.050%
      peak from 5.5 to 12.5 s: ignored, window 0 to 13 s
      peak from 17 to 30.5 s: main
      peak from 30.5 to 37.5 s: A 0.866%
      peak from 42.5 to 52.5 s: unnamed 0.976%

You can also get a brief report, list the areas after any entry, or add a review note. A brief report
leaves out a baseline that its author drew again straight away, unless it changed a verdict.

    tmp/recheck report tmp/batch.lab --brief
    tmp/recheck peaks tmp/batch.lab --after 1
    tmp/recheck note tmp/batch.lab --by "Cy Okafor" "Entry 4 needs an investigation"

## What each `!` line means
Three of the flags come from a *second look* at a pass. It fills the dips where the signal is below a
baseline, which could cancel an impurity's area, and it cuts peaks at their valleys, where an impurity
could be joined to another peak. It changes no verdict or area.

| The line, or the entry under it, says | It means |
|-|-|
| `CUT-OFF PEAK` | The run starts or ends partway up a peak, so some of that peak wasn't recorded. |
| `VERDICT CHANGED` | This edit changed the purity's verdict. |
| `CAN'T BE REPLAYED` | This edit can't be made, like a split outside any peak, so it changes nothing. |
| `UNEXPLAINED` | This saved result isn't exactly what the edits before it give. |
| `DOUBTFUL PASS` | The purity passes after all edits, but fails the second look. |
| `DOUBTFUL IMPURITY` | The impurities pass after all edits, but this limit fails the second look. |
| `DOUBT REMOVED BY EDITS` | The pass survives the second look now, but didn't before any edit. |
| `Entry N moved` | That edit changed the verdict of this limit on impurities. |
| `WINDOW PAST THE RUN` | This impurity's time window ends after the run does, so it could be missed. |

[REPORT.md](REPORT.md) has the exact rules. [FORMAT.md](FORMAT.md) defines the files and the
arithmetic, and [NOTES.md](NOTES.md) has the choices that were made where the specification is silent.

## Limits
A pass with no flag doesn't prove that a batch is pure.

**Some things are taken on trust.**
- The settings are shown, but nothing checks them against a method, and an impurity under their least
  height isn't found.
- A mistaken window that's within the run, or an ignore window that's too wide, is shown but not
  flagged. If `--limits` is given twice, the first file is dropped without a warning.
- Anyone can give any author's name, even one that makes a note read like someone else's entry.
- A listing that's cut short may still pack, since it has no count or last line. A run that stops
  between two peaks isn't flagged as cut off, and may pass without its later impurities.
- Forgery, or a file that's cut back to an earlier version, isn't detected. The checksums catch damage,
  but anyone who can rewrite the file can recalculate them, so keep the originals where analysts can't.

**The second look can miss an impurity.**
- It's taken before any edit and after all of them, and not in between. So a doubt that one edit raises
  and a later one removes isn't flagged.
- It takes the peaks and baselines as they stand. An impurity that's split in two counts as two, and two
  that are joined with no valley between them count as one, under one limit.
- It doesn't find a shoulder with no valley. A notch that's shallower than the least height on either
  side is no valley.
- A steep drift can hide a valley, since valleys are sought in the raw signal. The samples
  `0 900 50 60 0` are a doubtful pass, but the same heights over a baseline from 40 to 0 µV pass
  unflagged.
- It rounds each filled sample up by less than 1 µV, for the purity and the impurities alike. That can
  carry a pass if the main peak is small and has a long tail under a sloping baseline. Take `0 600`,
  a thousand 1s and `0 20 -38 0`, with the main peak's baseline redrawn from 1 to 2 µV. It passes a
  limit of 98% unflagged, though filled exactly it would be under 97%.
- Of its two ways of cutting the impurities, one that's left with no area fails no limit. That happens
  when every part that has any area is inside an ignore window.

**There are some practical limits too.**
- Other software has to close a file before a note is added, or its later edits are lost. `note`
  replaces the file, and a program that has it open goes on writing to the old copy.
- A time in a limits file has to fit in 64 bits as milliseconds, which is far beyond the longest run.
- A run of 5 million samples with 1,000 peaks and 4,000 edits takes under a second and about 140 MB.
  `--limits` is slower, and can take several seconds and 500 MB if there are very many peaks or edits.

## What's proved
These hold for any file. They cover what's calculated, and which lines are printed and flagged.

**The areas and verdicts are right.**
- The automatic peaks are just those that FORMAT.md defines, and no two peaks ever overlap.
- A peak's area is the trapezoid area between the raw samples and its baseline, to within 0.0001 µV·s.
  A split leaves the total area exactly as it was.
- The purity passes only if no peak's area is negative, and the main peak's unrounded share reaches
  the limit.
- Each peak is main, ignored, named or unnamed as REPORT.md says, and an impurity limit passes just
  when its exact share is at or under the limit. In a pass, no named or unnamed peak is above the
  loosest limit on a single impurity, and with no threshold they're together within the total.

**The flags are right.**
- `report` replays the whole history of the file that it's given, against that file's limit and any
  limits file's.
- Each flag in the table is raised exactly when REPORT.md and the table say, and is printed unless a
  brief report leaves out its entry. Nothing else gets a `!`, whatever text either file holds.
  That a line names the right impurity limit is proved for names in printable ASCII.
- A full report lists every entry. A brief one leaves out just the earlier tries that changed no
  verdict, and names them. So an edit that changed any verdict is always listed, and so is an
  unexplained result.
- A finished report exits with 1 if anything is flagged, even an entry that's left out, and otherwise
  with 0. A whole, readable file always gets one, unless the limits file can't be read or is refused,
  or the output can't be written. Each of those exits with 2.

**The second look does its job.**
- If a pass was doubtful before any edit, the report exits with 1, whatever the edits.
- If a batch passes a limit of, say, 98% and isn't doubtful, no stretch of another peak has over 2% of
  the total area with its dips filled. Nor does a stretch of the main peak beyond a valley.
- If the impurities pass and none is doubtful, each part between valleys, with its dips filled, is
  within the limit that it would have as a peak of its own.
- The purity is never doubtful for peaks that have no dip, and no valley in the main one.

**The file is safe.**
- A file is read exactly when it's laid out as FORMAT.md says, with every checksum right, and then it's
  read as the run that it holds. No file can crash or hang the reader, short of using up the memory.
  Every run that's written reads back the same.
- `note` keeps every byte that it read, and adds just one note with the given author and text. A file
  that's refused gets no note. The only other way that the program writes a file is to make a new one.

The proofs go from the bytes that were read to the bytes that are handed over to be printed or saved.
They rely on the claims in src/ restating the rules correctly. A few things are checked at run time
instead, such as overflow, that positions and percentages are in range, and that a pass has a main
peak. Any of those would stop the program rather than give a wrong answer.

## What's only tested
- The numbers, names, times and verdicts as they're printed are only tested, and so are the summary,
  the lists of limits and peaks, and how a saved result differs. A separate model in exact fractions
  has to agree on 5,000 random runs, which also checks that the claims say what the documents do.
- Tests check that `--limits` only adds to the end of a full report, and that the rest of a brief
  report reads just as the full one does.
- Reading the command line, a listing or a limits file is only tested, and so is `pack`.
- Tests check that a flipped bit, a cut or a missing record leaves a file that's refused. No checksum
  can catch all damage.
- Tests check that a note gets the computer's time, and that crashes and simultaneous reviewers lose
  nothing.
- Speed is only tested, on runs of 5 million samples.

`stet prove` checks the proofs, and `stet test --scripts` runs all the tests.
