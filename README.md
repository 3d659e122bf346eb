# recheck

Recalculates a chromatogram's peak areas from the raw signal in a binary laboratory file. It replays
the analysts' splits and redrawn baselines in order, shows which of them moved the batch across its
purity limit, and flags each saved result that they don't explain. It also flags a pass that rests on
a dip in the signal, or on an impurity that's joined to the main peak, even if an edit hides that.
Given a specification's limits on impurities, it checks each of those in the same way.

## Running it
`stet build` writes the program to tmp/main. With that on your PATH as `recheck`:

    recheck pack examples/batch.txt batch.lab    # make a laboratory file from a text listing
    recheck report batch.lab                     # replay its history
    recheck report batch.lab --limits usual.lim  # and check each impurity too
    recheck report batch.lab --brief             # leave out baselines that were drawn again
    recheck peaks batch.lab --after 1            # the areas after entry 1, or without it the latest
    recheck note batch.lab --by "Cy Okafor" "Entry 4 needs an investigation"

The report marks what needs attention with `!`:

    Batch PCM-2701
    Limit: at least 97.000% of the area in the peak at 25 s
    Settings: baseline from 100 to 140 µV, least height 50 µV
    Before any edit: 98.213% PASS

    ! 1. 2027-01-05T09:12:00Z ann split a peak at 30.5 s
         "Shoulder on the main peak"
         VERDICT CHANGED: 98.213% PASS -> 96.743% FAIL
      2. 2027-01-05T09:14:00Z ann saved a result: 96.743% FAIL
         reproduced
    ! 3. 2027-01-05T16:40:00Z bo drew a baseline from 30.5 s (600 µV) to 37.5 s (125 µV)
         "Tail of the main peak"
         VERDICT CHANGED: 96.743% FAIL -> 97.343% PASS
    ! 4. 2027-01-05T16:45:00Z bo saved a result: 98.028% PASS
         UNEXPLAINED: the recorded edits give 97.343% PASS
         peak from 30.5 to 37.5 s: saved 431.5000 µV·s, recalculated 2321.5000

    After all edits: 97.343% PASS
    ! DOUBT REMOVED BY EDITS: 96.742% FAIL with dips filled and the main peak from 17 to 30.5 s
    Edits that changed the verdict: entries 1, 3
    Edits that can't be replayed: none
    Results that are unexplained: entry 4
    Results that were reproduced: entry 2

`report` exits with 0 if nothing is flagged, and with 1 if anything is. A FAIL isn't a flag, so a batch
that simply fails exits with 0. Every command exits with 2 for a damaged file or another error.

[FORMAT.md](FORMAT.md) defines the file, the listing, the limits file and the arithmetic.
[NOTES.md](NOTES.md) has the choices that were made where the specification is silent.

## Runs that are cut off
If the last sample is above the settings' baseline by at least the least height, and by at least 1 µV,
the rest of its peak wasn't recorded. Whatever the verdict or the edits, the report says so directly
under "Settings":

    ! CUT-OFF PEAK: the run ends 100 µV above its baseline

The first sample gets the same check, with `starts`, and its line comes first.

## Brief reports
`report --brief` leaves out the earlier tries. An entry is one if it's a baseline, and the very next
entry is a baseline with exactly the same author, start and end. The other entries keep their numbers
and their wording, and the summary gets one more line:

    Tries that were left out: entries 1, 2

**A try that changed a verdict is still listed,** and isn't named in that line. That goes for the
purity's verdict, and with `--limits` for any impurity limit's. The rest of the summary, the exit code
and the lines about impurities are as in the full report. So the summary may name a try that was left
out, if it can't be replayed.

## The second look
When the verdict after all edits is PASS, `report` works the purity out once more from the final
peaks, with two changes together:

- **Dips are filled.** In every peak, its ends included, a sample that's below that peak's baseline
  counts as the baseline's level there, rounded up to a whole µV. A sample that two peaks share is
  filled for each by its own baseline.
- **The main peak is cut at every valley,** as splits would cut it. The part that holds the settings'
  position is then the main peak, and the other parts stay in the total. A valley is a sample
  strictly inside the main peak from which, in each direction and within that peak, the raw signal
  gets higher by at least the least height, and by at least 1 µV, before it gets any lower. So each
  sample of a flat floor is one.

If that purity, rounded down as usual, is below the limit, the report flags it, with the ends of the
cut main peak:

    After all edits: 98.901% PASS
    ! DOUBTFUL PASS: 90.000% FAIL with dips filled and the main peak from 0 to 2 s

The peaks from before any edit get the same look. If the purity passes both then and after all edits,
but is doubtful only before, the report gives the earlier figures in that same place:

    ! DOUBT REMOVED BY EDITS: 95.647% FAIL with dips filled and the main peak from 0 to 2 s

The verdict stays as it was, and so do the areas that `peaks` lists and that saved results must match.

## Impurities
`report --limits` takes a text file such as this, with times in seconds and limits in percent:

    ignore 0 2
    named A 5.5 7 0.2
    unnamed 0.1
    total 0.5
    threshold 0.05

After the usual report and an empty line, it adds:

    Impurities before any edit: FAIL
    ! Entry 1 moved unnamed: 0.160% FAIL -> 0.080% PASS
    ! Entry 2 moved A: 0.240% FAIL -> 0.181% PASS
    Impurities after all edits: PASS
    ! DOUBTFUL IMPURITY: A 0.211% FAIL
      A: 0.181% PASS, limit 0.200%, window 5.5 to 7 s
      unnamed: 0.081% PASS, limit 0.100%
      total: 0.341% PASS, limit 0.500%, threshold 0.050%
      peak from 0 to 2 s: ignored, window 0 to 2 s
      peak from 3 to 5 s: main
      peak from 5 to 7 s: A 0.181%
      peak from 7 to 9 s: unnamed 0.081%
      peak from 9 to 11 s: unnamed 0.081%
      peak from 11 to 13 s: unnamed 0.041%, not in the total

- **Peaks.** The main peak is always main. Another is ignored if it lies wholly inside one ignore
  window, ends included. Otherwise it takes the name whose window holds its top (FROM ≤ top < TO), or
  is unnamed. Its top is its highest raw sample, leaving out its last, and the earliest on a tie.
- **Shares** are of the area of all the peaks that aren't ignored, rounded up to 0.001%, and pass at or
  under their limits. A name's is that of its peaks' summed area, and `unnamed` is the largest unnamed
  peak's. With no such peaks, either is 0. `total` is the share of the summed area of the names and
  unnamed peaks whose share is above the threshold.
- **The impurities pass** if every limit does. The purity's three reasons for NO VERDICT apply to every
  limit at once, without the ignored peaks. A final NO VERDICT ends the output.
- **A named window that ends after the last sample** is flagged, whatever the verdict. Its line is
  directly above "Impurities before any edit", in the limits' order, and reads
  `! WINDOW PAST THE RUN: G ends at 9 s, and the run at 5 s`.
- **Each edit** gets a `!` line for each limit whose verdict it changes, to or from NO VERDICT too.
- **A final PASS gets the second look,** whatever the purity's verdict, in two ways. Both have the
  dips filled. In the first, all that's cut off before the main peak counts as one more peak, and all
  that's cut off after it as another. In the second, every peak, the main one included, is cut at each
  of its own valleys, and each part counts as a peak. A limit that fails either way gets one
  `DOUBTFUL IMPURITY` line, with the larger of its two shares.
- **If the impurities also pass before any edit,** those peaks get the second look too. Each limit that's
  doubtful only then gets a line such as `! DOUBT REMOVED BY EDITS: unnamed 4.353% FAIL`, in the limits'
  order, after any `DOUBTFUL IMPURITY` lines.

Any `!` line makes `report` exit with 1, and a plain FAIL doesn't. A mistake in the limits file exits
with 2, prints no report, and names the line or what's missing.

## Limits
- A shoulder with no valley, or an impurity under the least height, isn't found. A notch that's
  shallower than the least height on either side is no valley.
- A steep drift can hide a valley, since valleys are sought in the raw signal. `0 900 50 60 0` is a
  doubtful pass, but the same heights over a baseline from 40 to 0 µV pass unflagged.
- The second look rounds a filled sample up, so each one gives its peak up to 1 µV that isn't there.
  That can carry a pass if the main peak is small and has a long tail under a sloping baseline. Take
  `0 600`, a thousand 1s and `0 20 -38 0`, with the main peak's baseline redrawn from 1 to 2 µV. It
  passes a limit of 98% unflagged, and filled exactly it would be under 97%. The impurities'
  second look has the same rounding.
- A way of the impurities' second look that's left with no area fails no limit. That happens when every
  part that has any area is inside an ignore window.
- A mistaken window that's within the run, or an ignore window that's too wide, is shown but not
  flagged.
- A time in a limits file has to fit in 64 bits as milliseconds, which is far beyond the longest run.
- Other software has to close a file before a note is added, or its later edits are lost. `note`
  replaces the file, and a program that has it open goes on writing to the old copy.
- A listing that's cut short may still pack, since it has no count or last line. A run that stops
  between two peaks isn't flagged as cut off.
- Forgery, or a file that's cut back to an earlier version, isn't detected. The checksums catch
  damage, but anyone who can rewrite the file can recalculate them, so keep the originals where
  analysts can't.

## What's proved
These hold for any file, unless one of the checks at run time, below, stops the program. They cover
what's calculated, and which lines are printed and flagged. The numbers, names and verdicts as
they're printed are only tested, and so is reading the command line, a listing or a limits file.

**Peaks and areas**
- The automatic peaks are just those that FORMAT.md defines. No sample that's tall enough is left
  out, and two that have a return to the baseline between them are never in the same peak.
- A split leaves the total area exactly as it was, and no two peaks ever overlap.
- A peak's area is the trapezoid area between the raw samples and its baseline, to within
  0.0001 µV·s.
- A batch passes only if no peak's area is negative, and the main peak's unrounded share reaches the
  limit. Within a peak, signal that's below the baseline does count against the rest.

**The report,** up to where the impurities begin
- `report` replays the whole history of the file that it's given, over that file's samples and
  automatic peaks, and against that file's limit.
- A saved result is flagged exactly when its peaks, areas, purity or verdict differ from what the
  edits before it give.
- An edit is marked as changing the purity's verdict exactly when it does. If the verdict after all
  edits differs from the one before any, some edit is marked.
- A full report lists every entry by its number. `--brief` leaves out just the earlier tries that
  changed no verdict, neither the purity's nor a given limit's, and names just those, in order, in the
  summary's last line.
- Each listed entry that's flagged has `!` before its number, and under that `VERDICT CHANGED`,
  `CAN'T BE REPLAYED` or `UNEXPLAINED`, whichever applies. No other entry gets a `!`, whatever text the
  file holds.
- An edit that changed any verdict is always listed, and so is an unexplained result.
- There's a `! CUT-OFF PEAK:` line, directly under "Settings", for just those ends of the run that are
  cut off. So in a report with no flag, no automatic peak is still at the least height where it starts
  or ends.
- A finished report exits with 1 if anything is flagged, even an entry that's left out, and otherwise
  with 0. If the file can't be read or the report can't be written, it exits with 2.
- A whole, readable file always gets a report, unless the output can't be written, or the limits file
  can't be read or is refused.

**The second look** at the purity
- A batch is called doubtful exactly when its verdict after all edits is PASS, and the second look at
  its final peaks, with the file's least height, is below the limit.
- There's then one line that begins `! DOUBTFUL PASS:`, directly under "After all edits", and the
  report exits with 1. Otherwise there's none, whatever text the file holds.
- Likewise, there's one `! DOUBT REMOVED BY EDITS:` line there exactly when the purity passes before any
  edit and after all of them, and is doubtful only before.
- If the pass was doubtful before any edit, the report exits with 1, whatever the edits.
- If a batch passes a limit of, say, 98% and isn't doubtful, no stretch of another peak has over 2% of
  the total area, whatever dips are beside it. Nor does a stretch of the main peak beyond a valley. That
  total has its dips filled and rounded up, which can flatter a small main peak (see "Limits").
- A batch with no dip, and no valley in its main peak, is never doubtful.

**Impurities**
- Each peak is main, ignored, named or unnamed as described above, before and after every edit. So only
  a peak that's wholly inside an ignore window is ignored.
- Each limit's share is the exact one rounded up, and it passes just when the exact share is at or
  under the limit.
- In a pass, no named or unnamed peak has an exact share above the loosest of the named and unnamed
  limits. With no threshold, those peaks together are within the `total` limit.
- Just the named windows that end after the last sample get a `! WINDOW PAST THE RUN:` line.
- An edit gets one `! Entry N moved` line for each limit whose verdict it changes, even in a brief
  report.
- If the impurities pass after all edits, each limit that fails either way of their second look gets
  one `! DOUBTFUL IMPURITY:` line. If none does, each part between valleys, with its dips filled, is
  within the limit that it would have as a peak of its own.
- If they pass before any edit too, each limit that's doubtful only then gets one
  `! DOUBT REMOVED BY EDITS:` line. If any was doubtful then, the report exits with 1, whatever the
  edits.
- Those lines come in order, and no other line about the impurities begins with `!`, whatever text
  either file holds. That they name the right limit is proved for names in printable ASCII.
- `--limits` only adds to the end of a full report. The exit code is 1 if either part has a flag, and
  otherwise 0.

**The file**
- A file is read exactly when it's laid out as FORMAT.md says, with every checksum right and a close
  record at its end, and then it's read as the run that it holds. No file can crash or hang the
  reader, short of using up the memory. Every run that's written reads back the same.
- The bytes that `note` saves begin with every byte that it read from the file. They read back as
  the same settings, samples and entries, and then one note with the given author and text. A file
  that the reader refuses gets no note. If `note` succeeds, it has made just one such save.
- The only other way that the program writes a file is to make a new one.

**The rules on passes take the peaks and baselines as the analysts left them,** so an unflagged pass
doesn't prove that a batch is pure. An impurity that's split in two counts as two, and two that are
joined with no valley between them count as one, under one limit. Only the peaks from before any
edit and after all of them get a second look, so a doubt that one edit raises and a later one removes
isn't flagged.

The proofs go from the bytes that were read to the bytes that are handed over to be printed or saved.
They rely on FORMAT.md and the rules above being restated correctly in the claims, such as those in
src/layout.stet, src/valleys.stet and src/shares.stet.

## What's only tested
- That those claims say what FORMAT.md does. A separate model in exact fractions writes 1,000 random
  files, and has to agree with each report, and with the table from `peaks`. It also takes its
  own second look at 1,000 more, before and after their edits, against limits on both sides of each
  answer.
- The rest of the printed text: the settings, a cut-off peak's height, the summary, the purities and
  verdicts, who did what and when, and how a saved result differs. The model checks all of these.
- That the rest of a brief report reads just as the full one does, and that a series that can't be
  replayed still shows that flag. They're compared on 1,000 random histories, with and without limits.
- The rest of what's printed about impurities: the shares, verdicts, windows and threshold as they're
  written, the lists of limits and peaks, each peak's own share, and "not in the total". A model in
  exact fractions has to agree with every line of 3,000 random reports, whose windows and limits are
  drawn on their edges.
- That a flipped bit, a cut or a missing record leaves a file that's refused. No checksum can catch
  all damage.
- Reading the command line, the listing and the limits file, and that `pack` saves the listing's run.
- That a note gets the computer's time, and that crashes and simultaneous reviewers lose nothing.
- Size: a run of 5 million samples with 1,000 peaks and 4,000 edits takes under a second and about
  140 MB. With a million peaks, a split takes about 1 ms, and a baseline under all of them 50 ms.
  A report with a second look at 5 million samples takes about 0.3 s in each of eight hard shapes,
  and 170 MB, or 260 MB with 2.5 million peaks.
  With `--limits`, 5 million samples with 1,000 peaks and 4,000 edits take up to 0.6 s, or 1.4 s if
  most edits are baselines under all the peaks. Each edit then adds up every peak, so 4,000 splits among
  100,000 peaks take 1.5 s. Listing 2.5 million peaks takes 2 s and 500 MB. A second look at 5 million
  valleys takes 0.8 s and 410 MB, or 3.3 s with 1,000 names.
  `--brief` adds no time to speak of, and a series of a million tries takes 0.2 s and 240 MB.

## What's checked at run time
Overflow in the arithmetic, that positions and percentages are in range, that a pass has a main peak,
and that the report has a finding for each entry and a share for each limit. Any of these would stop
the program rather than give a wrong answer.
