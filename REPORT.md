# How a report is worked out

README.md says what each flag means. This page has the exact rules behind them, and goes on from the
peaks, areas and purity that FORMAT.md defines. A *climb* here is a rise of at least the settings'
least height, and of at least 1 µV.

## Runs that are cut off
A run is cut off at its first or last sample if it takes a climb to get there from the settings'
baseline. Each such end gets a `CUT-OFF PEAK` line directly under "Settings", with the start's first,
whatever the verdict or the edits.

## The second look
The second look changes no verdict, and none of the areas that `peaks` lists or that saved results
must match. It fills dips, and cuts peaks at valleys as splits would cut them.

- **Dips are filled** in every peak, its ends included. A sample that's below that peak's baseline
  counts as the baseline's level there, rounded up to a whole µV. A sample that two peaks share is
  filled for each by its own baseline.
- **A valley** is a sample strictly inside a peak from which, in each direction and within that peak,
  the raw signal makes a climb before it gets any lower. So each sample of a flat floor is one.

**For the purity,** the main peak is cut at every valley. The part that holds the settings' position
is then the main peak, and the other parts stay in the total. A pass is doubtful if that purity,
rounded down as usual, is below the limit.

**For the impurities,** there are two ways, and both have the dips filled. In the first, all that's cut
off before the main peak counts as one more peak, and all that's cut off after it as another. In the
second, every peak, the main one included, is cut at each of its own valleys, and each part counts as a
peak. A limit is doubtful if it fails either way, and is shown with the larger of its two shares.

**Only a final PASS gets the look.** The purity's verdict decides that for the purity, and the
impurities' for the impurities. The final peaks give a `DOUBTFUL PASS` line, or a `DOUBTFUL IMPURITY`
line for each doubtful limit. If the verdict before any edit is also PASS, those peaks get the same
look, and each limit that's doubtful only then gets a `DOUBT REMOVED BY EDITS` line with the earlier
figures. The lines are directly under the final verdict, in the limits' order, with the removed doubts
last. The purity's line gives the ends of the cut main peak.

## Impurities
- **Peaks.** The main peak is always main. Another is ignored if it lies wholly inside one ignore
  window, ends included. Otherwise it takes the name whose window holds its top (FROM ≤ top < TO), or
  is unnamed. Its top is its highest raw sample, leaving out its last, and the earliest on a tie.
- **Shares** are of the area of all the peaks that aren't ignored, rounded up to 0.001%, and pass at or
  under their limits. A name's is that of its peaks' summed area, and `unnamed` is the largest unnamed
  peak's. With no such peaks, either is 0. `total` is the share of the summed area of the names and
  unnamed peaks whose share is above the threshold.
- **The impurities pass** if every limit does. The purity's three reasons for NO VERDICT apply to every
  limit at once, without the ignored peaks. A final NO VERDICT ends the output.
- **A named window that ends after the last sample** gets a `WINDOW PAST THE RUN` line, whatever the
  verdict. Those are directly above "Impurities before any edit", in the limits' order.
- **Each edit** gets an `Entry N moved` line for each limit whose verdict it changes, to or from
  NO VERDICT too.

A mistake in the limits file gets no report, and the error names the line or what's missing.

## Brief reports
An entry is an earlier try if it's a baseline, and the very next entry is a baseline with exactly the
same author, start and end. `--brief` leaves those out, and names them in one more line of the summary,
such as `Tries that were left out: entries 1, 2`. The other entries keep their numbers and wording.

A try that changed a verdict is still listed, and isn't named in that line. That goes for the purity's
verdict, and with `--limits` for any impurity limit's. The rest of the summary, the exit code and the
lines about impurities are as in the full report. So the summary may name a try that was left out, if
it can't be replayed.
