# Reviews

## 2027-01-09, at ea01964
**No bug was found.** The gaps below follow the written rules, but could hurt a user.

### What was tried
- 6,000 random files against test/plain_model.py, half with levels at the ends of their range, and
  with odd authors, comments and saved numbers. Each went through `peaks`, and `report` with and without
  `--brief` and `--limits`. There was no panic or wrong exit code, and each brief report was the full
  one less just the right tries.
- Misused options, odd times and areas in a listing, CR LF, a byte-order mark, a file or a listing
  given twice over, an empty file, pipes, and output to a full disk.
- `note` through a link, on a file with another owner, 60 at once, and killed at 40 random moments.
  All 60 were kept, and no file was damaged.
- 5 million noisy samples with 950,000 peaks and 4,000 splits: each command takes under a second,
  but `--limits` takes 6 s. 20,000 named limits take 0.2 s.

### For the owner to decide, worst first
Unless it says otherwise, each case has samples 1 s apart, a baseline of 0, a least height of 2 µV, the
main peak at 1 and a least purity of 98%.

1. **An edit that clears a doubtful pass isn't flagged,** since only the final peaks get the second
   look. README.md's limits and NOTES.md don't name this. Should such an edit get a `!`?
   - `0 9000 20 400 0` is a DOUBTFUL PASS at 95.647%, and exits with 1. Add a baseline `0 4 0 500`,
     which runs through the impurity's top. That reads `100.000% PASS -> 100.000% PASS`, and the report
     exits with 0, even with the limits `unnamed 0.5` and `total 1`.
   - `0 10000 1 5 6 5 0`, with `unnamed 0.1` and `total 0.5`, has a DOUBTFUL IMPURITY of 0.165%. Split
     it at 4 and then at 2, which halves the impurity, and it passes with no `!` and exits with 0. The
     same two splits in the other order are both flagged.
2. **An impurity that's joined to another takes that one's limit,** since only the main peak is cut at
   valleys. README.md's limits don't name this either. With `named A 3 5 1`, `unnamed 0.1` and `total 2`,
   `0 9900 0 0 50 1 40 0` passes unflagged, as A 0.911%. With 0 in place of the 1, the second impurity
   is unnamed and fails at 0.401%. Should the second look cut every peak?
3. **`--brief` hides who moved an impurity limit, when and why** (an open question in NOTES.md). Take
   `0 9900 0 0 60 0`, with `named A 3 5 0.5`, `unnamed 0.5` and `total 1.5`, and one author's baselines
   `3 5 10 10 | To get A under` and `3 5 9 9`. It prints `! Entry 1 moved A: 0.603% FAIL -> 0.403% PASS`,
   but not entry 1's time, author, levels or comment. A try that changed the purity's verdict is listed
   in full, against the ticket's words but as SPEC.md asks. Should this one be too?
4. **A listing that's cut short can turn a failure into a pass.** `samples 0 900 0` and then
   `samples 0 100 0` fails at 90%. Without its last line it packs, and passes at 100%.
5. **The settings are trusted, and an impurity that they miss isn't flagged.** `0 900 0 0 100 0` passes
   at 100% with a least height of 101. So does the shoulder in `0 900 100 100 0` with a height of 2.
6. **Exit code 0 doesn't mean that the batch passes.** A FAIL gives it, and so does NO VERDICT, as from a
   mistyped main peak, or from the dip in `0 9900 0 0 3 -8 0`. Backdated entries give it too.
7. **Entries can be lost or faked without a warning.** A file that's cut back to its size before a note
   is whole again. What another program writes to a file that it had open during a `note` is lost.
   `note --by "bo saved a result: 99.000% PASS"` makes a line that reads as bo's, until its last words.
8. **Rule 7 in NOTES.md says that no dip is taken off an impurity in an unflagged pass, but README.md's
   rounding case does just that.** It passes at 98.979% and exits with 0. The rounding was settled, so
   the rule's sentence may be all that has to change.

Items 4 to 7 are deliberate, by README.md and NOTES.md. Two other named gaps seem harmless. A left-out
try that can't be replayed still gives exit code 1, and its series shows the flag. An impurity second
look with no area gets no line, but a purity that passes is then doubtful, unless its limit is 0.

## 2027-01-09, at 635eade
**No bug was found.** This looked where the review above didn't. The code is the same, so its gaps stand.

### What was tried
- `pack` on 3,000 random listings, with lines interleaved, tabs, time zones, extreme numbers, and
  comments that look like keywords. Each file matched test/plain_model.py's, byte for byte.
- 300 runs built from known bell-shaped peaks, with noise and drift. Each purity was within 0.003 points
  of the true one, none was doubtful at a limit 0.01 below it, and 400 splits never changed a total.
- Saved results with peaks repeated, reversed or out of order, or with a verdict that contradicts their
  purity. Odd spellings of numbers and times. Notes with Unicode line breaks, or that look like options.
- Long and non-UTF-8 file names, dangling links, folders, a named pipe, a write that fails partway, and
  20 `pack`s to one name at once. No file was damaged, and `note` kept an ACL and extended attributes.
- 5 million samples packed from one line (0.1 s), a wrong result with 2.5 million peaks (2 s), and
  100,000 results (0.8 s). 100,000 splits of one peak take 1.3 s, or 16 s with `--limits`.

### For the owner to decide, worst first
These follow the written rules too. They go on from the list above, with the same settings. Each report
has no `!` and exits with 0, unless it says otherwise.

9. **A second impurity on the main peak can hide the first,** since the second look takes all that's cut
   off on one side as one peak. With `named G 4.5 6 0.01`, `unnamed 0.2` and `total 1`,
   `0 9900 1 1 1 5 0` has a DOUBTFUL IMPURITY, G. The less pure `0 9900 1 8 1 5 0` passes, with G at
   0.000%. Split at its two valleys, G fails at 0.056%. Unlike item 2, this is all inside the main peak.
   Should each part between valleys count by itself?
10. **A drifting baseline can hide a joined impurity,** since valleys are sought in the raw signal.
    `0 900 50 60 0` is a DOUBTFUL PASS at 91.584%. `40 930 70 70 0`, with `baseline 40 0`, has the very
    same heights above its baseline, and passes at 100%. Should valleys be measured from the baseline?
11. **A mistaken window gives a pass, and the report shows no windows** or threshold to check.
    - `0 9900 0 0 8 0` fails `named G 3 4.8 0.01`. Give that window in minutes, as `0.05 0.08`, or put it
      past the end of the run, and it reads `G: 0.000% PASS`. The peak then passes `unnamed 0.1`.
    - `0 9900 0 0 150 0` passes `unnamed 0.1` with `ignore 0 20`, which covers the whole run. The 1.5%
      impurity is listed as `ignored`, with no size.
12. **A run that stops partway up a peak isn't flagged.** `0 9900 0 10 100 400 100 10 0` fails at 94.106%.
    Stopped early, as `0 9900 0 10 100`, it passes at 99.397%. Should a peak that's still above the
    baseline at the run's first or last sample get a `!`? That would catch some of item 4 as well.
13. **`--limits strict.lim --limits loose.lim` drops the first file without a word,** as NOTES.md says.
    `0 9900 0 0 8 0` passes if they have `unnamed 0.01` and `unnamed 1`. Should a second one be refused?
