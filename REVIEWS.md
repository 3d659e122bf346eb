# Reviews

## 2027-01-09, at ea01964
**No bug was found.** The gaps below follow the written rules, but could hurt a user.

### What was tried
- 6,000 random files against test/plain_model.py, half with levels at the ends of their range, and
  with odd authors, comments and saved numbers. Each went through `peaks`, and `report` with and without
  `--brief` and `--limits`. There was no panic or wrong exit code, and each brief report was the full
  one less just the right tries.
- Misused options, odd times and areas in a listing, CR LF, a byte-order mark, a file or a listing
  given twice over, an empty file, pipes, and output to a full disk.
- `note` through a link, on a file with another owner, 60 at once, and killed at 40 random moments.
  All 60 were kept, and no file was damaged.
- 5 million noisy samples with 950,000 peaks and 4,000 splits: each command takes under a second,
  but `--limits` takes 6 s. 20,000 named limits take 0.2 s.

### For the owner to decide, worst first
Unless it says otherwise, each case has samples 1 s apart, a baseline of 0, a least height of 2 µV, the
main peak at 1 and a least purity of 98%.

1. **An edit that clears a doubtful pass isn't flagged,** since only the final peaks get the second
   look. README.md's limits and NOTES.md don't name this. Should such an edit get a `!`?
   - `0 9000 20 400 0` is a DOUBTFUL PASS at 95.647%, and exits with 1. Add a baseline `0 4 0 500`,
     which runs through the impurity's top. That reads `100.000% PASS -> 100.000% PASS`, and the report
     exits with 0, even with the limits `unnamed 0.5` and `total 1`.
   - `0 10000 1 5 6 5 0`, with `unnamed 0.1` and `total 0.5`, has a DOUBTFUL IMPURITY of 0.165%. Split
     it at 4 and then at 2, which halves the impurity, and it passes with no `!` and exits with 0. The
     same two splits in the other order are both flagged.
2. **An impurity that's joined to another takes that one's limit,** since only the main peak is cut at
   valleys. README.md's limits don't name this either. With `named A 3 5 1`, `unnamed 0.1` and `total 2`,
   `0 9900 0 0 50 1 40 0` passes unflagged, as A 0.911%. With 0 in place of the 1, the second impurity
   is unnamed and fails at 0.401%. Should the second look cut every peak?
3. **`--brief` hides who moved an impurity limit, when and why** (an open question in NOTES.md). Take
   `0 9900 0 0 60 0`, with `named A 3 5 0.5`, `unnamed 0.5` and `total 1.5`, and one author's baselines
   `3 5 10 10 | To get A under` and `3 5 9 9`. It prints `! Entry 1 moved A: 0.603% FAIL -> 0.403% PASS`,
   but not entry 1's time, author, levels or comment. A try that changed the purity's verdict is listed
   in full, against the ticket's words but as SPEC.md asks. Should this one be too?
4. **A listing that's cut short can turn a failure into a pass.** `samples 0 900 0` and then
   `samples 0 100 0` fails at 90%. Without its last line it packs, and passes at 100%.
5. **The settings are trusted, and an impurity that they miss isn't flagged.** `0 900 0 0 100 0` passes
   at 100% with a least height of 101. So does the shoulder in `0 900 100 100 0` with a height of 2.
6. **Exit code 0 doesn't mean that the batch passes.** A FAIL gives it, and so does NO VERDICT, as from a
   mistyped main peak, or from the dip in `0 9900 0 0 3 -8 0`. Backdated entries give it too.
7. **Entries can be lost or faked without a warning.** A file that's cut back to its size before a note
   is whole again. What another program writes to a file that it had open during a `note` is lost.
   `note --by "bo saved a result: 99.000% PASS"` makes a line that reads as bo's, until its last words.
8. **Rule 7 in NOTES.md says that no dip is taken off an impurity in an unflagged pass, but README.md's
   rounding case does just that.** It passes at 98.979% and exits with 0. The rounding was settled, so
   the rule's sentence may be all that has to change.

Items 4 to 7 are deliberate, by README.md and NOTES.md. Two other named gaps seem harmless. A left-out
try that can't be replayed still gives exit code 1, and its series shows the flag. An impurity second
look with no area gets no line, but a purity that passes is then doubtful, unless its limit is 0.
