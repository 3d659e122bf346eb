# Notes

## Open questions
There are none.

## Rules that must always hold
1. Splitting a peak never changes the total area, not even in the last digit.
2. A saved result that the edits before it can't reproduce is always flagged, and one that they do
   reproduce never is.
3. Every edit that changes the purity's verdict, or any impurity limit's, is listed for the reviewer,
   even if another limit still fails, a later edit changes it back, or the report is brief.
4. Neither the purity nor an impurity limit passes when its exact share is on the wrong side of the
   limit. Nor does it pass because one peak's negative area cancels another's, or because a peak that
   the settings define was left out or joined to another.
5. Only a peak that's wholly inside one ignore window is ignored, and the main peak never is.
6. A pass that fails the second look, before any edit or after all of them, always leaves a flag, and
   no other is called doubtful. That goes for the purity's pass, and for the impurities'. So in a pass
   that's unflagged, no impurity gets under its limit by a dip, beyond the rounding in README.md's
   limits, or takes the limit of one that's across a valley from it.
7. Whatever the verdict or the edits, a run that starts or ends partway up a peak, at the least height
   or more, is always flagged. So is a named window that ends after the run.
8. No option hides anything. `--limits` never clears a flag, and `--brief` never changes the exit
   code. Each entry is either listed, just as in the full report, or named as left out, and never both.
9. No text in a laboratory file or a limits file can fake or hide a `!` line.
10. Adding a review note changes no raw sample, setting, edit, result or earlier note, and adds
    nothing but the note.
11. A damaged file is refused, and never reported as if it were whole. (One that's cut back exactly to
    an earlier version of itself can't be told from that version.)

## Other rules
- A file's own limit is one least purity. A batch that's exactly on it passes, and 97.9999% fails
  one of 98%.
- A negative area is kept as it is, so that a split can't change the total, and gives no verdict. A
  dip beside a tiny peak can leave a good batch with none.
- Entries are replayed in the file's order. Their times are shown, but neither sorted nor checked.
- A change to or from "no verdict" counts as a change of verdict.
- Each saved result is compared with the earlier edits that could be made. An unexplained one doesn't
  affect what later ones are compared with.
- When several edits add up to a pass, only the one that crosses the limit is marked.
- A file with no saved result, with edits after its last one, or that never had a verdict, isn't
  flagged for that.
- Under an unexplained result, every saved peak that differs is listed. If there are over 20 more
  peaks than were saved, the later unsaved ones are only counted.
- `note` needs an author and some text, both in UTF-8, and never clears a flag. A note in a listing may
  have no text.
- `note` needs to be able to write in the file's folder, and a hard link keeps the old version.
- A number in a limits file has only digits and a point. A sign, an exponent or a fourth place is a
  mistake, even if that place is 0. So is anything after a line's last field, even a `#` or a `|`.
- A name is any word without a space or a tab, and its case matters, so `Total` is allowed.
- If a limits file has several mistakes, the first line with one is named.
- A named peak is shown as "not in the total" by its name's share, and not by its own.
- Control characters in a file's text are shown as U+FFFD.
