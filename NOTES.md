# Notes

## Open questions
SPEC.md is a short brief. These are the choices that its owner should confirm.

- **What is the supplied limit?** Taken as one least purity in the file's settings: the main peak's
  share of the area of all peaks. A batch that's exactly on the limit passes. Nothing is rounded up,
  so 97.9999% fails a limit of 98%.
- **What if a baseline is drawn above the signal?** The peak's area is then negative, and would
  cancel real impurities. Counting it as zero would let a split change the total. So the area is
  kept as it is, and the batch has no verdict until that's mended.
- **Should signal below the baseline count against its own peak?** It does, as FORMAT.md says. Over a
  baseline of 0, the samples `0 90 0 10 -18 0` pass at 98.901% with no flag, where without the dip
  they'd fail at 90%. A dip beside a tiny peak can also leave a good batch with no verdict. Counting
  only what's above the baseline would stop both, but leave some saved results unexplained.
- **How close must a saved result be?** Exact. The file's format defines the arithmetic, so there's
  no tolerance for a changed number to hide in.
- **Should an impurity that never comes down to the baseline count?** Peaks are parted only where the
  signal is less than 1 µV above the baseline. So a shoulder, or any peak above a baseline that's
  set too low, is part of the main peak until an analyst splits it off, and a batch can pass
  unflagged meanwhile. The alternative is to part peaks at each valley of some least depth.
- **Should the settings be shown, or checked against an approved method?** They're taken on trust,
  and no command prints the baseline or the least height. Yet `0 50 0 50 0` goes from 50% to an
  unflagged pass at 100% if the baseline is set 1 µV too low, and a least height just above an
  impurity hides it too.
- **Should more be flagged?** An entry that's dated before the one above it, an edit after the last
  saved result, and a run that never had a verdict all exit with 0. And when several edits add up to
  a pass, only the one that crosses the limit is marked, however little of the change it made.
- **Does other software write to a file while it's under review?** `note` replaces the file, so that
  a crash can't tear it. A program that already has it open goes on writing to the old copy, and
  those edits are lost. Appending in place would need a lock that both programs take, and a way to
  mend a torn note.
- **Does the file have to resist forgery?** It doesn't. Cutting off its last notes leaves a valid
  file, and anyone can recalculate the checksums or sign a note with any name. Stopping that needs
  signatures, or a record that's kept elsewhere.
- **Should a listing say where it ends?** It has no count or last line, so `pack` accepts one that
  was cut short if what's left is valid, even if that loses an impurity or a result.

## Rules that must always hold
1. Splitting a peak never changes the total area, not even in the last digit.
2. A saved result that the edits before it can't reproduce is always flagged, and one that they do
   reproduce never is.
3. Every edit that changes the verdict is shown to the reviewer, even if a later edit changes it
   back.
4. A batch never passes when its purity is below the limit, or because one peak's negative area
   cancels another's, or because a peak that the settings define was left out or joined to another.
5. Adding a review note changes no raw sample, setting, edit, result or earlier note, and adds
   nothing but the note.
6. A damaged file is refused, and never reported as if it were whole. (One that's cut back exactly to
   an earlier version of itself can't be told from that version.)

## Other rules
- Entries are replayed in the file's order. Their times are shown, but neither sorted nor checked.
- An edit that can't be made, such as a split outside any peak, is flagged and changes nothing. Later
  results are checked against the edits that could be made.
- A change to or from "no verdict" counts as a change of verdict.
- Each saved result stands alone: an unexplained one doesn't affect what later ones are compared with.
- A file with no saved result, or with edits after its last one, isn't flagged for that.
- Under an unexplained result, every saved peak that differs is listed. If there are over 20 more
  peaks than were saved, the later unsaved ones are only counted.
- `note` needs an author and some text, both in UTF-8. It takes the computer's time, and never clears
  a flag. The author's name is taken on trust. A note in a listing may have no text.
- `note` replaces the file with a longer copy in one step, so it needs to be able to write in the
  file's folder, and a hard link keeps the old version. It refuses a damaged file.
- `pack` never replaces a file.
- Control characters in a file's text are shown as U+FFFD.
