# Notes

## Open questions
SPEC.md is a short brief. These are the choices that its owner should confirm.

- **What is the supplied limit?** Taken as one least purity in the file's settings: the main peak's
  share of the area of all peaks. A batch that's exactly on the limit passes. Nothing is rounded up,
  so 97.9999% fails a limit of 98%.
- **What if a baseline is drawn above the signal?** The peak's area is then negative, and would
  cancel real impurities. Counting it as zero would let a split change the total. So the area is
  kept as it is, and the batch has no verdict until that's mended.
- **How close must a saved result be?** Exact. The file's format defines the arithmetic, so there's
  no tolerance for a changed number to hide in.
- **Should an impurity that never comes down to the baseline count?** Peaks are parted only where the
  signal is less than 1 µV above the baseline. So a shoulder, or any peak above a baseline that's
  set too low, is part of the main peak until an analyst splits it off, and a batch can pass
  unflagged meanwhile. The settings are taken on trust.

## Rules that must always hold
1. Splitting a peak never changes the total area, not even in the last digit.
2. A saved result that the edits before it can't reproduce is always flagged, and one that they do
   reproduce never is.
3. Every edit that changes the verdict is shown to the reviewer, even if a later edit changes it
   back.
4. A batch never passes when its purity is below the limit, or because a negative area hides an
   impurity, or because a peak that the settings define was left out or joined to another.
5. Adding a review note changes no raw sample, setting, edit, result or earlier note, and adds
   nothing but the note.
6. A damaged file is refused, and never reported as if it were whole. (One that's cut back exactly to
   an earlier version of itself can't be told from that version.)

## Other rules
- Entries are replayed in the file's order. Their times are shown, but neither sorted nor checked.
- An edit that can't be made, such as a split outside any peak, is flagged and changes nothing. Later
  results are checked against the edits that could be made.
- A change to or from "no verdict" counts as a change of verdict.
- Each saved result stands alone: an unexplained one doesn't affect what later ones are compared with.
- A file with no saved result, or with edits after its last one, isn't flagged for that.
- A note needs an author and some text, takes the computer's time, and never clears a flag. The
  author's name is taken on trust.
- `note` replaces the file with a longer copy in one step, so it needs to be able to write in the
  file's folder. It refuses a damaged file.
- `pack` never replaces a file.
- Control characters in a file's text are shown as U+FFFD.
