# Notes

## Open questions
- **Should the second look round a filled sample up?** It does, as the owner asked, so each one gives
  its peak up to 1 µV that isn't there. That can carry a pass if the main peak is small and has a long
  tail under a sloping baseline. Take `0 600`, a thousand 1s and `0 20 -38 0`, with the main peak's
  baseline redrawn from 1 to 2 µV. It passes a limit of 98% unflagged, and filled exactly it would be
  under 97%. Filling to the exact level would stop that, and change the purity that's printed.

## Rules that must always hold
1. Splitting a peak never changes the total area, not even in the last digit.
2. A saved result that the edits before it can't reproduce is always flagged, and one that they do
   reproduce never is.
3. Every edit that changes the verdict is shown to the reviewer, even if a later edit changes it
   back.
4. A batch never passes when its purity is below the limit, or because one peak's negative area
   cancels another's, or because a peak that the settings define was left out or joined to another.
5. Adding a review note changes no raw sample, setting, edit, result or earlier note, and adds
   nothing but the note.
6. A damaged file is refused, and never reported as if it were whole. (One that's cut back exactly to
   an earlier version of itself can't be told from that version.)
7. A final pass that doesn't survive the second look, which README.md defines, is always flagged, and
   no other batch is called doubtful. So no dip is taken off an impurity in a pass that's unflagged.
8. The second look changes no peak, area, purity or verdict, and no entry's flag.
9. No text in a file can fake or hide the `DOUBTFUL PASS` line.

## Other rules
- The limit is one least purity. A batch that's exactly on it passes, and 97.9999% fails one of 98%.
- A negative area is kept as it is, so that a split can't change the total, and gives no verdict. A
  dip beside a tiny peak can leave a good batch with none.
- A saved result has to match exactly. There's no tolerance.
- The settings are taken on trust. Every report shows them, and nothing checks them against a method.
- Entries are replayed in the file's order. Their times are shown, but neither sorted nor checked.
- An edit that can't be made, such as a split outside any peak, is flagged and changes nothing. Later
  results are checked against the edits that could be made.
- A change to or from "no verdict" counts as a change of verdict.
- Each saved result stands alone: an unexplained one doesn't affect what later ones are compared with.
- When several edits add up to a pass, only the one that crosses the limit is marked.
- A file with no saved result, with edits after its last one, or that never had a verdict, isn't
  flagged for that.
- Under an unexplained result, every saved peak that differs is listed. If there are over 20 more
  peaks than were saved, the later unsaved ones are only counted.
- `note` needs an author and some text, both in UTF-8. It takes the computer's time, and never clears
  a flag. The author's name is taken on trust. A note in a listing may have no text.
- `note` replaces the file with a longer copy in one step, so it needs to be able to write in the
  file's folder, and a hard link keeps the old version. It refuses a damaged file.
- `pack` never replaces a file.
- Control characters in a file's text are shown as U+FFFD.
