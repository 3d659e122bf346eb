# recheck

Recalculates a chromatogram's peak areas from the raw signal and edit history in a binary laboratory
file, and shows which manual changes altered the verdict.
