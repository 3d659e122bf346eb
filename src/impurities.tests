import ./fixtures { run_of }
import ./limits_file

fn audit_of(samples: Str, limits_text: Str, history: [Str] = []) -> ImpurityAudit {
  run = run_of(samples, history)
  (at, least_height) = (run.settings.criterion.main_peak_at, run.settings.detection.least_height)
  audit(run.automatic_integration(), limits_file.parse(limits_text), at, least_height, run.history)
}

fn moved(entry: Size, limit: Size, before: Share, after: Share) -> Move {
  Move { entry, limit, before, after }
}

fn standing(limit: Size, share: Percent) -> Doubt<Failure> {
  Doubt { kind: :standing, failure: Failure { limit, share } }
}

fn removed(limit: Size, share: Percent) -> Doubt<Failure> {
  Doubt { kind: :removed, failure: Failure { limit, share } }
}

test "a split that halves an impurity is shown, though another limit still fails" {
  found = audit_of("0 84 0 4 8 4 0", "unnamed 10\ntotal 15", ["note ann", "split ann 4"])
  expect found.automatic == :measured([16, 16]) and found.final == :measured([8, 16])
  expect found.moves == [moved(1, 0, :measured(16), :measured(8))]
}

test "a move is shown even if it's undone" {
  history = ["redraw ann 2 4 1 1", "redraw ann 2 4 0 0"]
  expect audit_of("0 97 0 3 0", "unnamed 2\ntotal 9", history).moves
    == [moved(0, 0, :measured(3), :measured(1.021)), moved(1, 0, :measured(1.021), :measured(3))]
}

test "an edit of the main peak alone can move a limit" {
  expect audit_of("0 96 0 4 0", "unnamed 2\ntotal 9", ["redraw ann 0 2 -50 -50"]).moves
    == [moved(0, 0, :measured(4), :measured(2))]
}

test "a split can move an impurity's part into another window" {
  limits = "named A 3 4 10\nignore 4 6\nunnamed 0\ntotal 99"
  found = audit_of("0 90 0 9 2 8 0", limits, ["split ann 4"])
  expect found.moves == [moved(0, 0, :measured(17.432), :measured(10))]
  expect found.peaks.map(peak => peak.role) == [:main, :named(0), :ignored(0)]
}

test "every limit moves to no verdict and back, but not from one reason to another" {
  history = ["redraw ann 2 4 2 2", "redraw ann 0 4 49 0", "redraw ann 0 4 0 0"]
  found = audit_of("0 97 0 3 0", "unnamed 2\ntotal 9", history)
  expect found.moves.map(move => (move.entry, move.limit)) == [(0, 0), (0, 1), (2, 0), (2, 1)]

  history_to_none = ["redraw ann 0 2 5 5", "redraw ann 0 2 6 6"]
  undecided = audit_of("0 10 0", "unnamed 2\ntotal 9", history_to_none)
  expect undecided.moves.map(move => move.entry) == [0, 0]
  expect undecided.final == :unmeasurable(:negative_area) and undecided.peaks.is_empty()
}

test "an edit that can't be made moves nothing" {
  found = audit_of("0 97 0 3 0", "unnamed 2\ntotal 9", [each("split ann 2", "redraw ann 3 4 9 9")])
  expect not found.has_flag() and found.final == found.automatic
}

test "a dip beside an impurity is filled, and only a pass gets a second look" {
  dip = "0 90 0 10 -18 0"
  expect audit_of(dip, "unnamed 9.999\ntotal 10").doubts == [standing(0, 10)]
  expect not audit_of(dip, "unnamed 10\ntotal 10").has_flag()
  expect not audit_of(dip, "unnamed 2\ntotal 1").has_flag()
}

test "all that's cut off one side of the main peak counts as one peak, and then each part does" {
  found = audit_of("0 84 2 6 2 6 0", "named A 3 4 14\nunnamed 0\ntotal 15")
  expect found.final == :measured([0, 0, 0]) and found.peaks.size == 1
  expect found.doubts == [standing(0, 15), standing(1, 7)]
}

test "what's cut off is ignored only if it's wholly inside a window" {
  expect audit_of("0 90 2 8 0", "ignore 2 4\nunnamed 0\ntotal 9").doubts.is_empty()
  expect audit_of("0 90 2 8 0", "ignore 2.001 4\nunnamed 0\ntotal 9").doubts == [standing(0, 9)]
}

test "no limit fails a second look that has no area" {
  found = audit_of("5 5 1 90 1", "ignore 2 4\nunnamed 0\ntotal 0", ["redraw ann 0 4 5 5"])
  expect found.final == :measured([0, 0]) and not found.has_flag()
}

test "a second impurity on the main peak doesn't hide the first" {
  expect audit_of("0 9900 1 8 1 5 0", "named G 4.5 6 0.01\nunnamed 0.2\ntotal 1").doubts
    == [standing(0, 0.056)]
}

test "a limit that fails both ways gets the larger share" {
  limits = "named A 5 6 99\nunnamed 0\ntotal 99"
  expect audit_of("0 84 2 6 2 6 0", "unnamed 0\ntotal 99").doubts == [standing(0, 15)]
  expect audit_of("0 70 2 4 0 12 2 10 0", limits).doubts == [standing(1, 11)]
}

test "the parts of an ignored peak are ignored, and so is one that's wholly inside a window" {
  limits = "named A 3 5 1\nunnamed 0.1\ntotal 2"
  expect not audit_of("0 9900 0 0 50 1 40 0", "ignore 5 7\n{limits}").has_flag()
  expect not audit_of("0 9900 0 0 0 0 50 1 40 0", "ignore 5 9\n{limits}").has_flag()
}

test "splits that halve a doubtful impurity are flagged in either order" {
  history: [Str; 2] = each(["split ann 4", "split ann 2"], ["split ann 2", "split ann 4"])
  expect audit_of("0 10000 1 5 6 5 0", "unnamed 0.1\ntotal 0.5", history).has_flag()
}

test "a doubt is removed only if its limit no longer has one, and the impurities still pass" {
  (samples, limits) = ("0 9000 20 400 0 0 30 -50 0", "named A 5 7 0.2\nunnamed 0.5\ntotal 9")
  expect audit_of(samples, limits).doubts.all(doubt => doubt.kind is :standing)

  passing = audit_of(samples, limits, ["redraw ann 0 4 0 500"])
  expect passing.doubts == [standing(0, 0.336), removed(1, 4.339)]

  failing = audit_of(samples, limits, ["redraw ann 0 4 0 500", "redraw ann 5 7 -50 -50"])
  expect failing.moves.size == 1 and failing.doubts.is_empty()
}
