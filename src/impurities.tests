import ./fixtures { run_of }
import ./limits_file

pub fn audit_of(samples: Str, limits_text: Str, history: [Str] = []) -> ImpurityAudit {
  run = run_of(samples, history)
  (at, least_height) = (run.settings.criterion.main_peak_at, run.settings.detection.least_height)
  audit(run.automatic_integration(), limits_file.parse(limits_text), at, least_height, run.history)
}

fn moved(entry: Size, limit: Size, before: Share, after: Share) -> Move {
  Move { entry, limit, before, after }
}

test "a split that halves an impurity is shown, though another limit still fails" {
  found = audit_of("0 84 0 4 8 4 0", "unnamed 10\ntotal 15", ["note ann", "split ann 4"])
  expect found.automatic == :measured([16, 16]) and found.final == :measured([8, 16])
  expect found.moves == [moved(1, 0, :measured(16), :measured(8))]
}

test "a move is shown even if it's undone" {
  history = ["redraw ann 2 4 1 1", "redraw ann 2 4 0 0"]
  expect audit_of("0 97 0 3 0", "unnamed 2\ntotal 9", history).moves
    == [moved(0, 0, :measured(3), :measured(1.021)), moved(1, 0, :measured(1.021), :measured(3))]
}

test "an edit of the main peak alone can move a limit" {
  expect audit_of("0 96 0 4 0", "unnamed 2\ntotal 9", ["redraw ann 0 2 -50 -50"]).moves
    == [moved(0, 0, :measured(4), :measured(2))]
}

test "a split can move an impurity's part into another window" {
  limits = "named A 3 4 10\nignore 4 6\nunnamed 0\ntotal 99"
  found = audit_of("0 90 0 9 2 8 0", limits, ["split ann 4"])
  expect found.moves == [moved(0, 0, :measured(17.432), :measured(10))]
  expect found.peaks.map(peak => peak.role) == [:main, :named(0), :ignored(0)]
}

test "every limit moves to no verdict and back, but not from one reason to another" {
  history = ["redraw ann 2 4 2 2", "redraw ann 0 4 49 0", "redraw ann 0 4 0 0"]
  found = audit_of("0 97 0 3 0", "unnamed 2\ntotal 9", history)
  expect found.moves.map(move => (move.entry, move.limit)) == [(0, 0), (0, 1), (2, 0), (2, 1)]

  history_to_none = ["redraw ann 0 2 5 5", "redraw ann 0 2 6 6"]
  undecided = audit_of("0 10 0", "unnamed 2\ntotal 9", history_to_none)
  expect undecided.moves.map(move => move.entry) == [0, 0]
  expect undecided.final == :unmeasurable(:negative_area) and undecided.peaks.is_empty()
}

test "an edit that can't be made moves nothing" {
  found = audit_of("0 97 0 3 0", "unnamed 2\ntotal 9", [each("split ann 2", "redraw ann 3 4 9 9")])
  expect not found.has_flag() and found.final == found.automatic
}
