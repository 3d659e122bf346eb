import ./fixtures { run_of }
import ./replay
import ./runs { Settings }

// Returns the numbers of the entries that are left out. The batch passes, unless the baseline of
// its impurity, from 3 to 5, is drawn at -51 µV or lower.
fn left_out_of(history: [Str], movers: [Size] = []) -> List<Int> {
  run = run_of("0 9800 0 0 100 0 0", history)
  Settings { criterion, detection, .. } = run.settings
  audit = replay.audit(run.automatic_integration(), criterion, detection, run.history)
  var numbers = List<Int>()
  for index, finding in audit.findings {
    if is_left_out(run.history, index, finding, Set.of(movers)) { numbers.push(index + 1) }
  }

  numbers
}

const first_try = "redraw ann 3 5 1 1"

test "only the last of a series stays, whatever the levels and comments" {
  expect left_out_of([first_try]) == []
  expect left_out_of([first_try, first_try]) == [1]
  expect left_out_of([first_try, "redraw ann 3 5 0 9 | Tilted", "redraw ann 3 5 2 2"]) == [1, 2]
}

test "another author, start or end begins a new series" {
  other = each(
    "redraw bo 3 5 1 1",
    "redraw Ann 3 5 1 1",
    "redraw anne 3 5 1 1",
    "redraw ann 2 5 1 1",
    "redraw ann 3 6 1 1",
  )
  expect left_out_of([first_try, other, first_try]) == []
  expect left_out_of([first_try, other, other]) == [2]
}

test "any other entry ends a series, and is never a try itself" {
  other = each("note ann", "split ann 4", "result ann none none")
  expect left_out_of([first_try, other, first_try]) == []
  expect left_out_of([first_try, first_try, other, other]) == [1]
}

test "a try that changed the verdict stays, even if the next changes it back" {
  (failing, negative) = ("redraw ann 3 5 -51 -51", "redraw ann 3 5 51 51")
  expect left_out_of([first_try, each(failing, negative), first_try, first_try, first_try])
    == [1, 4]
  expect left_out_of([failing, failing, failing]) == [2]
}

test "a try that moved an impurity limit stays" {
  expect left_out_of([first_try, first_try, first_try, first_try], movers: [1]) == [1, 3]
}

test "a try that can't be replayed is left out like any other" {
  expect left_out_of(["redraw ann 4 5 1 1", "redraw ann 4 5 2 2"]) == [1]
}
