import ./peaks { Detection }
import ./signal { Baseline, Microvolts }

const at_least_98 = Criterion { main_peak_at: 1, least_purity: 98 }

// Two triangles, from 0 to 2 and from 2 to 4, whose areas are in the ratio of their heights.
fn triangles(main: Microvolts, impurity: Microvolts) -> Integration {
  detection = Detection { start_level: 0, end_level: 0, least_height: 1 }
  Integration.automatic(Signal([0, main, 0, impurity, 0], 1000), detection)
}

fn judged(integration: Integration, criterion: Criterion = at_least_98) -> (Purity, Verdict) {
  purity = criterion.purity(integration)
  (purity, criterion.verdict(purity))
}

test "a batch exactly on the limit passes" {
  expect judged(triangles(98, 2)) == (:measured(98), :within_limit)
}

test "a purity isn't rounded up to the limit" {
  expect judged(triangles(97_999_999, 2_000_001)) == (:measured(97.999), :outside_limit)
}

test "a lone main peak is wholly pure" {
  expect judged(triangles(7, 0)) == (:measured(100), :within_limit)
}

test "a position between two peaks belongs to the later one" {
  expect judged(triangles(98, 2), Criterion { ..at_least_98, main_peak_at: 2 })
    == (:measured(2), :outside_limit)
}

test "without a main peak there's no verdict" {
  expect judged(triangles(0, each(0, 50))) == (:unmeasurable(:no_main_peak), :undecided)
}

test "a baseline above the signal doesn't get a batch through" {
  var integration = triangles(90, 10)
  _ = integration.apply(:redraw(Baseline { start: 2, end: 4, start_level: 6, end_level: 6 }))
  expect judged(integration) == (:unmeasurable(:negative_area), :undecided)
}

test "without any area there's no verdict" {
  var integration = triangles(10, 0)
  _ = integration.apply(:redraw(Baseline { start: 0, end: 2, start_level: 5, end_level: 5 }))
  expect judged(integration) == (:unmeasurable(:no_area), :undecided)
}

// FORMAT.md has it so. It's the second look that flags such a pass.
test "a dip beside an impurity is taken off its area" {
  detection = Detection { start_level: 0, end_level: 0, least_height: 1 }
  expect judged(Integration.automatic(Signal([0, 90, 0, 10, -18, 0], 1000), detection))
    == (:measured(98.901), :within_limit)
  expect judged(Integration.automatic(Signal([0, 9000, 0, 1, -3, 0], 1000), detection))
    == (:unmeasurable(:negative_area), :undecided)
}
