import ./limits_file
import ./signal { Baseline }

// The peak is from 1 to 3 s. Its top is at 1.5 s, though it's as high at 2.5 s and higher at 3.
fn role_with(windows: Str, main_peak_at: Position = 0) -> Role {
  signal = Signal([0, 0, 1, 8, 2, 8, 9, 0], 500)
  limits = limits_file.parse("{windows}\nunnamed 1\ntotal 1")

  // Over this baseline, the peak would be tallest at 2.5 s.
  baseline = Baseline { start: 2, end: 6, start_level: 4, end_level: -4 }
  Classifier(signal, limits, main_peak_at).role(Peak { start: 2, end: 6, baseline })
}

test "the main peak is main in any window" {
  windows = each("", "ignore 0 9", "named A 0 9 1")
  expect role_with(windows, each(2, 5)) == :main
  expect role_with(windows, each(1, 6)) != :main
}

test "a peak is ignored only if it's wholly inside one window" {
  expect role_with(each("ignore 1 3", "ignore 0 9")) == :ignored(0)
  expect role_with("ignore 4 5\nignore 1 3") == :ignored(1)
  expect role_with(each("ignore 1.001 3", "ignore 1 2.999", "ignore 1 2\nignore 2 3")) == :unnamed
}

test "a peak is named by the window that holds its first highest raw sample" {
  expect role_with("named A 1.5 1.501 1") == :named(0)
  expect role_with("named A 0 1.5 1\nnamed B 1.5 2 1") == :named(1)
  expect role_with("ignore 2 9\nnamed A 1.5 2 1") == :named(0)
  expect role_with(each("", "named A 0 1.5 1", "named A 1.501 9 1")) == :unnamed
}
