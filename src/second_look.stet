// A second look at a pass, which mustn't rest on a dip that cancels an impurity's area, or on an
// impurity that's counted as part of another peak. It's taken before any edit and after all of
// them, but not in between.
part second_look/of_purity, second_look/of_impurities, proofs/second_look

import ./breakdown { Breakdown, ledger_of }
import ./limits { Limits }
import ./peaks { Integration, Peak, area_of, edited, total_area }
import ./purity { Criterion, Percent, share_rounded_down, verdict_of }
import ./roles { Classifier }
import ./shares { Failure, Ledger, Shares }
import ./signal {
  Area, Baseline, Position, Signal, exact_area, exact_filled_area, filled_areas_add_up,
  filling_only_adds, has_no_dip,
}
import ./valleys

pub type DoubtKind =
  | standing  // The final peaks fail the second look.
  | removed   // They survive it, but the peaks from before any edit don't.

// A limit that passes, and how it fails the second look. That's a Shortfall for the purity, and a
// Failure for a limit on impurities. Each limit has at most one doubt.
pub data Doubt<T> { kind: DoubtKind, failure: T }
