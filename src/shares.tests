import ./limits_file

fn usual() -> Limits {
  limits_file.parse("named A 0 1 0.2\nnamed B 1 2 0\nunnamed 0.1\ntotal 0.5\nthreshold 0.05")
}

// Returns the shares of A, B, unnamed and total.
fn shares_of(peaks: [(Role, Area)]) -> Shares {
  measure(usual(), peaks.map(peak => peak.0), peaks.map(peak => peak.1))
}

test "a name's peaks are summed, and the largest unnamed peak stands for them all" {
  expect shares_of([(:named(0), 5), (:main, 70), (:unnamed, 12), (:named(0), 6), (:unnamed, 7)])
    == :measured([11, 0, 12, 30])
}

test "with no impurities every share is 0, which meets a limit of 0" {
  shares = shares_of([(:main, 1)])
  expect shares == :measured([0, 0, 0, 0]) and shares.verdict(usual()) == :within_limit
}

test "an ignored peak counts for nothing, even if its area is negative" {
  expect shares_of([(:ignored(0), each(-500, 0, 500)), (:main, 99), (:unnamed, 1)])
    == :measured([0, 0, 1, 1])
}

test "a share that's exactly on its limit passes, and the least more fails" {
  expect shares_of([(:main, 998), (:named(0), 2)]).verdict(usual()) == :within_limit

  shares = shares_of([(:main, 997_999_999_999), (:named(0), 2_000_000_001)])
  expect shares.verdict(usual()) == :outside_limit
  expect shares.failures(usual()) == [Failure { limit: 0, share: 0.201 }]
}

test "the total is rounded once, and isn't the sum of rounded shares" {
  expect shares_of([(:main, 1), (:named(0), 1), (:unnamed, 1)])
    == :measured([33.334, 0, 33.334, 66.667])
}

test "the total has just the names and unnamed peaks that are above the threshold" {
  roles: List<Role> = [:main, :named(0), :named(0), :named(1), :unnamed, :unnamed, :ignored(0)]
  areas: List<Area> = [997_998, 250, 251, 500, 500, 501, 9]
  expect measure(usual(), roles, areas) == :measured([0.051, 0.05, 0.051, 0.101])
  expect peak_shares(usual(), roles, areas) == [
    none,
    PeakShare { percent: 0.025, is_in_total: true },
    PeakShare { percent: 0.026, is_in_total: true },
    PeakShare { percent: 0.05, is_in_total: false },
    PeakShare { percent: 0.05, is_in_total: false },
    PeakShare { percent: 0.051, is_in_total: true },
    none,
  ]
}

test "the reasons for no verdict come in the purity's order" {
  expect shares_of([]) == :unmeasurable(:no_main_peak)
  expect shares_of([(:unnamed, -1)]) == :unmeasurable(:no_main_peak)
  expect shares_of([(:main, 1), (:unnamed, -1)]) == :unmeasurable(:negative_area)
  expect shares_of([(:main, 9), (:named(0), 5), (:named(0), -5)]) == :unmeasurable(:negative_area)
  expect shares_of([(:main, 0), (:ignored(0), 5)]) == :unmeasurable(:no_area)
  expect shares_of([]).verdict(usual()) == :undecided
}
