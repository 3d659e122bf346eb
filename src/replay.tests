import ./signal { Baseline, Microvolts }

const criterion = Criterion { main_peak_at: 1, least_purity: 98 }

// A main peak of 97 µV·s and an impurity of 3, so the batch starts below its limit.
fn audit_of(actions: [Action]) -> Audit {
  detection = Detection { start_level: 0, end_level: 0, least_height: 1 }
  start = Integration.automatic(Signal([0, 97, 0, 3, 0], 1000), detection)
  history = actions.map(action => Entry { time: 0, author: "", action, comment: "" })
  audit(start, criterion, detection, history)
}

fn impurity_baseline(level: Microvolts) -> Action {
  :changed(:redraw(Baseline { start: 2, end: 4, start_level: level, end_level: level }))
}

const main_peak = PeakArea { start: 0, end: 2, area: 97_0000 }

const as_found = Result {
  peaks: [main_peak, PeakArea { start: 2, end: 4, area: 3_0000 }],
  purity: 97,
  verdict: :outside_limit,
}

// The result once the impurity's baseline is 1 µV higher.
const as_redrawn = Result {
  peaks: [main_peak, PeakArea { start: 2, end: 4, area: 1_0000 }],
  purity: 98.979,
  verdict: :within_limit,
}

const upward = Shift { before: :measured(97), after: :measured(98.979) }

test "the edit that crosses the limit is singled out" {
  audit = audit_of([:changed(:split(3)), impurity_baseline(1), :noted])
  level = Shift { before: :measured(97), after: :measured(97) }
  expect audit.findings == [:kept_verdict(level), :changed_verdict(upward), :note]
  expect audit.automatic == :measured(97) and audit.final == :measured(98.979)
}

test "a crossing is shown even if it's undone" {
  downward = Shift { before: upward.after, after: upward.before }
  expect audit_of([impurity_baseline(1), impurity_baseline(0)]).findings
    == [:changed_verdict(upward), :changed_verdict(downward)]
}

test "a result is checked against just the edits before it" {
  expect audit_of([:saved(as_found), impurity_baseline(1), :saved(as_redrawn)]).findings
    == [:reproduced, :changed_verdict(upward), :reproduced]
  expect audit_of([:saved(as_redrawn), impurity_baseline(1), :saved(as_found)]).findings
    == [:unexplained(as_found, 2), :changed_verdict(upward), :unexplained(as_redrawn, 2)]
}

test "the least difference leaves a result unexplained" {
  var saved = as_found
  match each(0..9) {
    0 => saved.peaks[1].area += 1
    1 => saved.peaks[1].start += 1
    2 => saved.peaks[1].end += 1
    3 => saved.peaks.truncate(1)
    4 => saved.peaks.push(main_peak)
    5 => saved.peaks.reverse()
    6 => saved.purity = 97.001
    7 => saved.purity = none
    else => saved.verdict = :within_limit
  }

  expect audit_of([:saved(saved)]).findings == [:unexplained(as_found, 2)]
}

test "an impossible edit is flagged, and the replay goes on without it" {
  findings = audit_of([:changed(:split(2)), :saved(as_found)]).findings
  expect findings == [:impossible_edit(:outside_peaks), :reproduced]
  expect findings.map(finding => finding.is_flag()) == [true, false]
}
