// Replays a run's history in order, and says what each entry did.
import ./cut_offs { CutOff, are_cut_offs_of, find_cut_offs }
import ./peaks { Detection, Integration, Obstacle, Peak, area_of, edited, is_possible }
import ./purity { Criterion, Purity, is_purity_of, purity_of, verdict_of }
import ./runs { Action, Entry, PeakArea, Result }
import ./second_look { Doubt, Shortfall, is_doubt_of, is_shortfall_of, purity_doubt }
import ./signal { Signal }

pub data Shift { before: Purity, after: Purity }

pub type Finding =
  | kept_verdict(Shift)
  | changed_verdict(Shift)
  | impossible_edit(Obstacle)
  | reproduced
  | unexplained(recalculated: Result, peak_count: Size)  // It may list only some of the peaks.
  | note

pub fn Finding.is_flag(self) -> Bool {
  claim if self is :changed_verdict(_) { result }

  match self {
    :changed_verdict(_) | :impossible_edit(_) | :unexplained(_, _) => true
    :kept_verdict(_) | :reproduced | :note => false
  }
}

// There's a finding for each entry of the history, in the same order.
pub data Audit {
  cut_offs: List<CutOff>,
  automatic: Purity,
  findings: List<Finding>,
  final: Purity,
  doubt: Doubt<Shortfall>?,
}

pub fn Audit.has_flag(self) -> Bool {
  claim result
    == (@cut_offs.size > 0 or @doubt is not none or any finding in @findings { finding.is_flag() })

  not @cut_offs.is_empty() or @doubt is not none or @findings.any(finding => finding.is_flag())
}

pub fn audit(
  start: Integration,
  criterion: Criterion,
  detection: Detection,
  history: [Entry],
) -> Audit {
  spec signal = start.signal
  spec least_height = detection.least_height
  spec final_peaks = peaks_after(start, history)
  claim are_cut_offs_of(result.cut_offs, signal.samples, detection)
  claim is_purity_of(result.automatic, criterion, signal, start.peaks)
  claim is_purity_of(result.final, criterion, signal, final_peaks)
  claim is_doubt_of(result.doubt, criterion, least_height, signal, start.peaks, final_peaks)
  claim result.findings.size == history.size
  claim every i, entry in history {
    is_right(result.findings[i], entry.action, criterion, signal, peaks_after(start, history[..i]))
  }

  // A result is flagged just when the edits before it don't give it.
  claim every i, entry in history {
    if entry.action is :saved(saved) {
      result.findings[i].is_flag()
        != is_result_of(saved, criterion, signal, peaks_after(start, history[..i]))
    }
  }

  // A finding is in proportion to its entry, so a small file can't fill the memory.
  claim every i, entry in history {
    if entry.action is :saved(saved) and result.findings[i] is :unexplained(recalculated, _) {
      recalculated.peaks.size <= 2 * saved.peaks.size + 20
    }
  }

  // A batch can't end up on the other side of its limit with no edit to show for it.
  claim if criterion.verdict(result.automatic) != criterion.verdict(result.final) {
    result.findings.any(finding => finding is :changed_verdict(_))
  }

  // No edits can leave a report unflagged if the pass was doubtful before them.
  claim result.has_flag() or is_shortfall_of(none, criterion, least_height, signal, start.peaks)

  cut_offs = find_cut_offs(start.signal.samples, detection)
  automatic = criterion.purity(start)
  var integration = copy start, purity = automatic, findings = List<Finding>()
  for done, entry in history {
    // Each entry is judged against the peaks that just the earlier ones leave.
    invariant integration.peaks == peaks_after(start, history[..done])

    findings.push(replay_action(edit integration, edit purity, criterion, entry.action))
  }

  doubt = purity_doubt(start, integration, criterion, detection.least_height)
  Audit { cut_offs, automatic, findings, final: purity, doubt }
}

// Returns the peaks as the history leaves them.
pub fn integration_after(start: Integration, history: [Entry]) -> Integration {
  claim result.signal == start.signal and result.peaks == peaks_after(start, history)

  var integration = copy start
  for entry in history {
    if entry.action is :changed(change) { _ = integration.apply(change) }
  }

  integration
}

// `purity` is the integration's, and is kept up to date.
fn replay_action(
  edit integration: Integration,
  edit purity: Purity,
  criterion: Criterion,
  action: Action,
) -> Finding {
  proved require is_purity_of(purity, criterion, integration.signal, integration.peaks)
  claim integration.signal == old integration.signal
  claim integration.peaks == peaks_after_action(old integration.peaks, action, integration.signal)
  claim is_purity_of(purity, criterion, integration.signal, integration.peaks)
  claim is_right(result, action, criterion, integration.signal, old integration.peaks)

  match action {
    :changed(change) => {
      if integration.apply(change) is some(obstacle) { return :impossible_edit(obstacle) }

      shift = Shift { before: purity, after: criterion.purity(integration) }
      purity = shift.after
      is_same = criterion.verdict(shift.before) == criterion.verdict(shift.after)
      if is_same { :kept_verdict(shift) } else { :changed_verdict(shift) }
    }
    :saved(saved) => {
      recalculated = Result {
        peaks: peaks_to_compare(integration, saved.peaks),
        purity: purity.percent(),
        verdict: criterion.verdict(purity),
      }

      if saved == recalculated { return :reproduced }
      :unexplained(recalculated, integration.peaks.size)
    }
    :noted => :note
  }
}

const spare_peaks = 20

// Returns all the peaks, unless far fewer were saved. Then it's the first of them, which are still
// more than were saved, and for each saved peak any later one that it starts in.
fn peaks_to_compare(integration: Integration, saved: [PeakArea]) -> List<PeakArea> {
  claim lists_enough(result, saved, integration.signal, integration.peaks)
  claim result.size <= 2 * saved.size + spare_peaks

  first = integration.peaks.first_items(saved.size + spare_peaks)
  var listed = first.map(peak => peak_area(integration, peak))
  for peak in saved {
    if integration.find_peak_at(peak.start) is some(index) and index >= first.size {
      listed.push(peak_area(integration, integration.peaks[index]))
    }
  }

  listed
}

fn peak_area(integration: Integration, peak: Peak) -> PeakArea {
  PeakArea { start: peak.start, end: peak.end, area: integration.area(peak) }
}

// ## What each finding has to be

pub spec fn peaks_after(start: Integration, history: [Entry]) -> [Peak] {
  latest = history.last() else return start.peaks
  peaks_after_action(peaks_after(start, history[..history.size - 1]), latest.action, start.signal)
}

spec fn peaks_after_action(peaks: [Peak], action: Action, signal: Signal) -> [Peak] {
  if action is :changed(change) { edited(peaks, change, signal) } else { peaks }
}

// `peaks` are the ones just before the action.
spec fn is_right(
  finding: Finding,
  action: Action,
  criterion: Criterion,
  signal: Signal,
  peaks: [Peak],
) -> Bool {
  next = peaks_after_action(peaks, action, signal)
  keeps_verdict = verdict_of(criterion, signal, peaks) == verdict_of(criterion, signal, next)
  match finding {
    :kept_verdict(shift) | :changed_verdict(shift) => action is :changed(change)
      and is_possible(change, peaks, signal)
      and is_purity_of(shift.before, criterion, signal, peaks)
      and is_purity_of(shift.after, criterion, signal, next)
      and keeps_verdict == (finding is :kept_verdict(_))
    :impossible_edit(_) => action is :changed(change) and not is_possible(change, peaks, signal)
    :reproduced => action is :saved(saved) and is_result_of(saved, criterion, signal, peaks)
    :unexplained(recalculated, peak_count) => action is :saved(saved)
      and not is_result_of(saved, criterion, signal, peaks)
      and has_outcome_of(recalculated, criterion, signal, peaks)
      and lists_enough(recalculated.peaks, saved.peaks, signal, peaks)
      and peak_count == peaks.size
    :note => action is :noted
  }
}

spec fn is_result_of(saved: Result, criterion: Criterion, signal: Signal, peaks: [Peak]) -> Bool {
  lists_peaks(saved.peaks, signal, peaks) and has_outcome_of(saved, criterion, signal, peaks)
}

spec fn has_outcome_of(saved: Result, criterion: Criterion, signal: Signal, peaks: [Peak]) -> Bool {
  has_purity = match purity_of(criterion, signal, peaks) {
    some(thousandths) => saved.purity is some(percent) and percent.units == thousandths
    none => saved.purity is none
  }

  has_purity and saved.verdict == verdict_of(criterion, signal, peaks)
}

spec fn lists_peaks(listed: [PeakArea], signal: Signal, peaks: [Peak]) -> Bool {
  listed.size == peaks.size and every i, peak in peaks { describes(listed[i], signal, peak) }
}

// Only true peaks are listed. They're all there, unless they outnumber the saved ones by over 20,
// and even then none that was saved is left out.
spec fn lists_enough(listed: [PeakArea], saved: [PeakArea], signal: Signal, peaks: [Peak]) -> Bool {
  if peaks.size <= saved.size + 20 { return lists_peaks(listed, signal, peaks) }

  listed.size >= saved.size + 20
    and (every row in listed {
      any peak in peaks { describes(row, signal, peak) }
    })
    and every given in saved {
      every peak in peaks {
        if peak.start == given.start {
          any row in listed { describes(row, signal, peak) }
        }
      }
    }
}

spec fn describes(row: PeakArea, signal: Signal, peak: Peak) -> Bool {
  row.start == peak.start and row.end == peak.end and row.area == area_of(signal, peak)
}
