// What a reviewer reads about the purity and the history.
part report_spec, proofs/report

import time
import ./cut_offs { CutOff }
import ./impurities { Move }
import ./printable { begins, have_plain_starts }
import ./purity { Criterion }
import ./replay { Audit, Finding, Shift }
import ./runs { Entry, PeakArea, Result, Run, Settings }
import ./second_look { Doubt, DoubtKind, Shortfall }
import ./tries { omissions }
import ./wording { area_text, outcome_text, purity_text, seconds }

// `moves` are those of the impurity limits, if any were given. A brief report keeps their entries.
pub fn audit_report(run: Run, audit: Audit, moves: [Move], is_brief: Bool) -> Text {
  require audit.findings.size == run.history.size
  spec omitted = omissions(run.history, audit.findings, moves, is_brief)
  claim shows_audit(result.bytes.parts('\n'), audit, omitted)
  claim lists_the_rest(result.bytes.parts('\n'), omitted)
  claim if is_brief {
    ends_with_line(result.bytes.parts('\n'), omissions_line(omitted))
  }

  // Whatever is left out, the reviewer sees each change of verdict and each unexplained result.
  claim every i, finding in audit.findings {
    if finding is :changed_verdict(_)
        or (finding.is_flag() and run.history[i].action is :saved(_)) {
      result.bytes.parts('\n').any(line => line.starts_with(mark_of(i + 1)))
    }
  }

  claim every move in moves {
    if move.entry < run.history.size { lists(result.bytes.parts('\n'), move.entry + 1) }
  }

  lines = report_lines(run, audit, moves, is_brief)
  text = printable.text_of(lines)
  proof flags_survive(lines, text.bytes.parts('\n'), audit.findings, omitted)
  proof doubt_survives(lines, text.bytes.parts('\n'), audit, omitted)
  proof cut_offs_survive(lines, text.bytes.parts('\n'), audit.findings, omitted, audit.cut_offs)
  proof headings_survive(lines, text.bytes.parts('\n'), omitted)
  proof list_is_plain(omitted_numbers(omitted))
  text
}

fn report_lines(run: Run, audit: Audit, moves: [Move], is_brief: Bool) -> List<Text> {
  require audit.findings.size == run.history.size
  spec omitted = omissions(run.history, audit.findings, moves, is_brief)
  claim shows_flags(result, audit.findings, omitted)
  claim shows_doubt(result, audit)
  claim shows_cut_offs(result, audit.cut_offs)
  claim has_headings(result, omitted)
  claim if is_brief { result[result.size - 1].bytes == omissions_line(omitted) }
  claim have_plain_starts(result)

  settings = run.settings
  var lines = opening_lines(settings, audit)
  movers = Set.of(moves.map(move => move.entry))
  var left_out = List<Text>()
  for index, entry in run.history {
    invariant shows_flags(lines, audit.findings[..index], omitted)
    invariant shows_cut_offs(lines, audit.cut_offs)
    invariant has_headings(lines, omitted[..index])
    invariant left_out.map(number => number.bytes) == omitted_numbers(omitted[..index])
    invariant every line in lines { not is_doubt_flag(line) }

    finding = audit.findings[index]
    if is_brief and tries.is_left_out(run.history, index, finding, movers) {
      left_out.push("{index + 1}")
    } else {
      lines.append(entry_lines(index + 1, entry, finding, settings))
    }
  }

  if not run.history.is_empty() { lines.push("") }
  spec final = lines.size
  lines.push("After all edits: {purity_text(audit.final, settings.criterion)}")
  if audit.doubt is some(doubt) { lines.push(doubt_line(doubt, settings)) }
  lines.append(summary(audit.findings))
  if is_brief {
    lines.push("Tries that were left out: {list_text(left_out)}")
  }

  prove shows_doubt_under(lines, final, audit)
  lines
}

fn opening_lines(settings: Settings, audit: Audit) -> List<Text> {
  claim shows_cut_offs(result, audit.cut_offs)
  claim every line in result {
    line.is_empty() or 'A' <= line.bytes[0] <= 'Z' or line.bytes.starts_with(cut_off_mark)
  }

  Settings { criterion, detection, .. } = settings
  var lines: List<Text> = [
    "Batch {settings.batch}",
    "Limit: at least {criterion.least_purity}% of the area in the peak at "
      + "{seconds(criterion.main_peak_at, settings)} s",
    "Settings: baseline from {detection.start_level} to {detection.end_level} µV, "
      + "least height {detection.least_height} µV",
  ]

  for cut_off in audit.cut_offs { lines.push(cut_off_line(cut_off)) }
  lines.push("Before any edit: {purity_text(audit.automatic, criterion)}")
  lines.push("")
  lines
}

fn cut_off_line(cut_off: CutOff) -> Text {
  claim result.bytes.starts_with(cut_off_mark.bytes + cut_off.edge.verb.bytes)

  "! CUT-OFF PEAK: the run {cut_off.edge.verb} {cut_off.height} µV above its baseline"
}

fn doubt_line(doubt: Doubt<Shortfall>, settings: Settings) -> Text {
  claim result.bytes.starts_with(doubt_mark(doubt.kind))

  words = match doubt.kind {
    :standing => "DOUBTFUL PASS"
    :removed => "DOUBT REMOVED BY EDITS"
  }

  Shortfall { purity, start, end } = doubt.failure
  "! {words}: {outcome_text(purity, :outside_limit)} with dips filled and the main peak "
    + "from {seconds(start, settings)} to {seconds(end, settings)} s"
}

fn summary(findings: [Finding]) -> List<Text> {
  [
    "Edits that changed the verdict: {numbers_of(findings, each => each is :changed_verdict(_))}",
    "Edits that can't be replayed: {numbers_of(findings, each => each is :impossible_edit(_))}",
    "Results that are unexplained: {numbers_of(findings, each => each is :unexplained(_, _))}",
    "Results that were reproduced: {numbers_of(findings, each => each is :reproduced)}",
  ]
}

fn numbers_of(findings: [Finding], is_wanted: fn(Finding) -> Bool) -> Text {
  var numbers = List<Text>()
  for index, finding in findings {
    if is_wanted(finding) { numbers.push("{index + 1}") }
  }

  list_text(numbers)
}

fn list_text(numbers: [Text]) -> Text {
  claim result.bytes == entry_list(numbers.map(number => number.bytes))

  match numbers {
    [] => "none"
    [number] => "entry {number}"
    else => "entries {numbers.join(", ")}"
  }
}

// ## One entry

fn entry_lines(number: Int, entry: Entry, finding: Finding, settings: Settings) -> List<Text> {
  claim result.size > 0
  claim if warning(finding) is some(words) {
    is_flagged_at(result, 0, number, words)
  } else {
    result[0].bytes.starts_with(unmarked(number))
  }

  claim every i in 1..result.size { result[i].bytes.starts_with("     ") }

  mark = if finding.is_flag() { "!" } else { " " }
  var lines: List<Text> = ["{mark} {number}. {headline(entry, settings)}"]
  if not entry.comment.is_empty() { lines.push("     \"{entry.comment}\"") }
  lines + details(entry, finding, settings).map(detail => "     {detail}")
}

fn headline(entry: Entry, settings: Settings) -> Text {
  deed = match entry.action {
    :changed(:split(at)) => "split a peak at {seconds(at, settings)} s"
    :changed(:redraw(line)) => "drew a baseline from {seconds(line.start, settings)} s "
      + "({line.start_level} µV) to {seconds(line.end, settings)} s ({line.end_level} µV)"
    :saved(saved) => "saved a result: {outcome_text(saved.purity, saved.verdict)}"
    :noted => "added a note"
  }

  "{time.Timestamp.of(Moment.from_seconds(entry.time))} {entry.author} {deed}"
}

fn details(entry: Entry, finding: Finding, settings: Settings) -> List<Text> {
  match finding {
    :kept_verdict(shift) => [shift_text(shift, settings.criterion)]
    :changed_verdict(shift) => ["VERDICT CHANGED: {shift_text(shift, settings.criterion)}"]
    :impossible_edit(obstacle) => ["CAN'T BE REPLAYED: {obstacle.reason}"]
    :reproduced => ["reproduced"]
    :unexplained(recalculated, peak_count) => {
      :saved(saved) = entry.action else panic("only a saved result can be unexplained")
      outcome = outcome_text(recalculated.purity, recalculated.verdict)
      ["UNEXPLAINED: the recorded edits give {outcome}"]
        + differences(saved, recalculated, peak_count, settings)
    }
    :note => []
  }
}

fn shift_text(shift: Shift, criterion: Criterion) -> Text {
  "{purity_text(shift.before, criterion)} -> {purity_text(shift.after, criterion)}"
}

// Peaks are matched by their bounds, so that a missing one doesn't put all the later ones out.
fn differences(
  saved: Result,
  recalculated: Result,
  peak_count: Size,
  settings: Settings,
) -> List<Text> {
  var unmatched = Map.of(recalculated.peaks, peak => ((peak.start, peak.end), peak.area))
  unlisted = peak_count - unmatched.size
  var rows = List<(PeakArea, Text)>()
  for peak in saved.peaks {
    found = unmatched.swap_remove((peak.start, peak.end))
    if found == peak.area { continue }

    counterpart = found.map(area => "recalculated {area_text(area)}") else "but has no counterpart"
    rows.push((peak, "saved {area_text(peak.area)} µV·s, {counterpart}"))
  }

  for (start, end), area in unmatched {
    rows.push((PeakArea { start, end, area }, "not saved, recalculated {area_text(area)} µV·s"))
  }

  if rows.is_empty() and saved.peaks != recalculated.peaks {
    return ["the saved peaks are out of order"]
  }

  rows.sort_by(((peak, _)) => peak.start)
  var lines = rows.map(((peak, difference)) => {
    "peak from {seconds(peak.start, settings)} to {seconds(peak.end, settings)} s: {difference}"
  })

  if unlisted > 0 {
    more = unlisted.with_noun("more unsaved peak", "more unsaved peaks")
    lines.push("and {more}, which the peaks command lists")
  }

  lines
}
