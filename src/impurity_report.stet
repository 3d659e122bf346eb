// What a reviewer reads about the impurities, after the report.
import ./impurities { FinalPeak, ImpurityAudit, Move }
import ./limits { Limits }
import ./printable
import ./purity { Percent }
import ./report { no_verdict_text, outcome_text, seconds }
import ./runs { Settings }
import ./shares { Failure, Share, Shares }

pub fn text_of(audit: ImpurityAudit, limits: Limits, settings: Settings) -> Text {
  printable.text_of(report_lines(audit, limits, settings))
}

fn report_lines(audit: ImpurityAudit, limits: Limits, settings: Settings) -> List<Text> {
  var lines: List<Text> = [
    "",
    "Impurities before any edit: {verdict_text(audit.automatic, limits)}",
  ]
  for move in audit.moves { lines.push(move_line(move, limits)) }
  lines.push("Impurities after all edits: {verdict_text(audit.final, limits)}")
  for doubt in audit.doubts { lines.push(doubt_line(doubt, limits)) }
  if audit.final is :unmeasurable(_) { return lines }

  for index in 0..limits.count() { lines.push(limit_line(index, audit.final, limits)) }
  for peak in audit.peaks { lines.push(peak_line(peak, limits, settings)) }
  lines
}

fn move_line(move: Move, limits: Limits) -> Text {
  limit = limits.at(move.limit)
  "! Entry {move.entry + 1} moved {limit.name}: "
    + "{share_text(move.before, limit.most)} -> {share_text(move.after, limit.most)}"
}

fn doubt_line(doubt: Failure, limits: Limits) -> Text {
  "! DOUBTFUL IMPURITY: {limits.at(doubt.limit).name} {outcome_text(doubt.share, :outside_limit)}"
}

fn limit_line(index: Int, final: Shares, limits: Limits) -> Text {
  limit = limits.at(index)
  "  {limit.name}: {share_text(final.at(index), limit.most)}, limit {limit.most}%"
}

fn peak_line(peak: FinalPeak, limits: Limits, settings: Settings) -> Text {
  name: Str = match peak.role {
    :main => "main"
    :ignored => "ignored"
    :named(index) => limits.named[index].name
    :unnamed => "unnamed"
  }

  var line =
    "  peak from {seconds(peak.start, settings)} to {seconds(peak.end, settings)} s: {name}"
  if peak.share is some(share) {
    line.add(" {share.percent}%")
    if not share.is_in_total { line.add(", not in the total") }
  }

  line
}

fn verdict_text(shares: Shares, limits: Limits) -> Text {
  if shares is :unmeasurable(defect) {
    no_verdict_text(defect)
  } else {
    shares.verdict(limits).label
  }
}

fn share_text(share: Share, most: Percent) -> Text {
  match share {
    :measured(percent) => outcome_text(percent, share.verdict(most))
    :unmeasurable(defect) => no_verdict_text(defect)
  }
}
