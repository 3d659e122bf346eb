// What a reviewer reads about the impurities, after the report.
import ./impurities { FinalPeak, ImpurityAudit, Move }
import ./limits { Limits, name_of }
import ./printable
import ./purity { Percent }
import ./report { begins, no_verdict_text, outcome_text, seconds }
import ./runs { Settings }
import ./shares { Failure, Share, Shares }

pub fn text_of(audit: ImpurityAudit, limits: Limits, settings: Settings) -> Text {
  claim shows_flags(result.bytes.parts('\n'), audit, limits)

  printable.text_of(report_lines(audit, limits, settings))
}

fn report_lines(audit: ImpurityAudit, limits: Limits, settings: Settings) -> List<Text> {
  claim shows_flags(result, audit, limits)
  claim every line in result { line.is_empty() or printable.is_plain(line.bytes[..1]) }

  var lines: List<Text> = [
    "",
    "Impurities before any edit: {verdict_text(audit.automatic, limits)}",
  ]
  for move in audit.moves { lines.push(move_line(move, limits)) }
  lines.push("Impurities after all edits: {verdict_text(audit.final, limits)}")
  for doubt in audit.doubts { lines.push(doubt_line(doubt, limits)) }
  if audit.final is :unmeasurable(_) { return lines }

  for index in 0..limits.count() { lines.push(limit_line(index, audit.final, limits)) }
  for peak in audit.peaks { lines.push(peak_line(peak, limits, settings)) }
  lines
}

fn move_line(move: Move, limits: Limits) -> Text {
  claim result.bytes.starts_with(move_mark(move, limits))

  limit = limits.at(move.limit)
  "! Entry {move.entry + 1} moved {limit.name}: "
    + "{share_text(move.before, limit.most)} -> {share_text(move.after, limit.most)}"
}

fn doubt_line(doubt: Failure, limits: Limits) -> Text {
  claim result.bytes.starts_with(doubt_mark(doubt, limits))

  "! DOUBTFUL IMPURITY: {limits.at(doubt.limit).name} {outcome_text(doubt.share, :outside_limit)}"
}

fn limit_line(index: Int, final: Shares, limits: Limits) -> Text {
  claim result.bytes.starts_with(" ")

  limit = limits.at(index)
  "  {limit.name}: {share_text(final.at(index), limit.most)}, limit {limit.most}%"
}

fn peak_line(peak: FinalPeak, limits: Limits, settings: Settings) -> Text {
  claim result.bytes.starts_with(" ")

  name: Str = match peak.role {
    :main => "main"
    :ignored => "ignored"
    :named(index) => limits.named[index].name
    :unnamed => "unnamed"
  }

  var line =
    "  peak from {seconds(peak.start, settings)} to {seconds(peak.end, settings)} s: {name}"
  if peak.share is some(share) {
    line.add(" {share.percent}%")
    if not share.is_in_total { line.add(", not in the total") }
  }

  line
}

fn verdict_text(shares: Shares, limits: Limits) -> Text {
  if shares is :unmeasurable(defect) {
    no_verdict_text(defect)
  } else {
    shares.verdict(limits).label
  }
}

fn share_text(share: Share, most: Percent) -> Text {
  match share {
    :measured(percent) => outcome_text(percent, share.verdict(most))
    :unmeasurable(defect) => no_verdict_text(defect)
  }
}

// ## What has to be shown

// The moves are marked between the two verdicts, and the doubts directly under the second. No other
// line is marked.
pub spec fn shows_flags(lines: [[u8]], audit: ImpurityAudit, limits: Limits) -> Bool {
  opaque
  final = 2 + audit.moves.size
  lines.size > 0
    and lines[0].is_empty()
    and begins(lines, 1, "Impurities before any edit: ")
    and (every i, move in audit.moves { begins(lines, 2 + i, move_mark(move, limits)) })
    and begins(lines, final, "Impurities after all edits: ")
    and (every i, doubt in audit.doubts { begins(lines, final + 1 + i, doubt_mark(doubt, limits)) })
    and every at, line in lines {
      if line.starts_with("!") { 2 <= at < final or final < at <= final + audit.doubts.size }
    }
}

spec fn move_mark(move: Move, limits: Limits) -> [u8] {
  opaque

  claim printable.is_plain(result) and result.starts_with("!")

  "! Entry ".bytes
    + signed_decimal(move.entry + 1)
    + " moved ".bytes
    + plain_name(limits, move.limit, ": ")
}

spec fn doubt_mark(doubt: Failure, limits: Limits) -> [u8] {
  opaque

  claim printable.is_plain(result) and result.starts_with("!")

  "! DOUBTFUL IMPURITY: ".bytes + plain_name(limits, doubt.limit, " ")
}

// Nothing is said of a name that isn't plain, since some of its characters may be replaced.
spec fn plain_name(limits: Limits, limit: Int, ending: [u8]) -> [u8] {
  name = name_of(limits, limit)
  if printable.is_plain(name) { name + ending } else { [] }
}
