// What a reviewer reads about the impurities, after the report.
import ./impurities { FinalPeak, ImpurityAudit, Move }
import ./limits { Limits, Window, name_of }
import ./printable { begins, have_plain_starts }
import ./purity { Percent }
import ./runs { Run, Settings }
import ./second_look { Doubt }
import ./shares { Failure, Share, Shares }
import ./signal { Position }
import ./wording { no_verdict_text, outcome_text, seconds, seconds_text }

pub fn text_of(audit: ImpurityAudit, limits: Limits, run: Run) -> Text {
  claim shows_flags(result.bytes.parts('\n'), audit, limits)

  printable.text_of(report_lines(audit, limits, run))
}

fn report_lines(audit: ImpurityAudit, limits: Limits, run: Run) -> List<Text> {
  claim shows_flags(result, audit, limits)
  claim have_plain_starts(result)

  var lines: List<Text> = [""]
  lines.append(audit.late_windows.map(index => late_window_line(index, limits, run)))
  lines.push("Impurities before any edit: {verdict_text(audit.automatic, limits)}")
  lines.append(audit.moves.map(move => move_line(move, limits)))
  lines.push("Impurities after all edits: {verdict_text(audit.final, limits)}")
  lines.append(audit.doubts.map(doubt => doubt_line(doubt, limits)))

  // Every flag is in place by now, and the lines that follow are indented.
  prove shows_flags(lines, audit, limits)
  if audit.final is :unmeasurable(_) { return lines }

  for index in 0..limits.count() { lines.push(limit_line(index, audit.final, limits)) }
  for peak in audit.peaks { lines.push(peak_line(peak, limits, run.settings)) }
  lines
}

fn late_window_line(index: Size, limits: Limits, run: Run) -> Text {
  claim result.bytes.starts_with(late_window_mark(index, limits))

  limit = limits.named[index]
  "! WINDOW PAST THE RUN: {limit.name} ends at {seconds_text(limit.window.to)} s, "
    + "and the run at {seconds(Position(run.samples.size - 1), run.settings)} s"
}

fn move_line(move: Move, limits: Limits) -> Text {
  claim result.bytes.starts_with(move_mark(move, limits))

  limit = limits.at(move.limit)
  "! Entry {move.entry + 1} moved {limit.name}: "
    + "{share_text(move.before, limit.most)} -> {share_text(move.after, limit.most)}"
}

fn doubt_line(doubt: Doubt<Failure>, limits: Limits) -> Text {
  claim result.bytes.starts_with(doubt_mark(doubt, limits))

  words = match doubt.kind {
    :standing => "DOUBTFUL IMPURITY"
    :removed => "DOUBT REMOVED BY EDITS"
  }

  Failure { limit, share } = doubt.failure
  "! {words}: {limits.at(limit).name} {outcome_text(share, :outside_limit)}"
}

fn limit_line(index: Int, final: Shares, limits: Limits) -> Text {
  claim result.bytes.starts_with(" ")

  limit = limits.at(index)
  var line = "  {limit.name}: {share_text(final.at(index), limit.most)}, limit {limit.most}%"
  match limit.kind {
    :named(window) => line.add(", {window_text(window)}")
    :unnamed => {}
    :total => line.add(", threshold {limits.threshold}%")
  }

  line
}

fn peak_line(peak: FinalPeak, limits: Limits, settings: Settings) -> Text {
  claim result.bytes.starts_with(" ")

  role: Text = match peak.role {
    :main => "main"
    :ignored(index) => "ignored, {window_text(limits.ignored[index])}"
    :named(index) => limits.named[index].name
    :unnamed => "unnamed"
  }

  var line =
    "  peak from {seconds(peak.start, settings)} to {seconds(peak.end, settings)} s: {role}"
  if peak.share is some(share) {
    line.add(" {share.percent}%")
    if not share.is_in_total { line.add(", not in the total") }
  }

  line
}

fn window_text(window: Window) -> Text {
  "window {seconds_text(window.from)} to {seconds_text(window.to)} s"
}

fn verdict_text(shares: Shares, limits: Limits) -> Text {
  if shares is :unmeasurable(defect) {
    no_verdict_text(defect)
  } else {
    shares.verdict(limits).label
  }
}

fn share_text(share: Share, most: Percent) -> Text {
  match share {
    :measured(percent) => outcome_text(percent, share.verdict(most))
    :unmeasurable(defect) => no_verdict_text(defect)
  }
}

// ## What has to be shown

// The late windows are marked directly above the first verdict, the moves between the two, and the
// doubts directly under the second. No other line is marked.
pub spec fn shows_flags(lines: [[u8]], audit: ImpurityAudit, limits: Limits) -> Bool {
  opaque
  first = 1 + audit.late_windows.size
  final = first + 1 + audit.moves.size
  lines.size > 0
    and lines[0].is_empty()
    and (every i, index in audit.late_windows {
      begins(lines, 1 + i, late_window_mark(index, limits))
    })
    and begins(lines, first, "Impurities before any edit: ")
    and (every i, move in audit.moves { begins(lines, first + 1 + i, move_mark(move, limits)) })
    and begins(lines, final, "Impurities after all edits: ")
    and (every i, doubt in audit.doubts { begins(lines, final + 1 + i, doubt_mark(doubt, limits)) })
    and every at, line in lines {
      if line.starts_with("!") {
        at != first and at != final and at <= final + audit.doubts.size
      }
    }
}

spec fn late_window_mark(index: Int, limits: Limits) -> [u8] {
  opaque

  claim printable.is_plain(result) and result.starts_with("!")

  "! WINDOW PAST THE RUN: ".bytes + plain_name(limits, index, " ")
}

spec fn move_mark(move: Move, limits: Limits) -> [u8] {
  opaque

  claim printable.is_plain(result) and result.starts_with("!")

  "! Entry ".bytes
    + signed_decimal(move.entry + 1)
    + " moved ".bytes
    + plain_name(limits, move.limit, ": ")
}

spec fn doubt_mark(doubt: Doubt<Failure>, limits: Limits) -> [u8] {
  opaque

  claim printable.is_plain(result) and result.starts_with("!")

  words = match doubt.kind {
    :standing => "! DOUBTFUL IMPURITY: "
    :removed => "! DOUBT REMOVED BY EDITS: "
  }

  words.bytes + plain_name(limits, doubt.failure.limit, " ")
}

// Nothing is said of a name that isn't plain, since some of its characters may be replaced.
spec fn plain_name(limits: Limits, limit: Int, ending: [u8]) -> [u8] {
  name = name_of(limits, limit)
  if printable.is_plain(name) { name + ending } else { [] }
}
