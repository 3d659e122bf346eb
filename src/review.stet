// All that `report` finds in a run: the audit of its purity, and given limits, that of its
// impurities.
import ./impurities { ImpurityAudit, Move }
import ./impurity_report
import ./limits { Limits }
import ./peaks { Integration, are_whole }
import ./replay { Audit }
import ./report
import ./runs { Run, Settings }
import ./tries { omissions }

pub type Review { run: read Run, audit: Audit, impurities: ImpurityReview? }
  claim @audit.findings.size == @run.history.size
  claim every move in moves_of(@impurities) { move.entry < @run.history.size }

data ImpurityReview { limits: Limits, audit: ImpurityAudit }

pub fn Review.new(run: Run, take limits: Limits?) -> Review {
  claim result.run == run and result.impurities?.limits == old limits

  // The whole history is replayed, over the run's own signal and against its own limit. Then the
  // same history is replayed against just the limits that were given.
  claim any Run.automatic_integration(_) returned start {
    run.starts_as(start)
      and is_replayed(result.audit, run, start)
      and if result.impurities is some(checked) { checked.is_replayed(run, start) }
  }

  // Whatever the verdict or the edits, a review with no flag is of peaks that were recorded whole.
  claim result.has_flag()
    or any Run.automatic_integration(_) returned start {
      run.starts_as(start) and are_whole(start.peaks, run.samples, run.settings.detection)
    }

  Settings { criterion, detection, .. } = run.settings
  start = run.automatic_integration()
  audit = replay.audit(start, criterion, detection, run.history)
  given = limits else return Review { run, audit, impurities: none }

  checked =
    impurities.audit(start, given, criterion.main_peak_at, detection.least_height, run.history)
  Review { run, audit, impurities: ImpurityReview { limits: given, audit: checked } }
}

// A flag counts even if a brief report leaves its entry out.
pub fn Review.has_flag(self) -> Bool {
  claim result == (@audit.has_flag() or @impurities?.audit.has_flag() == true)

  @audit.has_flag() or (@impurities is some(checked) and checked.audit.has_flag())
}

pub fn Review.text(self, is_brief: Bool) -> Text {
  spec moves = moves_of(@impurities)
  spec first = report.audit_report(@run, @audit, moves, is_brief).bytes

  // The purity's report comes first, and shows its flags. However brief it is, it lists each edit
  // that moved a limit.
  spec omitted = omissions(@run.history, @audit.findings, moves, is_brief)
  claim report.shows_audit(first.parts('\n'), @audit, omitted)
  claim every move in moves { report.lists(first.parts('\n'), move.entry + 1) }

  // All that follows is the impurities' report, if there are limits, and it shows their flags.
  claim if @impurities is some(checked) {
    second = impurity_report.text_of(checked.audit, checked.limits, @run).bytes
    result.bytes == first + second
      and impurity_report.shows_flags(second.parts('\n'), checked.audit, checked.limits)
  } else {
    result.bytes == first
  }

  checked = @impurities else return report.audit_report(@run, @audit, [], is_brief)

  var text = report.audit_report(@run, @audit, checked.audit.moves, is_brief)
  text.add(impurity_report.text_of(checked.audit, checked.limits, @run))
  text
}

// ## What a review is of

spec fn is_replayed(audit: Audit, run: Run, start: Integration) -> Bool {
  any replay.audit(from, criterion, detection, history) returned found {
    (found == audit and from == start and history == run.history)
      and (criterion == run.settings.criterion and detection == run.settings.detection)
  }
}

spec fn ImpurityReview.is_replayed(self, run: Run, start: Integration) -> Bool {
  any impurities.audit(from, limits, at, height, history) returned found {
    (found == @audit and from == start and history == run.history and limits == @limits)
      and at == run.settings.criterion.main_peak_at
      and height == run.settings.detection.least_height
  }
}

spec fn moves_of(checked: ImpurityReview?) -> [Move] {
  if checked is some(given) { given.audit.moves } else { [] }
}
