// The role and the area of each peak, kept up to date as the peaks are edited.
import ./limits { Limits }
import ./peaks { Edit, Integration, Peak, area_of, edited }
import ./roles { Classifier, Role, role_of }
import ./shares { Ledger, Shares }
import ./signal { Area, Position, Signal }

pub type Breakdown {
  pub readonly classifier: Classifier,
  pub readonly integration: Integration,
  pub readonly roles: List<Role>,
  pub readonly areas: List<Area>,
}
  claim @integration.signal == @classifier.signal
  claim @roles == roles_of(
    @classifier.limits, @classifier.main_peak_at, @integration.signal, @integration.peaks,
  )
  claim @areas == @integration.peaks.map(peak => area_of(@integration.signal, peak))

pub fn Breakdown.new(take classifier: Classifier, take integration: Integration) -> Breakdown {
  proved require integration.signal == classifier.signal
  claim result.classifier == old classifier and result.integration == old integration

  roles = integration.peaks.map(peak => classifier.role(peak))
  areas = integration.peaks.map(peak => integration.area(peak))
  Breakdown { classifier, integration, roles, areas }
}

pub fn Breakdown.shares(self) -> Shares {
  claim @ledger().gives(result)

  shares.measure(@classifier.limits, @roles, @areas)
}

pub fn Breakdown.passes(self) -> Bool {
  claim result == @ledger().passes()

  @shares().verdict(@classifier.limits) is :within_limit
}

// An edit that can't be made changes nothing.
pub fn Breakdown.apply(edit self, change: Edit) {
  claim @classifier == old @classifier
  claim @integration.peaks == edited(old @integration.peaks, change, @integration.signal)

  if @integration.apply(change) is not none { return }

  match change {
    :split(at) => {
      index = @integration.count_ended_by(at) - 1
      (left, right) = (@integration.peaks[index], @integration.peaks[index + 1])
      @roles[index] = @classifier.role(left)
      @roles.insert(index + 1, @classifier.role(right))
      @areas[index] = @integration.area(left)
      @areas.insert(index + 1, @integration.area(right))
    }
    // A role doesn't depend on the baseline.
    :redraw(line) => {
      for index in @integration.count_ended_by(line.start)..@integration.count_ended_by(line.end) {
        @areas[index] = @integration.area(@integration.peaks[index])
      }
    }
  }
}

// ## What the limits are held against

pub spec fn Breakdown.ledger(self) -> Ledger {
  ledger_of(@classifier.limits, @classifier.main_peak_at, @integration.signal, @integration.peaks)
}

pub spec fn ledger_of(
  limits: Limits,
  main_peak_at: Position,
  signal: Signal,
  peaks: [Peak],
) -> Ledger {
  roles = roles_of(limits, main_peak_at, signal, peaks)
  Ledger { limits, roles, areas: peaks.map(peak => area_of(signal, peak)) }
}

spec fn roles_of(limits: Limits, main_peak_at: Position, signal: Signal, peaks: [Peak]) -> [Role] {
  peaks.map(peak => role_of(limits, main_peak_at, signal, peak.start, peak.end))
}
