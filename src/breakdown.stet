// The role and the area of each peak, kept up to date as the peaks are edited.
import ./peaks { Edit, Integration }
import ./roles { Classifier, Role }
import ./shares { Shares }
import ./signal { Area }

pub type Breakdown {
  pub readonly classifier: Classifier,
  pub readonly integration: Integration,
  pub readonly roles: List<Role>,
  pub readonly areas: List<Area>,
}

pub fn Breakdown.new(take classifier: Classifier, take integration: Integration) -> Breakdown {
  roles = integration.peaks.map(peak => classifier.role(peak))
  areas = integration.peaks.map(peak => integration.area(peak))
  Breakdown { classifier, integration, roles, areas }
}

pub fn Breakdown.shares(self) -> Shares { shares.measure(@classifier.limits, @roles, @areas) }

// An edit that can't be made changes nothing.
pub fn Breakdown.apply(edit self, change: Edit) {
  if @integration.apply(change) is not none { return }

  match change {
    :split(at) => {
      index = @integration.count_ended_by(at) - 1
      (left, right) = (@integration.peaks[index], @integration.peaks[index + 1])
      @roles[index] = @classifier.role(left)
      @roles.insert(index + 1, @classifier.role(right))
      @areas[index] = @integration.area(left)
      @areas.insert(index + 1, @integration.area(right))
    }
    // A role doesn't depend on the baseline.
    :redraw(line) => {
      for index in @integration.count_ended_by(line.start)..@integration.count_ended_by(line.end) {
        @areas[index] = @integration.area(@integration.peaks[index])
      }
    }
  }
}
