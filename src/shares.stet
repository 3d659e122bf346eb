// The share of the area that each impurity limit applies to, and its verdict. Peaks are given here
// by their roles and their areas, in two lists of the same size.
import ./limits { Limits }
import ./purity { Defect, Percent, Thousandths, Verdict, thousandths_in_whole }
import ./roles { Role }
import ./signal { Area }

// A share is rounded up, to as many places as a limit has, so it's within the limit just when the
// exact share is.
pub type Share = measured(Percent) | unmeasurable(Defect)

// Either every limit has a share, or none has.
pub type Shares = measured(List<Percent>) | unmeasurable(Defect)

pub fn Shares.at(self, index: Int) -> Share {
  match self {
    :measured(percents) => :measured(percents[index])
    :unmeasurable(defect) => :unmeasurable(defect)
  }
}

pub fn Share.verdict(self, most: Percent) -> Verdict {
  :measured(percent) = self else return :undecided
  if percent <= most { :within_limit } else { :outside_limit }
}

// The impurities pass if every limit does.
pub fn Shares.verdict(self, limits: Limits) -> Verdict {
  if self is :unmeasurable(_) { return :undecided }

  if @failures(limits).is_empty() { :within_limit } else { :outside_limit }
}

pub data Failure { limit: Size, share: Percent }

// Returns the limits that fail, in order.
pub fn Shares.failures(self, limits: Limits) -> List<Failure> {
  :measured(percents) = self else return []

  var failures = List<Failure>()
  for limit, share in percents {
    if @at(limit).verdict(limits.at(limit).most) is :outside_limit {
      failures.push(Failure { limit, share })
    }
  }

  failures
}

pub fn measure(limits: Limits, roles: [Role], areas: [Area]) -> Shares {
  require roles.size == areas.size

  if not roles.has(:main) { return :unmeasurable(:no_main_peak) }
  sums = add_up(limits, roles, areas)
  if sums.has_negative { return :unmeasurable(:negative_area) }
  if sums.whole == 0 { return :unmeasurable(:no_area) }

  cutoff = sums.cutoff(limits.threshold)
  var total: Area = 0
  for index, role in roles {
    if sums.is_in_total(role, areas[index], cutoff) { total += areas[index] }
  }

  limited = sums.of_names + [sums.largest_unnamed, total]
  :measured(limited.map(area => share_of(area, sums.whole)))
}

pub data PeakShare { percent: Percent, is_in_total: Bool }

// Returns each impurity's own share, and none for the other peaks. The shares have to be
// measurable.
pub fn peak_shares(limits: Limits, roles: [Role], areas: [Area]) -> List<PeakShare?> {
  require roles.size == areas.size

  sums = add_up(limits, roles, areas)
  cutoff = sums.cutoff(limits.threshold)
  List.filled_by(roles.size, index => {
    (role, area) = (roles[index], areas[index])
    if role is :main | :ignored { return none }

    is_in_total = sums.is_in_total(role, area, cutoff)
    PeakShare { percent: share_of(area, sums.whole), is_in_total }
  })
}

// Returns a part of an area as a percentage of the whole, rounded up.
fn share_of(part: Area, whole: Area) -> Percent {
  require 0 <= part <= whole and whole > 0

  Thousandths.units(Int((part * thousandths_in_whole + whole - 1) / whole))
}

// These are of the peaks that aren't ignored.
type Sums { whole: Area, has_negative: Bool, of_names: List<Area>, largest_unnamed: Area }

fn add_up(limits: Limits, roles: [Role], areas: [Area]) -> Sums {
  require roles.size == areas.size

  var whole: Area = 0, has_negative = false, largest_unnamed: Area = 0
  var of_names = List.filled(limits.named.size, Area(0))
  for index, role in roles {
    area = areas[index]
    match role {
      :ignored => continue
      :main => {}
      :named(name) => of_names[name] += area
      :unnamed => largest_unnamed = max(largest_unnamed, area)
    }

    whole += area
    if area < 0 { has_negative = true }
  }

  Sums { whole, has_negative, of_names, largest_unnamed }
}

// Returns the largest area whose share isn't above a threshold.
fn Sums.cutoff(self, threshold: Percent) -> Area { @whole * threshold.units / thousandths_in_whole }

// A name's peaks are in the total or out of it together.
fn Sums.is_in_total(self, role: Role, area: Area, cutoff: Area) -> Bool {
  match role {
    :main | :ignored => false
    :named(name) => @of_names[name] > cutoff
    :unnamed => area > cutoff
  }
}
