// The share of the area that each impurity limit applies to, and its verdict. Peaks are given here
// by their roles and their areas, in two lists of the same size.
part proofs/shares

import ./limits { Limits, most_of }
import ./purity { Defect, Percent, Thousandths, Verdict, thousandths_in_whole }
import ./roles { Role }
import ./signal { Area }

// A share is rounded up, to as many places as a limit has, so it's within the limit just when the
// exact share is.
pub type Share = measured(Percent) | unmeasurable(Defect)

// Either every limit has a share, or none has.
pub type Shares = measured(List<Percent>) | unmeasurable(Defect)

pub fn Shares.at(self, index: Int) -> Share {
  match self {
    :measured(percents) => :measured(percents[index])
    :unmeasurable(defect) => :unmeasurable(defect)
  }
}

pub fn Share.verdict(self, most: Percent) -> Verdict {
  :measured(percent) = self else return :undecided
  if percent <= most { :within_limit } else { :outside_limit }
}

// The impurities pass if every limit does.
pub fn Shares.verdict(self, limits: Limits) -> Verdict {
  claim (result is :undecided) == (self is :unmeasurable(_))
  claim if self is :measured(percents) {
    (result is :within_limit) == every limit, share in percents { share <= most_of(limits, limit) }
  }

  if self is :unmeasurable(_) { return :undecided }

  if @failures(limits).is_empty() { :within_limit } else { :outside_limit }
}

// Returns the larger of each limit's two shares, or the only one that can be measured.
pub fn Shares.larger(self, other: Shares) -> Shares {
  :measured(ours) = self else return other
  :measured(theirs) = other else return self
  :measured(List.filled_by(ours.size, limit => max(ours[limit], theirs[limit])))
}

pub data Failure { limit: Size, share: Percent }

// Returns the limits that fail, in order.
pub fn Shares.failures(self, limits: Limits) -> List<Failure> {
  claim if self is :measured(percents) {
    (every failure in result {
      percents.get(failure.limit) == failure.share
        and failure.share > most_of(limits, failure.limit)
    })
      and every limit, share in percents {
        if share > most_of(limits, limit) {
          any failure in result { failure.limit == limit }
        }
      }
  } else {
    result.is_empty()
  }

  claim every later in 1..result.size { result[later - 1].limit < result[later].limit }

  :measured(percents) = self else return []

  var failures = List<Failure>()
  for limit, share in percents {
    if @at(limit).verdict(limits.at(limit).most) is :outside_limit {
      failures.push(Failure { limit, share })
    }
  }

  failures
}

pub fn measure(limits: Limits, roles: [Role], areas: [Area]) -> Shares {
  require roles.size == areas.size
  spec ledger = Ledger { limits, roles, areas }
  claim ledger.gives(result)

  if not roles.has(:main) { return :unmeasurable(:no_main_peak) }
  sums = add_up(limits, roles, areas)
  if sums.has_negative { return :unmeasurable(:negative_area) }
  if sums.whole == 0 { return :unmeasurable(:no_area) }

  cutoff = sums.cutoff(limits.threshold)
  var total: Area = 0
  for index, role in roles {
    invariant total == ledger.total_up_to(index)

    if sums.is_in_total(role, areas[index], cutoff) { total += areas[index] }
  }

  limited = sums.of_names + [sums.largest_unnamed, total]
  :measured(limited.map(area => share_rounded_up(area, sums.whole)))
}

pub data PeakShare { percent: Percent, is_in_total: Bool }

// Returns each impurity's own share, and none for the other peaks. The shares have to be
// measurable.
pub fn peak_shares(limits: Limits, roles: [Role], areas: [Area]) -> List<PeakShare?> {
  require roles.size == areas.size

  sums = add_up(limits, roles, areas)
  cutoff = sums.cutoff(limits.threshold)
  List.filled_by(roles.size, index => {
    (role, area) = (roles[index], areas[index])
    if role is :main | :ignored(_) { return none }

    is_in_total = sums.is_in_total(role, area, cutoff)
    PeakShare { percent: share_rounded_up(area, sums.whole), is_in_total }
  })
}

// Returns a part of an area as a percentage of the whole.
fn share_rounded_up(part: Area, whole: Area) -> Percent {
  require 0 <= part <= whole and whole > 0
  claim is_rounded_up(result, part, whole)

  Thousandths.units(Int((part * thousandths_in_whole + whole - 1) / whole))
}

// These are of the peaks that aren't ignored.
type Sums { whole: Area, has_negative: Bool, of_names: List<Area>, largest_unnamed: Area }

fn add_up(limits: Limits, roles: [Role], areas: [Area]) -> Sums {
  require roles.size == areas.size
  spec ledger = Ledger { limits, roles, areas }
  claim result.whole == ledger.whole_up_to(roles.size)
  claim result.has_negative == ledger.has_negative_up_to(roles.size)
  claim result.largest_unnamed == ledger.largest_unnamed_up_to(roles.size)
  claim result.of_names.size == limits.named.size
  claim every name, area in result.of_names { area == ledger.named_up_to(name, roles.size) }

  var whole: Area = 0, has_negative = false, largest_unnamed: Area = 0
  var of_names = List.filled(limits.named.size, Area(0))
  for index, role in roles {
    invariant every name, sum in of_names { sum == ledger.named_up_to(name, index) }

    area = areas[index]
    match role {
      :ignored(_) => continue
      :main => {}
      :named(name) => of_names[name] += area
      :unnamed => largest_unnamed = max(largest_unnamed, area)
    }

    whole += area
    if area < 0 { has_negative = true }
  }

  Sums { whole, has_negative, of_names, largest_unnamed }
}

// Returns the largest area whose share isn't above a threshold.
fn Sums.cutoff(self, threshold: Percent) -> Area {
  claim if @whole > 0 {
    every area: Int { (area > result) == is_above(area, @whole, threshold) }
  }

  @whole * threshold.units / thousandths_in_whole
}

// A name's peaks are in the total or out of it together.
fn Sums.is_in_total(self, role: Role, area: Area, cutoff: Area) -> Bool {
  match role {
    :main | :ignored(_) => false
    :named(name) => @of_names[name] > cutoff
    :unnamed => area > cutoff
  }
}

// ## What the shares and the verdicts are

// All that the shares depend on: the limits, and each peak's role and area.
pub spec data Ledger { limits: Limits, roles: [Role], areas: [Int] }

pub spec fn Ledger.gives(self, shares: Shares) -> Bool {
  match shares {
    :measured(percents) => @defect() is none
      and percents.size == @limit_count()
      and every limit, percent in percents { is_rounded_up(percent, @area_for(limit), @whole()) }
    :unmeasurable(defect) => @defect() == defect
  }
}

pub spec fn Ledger.gives_share(self, limit: Int, share: Share) -> Bool {
  match share {
    :measured(percent) => @defect() is none and is_rounded_up(percent, @area_for(limit), @whole())
    :unmeasurable(defect) => @defect() == defect
  }
}

// These are just the limits that fail in either ledger, each once and in order, with its larger
// share.
pub spec fn are_failures_of(failures: [Failure], a: Ledger, b: Ledger) -> Bool {
  (every failure in failures {
    failure.limit < a.limit_count()
      and (a.gives_failure(failure) or b.gives_failure(failure))
      and not a.exceeds(failure)
      and not b.exceeds(failure)
  })
    and (every limit in 0..a.limit_count() {
      if a.verdict(limit) is :outside_limit or b.verdict(limit) is :outside_limit {
        any failure in failures { failure.limit == limit }
      }
    })
    and every later in 1..failures.size { failures[later - 1].limit < failures[later].limit }
}

spec fn Ledger.gives_failure(self, failure: Failure) -> Bool {
  @verdict(failure.limit) is :outside_limit
    and @gives_share(failure.limit, :measured(failure.share))
}

spec fn Ledger.exceeds(self, failure: Failure) -> Bool {
  @defect() is none and is_above(@area_for(failure.limit), @whole(), failure.share)
}

pub spec fn Ledger.limit_count(self) -> Int { @limits.named.size + 2 }

pub spec fn Ledger.passes(self) -> Bool {
  every limit in 0..@limit_count() { @verdict(limit) is :within_limit }
}

// No single peak is above the limit for its own role.
pub spec fn Ledger.limits_each_peak(self) -> Bool {
  every i, role in @roles {
    match role {
      :main | :ignored(_) => true
      :named(name) => not is_above(@area(i), @whole(), most_of(@limits, name))
      :unnamed => not is_above(@area(i), @whole(), @limits.unnamed)
    }
  }
}

// This is by the exact share, with no rounding.
pub spec fn Ledger.verdict(self, limit: Int) -> Verdict {
  if @defect() is not none { return :undecided }

  is_over = is_above(@area_for(limit), @whole(), most_of(@limits, limit))
  if is_over { :outside_limit } else { :within_limit }
}

pub spec fn Ledger.defect(self) -> Defect? {
  if not @roles.has(:main) { return :no_main_peak }
  if @has_negative_up_to(@roles.size) { return :negative_area }
  if @whole() == 0 { :no_area } else { none }
}

pub spec fn Ledger.area_for(self, limit: Int) -> Int {
  if limit < @limits.named.size { return @named_up_to(limit, @roles.size) }
  if limit == @limits.named.size { return @largest_unnamed_up_to(@roles.size) }
  @total_up_to(@roles.size)
}

pub spec fn Ledger.whole(self) -> Int { @whole_up_to(@roles.size) }

// Each of these is of the first `count` peaks.

spec fn Ledger.whole_up_to(self, count: Int) -> Int {
  range_list(0, count).sum(i => if @role(i) is :ignored(_) { 0 } else { @area(i) })
}

spec fn Ledger.has_negative_up_to(self, count: Int) -> Bool {
  any i in 0..count { @role(i) is not :ignored(_) and @area(i) < 0 }
}

spec fn Ledger.named_up_to(self, name: Int, count: Int) -> Int {
  range_list(0, count).sum(i => if @role(i) is :named(own) and own == name { @area(i) } else { 0 })
}

spec fn Ledger.largest_unnamed_up_to(self, count: Int) -> Int {
  claim result >= 0
  claim every i in 0..count {
    if @role(i) is :unnamed { @area(i) <= result }
  }

  if count <= 0 { return 0 }

  latest = if @role(count - 1) is :unnamed { @area(count - 1) } else { 0 }
  max(@largest_unnamed_up_to(count - 1), latest)
}

spec fn Ledger.total_up_to(self, count: Int) -> Int {
  range_list(0, count).sum(i => if @is_in_total(i) { @area(i) } else { 0 })
}

spec fn Ledger.is_in_total(self, i: Int) -> Bool {
  match @role(i) {
    :main | :ignored(_) => false
    :named(name) => is_above(@named_up_to(name, @roles.size), @whole(), @limits.threshold)
    :unnamed => is_above(@area(i), @whole(), @limits.threshold)
  }
}

spec fn Ledger.role(self, i: Int) -> Role { @roles.get(i) else :ignored(0) }

spec fn Ledger.area(self, i: Int) -> Int { @areas.get(i) else 0 }

pub spec fn is_above(part: Int, whole: Int, percent: Percent) -> Bool {
  part * 100_000 > percent.units * whole
}

pub spec fn is_rounded_up(percent: Percent, part: Int, whole: Int) -> Bool {
  (percent.units - 1) * whole < part * 100_000 <= percent.units * whole
}

pub spec fn Shares.has_at(self, limit: Int, share: Share) -> Bool {
  match self {
    :measured(percents) => share is :measured(percent) and percents.get(limit) == percent
    :unmeasurable(defect) => share == :unmeasurable(defect)
  }
}

// This is by the rounded share.
pub spec fn Shares.verdict_at(self, limit: Int, limits: Limits) -> Verdict {
  :measured(percents) = self else return :undecided
  percent = percents.get(limit) else return :undecided
  if percent <= most_of(limits, limit) { :within_limit } else { :outside_limit }
}

// Rounding neither gets a share through its limit, nor fails one that's within it.
pub proof fn rounding_keeps_verdicts(ledger: Ledger, shares: Shares) {
  require ledger.gives(shares)
  claim every limit in 0..ledger.limit_count() {
    shares.verdict_at(limit, ledger.limits) == ledger.verdict(limit)
  }
}
