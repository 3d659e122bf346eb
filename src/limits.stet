// What a specification allows of each impurity.
import ./purity { Percent, Thousandths }

// A time from the first sample. Its units are milliseconds.
pub type Seconds = Thousandths where it >= 0

pub data Window { from: Seconds, to: Seconds } where from < to

// Windows that only touch don't overlap.
pub fn Window.overlaps(self, other: Window) -> Bool { @from < other.to and other.from < @to }

pub data NamedLimit { name: Text, window: Window, most: Percent }

pub data Limits {
  ignored: List<Window>,
  named: List<NamedLimit>,
  unnamed: Percent,
  total: Percent,
  threshold: Percent,  // Only an impurity whose share is above this counts toward the total.
}

// The limits are numbered from 0: the names as they were given, then unnamed, and then total.
pub fn Limits.count(self) -> Size { @named.size + 2 }

pub data Limit { name: Str, most: Percent, kind: LimitKind }

pub type LimitKind = named(Window) | unnamed | total

pub fn Limits.at(self, index: Int) -> Limit {
  require 0 <= index < @count()
  claim result.most == most_of(self, index) and result.name.bytes == name_of(self, index)

  if @named.get(index) is some(limit) {
    return Limit { name: limit.name, most: limit.most, kind: :named(limit.window) }
  }

  if index == @named.size {
    return Limit { name: "unnamed", most: @unnamed, kind: :unnamed }
  }

  Limit { name: "total", most: @total, kind: :total }
}

pub spec fn most_of(limits: Limits, index: Int) -> Percent {
  if limits.named.get(index) is some(limit) { return limit.most }
  if index == limits.named.size { limits.unnamed } else { limits.total }
}

pub spec fn name_of(limits: Limits, index: Int) -> [u8] {
  if limits.named.get(index) is some(limit) { return limit.name.bytes }
  if index == limits.named.size { "unnamed".bytes } else { "total".bytes }
}
