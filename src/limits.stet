// What a specification allows of each impurity.
import ./purity { Percent, Thousandths }

// A time from the first sample. Its units are milliseconds.
pub type Seconds = Thousandths where it >= 0

pub data Window { from: Seconds, to: Seconds } where from < to

// Windows that only touch don't overlap.
pub fn Window.overlaps(self, other: Window) -> Bool { @from < other.to and other.from < @to }

pub data NamedLimit { name: Text, window: Window, most: Percent }

pub data Limits {
  ignored: List<Window>,
  named: List<NamedLimit>,
  unnamed: Percent,
  total: Percent,
  threshold: Percent,  // Only an impurity whose share is above this counts toward the total.
}
