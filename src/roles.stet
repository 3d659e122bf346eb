// What each peak counts as under a specification's limits.
import ./limits { Limits }
import ./peaks { Peak }
import ./signal { Position, Signal, ms_at }
import ./tops { Tops, is_top }

pub type Role =
  | main
  | ignored(index: Size)  // among the ignore windows
  | named(index: Size)    // among the named limits
  | unnamed

pub type Classifier {
  pub readonly signal: read Signal,
  pub readonly limits: read Limits,
  pub readonly main_peak_at: Position,
  tops: Tops,
}
  claim @tops.samples == @signal.samples

pub fn Classifier.new(signal: Signal, limits: Limits, main_peak_at: Position) -> Classifier {
  claim result.signal == signal and result.limits == limits and result.main_peak_at == main_peak_at

  Classifier { signal, limits, main_peak_at, tops: Tops(signal.samples) }
}

pub fn Classifier.role(self, peak: Peak) -> Role {
  require peak.end < @signal.samples.size
  claim result == role_of(@limits, @main_peak_at, @signal, peak.start, peak.end)

  if peak.start <= @main_peak_at < peak.end { return :main }

  interval_ms = @signal.interval_ms
  (start_ms, end_ms) = (ms_at(peak.start, interval_ms), ms_at(peak.end, interval_ms))
  ignoring = @limits.ignored.find_where(
    window => window.from.units <= start_ms and end_ms <= window.to.units
  )
  if ignoring is some(index) { return :ignored(index) }

  top_ms = ms_at(Position(@tops.between(peak.start, peak.end)), interval_ms)
  index = @limits.named.find_where(
    limit => limit.window.from.units <= top_ms < limit.window.to.units
  ) else return :unnamed
  :named(index)
}

// ## What a peak's role is

pub spec fn role_of(
  limits: Limits,
  main_peak_at: Position,
  signal: Signal,
  start: Position,
  end: Position,
) -> Role {
  opaque
  ms = signal.interval_ms
  if start <= main_peak_at < end { return :main }
  ignoring = limits.ignored.find_where(
    window => window.from.units <= start * ms and end * ms <= window.to.units
  )
  if ignoring is some(index) { return :ignored(index) }

  index = limits.named.find_where(limit => any top in start..end {
    is_top(top, signal.samples, start, end)
      and limit.window.from.units <= top * ms < limit.window.to.units
  }) else return :unnamed

  :named(index)
}
