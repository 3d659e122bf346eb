// Why filling a dip only adds area, from one sample to the next.
part of signal

proof fn filling_one_step(signal: Signal, at: Position, line: Baseline) {
  require at + 1 < signal.samples.size

  spec filled = exact_filled_area(signal, at, at + 1, line)
  claim filled >= 0 and filled >= exact_area(signal, at, at + 1, line)
  claim if has_no_dip(signal, at, at + 1, line) { filled == exact_area(signal, at, at + 1, line) }

  spec width = line.end - line.start
  spec sides = filled_sample(signal, at, line) + filled_sample(signal, at + 1, line)
  prove filled_sides(signal, at, at + 1, line) == sides
  prove sides * width >= scaled_level(line, at) + scaled_level(line, at + 1)
  rounding_keeps_bound(
    scaled_area_under(line, line.start, at, signal.interval_ms),
    scaled_area_under(line, line.start, at + 1, signal.interval_ms),
    sides * signal.interval_ms * 5,
    width,
  )
  prove filled_sample(signal, at, line) >= signal.samples[at]
  prove filled_sample(signal, at + 1, line) >= signal.samples[at + 1]
}

proof fn rounding_keeps_bound(from: Int, to: Int, bound: Int, width: Int) {
  require width > 0 and to - from <= bound * width
  claim to.floor_div(width) - from.floor_div(width) <= bound
}
