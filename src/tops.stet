// Finds the highest sample of a peak.
import ./signal { Microvolts }

const block_size = 1024

// Each whole block's top is kept, so that splitting a wide peak again and again doesn't search all
// of it each time.
pub type Tops { pub readonly samples: [Microvolts], of_blocks: List<Int> }
  claim every block, top in @of_blocks {
    is_top(top, @samples, block * block_size, (block + 1) * block_size)
  }

pub fn Tops.new(samples: [Microvolts]) -> Tops {
  claim result.samples == samples

  var tops = Tops { samples, of_blocks: [] }
  for block in 0..samples.size / block_size {
    tops.of_blocks.push(tops.between(block * block_size, (block + 1) * block_size))
  }

  tops
}

// Returns the position of the highest sample from `start` to just before `end`, and the earliest on
// a tie.
pub fn Tops.between(self, start: Int, end: Int) -> Int {
  require 0 <= start < end <= @samples.size
  claim is_top(result, @samples, start, end)

  var top = start, at = start
  while at < end {
    // A block's top stands in for all of its samples, so `top` is that of everything before `at`.
    invariant start <= at <= end and is_top(top, @samples, start, max(at, start + 1))

    block = at / block_size
    is_whole_block = at % block_size == 0 and at + block_size <= end and block < @of_blocks.size
    (candidate, step) = if is_whole_block { (@of_blocks[block], block_size) } else { (at, 1) }
    if @samples[candidate] > @samples[top] { top = candidate }
    at += step
  }

  top
}

pub spec fn is_top(top: Int, samples: [Microvolts], start: Int, end: Int) -> Bool {
  0 <= start <= top < end <= samples.size
    and (every at in start..top { samples[at] < samples[top] })
    and every at in top..end { samples[at] <= samples[top] }
}
