// Finds the highest sample of a peak.
import ./signal { Microvolts }

const block_size = 1024

// Each whole block's top is kept, so that splitting a wide peak again and again doesn't search all
// of it each time.
pub type Tops { pub readonly samples: [Microvolts], of_blocks: List<Int> }

pub fn Tops.new(samples: [Microvolts]) -> Tops {
  var tops = Tops { samples, of_blocks: [] }
  for block in 0..samples.size / block_size {
    tops.of_blocks.push(tops.between(block * block_size, (block + 1) * block_size))
  }

  tops
}

// Returns the position of the highest sample from `start` to just before `end`, and the earliest on
// a tie.
pub fn Tops.between(self, start: Int, end: Int) -> Int {
  require 0 <= start < end <= @samples.size

  var top = start, at = start
  while at < end {
    block = at / block_size
    is_whole_block = at % block_size == 0 and at + block_size <= end and block < @of_blocks.size
    (candidate, step) = if is_whole_block { (@of_blocks[block], block_size) } else { (at, 1) }
    if @samples[candidate] > @samples[top] { top = candidate }
    at += step
  }

  top
}
