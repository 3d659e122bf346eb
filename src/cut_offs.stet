// Finds where a run starts or ends partway up a peak, whose area is then only partly recorded.
import ./peaks { Detection, is_tall, least_climb }
import ./signal { Microvolts, Samples }

pub table Edge | verb: Str {
  first        | "starts"
  last         | "ends"
}

// The height is in µV above the settings' baseline.
pub data CutOff { edge: Edge, height: Int }

pub fn find_cut_offs(samples: Samples, detection: Detection) -> List<CutOff> {
  claim are_cut_offs_of(result, samples, detection)

  edges = [
    CutOff { edge: :first, height: Int(samples[0]) - detection.start_level },
    CutOff { edge: :last, height: Int(samples[samples.size - 1]) - detection.end_level },
  ]

  edges.filter(each => each.height >= least_climb(detection.least_height))
}

// ## Which edges are cut off

// They're just those whose samples are tall enough to make a peak, in order.
pub spec fn are_cut_offs_of(found: [CutOff], samples: [Microvolts], detection: Detection) -> Bool {
  found.map(each => each.edge)
    == (if is_tall(samples, detection, 0) { [Edge.first] } else { [] })
      + if is_tall(samples, detection, samples.size - 1) { [Edge.last] } else { [] }
}
