// What was printed for each raw value. If a tie may go either way, a formula doesn't settle that.
import big { Integer }
import ./formula { Sample, is_consistent }

// Returns the first sample of each raw value.
pub fn samples_by_raw(samples: [Sample]) -> Map<Integer, Sample> {
  claim every raw, sample in result { sample.raw == raw and samples.has(sample) }
  claim every sample in samples { result.has(sample.raw) }

  var by_raw = Map<Integer, Sample>()
  for sample in samples {
    if not by_raw.has(sample.raw) { by_raw[sample.raw] = sample }
  }

  by_raw
}

// Finds two samples that give different readings for one raw value.
pub fn find_rivals(samples: [Sample]) -> (Sample, Sample)? {
  claim if result is some((a, b)) {
    samples.has(a) and samples.has(b) and a.raw == b.raw and a.reading != b.reading
  } else {
    is_consistent(samples)
  }

  by_raw = samples_by_raw(samples)
  for sample in samples {
    first = by_raw[sample.raw]
    if first.reading != sample.reading { return (first, sample) }
  }

  none
}
