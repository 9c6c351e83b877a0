// What was printed for each raw value. If a tie may go either way, a formula doesn't settle that.
import big { Integer }
import ./formula { Sample, agrees_with, is_consistent }

// Whether the map has a sample for each raw value, and nothing else.
pub spec fn is_index_of(by_raw: Map<Integer, Sample>, samples: [Sample]) -> Bool {
  (every raw, sample in by_raw { sample.raw == raw and samples.has(sample) })
    and every sample in samples { by_raw.has(sample.raw) }
}

// Returns the first sample of each raw value.
pub fn samples_by_raw(samples: [Sample]) -> Map<Integer, Sample> {
  claim is_index_of(result, samples)

  var by_raw = Map<Integer, Sample>()
  for sample in samples {
    if not by_raw.has(sample.raw) { by_raw[sample.raw] = sample }
  }

  by_raw
}

pub type Extent = first_two | all

spec fn starts_with_rivals(samples: [read Sample]) -> Bool {
  samples is [a, b, ..] and a.raw == b.raw and a.reading != b.reading
}

// Finds rivals, which are samples that give different readings for one raw value. They come in
// twos: the first sample of a raw value, and then a later one that differs from it.
pub fn find_rivals(samples: [Sample], extent: Extent) -> List<read Sample> {
  claim every rival in result { samples.has(rival) }
  claim if result.is_empty() { is_consistent(samples) } else { starts_with_rivals(result) }
  claim if extent is :all {
    every sample in samples {
      agrees_with(samples, sample.raw, sample.reading)
        or any rival in result { rival.raw == sample.raw and rival.reading == sample.reading }
    }
  }

  var firsts = Map<Integer, Int>(), rivals = List<read Sample>()
  for at, sample in samples {
    invariant every raw, position in firsts {
      0 <= position < samples.size and samples[position].raw == raw
    }

    invariant every done in samples[..at] {
      firsts.has(done.raw)
        and (done.reading == samples[firsts[done.raw]].reading
          or (rivals.has(done) and rivals.has(samples[firsts[done.raw]])))
    }

    invariant rivals.is_empty() or starts_with_rivals(rivals)

    first = samples[firsts.get_or_insert(sample.raw, at)]
    if first.reading == sample.reading { continue }
    rivals.push(first)
    rivals.push(sample)
    if extent is :first_two { break }
  }

  rivals
}
