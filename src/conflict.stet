// Explains why nothing fits. Each style has its own conflict, and this finds one for them all.
import ./formula { Sample }
import ./recovery { Recovery }
import ./region { intersect, is_conflict }

// Returns samples that no formula reproduces in any style that was tried. None of them is spare.
pub fn conflicting_group(recovery: Recovery) -> List<Sample> {
  require recovery.attempts.all(attempt => attempt.outcome is :conflict(_))

  claim every attempt in recovery.attempts { is_conflict(attempt.style, result) }
  claim every sample in result { recovery.samples.has(sample) }
  claim result.size <= 3 * recovery.attempts.size

  var group = List<Sample>()
  for at, attempt in recovery.attempts {
    invariant group.size <= 3 * at
    invariant every done in recovery.attempts[..at] { is_conflict(done.style, group) }

    :conflict(own) = attempt.outcome else panic("nothing fits")
    group.extend(own)
  }

  for at in reverse 0..group.size {
    var smaller = group
    _ = smaller.remove(at)
    if nothing_fits(recovery, smaller) { group = smaller }
  }

  group
}

// Whether the rest of the samples would fit without this one, which makes it a likely misprint.
pub fn is_suspect(recovery: Recovery, suspect: Sample) -> Bool {
  not nothing_fits(recovery, recovery.samples.filter(sample => sample != suspect))
}

fn nothing_fits(recovery: Recovery, samples: [Sample]) -> Bool {
  claim if result {
    every attempt in recovery.attempts { is_conflict(attempt.style, samples) }
  }

  for attempt in recovery.attempts {
    if intersect(attempt.style, samples) is not :conflict(_) { return false }
  }

  true
}
