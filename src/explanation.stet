// Explains why nothing fits. Each style has its own conflict, and this finds one for them all.
import ./conflict { is_conflict, nothing_fits }
import ./formula { Candidate, Sample }
import ./recovery { Recovery }
import ./spare { has_no_spare, without_spares }

// Returns samples that no formula reproduces in any style that was tried. None of them is spare.
pub fn conflicting_group(recovery: Recovery) -> List<Sample> {
  require recovery.attempts.all(attempt => attempt.outcome is :conflict(_))

  claim every attempt in recovery.attempts { is_conflict(attempt.style, result) }
  claim has_no_spare(recovery.styles(), result)
  claim every sample in result { recovery.samples.has(sample) }
  claim result.size <= 3 * recovery.attempts.size

  var group = List<Sample>()
  for attempt in recovery.attempts {
    :conflict(own) = attempt.outcome else panic("nothing fits")
    group.extend(own)
  }

  without_spares(recovery.styles(), group)
}

// Whether the rest of the samples would fit without this one, which makes it a likely misprint.
pub spec fn others_fit(recovery: Recovery, suspect: Sample) -> Bool {
  any attempt in recovery.attempts {
    any formula: Candidate {
      formula.fits(attempt.style, recovery.samples.filter(sample => sample != suspect))
    }
  }
}

pub fn is_suspect(recovery: Recovery, suspect: Sample) -> Bool {
  claim result == others_fit(recovery, suspect)

  not nothing_fits(recovery.styles(), recovery.samples.filter(sample => sample != suspect))
}
