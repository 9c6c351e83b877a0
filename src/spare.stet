// Trims a conflict down to the samples that it needs.
import ./formula { Candidate, Sample }
import ./region { intersect, is_conflict }
import ./rounding { Style }

pub spec fn conflicts_in_all(styles: [Style], samples: [Sample]) -> Bool {
  every style in styles { is_conflict(style, samples) }
}

pub spec fn something_fits(styles: [Style], samples: [Sample]) -> Bool {
  any style in styles {
    any formula: Candidate { formula.fits(style, samples) }
  }
}

// Whether leaving out any one of the samples would let a formula fit the rest.
pub spec fn has_no_spare(styles: [Style], group: [Sample]) -> Bool {
  every at in 0..group.size { something_fits(styles, group.without(at)) }
}

pub fn nothing_fits(styles: [Style], samples: [Sample]) -> Bool {
  claim if result { conflicts_in_all(styles, samples) } else { something_fits(styles, samples) }

  for style in styles {
    if intersect(style, samples) is not :conflict(_) { return false }
  }

  true
}

// Leaves out each sample that the others conflict without.
pub fn without_spares(styles: [Style], conflict: [Sample]) -> List<Sample> {
  proved require conflicts_in_all(styles, conflict)

  claim conflicts_in_all(styles, result) and has_no_spare(styles, result)
  claim result.size <= conflict.size and every sample in result { conflict.has(sample) }

  var group = copy conflict
  for at in reverse 0..conflict.size {
    invariant every needed in at..group.size { something_fits(styles, group.without(needed)) }

    var smaller = group
    _ = smaller.remove(at)
    if nothing_fits(styles, smaller) {
      prove every needed in at..smaller.size {
        something_fits(styles, smaller.without(needed))
      } by {
        fewer_still_fit(styles, group.without(needed + 1), smaller.without(needed))
      }

      group = smaller
    }
  }

  group
}

pub proof fn fewer_still_fit(styles: [Style], samples: [Sample], fewer: [Sample]) {
  require something_fits(styles, samples), every sample in fewer { samples.has(sample) }

  claim something_fits(styles, fewer)
}
