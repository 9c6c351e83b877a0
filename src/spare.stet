// Trims a conflict down to the samples that it needs.
import ./formula { Sample }
import ./region { intersect, is_conflict }
import ./rounding { Style }

pub spec fn conflicts_in_all(styles: [Style], samples: [Sample]) -> Bool {
  every style in styles { is_conflict(style, samples) }
}

pub fn nothing_fits(styles: [Style], samples: [Sample]) -> Bool {
  claim if result { conflicts_in_all(styles, samples) }

  for style in styles {
    if intersect(style, samples) is not :conflict(_) { return false }
  }

  true
}

// Leaves out each sample that the others conflict without.
pub fn without_spares(styles: [Style], conflict: [Sample]) -> List<Sample> {
  proved require conflicts_in_all(styles, conflict)

  claim conflicts_in_all(styles, result)
  claim result.size <= conflict.size and every sample in result { conflict.has(sample) }

  var group = copy conflict
  for at in reverse 0..conflict.size {
    var smaller = group
    _ = smaller.remove(at)
    if nothing_fits(styles, smaller) { group = smaller }
  }

  group
}
