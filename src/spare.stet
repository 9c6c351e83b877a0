// Trims a conflict down to the samples that it needs.
import ./conflict { conflicts_in_all, fewer_still_fit, nothing_fits, something_fits }
import ./formula { Sample }
import ./rounding { Style }

// Whether leaving out any one of the samples would let a formula fit the rest.
pub spec fn has_no_spare(styles: [Style], group: [Sample]) -> Bool {
  every at in 0..group.size { something_fits(styles, group.without(at)) }
}

// Leaves out each sample that the others conflict without.
pub fn without_spares(styles: [Style], conflict: [Sample]) -> List<Sample> {
  proved require conflicts_in_all(styles, conflict)

  claim conflicts_in_all(styles, result) and has_no_spare(styles, result)
  claim result.size <= conflict.size and every sample in result { conflict.has(sample) }

  var group = copy conflict
  for at in reverse 0..conflict.size {
    invariant every needed in at..group.size { something_fits(styles, group.without(needed)) }

    var smaller = group
    _ = smaller.remove(at)
    if nothing_fits(styles, smaller) {
      prove every needed in at..smaller.size {
        something_fits(styles, smaller.without(needed))
      } by {
        fewer_still_fit(styles, group.without(needed + 1), smaller.without(needed))
      }

      group = smaller
    }
  }

  group
}
