// Works out all that's reported of the samples: the formulas, what's set aside, and if nothing
// fits, what stands in the way.
import big { Integer }
import ./choice { Pairs, is_smallest, rest_of }
import ./conflict { nothing_fits, something_fits }
import ./conversion { convert }
import ./formula { Candidate, Sample }
import ./misprint { Allowance, Obstacle, Reject, are_sorted_out, first_obstacle, is_in_any, select }
import ./recovery { Recovery, recover }
import ./rounding { Style, styles_to_try }

// `recovery` is of the accepted samples. If there's an obstacle, that's all of them.
pub data Finding { recovery: Recovery, set_aside: List<Reject> = [], obstacle: Obstacle? = none }

// Recovers the formulas. If the samples conflict and there's an allowance, it tries to do so
// without the misprints. `named` has the styles that --rounding named.
pub fn examine(named: [Style], samples: [Sample], places: Size, allowance: Allowance?) -> Finding {
  spec tried = styles_to_try(named)

  claim if fails {
    every sample in samples { sample.raw == samples[0].raw }
  }

  claim if succeeds {
    result.recovery.styles() == tried and result.recovery.places == places
  }

  claim if succeeds {
    if something_fits(tried, samples) {
      result.obstacle is none
    } else if allowance is some(limit) {
      result.obstacle == first_obstacle(named, samples, limit)
    } else if named.is_empty() and something_fits([:half_either], samples) {
      result.obstacle == :floating_point
    } else {
      result.obstacle is none
    }
  }

  claim if succeeds {
    if allowance is none or something_fits(tried, samples) or result.obstacle is not none {
      result.recovery.samples == samples and result.set_aside.is_empty()
    } else {
      are_sorted_out(tried, samples, result.recovery.samples, result.set_aside)
        and result.recovery.best() is not none
    }
  }

  styles = styles_to_try(named)
  recovery = recover(styles, samples, places)
  if recovery.best() is not none { return Finding { recovery } }
  limit = allowance else {
    // Nothing may be set aside, so half-either is worth suggesting only if it fits every sample.
    if not named.is_empty() or nothing_fits([:half_either], samples) { return Finding { recovery } }
    return Finding { recovery, obstacle: :floating_point }
  }

  selection = select(named, samples, limit) catch obstacle { return Finding { recovery, obstacle } }
  Finding { recovery: recover(styles, selection.accepted, places), set_aside: selection.set_aside }
}

// Whichever smallest choice holds the real typos, and whichever formula the lost program had, what
// it printed for `raw` is in the range. So it printed exactly what's marked certain.
pub proof fn covers_every_choice(
  styles: List<Style>,
  samples: List<Sample>,
  finding: Finding,
  typos: Pairs,
  style: Style,
  lost: Candidate,
  raw: Integer,
  printed: Integer,
) {
  require are_sorted_out(styles, samples, finding.recovery.samples, finding.set_aside)
  require finding.recovery.styles() == styles, styles.has(style)
  require is_smallest(styles, samples, typos)
  require lost.also_prints(style, rest_of(samples, typos), raw, printed)

  claim if convert(finding.recovery, raw) returns conversion {
    conversion.lowest.value() <= printed.value() <= conversion.highest.value()
      and if conversion.is_certain() { conversion.reading.value() == printed.value() }
  }

  accepted_are_in_rest(styles, samples, typos, finding.recovery.samples)
  prove lost.also_prints(style, finding.recovery.samples, raw, printed)
  prove any attempt in finding.recovery.attempts { attempt.style == style }
}

proof fn accepted_are_in_rest(
  styles: [Style],
  samples: [Sample],
  choice: Pairs,
  accepted: [Sample],
) {
  require is_smallest(styles, samples, choice)
  require accepted == samples.filter(sample => not is_in_any(styles, samples, sample))

  claim every sample in accepted { rest_of(samples, choice).has(sample) }
}
