import ./helpers { samples_of }
import ./model { Printout, model_choices }

// The lines that are set aside, each with whether it's a misprint.
type Answer = lines(List<(Int, Bool)>) | obstacle(Obstacle)

fn answer(named: [Style], pairs: [(Int, Int)], allowance: Allowance) -> Answer {
  samples = samples_of(pairs)
  selection = select(named, samples, allowance) catch obstacle { return :obstacle(obstacle) }
  expect selection.accepted
    == samples.filter(sample => selection.set_aside.all(reject => reject.sample != sample))
  :lines(selection.set_aside.map(reject => (reject.sample.line, reject.is_misprint)))
}

fn model_answer(named: [Style], pairs: [(Int, Int)], allowance: Allowance) -> Answer {
  choices = model_choices(styles_to_try(named), pairs)
  either = model_choices([:half_either], pairs)[0].size
  if named.is_empty() and either <= allowance and either < choices[0].size {
    return :obstacle(:floating_point)
  }

  if choices[0].size > allowance { return :obstacle(:not_enough(allowance)) }
  var lines = List<(Int, Bool)>(), raws = Set<Int>()
  for at, pair in pairs {
    count = choices.count(choice => choice.has(pair))
    if count == 0 { raws.add(pair.0) } else { lines.push((at + 1, count == choices.size)) }
  }

  if raws.size < 2 { :obstacle(:too_few) } else { :lines(lines) }
}

test "sets aside what the model does, or meets the same obstacle" (printout: Printout) {
  named: List<Style> = each([], [printout.style])
  allowance = each(1, 2)
  pairs = printout.pairs()
  expect answer(named, pairs, allowance) == model_answer(named, pairs, allowance)
}

test "every choice that's as small is set aside, even if that's more than the allowance" {
  pairs = [(0, 0), (10, 10), (20, 20), (30, 30), (40, 40), (41, 42), (42, 41)]
  expect answer([], pairs, 1) == :lines([(6, false), (7, false)])
}

test "a repeated misprint counts once, and each of its lines is set aside" {
  pairs = [(0, 0), (15, 90), (10, 10), (20, 20), (15, 90), (30, 30), (10, 10)]
  expect answer([], pairs, 1) == :lines([(2, true), (5, true)])
}

test "half-either is an obstacle only if it's unnamed, within the allowance and does better" {
  floats: List<(Int, Int)> = [(129, 65), (145, 72), (241, 121), (275, 138), (522, 261), (10, 5)]
  typos = [(400, 290), (300, 10)]
  expect answer([], floats, 1) == :obstacle(:floating_point)
  expect answer([], floats + typos, 2) == :obstacle(:floating_point)
  expect answer([], floats + typos, 1) == :obstacle(:not_enough(1))
  expect answer([], floats[2..] + typos, 2) == :lines([(5, true), (6, true)])
  expect answer([:half_away], floats + typos, 3) is :lines(_)
  expect answer([:half_either], floats + typos, 2) == :lines([(7, true), (8, true)])
}
