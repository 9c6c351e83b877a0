import ./fraction { Side }
import ./helpers { formula_of, samples_of }
import ./model { Divisor, Small, model_round }
import ./rounding { Style }

fn chain_of(style: Style, side: Side, pairs: [(Int, Int)]) -> List<Fence> {
  samples_of(pairs).map(sample => Fence(style, sample, side))
}

test "a chain may run straight, but not bend inward or go back" {
  expect bends_one_way(chain_of(:floor, :low, [(0, 0), (2, each(4, 5)), (4, 8)]))
  expect bends_one_way(chain_of(:floor, :high, [(0, 0), (2, each(3, 4)), (4, 8)]))
  expect not bends_one_way(chain_of(:floor, :low, [(0, 0), (2, 3), (4, 8)]))
  expect not bends_one_way(chain_of(:floor, :high, [(0, 0), (2, 5), (4, 8)]))
  expect not bends_one_way(chain_of(:floor, :low, [(0, 0), (each(0, 4, 5), 9), (4, 8)]))
}

type Rises = List<Small> where it.size <= 12

test "the search agrees with rounding at every fence" (
  rises: Rises,
  multiply: Small,
  add: Small,
  divide: Divisor,
) {
  style = each(Style.floor, Style.ceiling, Style.half_away, Style.half_even)
  side = each(Side.all)
  inward = if side is :low { 1 } else { -1 }
  var pairs: List<(Int, Int)> = [(0, 0)]
  for at, rise in rises.sorted_by(rise => -inward * rise) {
    pairs.push((at + 1, pairs[at].1 + rise))
  }

  chain = chain_of(style, side, pairs)
  expect bends_one_way(chain)
  expect keeps_within(chain, formula_of(multiply, add, divide), false)
    == pairs.all(((raw, reading)) => {
      inward * (model_round(style, raw * multiply + add, divide) - reading) >= 0
    })
}
