// Short ways for tests to write and read big numbers, and to make samples.
import big { Integer }
import ./formula { Formula, Sample }

pub fn integer(n: Int) -> Integer { Integer.from_int(n) }

pub fn small(n: Integer) -> Int { n.to_int() else panic("the test's numbers are small") }

pub fn formula_of(multiply: Int, add: Int, divide: Int) -> Formula {
  Formula { multiply: integer(multiply), add: integer(add), divide: integer(divide) }
}

// Makes samples from (raw, reading) pairs, on lines 1, 2, 3 and so on.
pub fn samples_of(pairs: [(Int, Int)]) -> List<Sample> {
  List.filled_by(pairs.size, at => {
    Sample { line: at + 1, raw: integer(pairs[at].0), reading: integer(pairs[at].1) }
  })
}

pub fn without(pairs: [(Int, Int)], at: Int) -> List<(Int, Int)> { pairs[..at] + pairs[at + 1..] }

// Returns each way to give four raw values, which are out of order, readings from -2 to 2.
pub fn all_small_readings() -> List<List<(Int, Int)>> {
  List.filled_by(5.pow(4), code => {
    [(1, 1), (0, 5), (4, 25), (2, 125)].map(((raw, place)) => (raw, code / place % 5 - 2))
  })
}
