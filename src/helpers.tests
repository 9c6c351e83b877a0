// Short ways for tests to write big numbers and the records that hold them.
import big { Integer }
import ./formula { Formula, Sample }

pub fn integer(n: Int) -> Integer { Integer.from_int(n) }

pub fn formula_of(multiply: Int, add: Int, divide: Int) -> Formula {
  Formula { multiply: integer(multiply), add: integer(add), divide: integer(divide) }
}

// Makes samples from (raw, reading) pairs, on lines 1, 2, 3 and so on.
pub fn samples_of(pairs: [(Int, Int)]) -> List<Sample> {
  List.filled_by(pairs.size, at => {
    Sample { line: at + 1, raw: integer(pairs[at].0), reading: integer(pairs[at].1) }
  })
}

pub fn without(pairs: [(Int, Int)], at: Int) -> List<(Int, Int)> { pairs[..at] + pairs[at + 1..] }
