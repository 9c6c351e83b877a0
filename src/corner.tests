import ./fraction { Side }
import ./helpers { samples_of }

// Rounding down, a low fence says that reading <= value, and a high one that value < reading + 1.
fn is_accepted(rows: [(Side, Int, Int)]) -> Bool {
  forms_polygon(rows.map(((side, raw, reading)) => {
    Fence(:floor, samples_of([(raw, reading)])[0], side)
  }))
}

test "the fences of two samples form a polygon" {
  expect is_accepted([(:low, 0, 0), (:low, 4, 8), (:high, 0, 0), (:high, 4, 8)])
}

test "a fence that's no longer an edge is noticed" {
  expect not is_accepted([(:low, 0, 0), (:low, 2, 3), (:low, 4, 8), (:high, 0, 0), (:high, 4, 8)])
}

test "fences that leave nothing are noticed, even if they only just do" {
  expect is_accepted([(:low, 2, 4), (:high, 0, 0), (:high, 4, 8)])
  expect not is_accepted([(:low, 2, each(5, 6)), (:high, 0, 0), (:high, 4, 8)])
}

test "fences that don't close are noticed" {
  expect not is_accepted([(:low, 0, 0), (:high, 0, 0)])
  expect not is_accepted([])
}
