import random
import ./polygon { point }

// Links each unknown on a square grid to its neighbors. Every third diagonal entry is negative.
fn grid(width: Int, edit rng: random.Rng) -> (Matrix, List<Point>) {
  var matrix = Matrix(width * width)
  for i in 0..width * width {
    matrix.add(i, i, if i % 3 == 0 { -5.0 } else { 5.0 })
    if i % width > 0 { matrix.add(i, i - 1, rng.float()) }
    if i >= width { matrix.add(i, i - width, rng.float()) }
  }

  (matrix, List.filled_by(width * width, i => point(F64(i % width), F64(i / width))))
}

type Width = Int where 1 <= it <= 12

test "the answer solves the system" (width: Width, seed: u8) {
  var rng = random.new(seed)
  (matrix, places) = grid(width, edit rng)
  wanted = places.map(_ => rng.normal())
  factors = matrix.factor(matrix.elimination_order(places)) else panic("the diagonal dominates")
  answer = factors.solve(wanted)
  for i, row in matrix.rows {
    expect row.sum(entry => entry.value * answer[entry.column]).is_near(wanted[i], 1e-12)
  }

  expect factors.negative_count() == places.size.ceil_div(3)
}

test "the order of elimination keeps the factors sparse" {
  var rng = random.new(1)
  (matrix, places) = grid(60, edit rng)
  factors = matrix.factor(matrix.elimination_order(places)) else panic("the diagonal dominates")
  expect factors.values.size < 25 * places.size  // Row by row, it would be 60 for each.
}

test "a singular matrix has no factors" {
  var matrix = Matrix(2)
  for (row, column) in [(0, 0), (0, 1), (1, 1)] { matrix.add(row, column, 1.0) }
  expect matrix.factor([0, 1]) is none
}
