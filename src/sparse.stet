// Solves sparse symmetric systems whose unknowns lie in a plane and only involve nearby ones.
import ./polygon { Point }

// Nested dissection stops at groups of this many unknowns.
const smallest_group = 12

data Entry { column: Int, value: F64 }

pub type Matrix { rows: List<List<Entry>> }

pub fn Matrix.new(size: Size) -> Matrix { Matrix { rows: List.filled(size, List<Entry>()) } }

// Adds to an entry and, if it's off the diagonal, to its mirror image.
pub fn Matrix.add(edit self, row: Int, column: Int, value: F64) {
  add_entry(edit @rows[row], column, value)
  if row != column { add_entry(edit @rows[column], row, value) }
}

fn add_entry(edit row: List<Entry>, column: Int, value: F64) {
  if row.find_last_where(entry => entry.column == column) is some(at) {
    row[at].value += value
  } else {
    row.push(Entry { column, value })
  }
}

// An order of elimination that keeps the factors sparse, given where each unknown lies. It cuts the
// plane in two again and again, and leaves the unknowns along each cut until after both halves.
pub fn Matrix.elimination_order(self, places: [Point]) -> List<Int> {
  var order = List<Int>(), in_far_half = List.filled(@rows.size, false)
  @dissect(List.filled_by(@rows.size, i => i), places, edit in_far_half, edit order)
  order
}

fn Matrix.dissect(
  self,
  take group: List<Int>,
  places: [Point],
  edit in_far_half: [Bool],
  edit order: List<Int>,
) {
  if group.size <= smallest_group {
    order.extend(group.sorted())
    return
  }

  bounds = polygon.bounds(group.map(i => places[i]))
  is_wide = bounds.high.x - bounds.low.x > bounds.high.y - bounds.low.y
  group.sort_by(i => if is_wide { places[i].x } else { places[i].y })
  far = group.split_off(group.size / 2)
  for i in far { in_far_half[i] = true }

  // Of each linked pair that the cut parts, the one with more links goes on the cut.
  var near = List<Int>(), cut = List<Int>()
  for i in group {
    links = @rows[i].size
    if @rows[i].any(entry => in_far_half[entry.column] and @rows[entry.column].size <= links) {
      cut.push(i)
      continue
    }

    near.push(i)
    for entry in @rows[i] {
      if replace(edit in_far_half[entry.column], false) { cut.push(entry.column) }
    }
  }

  rest = far.filter(i => in_far_half[i])
  for i in rest { in_far_half[i] = false }
  @dissect(near, places, edit in_far_half, edit order)
  @dissect(rest, places, edit in_far_half, edit order)
  order.extend(cut.sorted())
}

// A matrix as L D Lᵀ, with its unknowns rearranged. L has ones on its diagonal, and the rest of its
// column k is at `starts[k]..starts[k + 1]` in `rows` and `values`.
pub type Factors {
  order: List<Int>,
  starts: List<Int>,
  rows: List<u32>,
  values: List<F64>,
  pivots: List<F64>,
}

// Finds each column's parent in the elimination tree, and where it will start in L.
fn Matrix.analyze(self, order: [Int], rank: [Int]) -> (List<Int>, List<Int>) {
  size = order.size
  var parents = List.filled(size, -1), seen_in = List.filled(size, -1)
  var starts = List.filled(size + 1, 0)
  for k, unknown in order {
    for entry in @rows[unknown] {
      var column = rank[entry.column]
      while column < k and seen_in[column] != k {
        if parents[column] < 0 { parents[column] = k }
        starts[column + 1] += 1
        seen_in[column] = k
        column = parents[column]
      }
    }
  }

  for k in 0..size { starts[k + 1] += starts[k] }
  (parents, starts)
}

// Works out L a row at a time. There's no pivoting, so it returns none if this order of elimination
// meets a zero pivot.
pub fn Matrix.factor(self, order: [Int]) -> Factors? {
  size = order.size
  var rank = List.filled(size, 0)
  for k, unknown in order { rank[unknown] = k }
  (parents, starts) = @analyze(order, rank)

  var rows = List.filled(starts[size], u32(0)), values = List.filled(starts[size], 0.0)
  var ends = copy starts, pivots = List<F64>()
  var work = List.filled(size, 0.0), seen_in = List.filled(size, -1), pending = List<Int>()
  for k, unknown in order {
    // Stack up the columns that row k has, so that each comes off before its parent.
    for entry in @rows[unknown] {
      var column = rank[entry.column]
      if column <= k { work[column] = entry.value }
      path_start = pending.size
      while column < k and seen_in[column] != k {
        pending.push(column)
        seen_in[column] = k
        column = parents[column]
      }

      pending[path_start..].reverse()
    }

    var pivot = replace(edit work[k], 0.0)
    while pending.pop() is some(column) {
      amount = replace(edit work[column], 0.0)
      (from, to) = (starts[column], ends[column])
      for at in from..to { work[rows[at]] -= values[at] * amount }
      (rows[to], values[to]) = (u32(k), amount / pivots[column])
      pivot -= values[to] * amount
      ends[column] += 1
    }

    if pivot == 0.0 or not pivot.is_finite() { return none }
    pivots.push(pivot)
  }

  Factors { order, starts, rows, values, pivots }
}

// By Sylvester's law, this is how many of the matrix's eigenvalues are negative.
pub fn Factors.negative_count(self) -> Int { @pivots.count(pivot => pivot < 0.0) }

pub fn Factors.solve(self, right_side: [F64]) -> List<F64> {
  var work = @order.map(unknown => right_side[unknown])
  for k in 0..work.size {
    amount = work[k]
    for at in @starts[k]..@starts[k + 1] { work[@rows[at]] -= @values[at] * amount }
  }

  var answer = List.filled(work.size, 0.0)
  for k in reverse 0..work.size {
    var amount = work[k] / @pivots[k]
    for at in @starts[k]..@starts[k + 1] { amount -= @values[at] * work[@rows[at]] }
    work[k] = amount
    answer[@order[k]] = amount
  }

  answer
}
