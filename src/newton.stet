// The equations for one step of Newton's method toward least wall length with the goal held.
//
// The unknowns are each edge's bulge, two for each junction, and then the change in each hold's
// multiplier. One that isn't in use, such as a move away from the outline, is solved as 0.
import ./calculus { Axes, MovingEdge }
import ./foam { Foam, Place }
import ./goal { Goal }
import ./jet { Jet }
import ./network { outside }
import ./polygon { Point, point }
import ./sparse { Factors, Matrix }

// A little give in each area, so that no order of elimination meets a zero pivot.
const area_give = 1e-10

// The share of an edge's drag that resists it moving as a whole. Without it, a wall that's free to
// drift along a straight strip would be a zero pivot too.
const drift_drag = 1e-4

const unmoving = point(0.0, 0.0)

pub type Equations {
  pub readonly errors: List<F64>,
  axes: List<Axes>,
  matrix: Matrix,
  right_side: List<F64>,
  order: List<Int>,
}

fn junction_unknown(foam: Foam, junction: Int) -> Int { foam.bulges.size + 2 * junction }

fn hold_unknown(foam: Foam, hold: Int) -> Int { junction_unknown(foam, foam.places.size) + hold }

// Where the unknowns of an edge's jets are among all the unknowns.
fn edge_unknowns(foam: Foam, edge: Int) -> [Int; jet.size] {
  from = junction_unknown(foam, foam.network.start(2 * edge))
  to = junction_unknown(foam, foam.network.end(2 * edge))
  [edge, from, from + 1, to, to + 1]
}

fn free_axes(foam: Foam, place: Place) -> Axes {
  station = place.station else return [point(1.0, 0.0), point(0.0, 1.0)]
  [foam.outline.heading_at(station), unmoving]
}

pub fn Equations.new(foam: Foam, goal: Goal, multipliers: [F64]) -> Equations {
  size = hold_unknown(foam, goal.hold_count())
  var equations = Equations {
    errors: goal.errors(foam),
    axes: foam.places.map(place => free_axes(foam, place)),
    matrix: Matrix(size),
    right_side: List.filled(size, 0.0),
    order: [],
  }

  // Each bubble is measured from a point of its own, to keep rounding errors small.
  origins = List.filled_by(goal.areas.size, bubble => foam.middle(bubble))
  for edge in 0..foam.bulges.size { equations.add_edge(foam, goal, multipliers, origins, edge) }
  for bubble, area in goal.areas {
    hold = hold_unknown(foam, bubble)
    equations.matrix.add(hold, hold, -area_give * area * area.sqrt())
    if bubble != goal.unheld { equations.right_side[hold] = equations.errors[bubble] }
  }

  var places = List.filled_by(foam.bulges.size, edge => foam.wall(2 * edge).point_along(0.5))
  for junction, place in foam.places {
    for i, axis in equations.axes[junction] {
      unknown = junction_unknown(foam, junction) + i
      if axis == unmoving { equations.matrix.add(unknown, unknown, 1.0) }
      places.push(place.at)
    }
  }

  equations.order = equations.matrix.elimination_order(places + origins)
  equations
}

fn Equations.add_edge(
  edit self,
  foam: Foam,
  goal: Goal,
  multipliers: [F64],
  origins: [Point],
  edge: Int,
) {
  dart = 2 * edge
  is_wall = foam.network.is_wall(dart)
  unknowns = edge_unknowns(foam, edge)
  moving =
    MovingEdge(foam.wall(dart), @axes[foam.network.start(dart)], @axes[foam.network.end(dart)])
  var lagrangian = if is_wall { moving.wall_length() } else { Jet {} }
  for (bubble, sign) in [(foam.network.left(dart), 1.0), (foam.network.right(dart), -1.0)] {
    if bubble == outside or bubble == goal.unheld { continue }
    area = if is_wall {
      moving.wall_area(origins[bubble])
    } else {
      moving.stretch_area(origins[bubble])
    }

    lagrangian -= area * (sign * multipliers[bubble])
    for i, unknown in unknowns {
      @matrix.add(unknown, hold_unknown(foam, bubble), -sign * area.slope[i])
    }
  }

  if not is_wall { @matrix.add(edge, edge, 1.0) }
  for i, unknown in unknowns {
    @right_side[unknown] -= lagrangian.slope[i]
    for j in 0..=i {
      @matrix.add(unknown, unknowns[j], lagrangian.curvature[i * jet.size + j])
    }
  }
}

// The largest force that's out of balance, as a share of one wall's tension.
pub fn Equations.imbalance(self, foam: Foam) -> F64 {
  var largest = 0.0
  for unknown in 0..hold_unknown(foam, 0) {
    lever = if unknown < foam.bulges.size { foam.length(2 * unknown) } else { 1.0 }
    largest = max(largest, @right_side[unknown].abs() / lever)
  }

  largest
}

// Factors the equations with a drag on each edge, which resists any change in its shape. Returns
// none if they'd lead to a saddle instead of a minimum, which more drag cures.
pub fn Equations.factor(self, foam: Foam, drags: [F64]) -> Factors? {
  var matrix = copy @matrix
  for edge, drag in drags {
    dart = 2 * edge
    unknowns = edge_unknowns(foam, edge)
    length = foam.length(dart)
    (from, to) = (@axes[foam.network.start(dart)], @axes[foam.network.end(dart)])
    pulls = [-from[0], -from[1], to[0], to[1]]
    matrix.add(edge, edge, drag * length)
    for i in 0..4 {
      matrix.add(unknowns[i + 1], unknowns[i + 1], drift_drag * drag / length)
      for j in 0..=i {
        matrix.add(unknowns[i + 1], unknowns[j + 1], drag / length * pulls[i].dot(pulls[j]))
      }
    }
  }

  factors = try matrix.factor(@order)
  if factors.negative_count() == @errors.size { factors } else { none }
}

// A value for each unknown.
pub type Step { changes: List<F64> }

pub fn Equations.solve(self, factors: Factors) -> Step {
  Step { changes: factors.solve(@right_side) }
}

// The step that takes these amounts off the holds' errors, and otherwise disturbs the foam least.
pub fn Equations.correction(self, foam: Foam, goal: Goal, factors: Factors, excess: [F64]) -> Step {
  var right_side = List.filled(hold_unknown(foam, 0), 0.0) + excess
  right_side[hold_unknown(foam, goal.unheld)] = 0.0
  Step { changes: factors.solve(right_side) }
}

pub fn Step.scaled(self, share: F64) -> Step { Step { changes: @changes.map(x => x * share) } }

pub fn Step.add(edit self, other: Step) {
  for i, change in other.changes { @changes[i] += change }
}

pub fn Step.multiplier_change(self, foam: Foam, hold: Int) -> F64 {
  @changes[hold_unknown(foam, hold)]
}

pub fn Step.bulge_change(self, edge: Int) -> F64 { @changes[edge] }

pub fn Equations.shift(self, foam: Foam, step: Step, junction: Int) -> Point {
  unknown = junction_unknown(foam, junction)
  @axes[junction][0] * step.changes[unknown] + @axes[junction][1] * step.changes[unknown + 1]
}

// How far a step takes a wall's end counterclockwise along the outline.
pub fn Step.slide(self, foam: Foam, junction: Int) -> F64 {
  @changes[junction_unknown(foam, junction)]
}

pub fn Equations.moved(self, foam: Foam, step: Step) -> Foam {
  var moved = copy foam
  for edge, edit bulge in moved.bulges { bulge += step.bulge_change(edge) }
  for junction, edit place in moved.places {
    if place.station is some(station) {
      place = Place.on(foam.outline, foam.outline.advanced(station, step.slide(foam, junction)))
    } else {
      place.at += @shift(foam, step, junction)
    }
  }

  moved
}
