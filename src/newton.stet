// The equations for one step of Newton's method toward least wall length with the goal held.
//
// The unknowns are each edge's bulge, two for each junction, and then the change in each hold's
// multiplier. One that isn't in use, such as a move away from the outline, is solved as 0.
import ./calculus { Axes, MovingEdge }
import ./foam { Foam, Place }
import ./goal { Goal }
import ./jet { Jet }
import ./network { outside }
import ./polygon { Point, point }
import ./sparse { Factors, Matrix }

// The share of an edge's drag that resists it moving as a whole. Without it, a wall that's free to
// drift along a straight strip would be a zero pivot.
const drift_drag = 1e-4

const unmoving = point(0.0, 0.0)

pub type Equations {
  pub readonly errors: List<F64>,
  gives: List<F64>,
  freedoms: List<Freedom>,
  matrix: Matrix,
  right_side: List<F64>,
  order: List<Int>,
}

fn junction_unknown(foam: Foam, junction: Int) -> Int { foam.bulges.size + 2 * junction }

fn hold_unknown(foam: Foam, hold: Int) -> Int { junction_unknown(foam, foam.places.size) + hold }

// Where the unknowns of an edge's jets are among all the unknowns.
fn edge_unknowns(foam: Foam, edge: Int) -> [Int; jet.size] {
  from = junction_unknown(foam, foam.network.start(2 * edge))
  to = junction_unknown(foam, foam.network.end(2 * edge))
  [edge, from, from + 1, to, to + 1]
}

// How a junction may move in this step.
type Freedom =
  | roams
  | slides(Point)
  | leaves_corner(heading: Point, sign: F64)  // It may only go the way that `sign` says.
  | stays

fn Freedom.axes(self) -> Axes {
  match self {
    :roams => [point(1.0, 0.0), point(0.0, 1.0)]
    :slides(heading) | :leaves_corner(heading, _) => [heading, unmoving]
    :stays => [unmoving, unmoving]
  }
}

// The wall length, less each hold's error times its multiplier.
data Lagrangian { foam: read Foam, goal: read Goal, multipliers: [F64], origins: [Point] }

// An edge's part of the Lagrangian, and of the error of each hold that it affects.
data Terms { total: Jet, holds: List<(Int, Jet)> }

fn Lagrangian.terms(self, dart: Int, from: Axes, to: Axes) -> Terms {
  is_wall = @foam.network.is_wall(dart)
  moving = MovingEdge(@foam.wall(dart), from, to)
  var holds = List<(Int, Jet)>()
  for (bubble, sign) in [(@foam.network.left(dart), 1.0), (@foam.network.right(dart), -1.0)] {
    if bubble == outside { continue }
    origin = @origins[bubble]
    mass = (if is_wall { moving.wall_mass(origin) } else { moving.stretch_mass(origin) }) * sign
    if bubble != @goal.unheld { holds.push((bubble, mass.area)) }
    if @goal.pins.get(bubble) is some(pin) {
      holds.extend([(pin.first_hold, mass.moment_x), (pin.first_hold + 1, mass.moment_y)])
    }
  }

  var total = if is_wall { moving.wall_length() } else { Jet {} }
  for (hold, amount) in holds { total -= amount * @multipliers[hold] }
  Terms { total, holds }
}

// A wall's end stays on a corner that juts in, unless it's being pulled off along one of its sides.
// It never slides any further into a stretch that's wedged.
fn Lagrangian.freedom(self, junction: Int) -> Freedom {
  station = @foam.places[junction].station else return :roams
  darts = @foam.network.darts_at(junction)
  wedged = darts.filter(dart => @foam.is_wedged(dart, @goal.areas))
  onward = @foam.outline.heading_at(station)
  corner = @foam.outline.heading_into_corner(station)
  if corner is none and wedged.is_empty() { return :slides(onward) }

  incoming = corner else onward
  var here = Jet {}
  for dart in darts {
    here += @terms(dart, [onward, -incoming], [unmoving, unmoving]).total
  }

  var forward = here.slope[1], backward = here.slope[2]
  for dart in wedged {
    if @foam.network.right(dart) == outside { forward = 0.0 } else { backward = 0.0 }
  }

  if min(forward, backward) >= 0.0 { return :stays }
  if forward < backward { :leaves_corner(onward, 1.0) } else { :leaves_corner(incoming, -1.0) }
}

pub fn Equations.new(foam: Foam, goal: Goal, multipliers: [F64]) -> Equations {
  // Each bubble is measured from its pin or else a point of its own, to keep rounding errors small.
  origins =
    List.filled_by(goal.areas.size, bubble => goal.pins.get(bubble)?.at else foam.middle(bubble))
  lagrangian = Lagrangian { foam, goal, multipliers, origins }
  size = hold_unknown(foam, goal.hold_count())
  errors = goal.errors(foam)
  var equations = Equations {
    errors,
    gives: goal.gives(errors),
    freedoms: List.filled_by(foam.places.size, junction => lagrangian.freedom(junction)),
    matrix: Matrix(size),
    right_side: List.filled(size, 0.0),
    order: [],
  }

  for edge in 0..foam.bulges.size {
    (from, to) = equations.end_axes(foam, edge)
    equations.add_edge(foam, edge, lagrangian.terms(2 * edge, from, to))
  }

  for hold, give in equations.gives {
    // An area has to end up with no error, but a pin with as much as its pull calls for.
    unknown = hold_unknown(foam, hold)
    allowed = if hold < goal.areas.size { 0.0 } else { -give * multipliers[hold] }
    equations.matrix.add(unknown, unknown, -give)
    if hold != goal.unheld { equations.right_side[unknown] = errors[hold] - allowed }
  }

  var places = List.filled_by(foam.bulges.size, edge => foam.wall(2 * edge).point_along(0.5))
  for junction, place in foam.places {
    for i, axis in equations.freedoms[junction].axes() {
      unknown = junction_unknown(foam, junction) + i
      if axis == unmoving { equations.matrix.add(unknown, unknown, 1.0) }
      places.push(place.at)
    }
  }

  places.extend(origins)
  for _, pin in goal.pins { places.grow_by(2, pin.at) }
  equations.order = equations.matrix.elimination_order(places)
  equations
}

fn Equations.end_axes(self, foam: Foam, edge: Int) -> (Axes, Axes) {
  (@freedoms[foam.network.start(2 * edge)].axes(), @freedoms[foam.network.end(2 * edge)].axes())
}

fn Equations.add_edge(edit self, foam: Foam, edge: Int, terms: Terms) {
  if not foam.network.is_wall(2 * edge) { @matrix.add(edge, edge, 1.0) }
  unknowns = edge_unknowns(foam, edge)
  for i, unknown in unknowns {
    @right_side[unknown] -= terms.total.slope[i]
    for j in 0..=i {
      @matrix.add(unknown, unknowns[j], terms.total.curvature[i * jet.size + j])
    }

    for (hold, amount) in terms.holds {
      @matrix.add(unknown, hold_unknown(foam, hold), -amount.slope[i])
    }
  }
}

// The largest force that's out of balance, as a share of one wall's tension.
pub fn Equations.imbalance(self, foam: Foam, goal: Goal) -> F64 {
  var largest = 0.0
  for unknown in 0..hold_unknown(foam, 0) {
    lever = if unknown < foam.bulges.size { foam.length(2 * unknown) } else { 1.0 }
    largest = max(largest, @right_side[unknown].abs() / lever)
  }

  for bubble, pin in goal.pins {
    for hold in [pin.first_hold, pin.first_hold + 1] {
      missing_pull = @right_side[hold_unknown(foam, hold)] / @gives[hold] * goal.areas[bubble]
      largest = max(largest, missing_pull.abs())
    }
  }

  largest
}

// Factors the equations with a drag on each edge, which resists any change in its shape. Returns
// none if they'd lead to a saddle instead of a minimum, which more drag cures.
pub fn Equations.factor(self, foam: Foam, drags: [F64]) -> Factors? {
  var matrix = copy @matrix
  for edge, drag in drags {
    unknowns = edge_unknowns(foam, edge)
    length = foam.length(2 * edge)
    (from, to) = @end_axes(foam, edge)
    pulls = [-from[0], -from[1], to[0], to[1]]
    matrix.add(edge, edge, drag * length)
    for i in 0..4 {
      matrix.add(unknowns[i + 1], unknowns[i + 1], drift_drag * drag / length)
      for j in 0..=i {
        matrix.add(unknowns[i + 1], unknowns[j + 1], drag / length * pulls[i].dot(pulls[j]))
      }
    }
  }

  factors = try matrix.factor(@order)
  if factors.negative_count() == @errors.size { factors } else { none }
}

// A value for each unknown.
pub type Step { changes: List<F64> }

pub fn Equations.solve(self, factors: Factors) -> Step {
  Step { changes: factors.solve(@right_side) }
}

// What the errors would be after a share of a step, if they changed linearly.
pub fn Equations.forecast(self, foam: Foam, goal: Goal, step: Step, share: F64) -> List<F64> {
  List.filled_by(@errors.size, hold => {
    if hold == goal.unheld { return @errors[hold] * (1.0 - share) }
    unknown = hold_unknown(foam, hold)
    @errors[hold] - share * (@right_side[unknown] + @gives[hold] * step.changes[unknown])
  })
}

// The step that takes these amounts off the holds' errors, and otherwise disturbs the foam least.
pub fn Equations.correction(self, foam: Foam, goal: Goal, factors: Factors, excess: [F64]) -> Step {
  var right_side = List.filled(hold_unknown(foam, 0), 0.0) + excess
  right_side[hold_unknown(foam, goal.unheld)] = 0.0
  Step { changes: factors.solve(right_side) }
}

pub fn Step.scaled(self, share: F64) -> Step { Step { changes: @changes.map(x => x * share) } }

pub fn Step.add(edit self, other: Step) {
  for i, change in other.changes { @changes[i] += change }
}

pub fn Step.multiplier_change(self, foam: Foam, hold: Int) -> F64 {
  @changes[hold_unknown(foam, hold)]
}

pub fn Step.bulge_change(self, edge: Int) -> F64 { @changes[edge] }

pub fn Equations.shift(self, foam: Foam, step: Step, junction: Int) -> Point {
  unknown = junction_unknown(foam, junction)
  axes = @freedoms[junction].axes()
  axes[0] * step.changes[unknown] + axes[1] * step.changes[unknown + 1]
}

// How far a step takes a wall's end counterclockwise along the outline.
pub fn Step.slide(self, foam: Foam, junction: Int) -> F64 {
  @changes[junction_unknown(foam, junction)]
}

pub fn Equations.moved(self, foam: Foam, step: Step) -> Foam {
  claim identical(result.network, foam.network) and identical(result.outline, foam.outline)

  var moved = copy foam
  for edge, edit bulge in moved.bulges { bulge += step.bulge_change(edge) }
  for junction, edit place in moved.places {
    if place.station is some(station) {
      slide = step.slide(foam, junction)
      if @freedoms[junction] is :leaves_corner(_, sign) and slide * sign < 0.0 { continue }
      place = Place.on(foam.outline, foam.outline.slid(station, slide))
    } else {
      place.at += @shift(foam, step, junction)
    }
  }

  moved
}
