// How an edge's length, and the mass that it sweeps out, change as it moves. The formulas are
// those of the arc module, over jets.
import ./arc { Arc, shallow_bulge }
import ./jet { Jet }
import ./polygon { Point }

// The two directions in which a junction's unknowns move it.
pub type Axes = [Point; 2]

data Moving { x: Jet, y: Jet }

Moving is vector

fn Moving.fixed(at: Point) -> Moving { Moving { x: Jet { value: at.x }, y: Jet { value: at.y } } }

fn Moving.along(at: Point, axes: Axes, first_unknown: Int) -> Moving {
  var moving = Moving.fixed(at)
  for i, axis in axes {
    (moving.x.slope[first_unknown + i], moving.y.slope[first_unknown + i]) = (axis.x, axis.y)
  }

  moving
}

fn Moving.minus(self, origin: Point) -> Moving {
  Moving { x: @x.plus(-origin.x), y: @y.plus(-origin.y) }
}

pub data MovingMass { area: Jet, moment_x: Jet, moment_y: Jet }

pub MovingMass is vector

fn triangle(a: Moving, b: Moving) -> MovingMass {
  area = (a.x * b.y - a.y * b.x) / 2.0
  MovingMass { area, moment_x: (a.x + b.x) * area / 3.0, moment_y: (a.y + b.y) * area / 3.0 }
}

// Unknown 0 is the bulge, 1 and 2 move the start, and 3 and 4 move the end.
pub type MovingEdge { arc: Arc, from: Moving, to: Moving, bulge: Jet }

pub fn MovingEdge.new(arc: Arc, from_axes: Axes, to_axes: Axes) -> MovingEdge {
  MovingEdge {
    arc,
    from: Moving.along(arc.from, from_axes, 1),
    to: Moving.along(arc.to, to_axes, 3),
    bulge: Jet { value: arc.bulge, slope: [1.0, 0.0, 0.0, 0.0, 0.0] },
  }
}

fn MovingEdge.chord_squared(self) -> Jet {
  chord = @to - @from
  chord.x * chord.x + chord.y * chord.y
}

pub fn MovingEdge.wall_length(self) -> Jet {
  if @arc.bulge.abs() >= shallow_bulge {
    return @chord_squared().sqrt() * @bulge / @bulge.sin_and_cos().0
  }

  @chord_squared().sqrt() * even_series(@bulge, [1.0, 1.0 / 6.0, 7.0 / 360.0])
}

fn even_series(x: Jet, terms: [F64; 3]) -> Jet {
  square = x * x
  (square * (square * terms[2]).plus(terms[1])).plus(terms[0])
}

// The area between an arc and a chord of length 1, and that area's moment about the chord.
fn unit_segment(bulge: Jet) -> (Jet, Jet) {
  if bulge.value.abs() < shallow_bulge {
    return (
      bulge * even_series(bulge, [1.0 / 6.0, 1.0 / 45.0, 1.0 / 315.0]),
      even_series(bulge, [0.0, 1.0 / 60.0, 1.0 / 252.0]),
    )
  }

  (sin, cos) = bulge.sin_and_cos()
  area = (bulge - sin * cos) / (sin * sin * 4.0)
  (area, (-area * cos / (sin * 2.0)).plus(1.0 / 12.0))
}

// The mass that a wall sweeps out, as seen from `origin`.
pub fn MovingEdge.wall_mass(self, origin: Point) -> MovingMass {
  (a, b) = (@from.minus(origin), @to.minus(origin))
  square = @chord_squared()
  (unit_area, unit_moment) = unit_segment(@bulge)
  (area, moment) = (unit_area * square, unit_moment * square)
  triangle(a, b) + MovingMass {
    area,
    moment_x: (a.x + b.x) * area / 2.0 + (b.y - a.y) * moment,
    moment_y: (a.y + b.y) * area / 2.0 - (b.x - a.x) * moment,
  }
}

// The mass that a stretch of outline gains as its ends slide. Whatever corners it turns between
// them stay where they are, so only the slivers at the ends count.
pub fn MovingEdge.stretch_mass(self, origin: Point) -> MovingMass {
  triangle(@from.minus(origin), Moving.fixed(@arc.from - origin))
    + triangle(Moving.fixed(@arc.to - origin), @to.minus(origin))
}
