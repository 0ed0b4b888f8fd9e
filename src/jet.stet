// Numbers that carry their first and second derivatives, so that formulas differentiate themselves.

// An edge has five unknowns: its bulge, and two for the junction at each end.
pub const size = 5

// `curvature` is the symmetric matrix of second derivatives, row by row.
pub data Jet {
  value: F64 = 0.0,
  slope: [F64; size] = [0.0; size],
  curvature: [F64; size * size] = [0.0; size * size],
}

pub Jet is vector

pub fn Jet.times(self, other: Jet) -> Jet {
  var product = self * other.value + other * @value
  product.value = @value * other.value
  for i in 0..size {
    for j in 0..size {
      product.curvature[i * size + j] += @slope[i] * other.slope[j] + @slope[j] * other.slope[i]
    }
  }

  product
}

pub fn Jet.over(self, other: Jet) -> Jet {
  inverse = 1.0 / other.value
  self * other.through(inverse, -inverse.powi(2), 2.0 * inverse.powi(3))
}

pub fn Jet.plus(self, constant: F64) -> Jet { Jet { ..self, value: @value + constant } }

// The chain rule, for a function that has this value and these two derivatives here.
fn Jet.through(self, value: F64, first: F64, second: F64) -> Jet {
  var outer = self * first
  outer.value = value
  for i in 0..size {
    for j in 0..size {
      outer.curvature[i * size + j] += second * @slope[i] * @slope[j]
    }
  }

  outer
}

pub fn Jet.sqrt(self) -> Jet {
  root = @value.sqrt()
  @through(root, 0.5 / root, -0.25 / (root * @value))
}

pub fn Jet.sin_and_cos(self) -> (Jet, Jet) {
  (sin, cos) = (@value.sin(), @value.cos())
  (@through(sin, cos, -sin), @through(cos, -sin, -cos))
}
