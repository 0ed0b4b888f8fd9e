// What has to be held while the walls shorten. Each hold has an error, and a multiplier that says
// how hard it pushes. Hold b is bubble b's area, and its multiplier is that bubble's pressure.
import ./arc
import ./foam { Foam }
import ./scene { Scene }

// The weight of an error in area against wall length, when two states are compared.
const area_penalty = 100.0

pub type Goal {
  pub readonly areas: List<F64>,

  // The areas add up to the outline's, so holding all the others holds this one too. It's the
  // largest, which feels their errors least, and its pressure stays at 0.
  pub readonly unheld: Int,
}

pub fn Goal.new(scene: Scene) -> Goal {
  areas = scene.filling_areas()
  Goal { areas, unheld: areas.find_max_by(area => area) else panic("a scene has bubbles") }
}

pub fn Goal.hold_count(self) -> Size { @areas.size }

pub fn Goal.errors(self, foam: Foam) -> List<F64> {
  List.filled_by(@areas.size, bubble => arc.area(foam.border(bubble)) - @areas[bubble])
}

// The largest error, as a share of its bubble's size.
pub fn Goal.worst(self, errors: [F64]) -> F64 {
  var worst = 0.0
  for bubble, area in @areas { worst = max(worst, errors[bubble].abs() / area) }
  worst
}

// The augmented Lagrangian, which a good step lowers.
pub fn Goal.merit(self, foam: Foam, errors: [F64], multipliers: [F64]) -> F64 {
  var merit = foam.wall_length()
  for bubble, area in @areas {
    share = errors[bubble] / area
    merit += area_penalty * area.sqrt() * share * share / 2.0 - multipliers[bubble] * errors[bubble]
  }

  merit
}
