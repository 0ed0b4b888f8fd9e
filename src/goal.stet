// What has to be held while the walls shorten. Each hold has an error, and a multiplier that says
// how hard it pushes.
//
// Hold b is bubble b's area, and its multiplier is that bubble's pressure. After those, each pin
// has two holds, whose errors are the x and y of its bubble's moment about the pin.
import ./arc
import ./foam { Foam }
import ./polygon { Point, point }
import ./scene { Scene, Tolerance, is_within_tolerance }

// The weight of an error in area against wall length, when two states are compared.
const area_penalty = 100.0

// A little give in each area, so that no order of elimination meets a zero pivot.
const area_give = 1e-10

// A pin is a stiff spring that pulls with at most this many walls' tension. So one that asks for
// the impossible gives way, instead of crushing its bubble or costing the others their areas.
const pin_strength = 6.0

// A pin pulls with most of its strength once its bubble is off by this share of its width.
const pin_slack = 0.004

pub data Pin { at: Point, first_hold: Int }

pub type Goal {
  pub readonly areas: List<F64>,     // These are the ones to aim for, which fill the outline.
  pub readonly pins: Map<Int, Pin>,  // These are found by their bubbles.

  // The areas add up to the outline's, so holding all the others holds this one too. It's the
  // largest, which feels their errors least, and its pressure stays at 0.
  pub readonly unheld: Int,

  asked_areas: List<F64>,
  tolerance: Tolerance,
}

pub fn Goal.new(scene: Scene) -> Goal {
  areas = scene.filling_areas()
  var pins = Map<Int, Pin>()
  for i, bubble in scene.bubbles {
    if bubble.is_pinned {
      pins[i] = Pin { at: bubble.center, first_hold: areas.size + 2 * pins.size }
    }
  }

  Goal {
    areas,
    pins,
    unheld: areas.find_max_by(area => area) else panic("a scene has bubbles"),
    asked_areas: scene.bubbles.map(bubble => bubble.area),
    tolerance: scene.tolerance,
  }
}

pub fn Goal.hold_count(self) -> Size { @areas.size + 2 * @pins.size }

pub fn Goal.errors(self, foam: Foam) -> List<F64> {
  var errors = List.filled_by(@areas.size, bubble => arc.area(foam.border(bubble)) - @areas[bubble])
  for bubble, pin in @pins {
    moment = arc.mass(foam.border(bubble), pin.at).moment
    errors.extend([moment.x, moment.y])
  }

  errors
}

// The largest error in an area, as a share of that area.
pub fn Goal.worst(self, errors: [F64]) -> F64 {
  var worst = 0.0
  for bubble, area in @areas { worst = max(worst, errors[bubble].abs() / area) }
  worst
}

// Whether the areas are near enough to stop. Each has to be within a tenth of the tolerance of its
// aim. Filling the outline may have used up nearly all of the tolerance, so each also has to pass
// the verdict's test against the area that was asked for.
pub fn Goal.accepts_areas(self, foam: Foam, errors: [F64]) -> Bool {
  @worst(errors) <= @tolerance / 10.0 and every bubble, asked in @asked_areas {
    is_within_tolerance(arc.area(foam.border(bubble)), asked, @tolerance)
  }
}

// How far a bubble is from its pin, rounded off within the slack. The spring's energy is its
// strength times this.
fn Pin.stretch(self, area: F64, errors: [F64]) -> F64 {
  offset = point(errors[@first_hold], errors[@first_hold + 1]) / area
  offset.length().hypot(pin_slack * area.sqrt())
}

// How much error each hold allows for each unit of its multiplier.
pub fn Goal.gives(self, errors: [F64]) -> List<F64> {
  var gives = @areas.map(area => area_give * area * area.sqrt())
  for bubble, pin in @pins {
    area = @areas[bubble]
    gives.grow_by(2, area * area * pin.stretch(area, errors) / pin_strength)
  }

  gives
}

// The augmented Lagrangian, which a good step lowers.
pub fn Goal.merit(self, foam: Foam, errors: [F64], multipliers: [F64]) -> F64 {
  var merit = foam.wall_length()
  for bubble, area in @areas {
    share = errors[bubble] / area
    merit += area_penalty * area.sqrt() * share * share / 2.0 - multipliers[bubble] * errors[bubble]
  }

  for bubble, pin in @pins { merit += pin_strength * pin.stretch(@areas[bubble], errors) }
  merit
}
