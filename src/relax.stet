// Shortens a foam's walls by damped Newton steps, while it holds the goal.
import ./foam { Foam, keeps_bubbles }
import ./goal { Goal }
import ./network
import ./newton { Equations, Step }
import ./progress { Progress }
import ./scene { Scene }
import ./snapping
import ./sparse { Factors }
import ./swapping

// A foam is at rest when no force is further out of balance than this share of a wall's tension.
const resting_imbalance = 1e-6

const least_drag = 1e-6
const most_drag = 1e6

// A wall's end can snap around one corner and into another, but a jam can send it back forever.
const most_snaps = 4

// `pulls` has the multipliers of the pins' holds.
pub data Relaxed {
  foam: Foam,
  pressures: List<F64>,
  pulls: List<F64>,
  is_at_rest: Bool,
  swaps: Int,
}

type Relaxation {
  goal: read Goal,
  foam: Foam,
  multipliers: List<F64>,
  swaps: Int = 0,
  drag: F64 = 0.1,  // This acts on every edge.
  // Each edge has its own extra drag, so that one hard spot can't stall the rest.
  cautions: List<F64>,
  cooldowns: List<Cooldown>,  // There's one for each edge.
}

// A swap upsets the areas, and putting them right can shrink the new edge before it has begun to
// grow. So each time that an edge is swapped again, it's left alone for one step more.
data Cooldown { swaps: Int = 0, steps_left: Int = 0 }

fn Cooldown.restart(edit self) { (@swaps, @steps_left) = (@swaps + 1, @swaps) }
fn Cooldown.count_down(edit self) { @steps_left -= 1 }
fn Cooldown.is_over(self) -> Bool { @steps_left <= 0 }

// The foam has to be sound, and it stays so.
pub fn relax(scene: Scene, take foam: Foam) -> Relaxed {
  claim keeps_bubbles(old foam, result.foam)

  // It builds no new network, in which bubbles could trade places, so neighbors change only by
  // swaps.
  claim network.Network.of never called

  goal = Goal(scene)
  relax_from(goal, foam, List.filled(goal.hold_count(), 0.0))
}

// Goes on from an earlier frame. Its forces carry over, so a foam that's still at rest doesn't
// move.
pub fn resume(scene: Scene, earlier: Relaxed) -> Relaxed {
  claim keeps_bubbles(earlier.foam, result.foam)
  claim network.Network.of never called

  goal = Goal(scene)
  base = earlier.pressures[goal.unheld]
  multipliers = earlier.pressures.map(pressure => pressure - base) + earlier.pulls
  relaxed = relax_from(goal, earlier.foam, multipliers)
  if relaxed.is_at_rest { return relaxed }

  // A snap is a jump, which is only worth making if it frees the foam. Otherwise this is a true
  // jam, so the frame shows the wall where it stuck, and the next one goes on from there.
  snap_to_rest(goal, relaxed, multipliers) else relaxed
}

// Snaps a stuck foam's walls around their corners and relaxes it again, until it comes to rest. It
// returns none if it never does.
fn snap_to_rest(goal: Goal, stuck: Relaxed, multipliers: [F64]) -> Relaxed? {
  claim if result is some(relaxed) { keeps_bubbles(stuck.foam, relaxed.foam) }

  var foam = stuck.foam, swaps = stuck.swaps
  for _ in 0..most_snaps {
    relaxed = relax_from(goal, try snapping.snap(foam), multipliers)
    swaps += relaxed.swaps
    if relaxed.is_at_rest { return Relaxed { ..relaxed, swaps } }
    foam = relaxed.foam
  }

  none
}

fn relax_from(goal: Goal, take foam: Foam, multipliers: [F64]) -> Relaxed {
  claim keeps_bubbles(old foam, result.foam)

  var state = Relaxation {
    cautions: List.filled(foam.bulges.size, 0.0),
    cooldowns: List.filled(foam.bulges.size, Cooldown {}),
    multipliers,
    goal,
    foam,
  }

  is_at_rest = state.run()
  Relaxed {
    pressures: state.multipliers[..goal.areas.size],
    pulls: state.multipliers[goal.areas.size..],
    foam: state.foam,
    is_at_rest,
    swaps: state.swaps,
  }
}

// Returns whether the foam came to rest.
fn Relaxation.run(edit self) -> Bool {
  claim keeps_bubbles(old @foam, @foam)

  var progress = Progress(@goal.areas)
  while not progress.should_give_up() {
    equations = Equations(@foam, @goal, @multipliers)
    imbalance = equations.imbalance(@foam, @goal)
    merit = @goal.merit(@foam, equations.errors, @multipliers)
    progress.note(@goal.worst(equations.errors), merit, imbalance)
    if @is_at_rest(equations, imbalance) {
      if not @swap_vanished(_ => true) { return true }
    } else {
      if not @advance_and_swap(equations) { break }
    }
  }

  false
}

fn Relaxation.is_at_rest(self, equations: Equations, imbalance: F64) -> Bool {
  imbalance <= resting_imbalance
    and @goal.accepts_areas(@foam, equations.errors)
    and @is_stable(equations)
}

// A balanced foam may still be at a saddle, from which the least push would shorten its walls.
fn Relaxation.is_stable(self, equations: Equations) -> Bool {
  equations.factor(@foam, @cautions.map(_ => 1e-3)) is not none
}

// Takes one step, and swaps the edges that vanish in it. Returns false if there's no step to take.
fn Relaxation.advance_and_swap(edit self, equations: Equations) -> Bool {
  claim keeps_bubbles(old @foam, @foam)

  before = List.filled_by(@cautions.size, edge => @foam.length(2 * edge))
  if not @advance(equations) { return false }

  // An edge that was just swapped is still short, but it's growing, and should be left to.
  is_ready = List.filled_by(@cautions.size, edge => {
    @foam.length(2 * edge) < before[edge] and @cooldowns[edge].is_over()
  })

  for edit cooldown in @cooldowns { cooldown.count_down() }
  _ = @swap_vanished(edge => is_ready[edge])
  true
}

// Returns whether any edge was swapped.
fn Relaxation.swap_vanished(edit self, is_ready: fn(Int) -> Bool) -> Bool {
  claim keeps_bubbles(old @foam, @foam)

  before = @swaps
  for edge in 0..@cautions.size {
    if is_ready(edge)
        and @foam.has_vanished(2 * edge, @goal.areas)
        and swapping.try_swap(edit @foam, edge) {
      @cautions[edge] = 0.0
      @cooldowns[edge].restart()
      @swaps += 1
    }
  }

  @swaps > before
}

// Takes one step, or learns to be more careful next time. Returns false if no care would help.
fn Relaxation.advance(edit self, equations: Equations) -> Bool {
  claim keeps_bubbles(old @foam, @foam)

  factors = @factor(equations) else return false
  step = equations.solve(factors)
  var share = @trusted_share(equations, step)
  multipliers = List.filled_by(@multipliers.size, hold => {
    @multipliers[hold] + step.multiplier_change(@foam, hold)
  })

  merit = @goal.merit(@foam, equations.errors, multipliers)

  // Each time that a step fails, it's cut back to a third.
  for cutbacks in 0..4 {
    (trial, errors) = @corrected(equations, factors, step, share)
    broken = List.filled_by(@goal.areas.size, bubble => bubble).filter(b => not trial.is_whole(b))

    // The slack is for rounding, which hides the last and smallest gains.
    if broken.is_empty()
        and trial.goes_around_once()
        and @goal.merit(trial, errors, multipliers) <= merit + 1e-13 * merit.abs() {
      for hold, edit multiplier in @multipliers {
        multiplier += share * (multipliers[hold] - multiplier)
      }

      @foam = trial
      if cutbacks == 0 { @drag = max(@drag / 3.0, least_drag) }
      return true
    }

    if broken.is_empty() { @drag = max(2.0 * @drag, 1e-3) }
    for bubble in broken {
      for dart in @foam.network.border(bubble) { @raise_caution(dart / 2, 3.0) }
    }

    share /= 3.0
  }

  true
}

fn Relaxation.factor(edit self, equations: Equations) -> Factors? {
  while @drag < most_drag {
    if equations.factor(@foam, @cautions.map(caution => @drag + caution)) is some(factors) {
      return factors
    }

    @drag = max(4.0 * @drag, 1e-3)
  }

  none
}

fn Relaxation.raise_caution(edit self, edge: Int, factor: F64) {
  @cautions[edge] = min(max(@cautions[edge] + @drag, 0.1) * factor, most_drag)
}

// How much of a step the equations can be trusted for. It also sets each edge's caution, so that
// more of the next step can be.
fn Relaxation.trusted_share(edit self, equations: Equations, step: Step) -> F64 {
  var worst = 1.0
  for edge in 0..@cautions.size {
    strain = @strain(equations, step, edge)
    worst = max(worst, strain)
    if strain > 1.0 { @raise_caution(edge, min(strain, 10.0)) }
    if strain < 0.4 { @cautions[edge] /= 3.0 }
  }

  1.0 / worst
}

// How much a step changes an edge, where 1 is the most that's trusted. In one step, no edge loses
// more than 70% of its length, so none can pass through nothing and come out backward.
fn Relaxation.strain(self, equations: Equations, step: Step, edge: Int) -> F64 {
  dart = 2 * edge
  (from, to) = (@foam.network.start(dart), @foam.network.end(dart))
  length = @foam.length(dart)
  reach = max(length, @foam.width_around(dart, @goal.areas)) / 2.0
  if not @foam.network.is_wall(dart) {
    gain = step.slide(@foam, to) - step.slide(@foam, from)
    growth = if @foam.network.left(dart) == network.outside { -gain } else { gain }
    return max(growth / reach, -growth / (0.7 * length))
  }

  wall = @foam.wall(dart)
  direction = (wall.to - wall.from) / wall.chord()
  change = equations.shift(@foam, step, to) - equations.shift(@foam, step, from)
  growth = direction.dot(change)
  swing = direction.cross(change).abs() / (wall.chord() + max(growth, 0.0))
  max(
    max(growth / reach, -growth / (0.7 * wall.chord())),
    max(swing / 0.5, step.bulge_change(edge).abs() / 0.4),
  )
}

// Takes a step, and then corrects it for the way that the errors curve away from their linear
// forecast. Returns the foam and its errors.
fn Relaxation.corrected(
  self,
  equations: Equations,
  factors: Factors,
  whole_step: Step,
  share: F64,
) -> (Foam, List<F64>) {
  claim keeps_bubbles(@foam, result.0)

  forecast = equations.forecast(@foam, @goal, whole_step, share)
  var step = whole_step.scaled(share)
  var foam = equations.moved(@foam, step), errors = @goal.errors(foam)
  for _ in 0..4 {
    excess = difference(errors, forecast)
    if @goal.worst(excess) < 1e-10 { break }
    step.add(equations.correction(@foam, @goal, factors, excess))
    closer = equations.moved(@foam, step)
    closer_errors = @goal.errors(closer)
    if not @goal.worst(difference(closer_errors, forecast)) < @goal.worst(excess) { break }
    (foam, errors) = (closer, closer_errors)
  }

  (foam, errors)
}

fn difference(a: [F64], b: [F64]) -> List<F64> { List.filled_by(a.size, i => a[i] - b[i]) }
