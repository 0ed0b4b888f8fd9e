// When an edge is due to be swapped, as NOTES.md has it. The claims use this, and the solver uses
// `Foam.has_vanished`. Keep their numbers and helpers apart, so that one slip can't change both.
import ./foam { Foam, arc_of, stretch_of }
import ./network { Network, is_on_outline, meets, outside, twin }

pub spec fn none_is_due(foam: Foam, areas: [F64]) -> Bool {
  every edge in 0..foam.network.edge_count() { not is_due(foam, 2 * edge, areas) }
}

pub spec fn is_due(foam: Foam, dart: Int, areas: [F64]) -> Bool {
  foam.network.has(dart)
    and is_tiny(foam, dart, areas)
    and not runs_across(foam.network, dart)
    and not (walls_spread(foam, dart) and has_notch(foam, dart))
}

// Shorter than 1% of the width of every bubble that it touches.
pub spec fn is_tiny(foam: Foam, dart: Int, areas: [F64]) -> Bool {
  network = foam.network
  length_of(foam, dart) is some(length) and every bubble in 0..network.bubble_count() {
    if meets(network, network.start(dart), bubble) or meets(network, network.end(dart), bubble) {
      areas.get(bubble) is some(area) and length < 0.01 * area.sqrt()
    }
  }
}

pub spec fn length_of(foam: Foam, dart: Int) -> F64? {
  if arc_of(foam, dart) is some(arc) and foam.network.is_wall(dart) { return arc.length() }
  (from, to) = try stretch_of(foam, dart)
  foam.outline.distance(from, to)
}

// A wall that runs from outline to outline.
pub spec fn runs_across(network: Network, dart: Int) -> Bool {
  network.has(dart)
    and network.is_wall(dart)
    and is_on_outline(network, network.start(dart))
    and is_on_outline(network, network.end(dart))
}

// A stretch of outline whose two walls spread by about 113 degrees or more, so that their unit
// headings add up to 1.1 or less.
pub spec fn walls_spread(foam: Foam, dart: Int) -> Bool {
  network = foam.network
  if not network.has(dart) or network.is_wall(dart) { return false }
  inner = if network.right(dart) == outside { dart } else { twin(dart) }
  arc_of(foam, wall_from(network, network.start(inner))) is some(first)
    and arc_of(foam, wall_from(network, network.end(inner))) is some(second)
    and (first.heading() + second.heading()).length() <= 1.1
}

// The dart of the wall that leaves a junction on the outline.
pub spec fn wall_from(network: Network, junction: Int) -> Int {
  darts = range_list(0, 2 * network.edge_count())
  darts.find_where(
    dart => network.has(dart) and network.is_wall(dart) and network.start(dart) == junction
  ) else -1
}

pub spec fn has_notch(foam: Foam, dart: Int) -> Bool {
  stretch_of(foam, dart) is some((from, to)) and foam.outline.juts_in_between(from, to)
}
