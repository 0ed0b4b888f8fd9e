// The foam's numbers as JSON, for scripts that animate it.
import json { Json }
import ./arc
import ./outcome { Outcome }
import ./polygon { Point }
import ./scene { Scene, are_names_of }

pub data Report is Json {
  settled: Bool,
  problems: List<Text>,
  swaps: Int,
  wall_length: F64,
  bubbles: List<BubbleReport>,
  walls: List<WallReport>,
}

pub data BubbleReport is Json {
  name: Text,
  area: F64,
  center: [F64; 2],
  pressure: F64,
  neighbors: List<Text>,
  touches_outline: Bool,
}

// `bulge` is positive if the wall bulges out of the first of the two bubbles.
pub data WallReport is Json { between: [Text; 2], from: [F64; 2], to: [F64; 2], bulge: F64 }

fn pair(at: Point) -> [F64; 2] { [at.x, at.y] }

pub fn Report.of(scene: Scene, outcome: Outcome) -> Report {
  proved require outcome.layout.cells.size == scene.bubbles.size
  claim describes(result, scene, outcome)
  claim every i, cell in outcome.layout.cells {
    identical(result.bubbles[i].area, arc.area(cell.border))
      and is_at(result.bubbles[i].center, arc.center(cell.border))
  }

  Report {
    settled: outcome.verdict.is_settled(),
    problems: outcome.verdict.flaws.map(flaw => flaw.message(scene)),
    swaps: outcome.swaps,
    wall_length: outcome.layout.wall_length(),
    bubbles: List.filled_by(scene.bubbles.size, i => {
      cell = outcome.layout.cells[i]
      BubbleReport {
        name: scene.bubbles[i].name,
        area: arc.area(cell.border),
        center: pair(arc.center(cell.border)),
        pressure: cell.pressure,
        neighbors: cell.neighbors.map(neighbor => scene.bubbles[neighbor].name),
        touches_outline: cell.touches_outline,
      }
    }),
    walls: outcome.layout.walls.map(wall => WallReport {
      between: [scene.bubbles[wall.left].name, scene.bubbles[wall.right].name],
      from: pair(wall.arc.from),
      to: pair(wall.arc.to),
      bulge: wall.arc.bulge,
    }),
  }
}

// A report has the verdict, each bubble with its own numbers and neighbors, and every wall.
pub spec fn describes(report: Report, scene: Scene, outcome: Outcome) -> Bool {
  layout = outcome.layout
  report.settled == outcome.verdict.is_settled()
    and report.problems.is_empty() == report.settled
    and report.bubbles.size == scene.bubbles.size
    and report.bubbles.size == layout.cells.size
    and report.walls.size == layout.walls.size
    and (every i, bubble in report.bubbles {
      bubble.name == scene.bubbles[i].name
        and identical(bubble.pressure, layout.cells[i].pressure)
        and bubble.touches_outline == layout.cells[i].touches_outline
        and are_names_of(scene, layout.cells[i].neighbors, bubble.neighbors)
    })
    and every i, wall in layout.walls {
      are_names_of(scene, [wall.left, wall.right], report.walls[i].between)
        and is_at(report.walls[i].from, wall.arc.from)
        and is_at(report.walls[i].to, wall.arc.to)
        and identical(report.walls[i].bulge, wall.arc.bulge)
    }
}

spec fn is_at(xy: [F64; 2], at: Point) -> Bool { identical(xy[0], at.x) and identical(xy[1], at.y) }

pub fn Report.json(self) -> Text { json.pretty(json.encode(self)) + "\n" }
