// Outlines and scenes that several modules' tests share.
import ./outline { Outline }
import ./polygon { Point, point }

pub fn points(pairs: [(F64, F64)]) -> List<Point> { pairs.map(((x, y)) => point(x, y)) }

pub fn outline_of(corners: [(F64, F64)]) -> Outline {
  Outline.through(points(corners)) else panic("a sample's outline is simple")
}

pub fn rectangle(width: F64, height: F64) -> Outline {
  outline_of([(0.0, 0.0), (width, 0.0), (width, height), (0.0, height)])
}
