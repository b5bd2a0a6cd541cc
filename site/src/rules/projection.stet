// How the set is laid on a screen or a sheet of paper. Up on the set is down on a drawing.
import ./curve { Curve }
import ./vector { Vector }

pub data Bounds { low: Vector, high: Vector }

pub fn Bounds.around(points: [Vector]) -> Bounds {
  var low = points[0], high = points[0]
  for point in points {
    low = Vector { x: min(low.x, point.x), y: min(low.y, point.y) }
    high = Vector { x: max(high.x, point.x), y: max(high.y, point.y) }
  }

  Bounds { low, high }
}

pub fn Bounds.middle(self) -> Vector { @low.toward(@high, 0.5) }
pub fn Bounds.size(self) -> Vector { @high - @low }

// Points all along these arcs, which include their ends.
pub fn outline(arcs: [Curve]) -> List<Vector> {
  var points = List<Vector>()
  for arc in arcs {
    for part in 0..=48 { points.push(arc.at(F64(part) / 48.0)) }
  }

  points
}

// The set's bottom left corner is drawn at `origin`, and a millimetre is `scale` units long.
pub data Projection { origin: Vector = Vector {}, scale: F64 = 1.0 }

// The closest view of `bounds` that fits in a drawing of this size, with a margin all round.
pub fn Projection.fitting(bounds: Bounds, size: Vector, margin: F64) -> Projection {
  // A tiny move is still shown with some of the set around it.
  wanted = Vector { x: max(bounds.size().x, 40.0), y: max(bounds.size().y, 40.0) }
  room = Vector { x: max(size.x - 2.0 * margin, 1.0), y: max(size.y - 2.0 * margin, 1.0) }
  scale = min(room.x / wanted.x, room.y / wanted.y)
  Projection { origin: size / 2.0 - Projection { scale }.draw(bounds.middle()), scale }
}

pub fn Projection.draw(self, point: Vector) -> Vector {
  @origin + Vector { x: point.x, y: -point.y } * @scale
}

// The point on the set that's drawn here.
pub fn Projection.locate(self, drawn: Vector) -> Vector {
  Vector { x: drawn.x - @origin.x, y: @origin.y - drawn.y } / @scale
}

// A curve as SVG path data.
pub fn Projection.path(self, curve: Curve) -> Text {
  "M {@draw(curve.start).pair()} C {@draw(curve.leaving).pair()} {@draw(curve.arriving).pair()} {@draw(curve.end).pair()}"
}

test "a fitted view has the bounds in its middle, the right way up" {
  bounds = Bounds.around([Vector { x: 300.0, y: 50.0 }, Vector { x: 100.0, y: 100.0 }])
  fitted = Projection.fitting(bounds, Vector { x: 440.0, y: 300.0 }, 20.0)
  expect fitted.draw(bounds.low) == Vector { x: 20.0, y: 200.0 }
  expect fitted.draw(bounds.high) == Vector { x: 420.0, y: 100.0 }
  expect fitted.locate(Vector { x: 420.0, y: 100.0 }) == bounds.high
}
