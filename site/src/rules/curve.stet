// Cubic Bézier curves, and a tape to measure along one.
import ./vector { Vector }

// A curve leaves `start` heading for `leaving`, and reaches `end` from the side of `arriving`.
pub data Curve { start: Vector, leaving: Vector, arriving: Vector, end: Vector }

// `t` runs from 0 to 1, but not at an even pace. To go by distance, use a Tape.
pub fn Curve.at(self, t: F64) -> Vector {
  s = 1.0 - t
  @start * (s * s * s)
    + @leaving * (3.0 * s * s * t)
    + @arriving * (3.0 * s * t * t)
    + @end * (t * t * t)
}

// Two curves that together trace this one, and meet at `t`.
pub fn Curve.split(self, t: F64) -> (Curve, Curve) {
  leaving = @start.toward(@leaving, t)
  middle = @leaving.toward(@arriving, t)
  arriving = @arriving.toward(@end, t)
  before = leaving.toward(middle, t)
  after = middle.toward(arriving, t)
  joint = before.toward(after, t)
  (
    Curve { start: @start, leaving, arriving: before, end: joint },
    Curve { start: joint, leaving: after, arriving, end: @end },
  )
}

// The curve that's at these points when `t` is 0, a third, two thirds and 1.
pub fn Curve.through(start: Vector, early: Vector, late: Vector, end: Vector) -> Curve {
  Curve {
    start,
    leaving: (early * 18.0 - late * 9.0 - start * 5.0 + end * 2.0) / 6.0,
    arriving: (late * 18.0 - early * 9.0 - end * 5.0 + start * 2.0) / 6.0,
    end,
  }
}

// With this many straight pieces, a tape is right to a twentieth of a millimetre on a curve as
// large as the set.
const pieces = 512

// The ends of those pieces, from the curve's start to its end.
pub fn Curve.points(self) -> List<Vector> {
  List.filled_by(pieces + 1, i => @at(F64(i) / F64(pieces)))
}

// The `t` at which the curve comes nearest to a point.
pub fn Curve.nearest(self, point: Vector) -> F64 {
  gaps = @points().map(other => (other - point).length())
  var best = 0
  for i, gap in gaps {
    if gap < gaps[best] { best = i }
  }

  F64(best) / F64(pieces)
}

// How far it is along a curve to the end of each piece.
pub type Tape { distances: List<F64> }
  claim @distances.size == pieces + 1

pub fn Tape.new(curve: Curve) -> Tape {
  claim never panics

  Tape.along(t => curve.at(t))
}

// A tape along any line that has a point for each `t` from 0 to 1.
pub fn Tape.along(point_at: fn(F64) -> Vector) -> Tape {
  points = List.filled_by(pieces + 1, i => point_at(F64(i) / F64(pieces)))
  var distances: List<F64> = [0.0]
  for i in 0..pieces {
    distances.push(distances[i] + (points[i + 1] - points[i]).length())
  }

  Tape { distances }
}

pub fn Tape.length(self) -> F64 { @distances[pieces] }

// How far along the curve a `t` is.
pub fn Tape.distance_at(self, t: F64) -> F64 {
  piece = (t * F64(pieces)).floor().to_int_clamped(0, pieces - 1)
  (before, after) = (@distances[piece], @distances[piece + 1])
  before + (after - before) * (t * F64(pieces) - F64(piece))
}

// The `t` that's this far along the curve.
pub fn Tape.t_at(self, distance: F64) -> F64 {
  passed = @distances.partition_point(other => other <= distance)
  if passed == 0 { return 0.0 }
  if passed > pieces { return 1.0 }
  (before, after) = (@distances[passed - 1], @distances[passed])
  (F64(passed - 1) + (distance - before) / (after - before)) / F64(pieces)
}
