import math { pi }
import ./measure { Place }

fn through(places: [Place; 4]) -> Curve {
  [start, leaving, arriving, end] = places
  Curve {
    start: start.point(),
    leaving: leaving.point(),
    arriving: arriving.point(),
    end: end.point(),
  }
}

// Walks the curve in far smaller pieces than a tape does.
fn walked(curve: Curve, until: F64) -> F64 {
  var length = 0.0
  for i in 0..10_000 {
    from = curve.at(until * F64(i) / 10_000.0)
    length += (curve.at(until * F64(i + 1) / 10_000.0) - from).length()
  }

  length
}

test "a quarter circle measures what geometry says" {
  curve = Curve {
    start: Vector { x: 100.0 },
    leaving: Vector { x: 100.0, y: 55.2 },
    arriving: Vector { x: 55.2, y: 100.0 },
    end: Vector { y: 100.0 },
  }

  expect (Tape(curve).length() - 50.0 * pi).abs() < 0.02
}

test "a tape goes by distance, however the handles crowd the curve" {
  end = Vector { x: 90.0 }
  curve = Curve { start: Vector {}, leaving: Vector {}, arriving: Vector {}, end }
  expect (curve.at(Tape(curve).t_at(30.0)).x - 30.0).abs() < 0.001
}

test "a tape is right to a twentieth of a millimetre" (places: [Place; 4], part: u8) {
  curve = through(places)
  tape = Tape(curve)
  distance = tape.length() * F64(part) / 255.0
  expect (walked(curve, tape.t_at(distance)) - distance).abs() < 0.05
}

test "the halves of a split trace the whole" (places: [Place; 4], part: u8) {
  curve = through(places)
  t = F64(part) / 255.0
  (first, second) = curve.split(t)
  expect (first.at(0.5) - curve.at(t / 2.0)).length() < 1e-6
  expect (second.at(0.5) - curve.at((1.0 + t) / 2.0)).length() < 1e-6
}

test "the nearest point to one on the curve is that one" {
  curve = Curve {
    start: Vector {},
    leaving: Vector { y: 50.0 },
    arriving: Vector { x: 90.0, y: 50.0 },
    end: Vector { x: 90.0 },
  }

  expect curve.nearest(curve.at(0.25)) == 0.25
}
