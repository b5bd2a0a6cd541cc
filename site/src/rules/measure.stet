// Lengths and places on the set. They're exact tenths of a millimetre, so the rules judge the very
// numbers that the chart prints.
import json { Json }
import ./vector { Vector }

pub type Mm = Decimal(1)

pub const set_width: Mm = 800.0
pub const set_height: Mm = 500.0

pub type Across = Mm where 0.0 <= it <= set_width, "The set is 0 to 800 mm across."
pub type Up = Mm where 0.0 <= it <= set_height, "The set is 0 to 500 mm high."

// What the marks between keys are rounded to, so that she can read them on her gauge's scale.
pub type MarkStep = Mm where it == 0.1 or it == 0.5 or it == 1.0, "The step is 0.1, 0.5 or 1 mm."

// A place is measured from the set's left edge, and up from its floor.
pub data Place { x: Across, y: Up }
pub Place is Json

pub fn to_float(length: Mm) -> F64 { F64(length.units) / 10.0 }

pub fn to_tenths(length: F64) -> Mm { Mm.units((length * 10.0).round().to_int_clamped()) }

// The place on the set that's nearest to a point, which may be off its edge.
pub fn Place.nearest(point: Vector) -> Place {
  Place {
    x: to_tenths(point.x).clamp(0.0, set_width),
    y: to_tenths(point.y).clamp(0.0, set_height),
  }
}

// The same, with no rounding.
pub fn on_set(point: Vector) -> Vector {
  Vector { x: point.x.clamp(0.0, to_float(set_width)), y: point.y.clamp(0.0, to_float(set_height)) }
}

// Across and up are each on a multiple of the step, and no more than half a step from the figures
// in tenths. A half goes up. This is spelled out apart from the code that it checks.
pub spec fn is_rounding_of(place: Place, fine: Place, step: MarkStep) -> Bool {
  across = place.x.units - fine.x.units
  up = place.y.units - fine.y.units
  place.x.units % step.units == 0
    and place.y.units % step.units == 0
    and -step.units < 2 * across <= step.units
    and -step.units < 2 * up <= step.units
}

// The set's edges are multiples of every step, so this is on the set too.
pub fn Place.rounded_to(self, step: MarkStep) -> Place {
  claim is_rounding_of(result, self, step)
  claim if step == 0.1 { result == self }

  Place { x: nearest_multiple(@x, step), y: nearest_multiple(@y, step) }
}

// A half goes up.
fn nearest_multiple(length: Mm, step: MarkStep) -> Mm {
  Mm.units((length.units + step.units / 2) / step.units * step.units)
}

pub fn Place.point(self) -> Vector { Vector { x: to_float(@x), y: to_float(@y) } }

// The square of the straight distance, in tenths of a millimetre. Unlike its root, it's exact.
pub fn Place.squared_gap(self, other: Place) -> Int {
  across = other.x.units - @x.units
  up = other.y.units - @y.units
  across * across + up * up
}

expect Place.nearest(Vector { x: 12.34, y: 5.67 }) == Place { x: 12.3, y: 5.7 }
expect Place.nearest(Vector { x: -3.0, y: 900.0 }) == Place { x: 0.0, y: 500.0 }
expect Place { x: 1.0, y: 5.0 }.squared_gap(Place { x: 4.0, y: 1.0 }) == 50 * 50
expect Place { x: 102.5, y: 98.4 }.rounded_to(1.0) == Place { x: 103.0, y: 98.0 }
expect Place { x: 103.3, y: 106.7 }.rounded_to(0.5) == Place { x: 103.5, y: 106.5 }
expect Place { x: 799.9, y: 0.1 }.rounded_to(1.0) == Place { x: 800.0, y: 0.0 }

test "a place survives a trip through floats" (place: Place) {
  expect Place.nearest(place.point()) == place
}
