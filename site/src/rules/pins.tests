import ./helpers { level_shot }

test "pins are numbered from 1, and show each mark's place, hold and flag" {
  plan = Plan(level_shot(7, [(1, 10.0), (5, 22.0), (6, 22.3)]))
  pins = pins_of(plan, Projection { origin: Vector { y: 300.0 }, scale: 2.0 }, 3.0)
  expect pins.map(pin => "{pin.name} at {pin.at.pair()} for {pin.hold}") == [
    "A·1 at 20.00 100.00 for 2",
    "2 at 32.00 100.00 for 2",
    "B·3 at 44.00 100.00 for 1",
    "C·4 at 44.60 100.00 for 2",
  ]

  expect pins.map(pin => pin.flag) == [none, none, :too_small, none]
}
