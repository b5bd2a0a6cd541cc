import ./examples
import ./helpers { Sketch, level_shot }
import ./pins { pins_of }

test "the first example fits one sheet of A4, but not a tall one" {
  expect tiles_of(Plan(examples.flourish()), :a4).size == 1
  expect tiles_of(Plan(examples.flourish()), :a4_tall).size == 2
}

test "a move as wide as a tile takes a second sheet, and one a hair less doesn't" {
  expect tiles_of(Plan(level_shot(9, [(1, 0.0), (9, 241.9)])), :a4).size == 1
  tiles = tiles_of(Plan(level_shot(9, [(1, 0.0), (9, 242.0)])), :a4)
  expect tiles.map(tile => "{tile.left}") == ["-121.0", "121.0"]
}

test "a sheet that only the arc crosses is kept, so that the others can be joined" {
  expect tiles_of(Plan(level_shot(2, [(1, 0.0), (2, 700.0)])), :a4).size == 3
}

test "each mark is on one tile, at full size, with any number that it has" (
  sketch: Sketch,
  paper: Paper,
) {
  plan = Plan(sketch.shot())
  pins = pins_of(plan, Projection {}, text_size)
  tiles = tiles_of(plan, paper)
  for index, mark in plan.marks {
    [tile] = tiles.filter(tile => tile.has(mark.spot.place)) else panic("it isn't on just one tile")
    pin = pins_on(pins, tile, paper).first_where(pin => pin.number == index + 1)
      else panic("its sheet doesn't show it")
    expect (pin.at.x - 17.0 - to_float(mark.spot.place.x - tile.left)).abs() < 1e-6
    expect (paper.window().y - 17.0 - pin.at.y - to_float(mark.spot.place.y - tile.bottom)).abs()
      < 1e-6
    expect (pin.label_at is none) == (pins[index].label_at is none)
  }
}
