// Finds room for each mark's number, so that no number covers a mark, the arc or another number.
import ./projection { Bounds }
import ./vector { Vector }

// The furthest that any part of a label is from its mark, in heights of text.
pub const max_reach = 7.0

// Each is a distance in heights of text, and a turn in degrees from the outside of the arc. The
// tidiest come first.
const tries: List<(F64, F64)> = [
  (1.9, 0.0), (1.9, 180.0), (3.5, 0.0), (3.5, 180.0),
  (3.5, 30.0), (3.5, -30.0), (3.5, 150.0), (3.5, -150.0),
  (2.4, 60.0), (2.4, -60.0), (2.4, 120.0), (2.4, -120.0), (2.4, 90.0), (2.4, -90.0),
  (5.2, 0.0), (5.2, 180.0), (5.2, 20.0), (5.2, -20.0), (5.2, 160.0), (5.2, -160.0),
  (5.2, 45.0), (5.2, -45.0), (5.2, 135.0), (5.2, -135.0),
]

pub data Request { at: Vector, characters: Int, is_key: Bool = false, is_wanted: Bool = true }

// The box that a label fills, if its middle is at `middle`.
pub fn box_of(middle: Vector, characters: Int, text_size: F64) -> Bounds {
  half = Vector { x: 0.31 * F64(characters), y: 0.42 } * text_size
  Bounds { low: middle - half, high: middle + half }
}

// The drawing is cut into small square cells, so that a search for room doesn't slow down as the
// drawing fills.
type Board { text_size: F64, inked: Set<Int> = Set(), lettered: Set<Int> = Set() }

fn Board.cell(self, length: F64) -> Int {
  (length * 3.0 / @text_size).floor().to_int_clamped(-100_000, 100_000)
}

fn Board.cells(self, box: Bounds) -> List<Int> {
  var cells = List<Int>()
  for column in @cell(box.low.x)..=@cell(box.high.x) {
    for row in @cell(box.low.y)..=@cell(box.high.y) { cells.push(column * 1_000_000 + row) }
  }

  cells
}

fn Board.cells_along(self, from: Vector, to: Vector) -> List<Int> {
  pieces = ((to - from).length() * 4.0 / @text_size).ceil().to_int_clamped(1, 400)
  List.filled_by(pieces + 1, piece => {
    point = from.toward(to, F64(piece) / F64(pieces))
    @cell(point.x) * 1_000_000 + @cell(point.y)
  })
}

// Whether a label fits here. A line to it that crosses the arc or passes another mark could be
// followed to the wrong one, so that's allowed only with `may_cross`.
fn Board.has_room(self, request: Request, middle: Vector, may_cross: Bool) -> Bool {
  box = @cells(box_of(middle, request.characters, @text_size))
  if box.any(cell => @inked.has(cell)) { return false }
  if @cells_along(request.at, middle).any(cell => @lettered.has(cell)) { return false }
  clear_of_mark = request.at + (middle - request.at).with_length(1.6 * @text_size)
  may_cross or not @cells_along(clear_of_mark, middle).any(cell => @inked.has(cell))
}

// Finds the tidiest place for a label, and takes it.
fn Board.settle(edit self, request: Request, side: Vector) -> Vector? {
  places = tries.map(((distance, turn)) => request.at + side.turned(turn) * (distance * @text_size))
  middle = try (places.first_where(middle => @has_room(request, middle, false))
    else places.first_where(middle => @has_room(request, middle, true)))

  // It takes room for a space as well, so that 20 beside 21 doesn't read as 2021.
  spaced = @cells(box_of(middle, request.characters + 1, @text_size))
  for cell in spaced + @cells_along(request.at, middle) { @inked.add(cell) }

  for cell in @cells(box_of(middle, request.characters, @text_size)) { @lettered.add(cell) }

  middle
}

// Square to the arc at a mark, on the side that faces away from the middle of the drawing.
fn outward(requests: [Request], index: Size, middle: Vector) -> Vector {
  heading = requests[min(index + 1, requests.size - 1)].at - requests[max(index - 1, 0)].at
  if heading.length() == 0.0 { return Vector { y: -1.0 } }
  side = Vector { x: heading.y, y: -heading.x }.with_length(1.0)
  if side.dot(requests[index].at - middle) < 0.0 { side * -1.0 } else { side }
}

// The middle of each label, or none where the marks are too crowded. Keys get the first choice.
pub fn place(requests: [Request], arc: [Vector], text_size: F64) -> List<Vector?> {
  var board = Board { text_size }
  for i in 1..arc.size {
    for cell in board.cells_along(arc[i - 1], arc[i]) { board.inked.add(cell) }
  }

  for request in requests {
    half = Vector { x: 1.0, y: 1.0 } * text_size * if request.is_key { 0.8 } else { 0.45 }
    for cell in board.cells(Bounds { low: request.at - half, high: request.at + half }) {
      board.inked.add(cell)
    }
  }

  center = Bounds.around(requests.map(request => request.at)).middle()
  var found: List<Vector?> = List.filled(requests.size, none)
  for index in List.filled_by(requests.size, i => i).sorted_by(i => not requests[i].is_key) {
    if not requests[index].is_wanted { continue }
    found[index] = board.settle(requests[index], outward(requests, index, center))
  }

  found
}
