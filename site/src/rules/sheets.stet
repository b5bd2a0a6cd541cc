// Lays a full-size chart out on as many sheets of paper as it needs. Nothing is ever scaled to fit.
import json { Json }
import ./labels
import ./measure { Mm, Place, to_float }
import ./pins { Pin }
import ./plan { Plan }
import ./projection { Projection, outline }
import ./vector { Vector }

// The sizes are in millimetres.
pub table Paper | label: Str     | width: Int | height: Int {
  a4            | "A4, wide"     | 297        | 210
  a4_tall       | "A4, tall"     | 210        | 297
  a3            | "A3, wide"     | 420        | 297
  a3_tall       | "A3, tall"     | 297        | 420
  letter        | "Letter, wide" | 279        | 215
  letter_tall   | "Letter, tall" | 215        | 279
}

pub Paper is Json

// A printer can't reach the edge, so the style sheet leaves 10 mm on each side. One more is spare,
// so that rounding never pushes a sheet onto a second page.
const unprinted = 21

// Above the drawing is a heading, and below it a ruler.
pub const heading_height = 13
pub const footing_height = 15

pub const text_size = 2.4

// A sheet shows this much beyond its own tile, which is room for the number of any mark in that.
pub const surround = 17

expect F64(surround) >= labels.max_reach * text_size

pub fn Paper.printed_size(self) -> Vector {
  Vector { x: F64(@width - unprinted), y: F64(@height - unprinted) }
}

// The size of the drawing on a sheet.
pub fn Paper.window(self) -> Vector {
  @printed_size() - Vector { y: F64(heading_height + footing_height) }
}

fn Paper.tile_width(self) -> Mm { Mm.units((@width - unprinted - 2 * surround) * 10) }

fn Paper.tile_height(self) -> Mm {
  Mm.units((@height - unprinted - heading_height - footing_height - 2 * surround) * 10)
}

// No sheet is a metre long, and each overlaps the set.
type Extent = Mm where -1000.0 <= it <= 1000.0

// The part of the set that one sheet answers for. Tiles meet edge to edge.
pub data Tile { left: Extent, bottom: Extent, width: Extent, height: Extent }

pub fn Tile.has(self, place: Place) -> Bool {
  @left <= place.x < @left + @width and @bottom <= place.y < @bottom + @height
}

// The tiles that have a mark or some of the arc, in reading order.
pub fn tiles_of(plan: Plan, paper: Paper) -> List<Tile> {
  // No mark is left off the printout.
  claim every mark in plan.marks {
    any tile in result { tile.has(mark.spot.place) }
  }

  marks = plan.marks.map(mark => mark.spot.place)
  tiles_under(marks + outline(plan.arcs()).map(Place.nearest), paper)
}

fn tiles_under(places: [Place], paper: Paper) -> List<Tile> {
  claim every place in places {
    any tile in result { tile.has(place) }
  }

  (width, height) = (paper.tile_width(), paper.tile_height())
  left = centered_start(places.map(place => place.x), width)
  bottom = centered_start(places.map(place => place.y), height)
  var tiles = List<Tile>()
  for place in places {
    tile = Tile {
      left: edge_before(place.x, left, width),
      bottom: edge_before(place.y, bottom, height),
      width,
      height,
    }

    if not tiles.has(tile) { tiles.push(tile) }
  }

  tiles.sorted_by(tile => (-tile.bottom.units, tile.left.units))
}

// Where the fewest tiles that span these positions begin, if they overhang equally at each end.
fn centered_start(positions: [Mm], size: Mm) -> Mm {
  (low, high) = (positions.min() else 0.0, positions.max() else 0.0)
  span = (high - low).units
  Mm.units(low.units - ((span / size.units + 1) * size.units - span) / 2)
}

fn edge_before(position: Mm, start: Mm, size: Mm) -> Mm {
  require size > 0.0
  claim result <= position < result + size

  position - Mm.units((position - start).units.floor_mod(size.units))
}

// A millimetre on the set is a millimetre in the sheet's window.
pub fn Tile.projection(self) -> Projection {
  margin = F64(surround)
  Projection {
    origin: Vector { x: margin - to_float(@left), y: margin + to_float(@bottom + @height) },
  }
}

// Of the whole chart's pins, drawn with the plain Projection, those that show on one sheet. Half a
// number would be misread, so one that runs off the sheet is left to the sheet beside it.
pub fn pins_on(pins: [Pin], tile: Tile, paper: Paper) -> List<Pin> {
  // Putting a pin on a sheet changes nothing that it says.
  claim every moved in result {
    any pin in pins {
      identical(moved, Pin { ..pin, at: moved.at, label_at: moved.label_at })
    }
  }

  (shift, window) = (tile.projection().origin, paper.window())
  var shown = List<Pin>()
  for pin in pins {
    if not (pin.at + shift).is_inside(window) { continue }
    var moved = Pin { ..pin, at: pin.at + shift, label_at: none }
    if pin.label_at is some(middle) {
      box = labels.box_of(middle + shift, pin.name.char_count(), text_size)
      if box.low.is_inside(window) and box.high.is_inside(window) {
        moved.label_at = middle + shift
      }
    }

    shown.push(moved)
  }

  shown
}
