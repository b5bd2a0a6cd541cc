// Graph paper in the set's own millimetres, for the screen and for the printed chart.
import ../rules/measure { set_height, set_width, to_float }
import ../rules/projection { Projection }
import ../rules/vector { Vector }

// The multiples of `every` from `low` to `high` that are on the set.
fn multiples(low: F64, high: F64, spacing: Int, most: measure.Mm) -> List<Int> {
  first = (max(low, 0.0) / F64(spacing)).ceil().to_int_clamped(0, 1000)
  last = (min(high, to_float(most)) / F64(spacing)).floor().to_int_clamped(-1, 1000)
  List.filled_by(max(last - first + 1, 0), i => (first + i) * spacing)
}

fn columns(projection: Projection, size: Vector, spacing: Int) -> List<Int> {
  multiples(projection.locate(Vector {}).x, projection.locate(size).x, spacing, set_width)
}

fn rows(projection: Projection, size: Vector, spacing: Int) -> List<Int> {
  multiples(projection.locate(size).y, projection.locate(Vector {}).y, spacing, set_height)
}

fn ruling(projection: Projection, size: Vector, spacing: Int) -> Text {
  corner = projection.draw(Vector { x: to_float(set_width), y: to_float(set_height) })
  var path = ""
  for x in columns(projection, size, spacing) {
    path.add("M {projection.draw(Vector { x: F64(x) }).pair()} V {corner.y} ")
  }

  for y in rows(projection, size, spacing) {
    path.add("M {projection.draw(Vector { y: F64(y) }).pair()} H {corner.x} ")
  }

  path
}

// `text_size` is in the drawing's units, and decides how fine the ruling can be.
pub view GraphPaper(projection: Projection, size: Vector, text_size: F64) {
  live is_close = projection.scale > text_size * 0.6
  live (fine, bold) = if @is_close { (1, 10) } else { (10, 50) }
  live corner = projection.draw(Vector { y: to_float(set_height) })

  <g
    class="graph-paper"
    font-size={text_size * 0.9}
    stroke-width={text_size / 12.0}
    aria-hidden="true"
  >
    <rect
      x={@corner.x}
      y={@corner.y}
      width={to_float(set_width) * projection.scale}
      height={to_float(set_height) * projection.scale}
    />
    <path class="fine" d={ruling(projection, size, @fine)}/>
    <path class="bold" d={ruling(projection, size, @bold)}/>
    for x in columns(projection, size, @bold) {
      at = projection.draw(Vector { x: F64(x) })
      if at.x < text_size * 3.0 { continue }
      <text class="across" x={at.x} y={size.y - text_size / 2.0}>"{x}"</text>
    }
    for y in rows(projection, size, @bold) {
      at = projection.draw(Vector { y: F64(y) })
      if at.y > size.y - text_size * 2.0 { continue }
      <text class="up" x={text_size / 2.0} y={at.y}>"{y}"</text>
    }
  </g>
}
