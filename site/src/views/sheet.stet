// One sheet of the chart. Its units are millimetres, and it's printed at that size.
import ../rules/flags { flagged }
import ../rules/pins { Pin }
import ../rules/plan { Plan }
import ../rules/sheets { Paper, Tile, heading_height, pins_on, surround, text_size }
import ../rules/vector { Vector }
import ./graph_paper { GraphPaper }
import ./pin_marks { Pins, PrintedLegend }
import ./summary { sum_of_holds, total_of_holds }

pub view Sheet(
  plan: Plan,
  source: Str?,
  carrying: Str?,
  pins: [Pin],
  paper: Paper,
  tile: Tile,
  number: Int,
  count: Int,
  warnings: [Text],
) {
  size = paper.printed_size()
  window = paper.window()

  <svg
    class="sheet"
    width="{size.x}mm"
    height="{size.y}mm"
    viewBox="0 0 {size.x} {size.y}"
    role="img"
    aria-label="Sheet {number} of {count}"
  >
    <Heading
      plan={plan}
      source={source}
      carrying={carrying}
      width={size.x}
      sheet="Sheet {number} of {count}"
    />
    <svg y={heading_height} width={window.x} height={window.y}>
      <GraphPaper projection={tile.projection()} size={window} text_size={text_size}/>
      if count > 1 { <Crosses window={window}/> }
      for index, arc in plan.arcs() key index {
        <path class="printed-arc" d={tile.projection().path(arc)}/>
      }
      <Pins pins={pins_on(pins, tile, paper)} text_size={text_size}/>
    </svg>
    <rect class="border" x="0.1" y={heading_height} width={window.x - 0.2} height={window.y}/>
    <g transform="translate(0 {F64(heading_height) + window.y})">
      <Ruler/>
      <PrintedLegend at={Vector { x: size.x - 80.0, y: 4.5 }}/>
      if count > 1 {
        <text class="small right" x={size.x} y="10">
          "Trim at the border, and overlap the sheets until the crosses meet."
        </text>
      }
      <text class="small" x="1" y="14">
        for index, warning in warnings key index {
          <tspan class="caution" dx={if index > 0 { 3 } else { 0 }}>
            {warning}
          </tspan>
        }
      </text>
    </g>
  </svg>
}

// The millimetres that are kept for each note on the right of the heading, with its spacing.
const number_room = 25.0    // "Sheet 1 of 2"
const source_room = 35.0    // "The open plan's marks"
const carrying_room = 40.0  // "Carried on from frame 5"
const flags_room = 22.0     // "14 flagged"

view Heading(plan: Plan, source: Str?, carrying: Str?, width: F64, sheet: Str) {
  shot = plan.shot
  flags = flagged(plan).size

  // A long title is shrunk by a guess at its width, and the browser cuts off any excess.
  room = width
    - number_room
    - (if source is none { 0.0 } else { source_room })
    - if carrying is none { 0.0 } else { carrying_room }
  title_size = (room / (0.7 * F64(shot.title.char_count() + 1))).clamp(3.0, 5.0)

  // These units are quarters of a millimetre, since a browser may enlarge tiny text.
  <foreignObject width={width * 4.0} height="28" transform="scale(0.25)">
    <div class="top-line">
      <span class="name" style.font-size="{title_size * 4.0}px">{shot.title}</span>
      <span class="number">
        if source is some(label) { <b class="source">{label}</b> " · " }
        if carrying is some(note) { <b class="carrying">{note}</b> " · " }
        {sheet}
      </span>
    </div>
  </foreignObject>
  <text class="small facts" y="10.5">
    {facts_of(plan, width - if flags > 0 { flags_room } else { 0.0 })}
  </text>
  if flags > 0 {
    <text class="small right flags" x={width} y="10.5">"{flags} flagged"</text>
  }
}

// A character of this line takes about 1.45 mm in a wide font, and `room` is in millimetres.
fn facts_of(plan: Plan, room: F64) -> Text {
  shot = plan.shot
  rest = "at {shot.rate} a second · jump limit {shot.jump_limit} mm · gauge {shot.gauge} mm"
  whole = "{shot.part.label} · holds {sum_of_holds(plan)} {rest}"
  if 1.45 * F64(whole.char_count()) <= room { return whole }
  "{shot.part.label} · {total_of_holds(plan)} {rest}"
}

// The corners of the tile, which fall in the same places on the sheets around it.
view Crosses(window: Vector) {
  margin = F64(surround)
  corners = [
    (margin, margin),
    (window.x - margin, margin),
    (margin, window.y - margin),
    (window.x - margin, window.y - margin),
  ]

  for index, (x, y) in corners key index {
    <path class="rule cross" d="M {x - 4.0} {y} h 8 M {x} {y - 4.0} v 8"/>
  }
}

// A printer that shrinks the page would spoil the shot, so each sheet can be checked.
view Ruler() {
  <path class="rule ruler" d="M 1 3 h 100"/>
  for mm in 0..=100 {
    <path
      class="rule"
      d="M {mm + 1} 3 v {if mm % 10 == 0 { 3.5 } else if mm % 5 == 0 { 2.4 } else { 1.4 }}"
    />
  }
  <text class="small" x="1" y="10">
    "This ruler has to measure 100 mm. If not, print again at 100%."
  </text>
}
