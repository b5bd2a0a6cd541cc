// The numbered marks. Their shapes differ as well as their colors, so a gray printout still reads.
import ../rules/pins { Pin }
import ../rules/vector { Vector }

pub view Pins(pins: [Pin], text_size: F64) {
  <g class="pins" font-size={text_size} stroke-width={text_size / 12.0}>
    for pin in pins {
      <g
        class="pin"
        class.held={pin.hold > 1}
        class.key={pin.is_key}
        class.flagged={pin.flag is not none}
      >
        if pin.label_at is some(label_at) {
          <path class="leader" d={leader(pin, label_at, text_size)}/>
          <text x={label_at.x} y={label_at.y}>{pin.name}</text>
        }
        <g class="symbol" transform="translate({pin.at.pair()}) scale({text_size / 10.0})">
          <Symbol is_held={pin.hold > 1} is_key={pin.is_key} is_flagged={pin.flag is not none}/>
          if pin.is_overheld { <path class="square" d="M -6.5 -6.5 h 13 v 13 h -13 Z"/> }
        </g>
      </g>
    }
  </g>
}

// The line from a mark stops just short of its number.
fn leader(pin: Pin, label_at: Vector, text_size: F64) -> Text {
  line = label_at - pin.at
  half_width = (0.31 * F64(pin.name.char_count()) + 0.15) * text_size
  covered = min(half_width / line.x.abs(), 0.6 * text_size / line.y.abs())
  "M {pin.at.pair()} L {pin.at.toward(label_at, max(1.0 - covered, 0.0)).pair()}"
}

// It's drawn about the origin, for text that's 10 units high. The pointer goes on the middle dot.
view Symbol(is_held: Bool, is_key: Bool, is_flagged: Bool) {
  if is_flagged { <path class="triangle" d="M 0 -9.5 L 8.2 4.8 H -8.2 Z"/> }
  if is_key { <path d="M 0 -6.5 L 6.5 0 L 0 6.5 L -6.5 0 Z"/> }
  if is_held { <circle r="3.8"/> }
  <circle class="dot" r="1.7"/>
}

table Kind | label: Str {
  single   | "One frame"
  held     | "Held"
  key      | "Key pose"
  flagged  | "Flagged move"
}

view Sample(kind: Kind, ...g) {
  <g ... class="sample symbol {kind.name}">
    <Symbol is_held={kind == :held} is_key={kind == :key} is_flagged={kind == :flagged}/>
  </g>
}

pub view Legend() {
  <ul class="legend">
    for kind in Kind.all {
      <li>
        <svg viewBox="-10 -10 20 20" aria-hidden="true"><Sample kind={kind}/></svg>{kind.label}
      </li>
    }
  </ul>
}

// It's 80 mm long.
pub view PrintedLegend(at: Vector) {
  for kind in Kind.all {
    <g transform="translate({at.x + [2.0, 23.0, 37.0, 58.0][Int(kind)]} {at.y}) scale(0.24)">
      <Sample kind={kind}/>
      <text class="caption" x="11">{kind.label}</text>
    </g>
  }
}
