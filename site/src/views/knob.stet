// Something in a drawing that can be dragged, or moved with the arrow keys.
import ../editor
import ../rules/grips { Grip }
import ../rules/vector { Vector }

table arrow(key: Str) -> Vector? {
  "ArrowLeft"  => Vector { x: -1.0 }
  "ArrowRight" => Vector { x: 1.0 }
  "ArrowUp"    => Vector { y: 1.0 }
  "ArrowDown"  => Vector { y: -1.0 }
  else         => none
}

// The focus alone doesn't select a key, since Tab passes them all on its way to the panels.
fn is_for_knob(key: Str) -> Bool { key is "Enter" | " " | "Delete" or arrow(key) is not none }

// It's drawn about `at`. An arrow key pulls it by `per_press`, or by ten of those with Shift.
pub view Knob(
  grip: Grip,
  label: Str,
  at: Vector,
  per_pixel: Vector,
  per_press: F64,
  children: view(),
  ...g,
) {
  <g
    ...
    class="knob"
    role="button"
    tabindex="0"
    aria-label={label}
    aria-description="Drag it, or use the arrow keys."
    transform="translate({at.pair()})"
    on.pointerdown={
      event.stop_propagation()
      editor.grab(grip, event, per_pixel)
    }
    on.pointermove={editor.follow(event)}
    on.keydown={
      if grip is :key(index) | :frame(index) and is_for_knob(event.key) { editor.select(index) }
      if event.key == " " { event.prevent_default() }
      direction = arrow(event.key) else return
      event.prevent_default()
      event.stop_propagation()
      editor.nudge(grip, direction * (if event.shift { per_press * 10.0 } else { per_press }))
    }
  >
    <circle class="reach" r="13"/>
    children()
  </g>
}
