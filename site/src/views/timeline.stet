// The shot frame by frame. Each mark is a bar, as wide as its hold and as tall as its next jump,
// and the keys slide along underneath.
import browser
import ../editor
import ../player
import ../rules/flags { flag_at }
import ../rules/measure { Mm, to_float }
import ../rules/shot { key_name }
import ../rules/vector { Vector }
import ./knob { Knob }
import ./measured { Measured }

const margin = 14.0
const floor = 86.0
const tallest_bar = 70.0
const bars_height = 106.0

// With narrower frames than this, a long shot scrolls instead.
const narrowest_frame = 7.0

data Scale { frame_width: F64, longest: F64 }

fn Scale.left_of(self, frame: Int) -> F64 { margin + F64(frame - 1) * @frame_width }
fn Scale.middle_of(self, frame: Int) -> F64 { @left_of(frame) + @frame_width / 2.0 }
fn Scale.height_of(self, length: Mm) -> F64 { to_float(length) / @longest * tallest_bar }

fn Scale.frame_at(self, x: F64) -> Int {
  ((x - margin) / @frame_width).floor().to_int_clamped(-1, 1000) + 1
}

fn scale_for(width: F64) -> Scale {
  var longest = editor.shot.jump_limit
  for index in 0..editor.plan.marks.size {
    longest = max(longest, editor.plan.next_move(index) else 0.0)
  }

  frame_width = max((width - 2.0 * margin) / F64(editor.shot.frame_count), narrowest_frame)
  Scale { frame_width, longest: to_float(longest) }
}

fn go_to(frame: Int) {
  player.show(frame)
  editor.select(editor.shot.key_before(player.frame))
}

fn press(event: KeyEvent) {
  frames = if event.shift { 10 } else { 1 }
  match event.key {
    "ArrowLeft" | "ArrowDown" => go_to(player.frame - frames)
    "ArrowRight" | "ArrowUp" => go_to(player.frame + frames)
    "Home" => go_to(1)
    "End" => go_to(editor.shot.frame_count)
    else => return
  }

  event.prevent_default()
}

pub view Timeline() {
  var size = Vector { x: 900.0 }
  var is_scrubbing = false

  live scale = scale_for(@size.x)
  live width = (@scale.left_of(editor.shot.frame_count + 1) + margin).floor()

  fn scrub(event: PointerEvent) { go_to(@scale.frame_at(event.x)) }

  // On a long shot, the timeline turns over to keep up with the frame that's showing.
  task follow_playhead {
    restart on player.frame

    await next_draw()
    box = document.element("div#timeline")
    x = @scale.middle_of(player.frame)
    if not @is_scrubbing and not (0.0 <= x - box.scroll_left <= @size.x) {
      box.scroll_left = x - 2.0 * margin
    }
  }

  <Measured id="timeline" class="timeline" size={edit @size}>
    <svg
      class="bars"
      width={@width}
      height={bars_height}
      role="slider"
      tabindex="0"
      aria-label="Frame that's showing"
      aria-description="The bars show the jump after each mark, and its hold."
      aria-valuemin="1"
      aria-valuemax={editor.shot.frame_count}
      aria-valuenow={player.frame}
      on.keydown={press(event)}
      on.pointerdown={
        @is_scrubbing = true
        scrub(event)
      }
      on.pointermove={if @is_scrubbing { scrub(event) }}
      on.pointerup={@is_scrubbing = false}
      on.pointercancel={@is_scrubbing = false}
    >
      from = @scale.left_of(editor.shot.keys[editor.stretch].frame)
      to = @scale.left_of(editor.shot.keys[editor.stretch + 1].frame)
      <rect class="stretch" x={from} width={to - from} height={bars_height}/>
      for index in 0..editor.plan.marks.size { <Bar index={index} scale={@scale}/> }
      limit = floor - @scale.height_of(editor.shot.jump_limit)
      <path class="limit" d="M {margin} {limit} H {@width - margin}"/>
      <text class="limit-label" x={margin + 12.0} y={limit - 4.0}>
        "No hold before a jump over {editor.shot.jump_limit} mm"
      </text>
      <path class="playhead" d="M {@scale.middle_of(player.frame)} 0 V {floor}"/>
    </svg>
    <svg class="keys" width={@width} height="40" role="group" aria-label="Key frames">
      <Ruler scale={@scale}/>
      for index in 0..editor.shot.keys.size { <KeySlider index={index} scale={@scale}/> }
    </svg>
  </Measured>
}

view Bar(index: Size, scale: Scale) {
  mark = editor.plan.marks[index]
  left = scale.left_of(mark.frame) + 0.75
  width = F64(mark.hold) * scale.frame_width - 1.5
  height = scale.height_of(editor.plan.next_move(index) else 0.0)
  is_flagged = flag_at(editor.plan, index) is not none

  <g class="mark" class.held={mark.hold > 1} class.flagged={is_flagged}>
    <rect class="jump" x={left} y={floor - height} width={width} height={height}/>
    <rect class="hold" x={left} y={floor + 2.0} width={width} height="16" rx="2"/>
    if width >= 8.0 {
      <text x={left + width / 2.0} y={floor + 14.0}>"{mark.hold}"</text>
    }
    if is_flagged {
      <path d="M {left + width / 2.0} {floor - height - 13.0} l 5.5 10 h -11 Z"/>
    }
  </g>
}

view Ruler(scale: Scale) {
  for frame in 10..=editor.shot.frame_count by 10 {
    x = scale.middle_of(frame)
    is_covered = editor.shot.keys.any(key => (scale.middle_of(key.frame) - x).abs() < 22.0)
    <path class="tick" d="M {x} 0 v 5"/>
    if not is_covered { <text class="frame-number" x={x} y="17">"{frame}"</text> }
  }
}

view KeySlider(index: Size, scale: Scale) {
  frame = editor.shot.keys[index].frame

  <Knob
    grip={:frame(index)}
    label="Key {key_name(index)} on frame {frame}"
    at={Vector { x: scale.middle_of(frame), y: 13.0 }}
    per_pixel={Vector { x: 1.0 / scale.frame_width }}
    per_press={1.0}
    class="slider"
    class.selected={index == editor.selected}
  >
    <path d="M 0 -12 L 12 0 L 0 12 L -12 0 Z"/>
    <text class="letter" y="3.8">{key_name(index)}</text>
    <text y="24">"{frame}"</text>
  </Knob>
}
