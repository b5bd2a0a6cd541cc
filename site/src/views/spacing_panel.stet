// The ease of the selected stretch. Its graph throws each mark onto a ladder at the side, which is
// the spacing chart that animators draw by hand.
import ../editor
import ../rules/ease { Ease, Preset }
import ../rules/flags { flag_at }
import ../rules/grips { Side }
import ../rules/measure { to_float }
import ../rules/shot { Key, key_name }
import ../rules/vector { Vector }
import ./knob { Knob }

// The graph is drawn at a fixed size in pixels, so a drag needs no measuring.
const corner = Vector { x: 14.0, y: 164.0 }
const graph_size = Vector { x: 200.0, y: -150.0 }
const ladder_x = 246.0

live from = editor.shot.keys[editor.stretch]
live to = editor.shot.keys[editor.stretch + 1]
live first_mark = editor.plan.mark_at(@from.frame)
live last_mark = editor.plan.mark_at(@to.frame)
live length = editor.plan.marks[@last_mark].spot.along - editor.plan.marks[@first_mark].spot.along

fn reshape(key: Key) {
  index = editor.stretch
  editor.change(shot => shot.reshape_key(index, key))
}

fn on_graph(share: Vector) -> Vector {
  corner + Vector { x: share.x * graph_size.x, y: share.y * graph_size.y }
}

pub view SpacingPanel() {
  frames = @to.frame - @from.frame

  <section aria-label="Spacing">
    <header>
      <h2>"Spacing {key_name(editor.stretch)} to {key_name(editor.stretch + 1)}"</h2>
      <p class="hint span">"{@length} mm in {frames.with_noun("frame", "frames")}"</p>
    </header>
    if @length == 0.0 {
      <p class="hint">
        "These keys are in one place, so the puppet pauses. Drag one away to make a move."
      </p>
    } else {
      <Graph ease={@from.ease}/>
      <div class="segmented presets" role="group" aria-label="Ease">
        for preset in Preset.all {
          <button
            class="small"
            aria-pressed={preset.ease == @from.ease.as_shown()}
            on.click={reshape(Key { ..@from, ease: preset.ease })}
          >
            {preset.label}
          </button>
        }
      </div>
      <label>
        <input
          type="checkbox"
          checked={@from.is_on_ones}
          on.change={reshape(Key { ..@from, is_on_ones: checked })}
        />
        "Keep this stretch on ones"
      </label>
    }
  </section>
}

view Graph(ease: Ease) {
  top = on_graph(Vector { x: 1.0, y: 1.0 })
  graph = ease.graph()

  <svg width="300" height="184" role="group" aria-label="Distance against time">
    <rect class="sheet" x={corner.x} y={top.y} width={graph_size.x} height={-graph_size.y} rx="3"/>
    <text class="axis" x={corner.x + graph_size.x / 2.0} y={corner.y + 15.0}>
      "Pull a handle flat to bunch steps"
    </text>
    <path class="rail" d="M {ladder_x} {corner.y} V {top.y}"/>
    <path
      class="ease"
      d="M {corner.pair()} C {on_graph(graph.leaving).pair()} {on_graph(graph.arriving).pair()} {top.pair()}"
    />
    for index in @first_mark..=@last_mark { <Rung index={index}/> }
    <EaseHandle side={:leaving} anchor={corner} at={on_graph(ease.leaving.point())}/>
    <EaseHandle side={:arriving} anchor={top} at={on_graph(ease.arriving.point())}/>
  </svg>
}

view Rung(index: Size) {
  mark = editor.plan.marks[index]
  at = on_graph(Vector {
    x: F64(mark.frame - @from.frame) / F64(@to.frame - @from.frame),
    y: to_float(mark.spot.along - editor.plan.marks[@first_mark].spot.along) / to_float(@length),
  })

  half = if mark.spot.is_key { 12.0 } else { 7.0 }

  <g
    class="rung"
    class.held={mark.hold > 1}
    class.key={mark.spot.is_key}
    class.flagged={flag_at(editor.plan, index) is not none}
  >
    <path class="thread" d="M {at.pair()} H {ladder_x}"/>
    <circle cx={at.x} cy={at.y} r="2.2"/>
    <path class="crossbar" d="M {ladder_x - half} {at.y} H {ladder_x + half}"/>
    if mark.spot.is_key {
      <text x={ladder_x + 17.0} y={at.y + 4.0}>
        "{key_name(editor.shot.key_before(mark.frame))}·{index + 1}"
      </text>
    }
  </g>
}

view EaseHandle(side: Side, anchor: Vector, at: Vector) {
  <path class="tether" d="M {anchor.pair()} L {at.pair()}"/>
  <Knob
    grip={:ease(editor.stretch, side)}
    label={if side == :leaving { "Ease at the start" } else { "Ease at the end" }}
    at={at}
    per_pixel={Vector { x: 1.0 / graph_size.x, y: 1.0 / graph_size.y }}
    per_press={0.01}
  >
    <circle class="bead" r="6.5"/>
  </Knob>
}
