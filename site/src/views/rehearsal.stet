// Draws the marks that she has taken and those that would follow, and plays them on the puppet.
import icons { Icon }
import ../playback { playback }
import ../rules/labels { max_reach }
import ../rules/pins { pins_of, stride_for }
import ../rules/plan { Plan }
import ../rules/projection { Bounds, Projection, outline }
import ../rules/vector { Vector }
import ./scene { MarkedArc, Scene }

pub view Rehearsal(plan: Plan, taken: Size) {
  var size = Vector { x: 500.0, y: 350.0 }

  // The puppet starts where it stands on the set.
  live playing = playback(plan.shot.frame_count, plan.shot.rate, start: plan.marks[taken].frame - 1)
  live mark = plan.mark_at(@playing.frame)
  live arcs = plan.arcs()
  live bounds = Bounds.around(outline(@arcs))
  live text_size = if @size.x < 500.0 { 9.0 } else { 11.0 }
  live projection = Projection.fitting(@bounds, @size, max_reach * @text_size)
  live pins =
    pins_of(plan, @projection, @text_size, stride: stride_for(plan, @projection, @text_size))

  // The move out of the last taken mark is a new one.
  live moves_made = max(taken - 1, 0)

  <div class="rehearsal">
    <Scene
      class="picture"
      plan={plan}
      mark={@mark}
      label="The taken marks and the new ones"
      projection={@projection}
      text_size={@text_size}
      size={edit @size}
    >
      <g class="taken">
        <MarkedArc
          arcs={@arcs[..@moves_made]}
          pins={@pins[..taken]}
          projection={@projection}
          text_size={@text_size}
        />
      </g>
      <g class="new">
        <MarkedArc
          arcs={@arcs[@moves_made..]}
          pins={@pins[taken..]}
          projection={@projection}
          text_size={@text_size}
        />
      </g>
    </Scene>
    <div class="row">
      <button class="play" on.click={@playing.toggle()}>
        if @playing.is_playing {
          <Icon name={icons.pause}/>"Stop"
        } else {
          <Icon name={icons.play}/>"Play"
        }
      </button>
      <p class="now">
        "Frame {@playing.frame} of {plan.shot.frame_count}, mark {@mark + 1}, "
        if @mark < taken { "taken" } else { "new" }
      </p>
    </div>
    <p class="hint">
      "Taken marks are grey, on a dashed arc. New ones are in colour, on a solid arc."
    </p>
  </div>
}
