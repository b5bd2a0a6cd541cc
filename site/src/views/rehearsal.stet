// Draws the marks that she has taken and those that would follow, and plays them on the puppet.
import icons { Icon }
import ../playback { playback }
import ../rules/armature { Armature }
import ../rules/labels { max_reach }
import ../rules/pins { pins_of, stride_for }
import ../rules/plan { Plan }
import ../rules/projection { Bounds, Projection, outline }
import ../rules/vector { Vector }
import ./graph_paper { GraphPaper }
import ./measured { Measured }
import ./pin_marks { Pins }
import ./puppet { Puppet }

pub view Rehearsal(plan: Plan, taken: Size) {
  var size = Vector { x: 500.0, y: 350.0 }

  // The puppet starts where it stands on the set.
  live playing = playback(plan.shot.frame_count, plan.shot.rate, start: plan.marks[taken].frame - 1)
  live mark = plan.mark_at(@playing.frame)
  live arcs = plan.arcs()
  live points = outline(@arcs)
  live armature = Armature.under(@points)
  live text_size = if @size.x < 500.0 { 9.0 } else { 11.0 }
  live projection = Projection.fitting(Bounds.around(@points), @size, max_reach * @text_size)
  live pins =
    pins_of(plan, @projection, @text_size, stride: stride_for(plan, @projection, @text_size))

  <div class="rehearsal">
    <Measured class="scene" size={edit @size}>
      <svg role="img" aria-label="The taken marks and the new ones">
        <GraphPaper projection={@projection} size={@size} text_size={@text_size}/>
        <Puppet
          part={plan.shot.part}
          armature={@armature}
          tip={plan.marks[@mark].spot.place.point()}
          projection={@projection}
        />
        <g class="taken">
          for piece, arc in @arcs[..max(taken - 1, 0)] key piece {
            <path class="arc" d={@projection.path(arc)}/>
          }
          <Pins pins={@pins[..taken]} text_size={@text_size}/>
        </g>
        <g class="new">
          for piece, arc in @arcs[max(taken - 1, 0)..] key piece {
            <path class="arc" d={@projection.path(arc)}/>
          }
          <Pins pins={@pins[taken..]} text_size={@text_size}/>
        </g>
      </svg>
    </Measured>
    <div class="row">
      <button class="play" on.click={@playing.toggle()}>
        if @playing.is_playing {
          <Icon name={icons.pause}/>"Stop"
        } else {
          <Icon name={icons.play}/>"Play"
        }
      </button>
      <p class="now">
        "Frame {@playing.frame} of {plan.shot.frame_count}, mark {@mark + 1}, "
        if @mark < taken { "taken" } else { "new" }
      </p>
    </div>
    <p class="hint">
      "Taken marks are grey, on a dashed arc. New ones are in colour, on a solid arc."
    </p>
  </div>
}
