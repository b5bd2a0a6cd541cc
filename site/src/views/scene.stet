// A picture of a plan that can't be edited, as Shoot and the preview show it.
import ../rules/armature { Armature }
import ../rules/curve { Curve }
import ../rules/pins { Pin }
import ../rules/plan { Plan }
import ../rules/projection { Projection, outline }
import ../rules/vector { Vector }
import ./graph_paper { GraphPaper }
import ./measured { Measured }
import ./pin_marks { Pins }
import ./puppet { Puppet }

// Graph paper, with the puppet on the mark at index `mark`. The children go on top, and are one
// MarkedArc for each part of the plan that has a look of its own.
pub view Scene(
  plan: Plan,
  mark: Size,
  label: Str,
  projection: Projection,
  text_size: F64,
  edit size: Vector,
  children: view(),
  ...div,
) {
  live armature = Armature.under(outline(plan.arcs()))

  <Measured ... class="scene" size={edit @size}>
    <svg role="img" aria-label={label}>
      <GraphPaper projection={projection} size={@size} text_size={text_size}/>
      <Puppet
        part={plan.shot.part}
        armature={@armature}
        tip={plan.marks[mark].spot.place.point()}
        projection={projection}
      />
      children()
    </svg>
  </Measured>
}

pub view MarkedArc(arcs: [Curve], pins: [Pin], projection: Projection, text_size: F64) {
  for piece, arc in arcs key piece { <path class="arc" d={projection.path(arc)}/> }
  <Pins pins={pins} text_size={text_size}/>
}
