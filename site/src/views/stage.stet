// The set, seen from the camera, with the arc and its marks on it.
import browser
import ../editor
import ../rules/pins { pins_of }
import ../rules/projection { Bounds, Projection, outline }
import ../rules/vector { Vector }
import ./graph_paper { GraphPaper }
import ./pin_marks { Legend, Pins }

const text_size = 11.0

var size = Vector { x: 900.0, y: 450.0 }

live projection = Projection.fitting(Bounds.around(outline(editor.shot)), @size, 70.0)
live pins = pins_of(editor.plan, @projection, text_size)

fn follow_size(element: HTMLElement) {
  ResizeObserver(_ => {
    box = element.get_bounding_client_rect()
    if box.width > 0.0 { @size = Vector { x: box.width, y: box.height } }
  }).observe(element)
}

pub view Stage() {
  <section class="stage" aria-label="Arc" on.mount={follow_size(element)}>
    <svg role="group" aria-label="The set, in millimetres">
      <GraphPaper projection={@projection} size={@size} text_size={text_size}/>
      for index in 0..editor.shot.keys.size - 1 {
        <path class="arc" d={@projection.path(editor.shot.arc_after(index))}/>
      }
      <Pins pins={@pins} text_size={text_size}/>
    </svg>
    <div class="legend-box"><Legend/></div>
  </section>
}
