// The set, seen from the camera, with the arc and its marks on it.
import icons
import page
import extra/gestures
import widgets/toasts
import ../editor
import ../player
import ../rules/armature { Armature }
import ../rules/grips { Side, handle_of }
import ../rules/keying
import ../rules/pins { pins_of, stride_for }
import ../rules/projection { Bounds, Projection, outline }
import ../rules/shot { key_name }
import ../rules/vector { Vector }
import ./graph_paper { GraphPaper }
import ./icon_button { IconButton }
import ./knob { Knob }
import ./measured { Measured }
import ./pin_marks { Legend, Pins }
import ./puppet { Puppet }

// The captions have a strip of their own, so they can't cover a mark. The hint keeps its room when
// it goes, or the drawing would jump as she begins to drag.
pub view Stage() {
  <div class="stage">
    <div class="captions">
      <div class="legend-box"><Legend/></div>
      <p class="invitation" class.spent={editor.can_undo or editor.is_dragging}>
        "Drag the arc to bend it"
      </p>
    </div>
    <Drawing/>
  </div>
}

view Drawing() {
  var size = Vector { x: 900.0, y: 450.0 }
  var pointers = gestures.Pointers.new()

  // The view is of the arc as it was, so it holds still while she edits, until she pans or zooms.
  var framed = Bounds.around(outline(editor.shot.arcs()))
  var moved: Projection? = none

  live text_size = if @size.x < 500.0 { 9.0 } else { 11.5 }
  live projection = @moved else Projection.fitting(@framed, @size, min(@size.x / 8.0, 64.0))
  live stride = stride_for(editor.plan, @projection, @text_size)
  live pins = pins_of(editor.plan, @projection, @text_size, stride: @stride)
  live armature = Armature.under(outline(editor.shot.arcs()))
  live tip = editor.plan.marks[player.mark].spot.place.point()

  fn move_view(motion: gestures.Motion) {
    if editor.is_dragging { return }
    var placement = gestures.Placement {
      x: @projection.origin.x,
      y: @projection.origin.y,
      scale: @projection.scale,
    }

    placement.follow(motion, min_scale: 0.3, max_scale: 80.0)
    @moved = Projection {
      origin: Vector { x: placement.x, y: placement.y },
      scale: placement.scale,
    }
  }

  fn zoom(scale: F64) {
    move_view(gestures.Motion { x: @size.x / 2.0, y: @size.y / 2.0, scale })
  }

  fn fit() {
    (@framed, @moved) = (Bounds.around(outline(editor.shot.arcs())), none)
  }

  // A typed place or an undo can put a key out of sight. Unless she chose this view, it follows.
  task keep_keys_in_sight {
    restart on editor.saved_plan.shot

    is_lost = editor.shot.keys.any(key => not @projection.draw(key.place.point()).is_inside(@size))
    if is_lost and @moved is none { fit() }
  }

  <Measured class="drawing" size={edit @size}>
    <svg
      id="stage"
      role="group"
      tabindex="0"
      aria-label="The set, in millimetres"
      on.keydown={
        motion = gestures.key(event, @size.x, @size.y) else return
        event.prevent_default()
        move_view(motion)
      }
      on.pointerdown={@pointers.press(event)}
      on.pointermove={if @pointers.move(event) is some(motion) { move_view(motion) }}
      on.pointerup={@pointers.lift(event)}
      on.pointercancel={@pointers.cancel(event)}
      on.wheel.prevent={move_view(gestures.wheel(event, always_zooms: true))}
    >
      <GraphPaper projection={@projection} size={@size} text_size={@text_size}/>
      <Puppet part={editor.shot.part} armature={@armature} tip={@tip} projection={@projection}/>
      for index in 0..editor.shot.keys.size - 1 {
        <Stretch index={index} projection={@projection}/>
      }
      <Pins pins={@pins} text_size={@text_size}/>
      // A pause has no arc, so its handles would shape nothing.
      if editor.shot.keys[editor.stretch].place != editor.shot.keys[editor.stretch + 1].place {
        <ArcHandle index={editor.stretch} side={:leaving} projection={@projection}/>
        <ArcHandle index={editor.stretch + 1} side={:arriving} projection={@projection}/>
      }
      for index in 0..editor.shot.keys.size { <KeyKnob index={index} projection={@projection}/> }
    </svg>
    <div class="zoom">
      <IconButton label="Zoom in" icon={icons.plus} on.click={zoom(1.5)}/>
      <IconButton label="Zoom out" icon={icons.minus} on.click={zoom(1.0 / 1.5)}/>
      <IconButton label="Show the whole arc" icon={icons.scan} on.click={fit()}/>
    </div>
  </Measured>
}

fn per_pixel(projection: Projection) -> Vector { Vector { x: 1.0, y: -1.0 } / projection.scale }

// The arc from one key to the next, under a wide, clear stroke that's easy to catch.
view Stretch(index: Size, projection: Projection) {
  fn point_under(event: PointerEvent) -> Vector {
    box = page.rect("#stage") else panic("the arc is drawn on the stage")
    projection.locate(Vector { x: event.client_x - box.x, y: event.client_y - box.y })
  }

  fn grab(event: PointerEvent) {
    event.stop_propagation()
    t = editor.shot.arc_after(index).nearest(point_under(event))
    editor.grab(:arc(index, t), event, per_pixel(projection))
  }

  fn add_key(event: PointerEvent) {
    frame = keying.frame_near(editor.shot, index, point_under(event))
      else return toasts.show("There's no frame between these keys. Slide them apart first.")
    editor.add_key(frame)
    player.show(frame)
  }

  live path = projection.path(editor.shot.arc_after(index))

  <path
    class="catch"
    class.selected={index == editor.stretch}
    d={@path}
    on.dblclick={add_key(event)}
    on.pointerdown={grab(event)}
    on.pointermove={editor.follow(event)}
  />
  <path class="arc" d={@path}/>
}

view ArcHandle(index: Size, side: Side, projection: Projection) {
  key = editor.shot.keys[index]
  at = projection.draw(handle_of(key, side))

  <path class="tether" d="M {projection.draw(key.place.point()).pair()} L {at.pair()}"/>
  <Knob
    grip={:handle(index, side)}
    label="Arc {if side == :leaving { "leaving" } else { "reaching" }} key {key_name(index)}"
    at={at}
    per_pixel={per_pixel(projection)}
    per_press={1.0}
  >
    <circle class="bead" r="5"/>
  </Knob>
}

view KeyKnob(index: Size, projection: Projection) {
  place = editor.shot.keys[index].place

  // In a pause two keys are in one place, and a press there is meant for the selected one.
  is_behind = index != editor.selected and place == editor.shot.keys[editor.selected].place

  <Knob
    grip={:key(index)}
    label="Key {key_name(index)}"
    at={projection.draw(place.point())}
    per_pixel={per_pixel(projection)}
    per_press={1.0}
    class.selected={index == editor.selected}
    class.behind={is_behind}
  >
    <circle class="ring" r="11"/>
  </Knob>
}
