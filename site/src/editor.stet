// The shot that's open, and every way to change it. It's saved in the browser after each change.
import storage
import extra/undo
import ./rules/examples
import ./rules/grips { Grip, pull }
import ./rules/keying
import ./rules/plan { Plan }
import ./rules/shot { Frame, Shot }
import ./rules/vector { Vector }

// A drag changes a draft, which is saved as one change when she lets go.
data Drag {
  grip: Grip,
  pointer: Int,
  start: Vector,
  // How far one pixel across, and one down, pull the grip.
  per_pixel: Vector,
  draft: Shot? = none,
}

// A press that moves less than this many pixels is a click, and changes nothing.
const slack = 3.0
const snap_pixels = 7.0

live saved =
  storage.slot("shot", examples.flourish(), area: :unsent, on.outside_change: forget_history())

var history = undo.History<Shot>.new(max_steps: 200)
var drag: Drag? = none
var chosen: Size = 0

// How many shots have been opened. The stage starts afresh for each.
pub var openings = 0

pub live shot = @drag?.draft else @saved.value
pub live plan = Plan(@shot)

// The printout follows this one, so that it isn't laid out again at each move of a drag.
pub live saved_plan = Plan(@saved.value)

pub live is_dragging = @drag is not none
pub live can_undo = @history.can_undo()
pub live can_redo = @history.can_redo()

// The index of the selected key, and of the key that begins the selected stretch.
pub live selected: Size = min(@chosen, @shot.keys.size - 1)
pub live stretch: Size = min(@chosen, @shot.keys.size - 2)

pub fn select(index: Size) { @chosen = index }

// Another tab has changed the shot, and an undo here would erase its work.
fn forget_history() {
  @drag = none
  @history.clear()
}

// Makes a change that one Undo reverses. It ends any drag, whose grip might be gone.
pub fn change(make_change: fn(edit Shot)) {
  @drag = none
  var changed = copy @saved.value
  make_change(edit changed)
  if changed == @saved.value { return }
  @history.record(@saved.value)
  @saved.set(changed)
}

// Puts another shot in this one's place, as a change that can be undone.
pub fn open(other: Shot) {
  change(shot => shot = other)
  (@chosen, @openings) = (0, @openings + 1)
}

pub fn add_key(frame: Frame) {
  change(shot => keying.add_key(edit shot, frame))
  select(@shot.key_before(frame))
}

pub fn delete_key() {
  index = @selected
  if not @shot.can_remove_key(index) { return }
  change(shot => keying.delete_key(edit shot, index))
  select(index - 1)
}

// In the middle of a drag, that drag is what's undone.
pub fn undo() {
  if @drag is not none { return cancel_drag() }
  var restored = copy @saved.value
  if @history.undo(edit restored) { @saved.set(restored) }
}

pub fn redo() {
  @drag = none
  var restored = copy @saved.value
  if @history.redo(edit restored) { @saved.set(restored) }
}

fn position_of(event: PointerEvent) -> Vector { Vector { x: event.client_x, y: event.client_y } }

pub fn grab(grip: Grip, event: PointerEvent, per_pixel: Vector) {
  if event.button != 0 or @drag?.pointer is some(other) and other != event.id { return }
  @drag = Drag { grip, pointer: event.id, start: position_of(event), per_pixel }

  // A neighbour's handle is shown with the selected stretch, so holding it keeps the selection.
  if grip is not :handle(_, _) { select(grip.index()) }
}

pub fn follow(event: PointerEvent) {
  held = copy @drag else return
  moved = position_of(event) - held.start
  if event.id != held.pointer or (held.draft is none and moved.length() < slack) { return }
  var draft = copy @saved.value
  by = Vector { x: moved.x * held.per_pixel.x, y: moved.y * held.per_pixel.y }
  pull(edit draft, held.grip, by, snap: snap_pixels * held.per_pixel.x)
  @drag = Drag { ..held, draft }
}

pub fn release(event: PointerEvent) {
  if @drag?.pointer != event.id { return }
  finished = copy @shot
  change(shot => shot = finished)
}

pub fn cancel_drag() { @drag = none }

// The arrow keys move a grip too.
pub fn nudge(grip: Grip, by: Vector) { change(shot => pull(edit shot, grip, by)) }
