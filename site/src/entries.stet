// A field takes what she has typed when it loses the focus. It keeps the focus while the page is
// printed or closed, or a finger is on a drawing, so those end the entry here.
import browser

fn end_entry() {
  if document.active_element?.as<HTMLInputElement>() is some(field) { field.blur() }
}

pub fn watch() {
  window.on_beforeprint(_ => end_entry())
  window.on_pagehide(_ => end_entry())

  // This comes before the drawing's own handler, which may select another key and take the field
  // away.
  document.on_pointerdown(event => {
    if event.target?.as<SVGElement>() is not none { end_entry() }
  }, capture: true)
}
