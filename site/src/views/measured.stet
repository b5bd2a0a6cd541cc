// A box that knows its size in pixels, so that a drawing in it can keep its text at one size.
import browser
import ../rules/vector { Vector }

pub view Measured(edit size: Vector, children: view(), ...div) {
  fn follow(element: HTMLElement) {
    ResizeObserver(_ => {
      (width, height) = (F64(element.client_width), F64(element.client_height))

      // A box that's hidden, as it is for printing, has no size to draw for.
      if width > 0.0 and height > 0.0 { @size = Vector { x: width, y: height } }
    }).observe(element)
  }

  <div ... on.mount={follow(element)}>children()</div>
}
