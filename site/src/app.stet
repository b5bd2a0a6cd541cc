// A spacing chart for one move of a stop-motion puppet.
import icons { Icon }
import widgets/tooltips
import ./editor
import ./views/stage { Stage }
import ./views/summary { Summary }

view Page() {
  <div class="app" on.keydown.escape={editor.cancel_drag()}>
    <header class="bar">
      <h1><Icon name={icons.spline}/>"Spacing Chart"</h1>
      <div class="row end">
        <button
          class="ghost icon"
          aria-label="Undo"
          data-tip="Undo"
          disabled={not editor.can_undo}
          on.click={editor.undo()}
        >
          <Icon name={icons.undo_2}/>
        </button>
        <button
          class="ghost icon"
          aria-label="Redo"
          data-tip="Redo"
          disabled={not editor.can_redo}
          on.click={editor.redo()}
        >
          <Icon name={icons.redo_2}/>
        </button>
      </div>
    </header>
    <main class="desk">
      <Stage/>
      <Summary plan={editor.plan}/>
    </main>
    <tooltips.Tooltips/>
  </div>
}
