// A spacing chart for one move of a stop-motion puppet.
import icons { Icon }
import widgets/toasts
import widgets/tooltips
import ./editor
import ./views/flags_panel { FlagsPanel }
import ./views/icon_button { IconButton }
import ./views/key_panel { KeyPanel }
import ./views/settings { Settings, TitleField }
import ./views/spacing_panel { SpacingPanel }
import ./views/stage { Stage }
import ./views/summary { Summary }
import ./views/timeline { Timeline }
import ./views/transport { Transport }

view Page() {
  <div class="app" on.keydown.escape={editor.cancel_drag()}>
    <header class="bar">
      <h1><Icon name={icons.spline}/>"Spacing Chart"</h1>
      <TitleField/>
      <div class="row end">
        <IconButton
          label="Undo"
          icon={icons.undo_2}
          class="ghost"
          disabled={not editor.can_undo}
          on.click={editor.undo()}
        />
        <IconButton
          label="Redo"
          icon={icons.redo_2}
          class="ghost"
          disabled={not editor.can_redo}
          on.click={editor.redo()}
        />
      </div>
    </header>
    <main class="desk">
      <Settings/>
      <Stage/>
      <section class="timing" aria-label="Timing">
        <header><Transport/><Summary plan={editor.plan}/></header>
        <Timeline/>
      </section>
      <aside class="inspector"><SpacingPanel/><KeyPanel/><FlagsPanel/></aside>
    </main>
    <toasts.ToastList/>
    <tooltips.Tooltips/>
  </div>
}
