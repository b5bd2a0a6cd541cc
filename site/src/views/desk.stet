// Where the move is planned.
import ../editor
import ./flags_panel { FlagsPanel }
import ./key_panel { KeyPanel }
import ./settings { Settings }
import ./spacing_panel { SpacingPanel }
import ./stage { Stage }
import ./summary { Summary }
import ./timeline { Timeline }
import ./transport { Transport }

pub view Desk() {
  <div class="desk">
    <Settings/>
    <Stage key={editor.openings}/>
    <section class="timing" aria-label="Timing">
      <header><Transport/><Summary plan={editor.plan}/></header>
      <Timeline/>
    </section>
    <aside class="inspector"><SpacingPanel/><KeyPanel/><FlagsPanel/></aside>
  </div>
}
