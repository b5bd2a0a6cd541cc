import widgets/dialog
import widgets/shortcuts
import ../commands { commands_for }

pub view Help(on.close) {
  <dialog.Dialog aria-label="How it works" class="help" on.close={on.close()}>
    <h2 tabindex="-1" autofocus>"How it works"</h2>
    <ol>
      <li>
        <b>"Shape the arc."</b>
        " Drag it, its keys or its handles. Drag the paper to pan, and scroll or pinch to zoom."
      </li>
      <li>
        <b>"Time it."</b>
        " Slide the keys along the timeline, and pull the spacing handles to bunch or spread the steps."
      </li>
      <li>
        <b>"Check the flags."</b>
        " A pose is held for two frames only if the next jump is within your limit. A move that's smaller than your gauge turns red."
      </li>
      <li><b>"Print the chart"</b>" at 100%, or follow the marks one at a time in Shoot."</li>
      <li>
        <b>"Change your mind."</b>
        " If you change the plan halfway, Shoot can carry on with it from where the puppet stands."
      </li>
    </ol>
    <shortcuts.Sheet commands={commands_for(:plan) + commands_for(:shoot)}/>
    <p class="hint">
      "Enter selects the key that has the focus, and Escape drops a drag. "
      "The arrow keys move a key or a handle, pan the paper, or go along the timeline."
    </p>
    <footer><button on.click={on.close()}>"Close"</button></footer>
  </dialog.Dialog>
}
