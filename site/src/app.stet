// A spacing chart for one move of a stop-motion puppet.
import icons { Icon }
import widgets/dialog
import widgets/tabs
import widgets/toasts
import widgets/tooltips
import ./editor
import ./player
import ./views/chart { Chart }
import ./views/desk { Desk }
import ./views/files { FileMenus }
import ./views/icon_button { IconButton }
import ./views/settings { TitleField }
import ./views/shoot { Shoot }

table Step | label: Str {
  plan     | "Plan"
  chart    | "Chart"
  shoot    | "Shoot"
}

var step = Step.plan

fn go_to(next: Step) {
  editor.cancel_drag()
  player.show(player.frame)
  @step = next
}

view Page() {
  <div class="app" on.keydown.escape={editor.cancel_drag()}>
    <Bar/>
    <main>
      <tabs.Panel id="steps">
        if @step == :plan { <Desk/> }
        if @step == :shoot { <Shoot/> }
        <Chart is_shown={@step == :chart}/>
      </tabs.Panel>
    </main>
    <dialog.ConfirmDialog/>
    <toasts.ToastList/>
    <tooltips.Tooltips/>
  </div>
}

view Bar() {
  <header class="bar">
    <h1><Icon name={icons.spline}/>"Spacing Chart"</h1>
    <TitleField/>
    <tabs.Tabs
      id="steps"
      aria-label="Steps"
      items={Step.all}
      selected={@step}
      on.select={go_to(value)}
    >
      view label(item) { {item.label} }
    </tabs.Tabs>
    <div class="row end">
      <FileMenus/>
      <IconButton
        label="Undo"
        icon={icons.undo_2}
        class="ghost"
        disabled={not editor.can_undo}
        on.click={editor.undo()}
      />
      <IconButton
        label="Redo"
        icon={icons.redo_2}
        class="ghost"
        disabled={not editor.can_redo}
        on.click={editor.redo()}
      />
    </div>
  </header>
}
