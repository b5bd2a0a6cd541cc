// A spacing chart for one move of a stop-motion puppet.
import icons { Icon }
import widgets/dialog
import widgets/shortcuts
import widgets/tabs
import widgets/toasts
import widgets/tooltips
import ./commands { Tab, commands_for }
import ./editor
import ./entries
import ./player
import ./views/chart { Chart }
import ./views/desk { Desk }
import ./views/files { FileMenus }
import ./views/help { Help }
import ./views/icon_button { IconButton }
import ./views/settings { TitleField }
import ./views/shoot { Shoot }
import ./views/unreadable { UnreadableNotices }

var showing = Tab.plan
var is_helping = false
var listener = shortcuts.Listener()

fn go_to(next: Tab) {
  editor.cancel_drag()
  player.show(player.frame)
  @showing = next
}

fn press(event: KeyEvent) {
  if event.key == "Escape" { editor.cancel_drag() }
  if @listener.press(event, commands_for(@showing)) is some(order) {
    commands.run(order, event.repeat)
  }
}

// The end of a drag is heard here, since the knob that it began on may have gone by then.
view Page() {
  <div
    class="app"
    on.mount={entries.watch()}
    on.keydown={press(event)}
    on.pointerup={editor.release(event)}
    on.pointercancel={editor.cancel_drag()}
  >
    <Bar/>
    <UnreadableNotices/>
    <main>
      <tabs.Panel id="steps">
        if @showing == :plan { <Desk/> }
        if @showing == :shoot { <Shoot/> }
        <Chart is_shown={@showing == :chart}/>
      </tabs.Panel>
    </main>
    if @is_helping { <Help on.close={@is_helping = false}/> }
    <dialog.ConfirmDialog/>
    <toasts.ToastList/>
    <tooltips.Tooltips/>
  </div>
}

view Bar() {
  <header class="bar">
    <h1><Icon name={icons.spline}/>"Spacing Chart"</h1>
    <TitleField/>
    <tabs.Tabs
      id="steps"
      aria-label="Steps"
      items={Tab.all}
      selected={@showing}
      on.select={go_to(value)}
    >
      view label(item) { {item.label} }
    </tabs.Tabs>
    <div class="row end">
      <FileMenus/>
      // In Shoot these would change the plan out of sight, and Back is the way back.
      <IconButton
        label="Undo"
        icon={icons.undo_2}
        class="ghost"
        disabled={@showing == :shoot or not editor.can_undo}
        on.click={editor.undo()}
      />
      <IconButton
        label="Redo"
        icon={icons.redo_2}
        class="ghost"
        disabled={@showing == :shoot or not editor.can_redo}
        on.click={editor.redo()}
      />
      <IconButton
        label="How it works"
        icon={icons.circle_question_mark}
        class="ghost"
        on.click={@is_helping = true}
      />
    </div>
  </header>
}
