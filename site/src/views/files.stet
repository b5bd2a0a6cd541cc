// Starting a shot, and keeping one in a file.
import browser
import icons { Icon }
import json
import uploads
import widgets/dialog
import widgets/menus
import widgets/toasts
import ../editor
import ../player
import ../rules/examples
import ../rules/exposures { to_csv }
import ../rules/shot { Shot }

// The shot that was last opened or downloaded, which she can get again.
var spare: Shot? = none

action open(shot: Shot) {
  queue if running

  is_replacing = shot != editor.shot
  if is_replacing and @spare != editor.shot and not examples.all().has(editor.shot) {
    is_sure = await dialog.confirm(
      "Replace this shot?",
      detail: "The page keeps one shot. You can get this one back in Plan, but Undo doesn't outlast a reload. To keep it, save it to a file first.",
      accept: "Replace it",
      is_destructive: true,
    )

    if not is_sure { return }
  }

  editor.open(shot)
  @spare = shot
  player.show(1)
  if is_replacing {
    toasts.show("In Plan, Undo brings back the shot that you had.")
  }
}

action open_file(file: File) {
  queue if running

  text = await Files.read_text(file) else ""
  if json.try_decode<Shot>(text) is some(shot) {
    open(shot)
  } else {
    toasts.show("{Files.name(file)} isn't a shot that this page can read.", kind: :error)
  }
}

fn download(contents: Str, extension: Str) {
  name = if editor.shot.title.is_blank() { "Shot" } else { editor.shot.title }
  Files.download(File([contents], "{name}.{extension}"))
}

fn download_shot() {
  download(json.encode(editor.shot), "json")
  @spare = editor.shot
}

pub view FileMenus() {
  <menus.Menu class="ghost" aria-label="New">
    view label() {
      <Icon name={icons.file_plus}/><span class="wide-only">"New"</span>
    }
    <menus.MenuItem on.click={open(examples.straight_move(editor.shot))}>
      "A straight move"
    </menus.MenuItem>
    for example in examples.all() key example.title {
      <menus.MenuItem on.click={open(example)}>{example.title}</menus.MenuItem>
    }
  </menus.Menu>
  <uploads.FileButton
    class="ghost"
    aria-label="Open"
    accept=".json"
    multiple={false}
    on.files={for file in value { open_file(file) }}
  >
    <Icon name={icons.folder_open}/><span class="wide-only">"Open"</span>
  </uploads.FileButton>
  <menus.Menu class="ghost" aria-label="Save">
    view label() {
      <Icon name={icons.download}/><span class="wide-only">"Save"</span>
    }
    <menus.MenuItem on.click={download_shot()}>"The shot, to open again"</menus.MenuItem>
    <menus.MenuItem on.click={download(to_csv(editor.plan), "csv")}>
      "The list, for a spreadsheet"
    </menus.MenuItem>
    <menus.MenuItem on.click={download(to_csv(editor.plan, dialect: :czech), "csv")}>
      "The list, for a Czech spreadsheet"
    </menus.MenuItem>
  </menus.Menu>
}
