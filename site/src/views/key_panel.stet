// The selected key pose, in numbers.
import icons { Icon }
import ../editor
import ../player
import ../rules/grips { handle_of, with_handle }
import ../rules/keying { can_add_key }
import ../rules/measure { Place }
import ../rules/shot { Key, key_name }
import ../typed { refuse }

live selected = editor.shot.keys[editor.selected]

fn reshape(key: Key) {
  index = editor.selected
  editor.change(shot => shot.reshape_key(index, key))
}

fn set_frame(text: Str) {
  index = editor.selected
  (first, last) = editor.shot.room_for(index)
  if typed.frame(text) is some(frame) and first <= frame <= last {
    editor.change(shot => shot.retime_key(index, frame))
  } else {
    refuse("Key {key_name(index)} can be on frames {first} to {last}.")
  }
}

fn set_across(text: Str) {
  x = typed.across(text) else return refuse("Enter 0 to 800 mm, in tenths.")
  reshape(Key { ..@selected, place: Place { ..@selected.place, x } })
}

fn set_up(text: Str) {
  y = typed.up(text) else return refuse("Enter 0 to 500 mm, in tenths.")
  reshape(Key { ..@selected, place: Place { ..@selected.place, y } })
}

// When a corner is made smooth again, its handles come back into line.
fn set_corner(is_corner: Bool) {
  key = Key { ..@selected, is_corner }
  reshape(with_handle(key, :leaving, handle_of(key, :leaving)))
}

pub view KeyPanel() {
  key = @selected
  is_between = 0 < editor.selected < editor.shot.keys.size - 1

  <section aria-label="Key pose">
    <header>
      <h2>"Key pose {key_name(editor.selected)}"</h2>
      if is_between {
        <label>
          <input type="checkbox" checked={key.is_corner} on.change={set_corner(checked)}/>
          "Sharp corner"
        </label>
      }
    </header>
    <div class="fields" key={editor.selected}>
      <label>
        "On frame"
        <input
          inputmode="numeric"
          disabled={editor.selected == 0}
          value="{key.frame}"
          on.change={set_frame(value)}
        />
      </label>
      <label>
        "Across, mm"
        <input inputmode="decimal" value="{key.place.x}" on.change={set_across(value)}/>
      </label>
      <label>
        "Up, mm"
        <input inputmode="decimal" value="{key.place.y}" on.change={set_up(value)}/>
      </label>
    </div>
    <div class="row">
      <button
        class="small"
        disabled={player.is_playing or not can_add_key(editor.shot, player.frame)}
        on.click={editor.add_key(player.frame)}
      >
        <Icon name={icons.diamond_plus}/>"Add a key on this frame"
      </button>
      <button
        class="small ghost"
        disabled={not editor.shot.can_remove_key(editor.selected)}
        on.click={editor.delete_key()}
      >
        <Icon name={icons.trash_2}/>"Delete key"
      </button>
    </div>
    <p class="hint">
      "Double-click the arc to add a key. Drop one on its neighbour to pause there."
    </p>
  </section>
}
