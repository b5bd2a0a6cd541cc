// The shot's length and rate, and her two limits.
import widgets/toasts
import ../editor
import ../rules/shot { Frame, Part, key_name }

fn set_frame_count(count: Frame) {
  editor.change(shot => _ = shot.set_frame_count(count))
  if editor.shot.frame_count == count { return }
  (name, frame) = (key_name(editor.shot.keys.size - 1), editor.shot.last_key().frame)
  toasts.show(
    "Key {name} is on frame {frame}. Move it earlier to shorten the shot.",
    kind: :warning,
  )
}

pub view Settings() {
  <section class="settings" aria-label="Shot">
    <label>
      "Frames"
      <input
        inputmode="numeric"
        value={editor.shot.frame_count}
        on.change={set_frame_count(value)}
      />
    </label>
    <label>
      "Per second"
      <input
        inputmode="numeric"
        value={editor.shot.rate}
        on.change={editor.change(shot => shot.rate = value)}
      />
    </label>
    <label data-tip="A pose lasts two frames only if the next jump is no longer than this.">
      "Jump limit, mm"
      <input
        inputmode="decimal"
        value={editor.shot.jump_limit}
        on.change={editor.change(shot => shot.jump_limit = value)}
      />
    </label>
    <label data-tip="The smallest move that you can set. Any that's smaller is flagged.">
      "Gauge, mm"
      <input
        inputmode="decimal"
        value={editor.shot.gauge}
        on.change={editor.change(shot => shot.gauge = value)}
      />
    </label>
    <div class="segmented end" role="group" aria-label="Part of the puppet">
      for part in Part.all {
        <button
          class="small"
          aria-pressed={part == editor.shot.part}
          on.click={editor.change(shot => shot.part = part)}
        >
          {part.label}
        </button>
      }
    </div>
  </section>
}

pub view TitleField() {
  <input
    class="title"
    aria-label="Name of the shot"
    placeholder="Name this shot"
    maxlength="60"
    value={editor.shot.title}
    on.change={editor.change(shot => shot.title = value.trim())}
  />
}
