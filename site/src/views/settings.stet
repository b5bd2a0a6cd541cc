// The shot's length and rate, her two limits, and the step that its marks are rounded to.
import widgets/toasts
import ../editor
import ../rules/measure { MarkStep }
import ../rules/shot { Part, key_name, max_frames }
import ../typed { refuse }

const limit_range = "Enter 0.1 to 100 mm, in tenths."

table Rounding | label: Str | step: MarkStep {
  tenth        | "0.1 mm"   | 0.1
  half         | "0.5 mm"   | 0.5
  whole        | "1 mm"     | 1.0
}

live rounding = Rounding.all.first_where(choice => choice.step == editor.shot.mark_step)
  else panic("every step is offered")

fn set_frame_count(text: Str) {
  (name, frame) = (key_name(editor.shot.keys.size - 1), editor.shot.last_key().frame)
  allowed = "Enter {frame} to {max_frames} frames, as a whole number."
  count = typed.frame(text) else return refuse(allowed)
  editor.change(shot => _ = shot.set_frame_count(count))
  if editor.shot.frame_count == count { return }
  refuse(allowed)
  toasts.show(
    "Key {name} is on frame {frame}. Move it earlier to shorten the shot.",
    kind: :warning,
  )
}

fn set_rate(text: Str) {
  rate = typed.rate(text) else return refuse("Enter 1 to 60 frames a second, as a whole number.")
  editor.change(shot => shot.rate = rate)
}

fn set_jump_limit(text: Str) {
  limit = typed.limit(text) else return refuse(limit_range)
  editor.change(shot => shot.jump_limit = limit)
}

fn set_gauge(text: Str) {
  gauge = typed.limit(text) else return refuse(limit_range)
  editor.change(shot => shot.gauge = gauge)
}

pub view Settings() {
  <section class="settings" aria-label="Shot">
    <label>
      "Frames"
      <input
        inputmode="numeric"
        value="{editor.shot.frame_count}"
        on.change={set_frame_count(value)}
      />
    </label>
    <label>
      "Per second"
      <input inputmode="numeric" value="{editor.shot.rate}" on.change={set_rate(value)}/>
    </label>
    <label data-tip="A pose lasts two frames only if the next jump is no longer than this.">
      "Jump limit, mm"
      <input
        inputmode="decimal"
        value="{editor.shot.jump_limit}"
        on.change={set_jump_limit(value)}
      />
    </label>
    <label data-tip="The smallest move that you can set. Any that's smaller is flagged.">
      "Gauge, mm"
      <input inputmode="decimal" value="{editor.shot.gauge}" on.change={set_gauge(value)}/>
    </label>
    <label data-tip="Marks between keys go on your gauge's scale. Keys stay where you put them.">
      "Round marks to"
      <select value={@rounding} on.change={editor.change(shot => shot.mark_step = value.step)}>
        for choice in Rounding.all { <option value={choice.name}>{choice.label}</option> }
      </select>
    </label>
    <div class="segmented end" role="group" aria-label="Part of the puppet">
      for part in Part.all {
        <button
          class="small"
          aria-pressed={part == editor.shot.part}
          on.click={editor.change(shot => shot.part = part)}
        >
          {part.label}
        </button>
      }
    </div>
  </section>
}

pub view TitleField() {
  <input
    class="title"
    aria-label="Name of the shot"
    placeholder="Name this shot"
    maxlength="60"
    value={editor.shot.title}
    on.change={editor.change(shot => shot.title = value.trim())}
  />
}
