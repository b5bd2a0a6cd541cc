// The flagged moves, and what to do about them.
import icons { Icon }
import widgets/toasts
import ../editor
import ../player
import ../rules/flags { explain_flag, flag_at, flagged }
import ../rules/loosening { loosened }
import ../rules/shot { Key, key_name }

fn show(index: Size) {
  player.show(editor.plan.marks[index].frame)
  editor.select(editor.shot.key_before(player.frame))
}

fn loosen(mark: Size) {
  show(mark)
  index = editor.stretch
  ease = loosened(editor.shot, index) else {
    stretch = "{key_name(index)} to {key_name(index + 1)}"
    return toasts.show(
      "Even steps from {stretch} are too small too. Give it fewer frames, or a longer arc.",
      kind: :warning,
    )
  }

  editor.change(shot => shot.reshape_key(index, Key { ..shot.keys[index], ease }))
}

pub view FlagsPanel() {
  live marks = flagged(editor.plan)

  <section class="flags" aria-label="Flags" tabindex="-1">
    if @marks.is_empty() {
      <h2 class="clear"><Icon name={icons.circle_check}/>"Every move can be set"</h2>
    } else {
      <h2>
        <Icon name={icons.triangle_alert}/>
        {@marks.size.with_noun("move is flagged", "moves are flagged")}
      </h2>
      <ul>
        for index in @marks {
          <li>
            <p>
              <button class="link" on.click={show(index)}>"Mark {index + 1} to {index + 2}"</button>
              " is {explain_flag(editor.plan, index) else ""}."
            </p>
            if flag_at(editor.plan, index) == :too_small {
              <button
                class="small"
                aria-label="Ease less at mark {index + 1}"
                on.click={loosen(index)}
              >
                "Ease less"
              </button>
            }
          </li>
        }
      </ul>
    }
  </section>
}
