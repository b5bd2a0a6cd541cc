// One mark at a time, in figures large enough to read from beside the set.
import icons { Icon }
import widgets/dialog
import ../editor
import ../rules/exposures { exposure_at }
import ../rules/flags { explain_flag, is_overheld, jump_after }
import ../rules/measure { Mm }
import ../rules/pins { pins_of }
import ../rules/projection { Bounds, Projection }
import ../rules/vector { Vector }
import ../shooting
import ./carry_on { CarryOn }
import ./scene { MarkedArc, Scene }

live plan = shooting.plan
live is_finished = shooting.is_finished

live her_marks =
  "the marks that you {if shooting.carried_from is none { "began" } else { "carried on" }} with"

fn start_again() {
  marks = if @plan.marks != editor.saved_plan.marks { "{@her_marks}, and " } else { "" }
  is_sure = @is_finished
    or await dialog.confirm(
      "Start again from mark 1?",
      detail: "The page will forget {marks}that you've taken {shooting.frames_done.with_noun("frame", "frames")}.",
      accept: "Start from mark 1",
    )

  if is_sure { shooting.start_again() }
}

pub view Shoot() {
  <div class="shoot">
    <Picture index={min(shooting.marks_done, @plan.marks.size - 1)}/>
    <section id="call" class="call" tabindex="-1" aria-label="This mark">
      if shooting.change is some(change) {
        <p class="alert warning">
          "The plan has changed since you began. "
          match change {
            :marks => "These are still {@her_marks}. To shoot the new ones, carry on or start again."
            :flags => "The marks are the same, but they're now flagged by your new limits."
          }
        </p>
      }
      if shooting.change == :marks { <CarryOn on.accept={Window.focus("call")}/> }
      <div class="figures" aria-live="polite">
        if @is_finished {
          <h2>"That's the shot"</h2>
          <p class="take">"Every mark is done."</p>
        } else {
          <Figures index={shooting.marks_done}/>
        }
      </div>
      <button class="primary done" disabled={@is_finished} on.click={shooting.finish_mark()}>
        <Icon name={icons.camera}/>"Taken"
      </button>
      <progress
        aria-label="Frames taken"
        max={@plan.shot.frame_count}
        value={shooting.frames_done}
      ></progress>
      <div class="row">
        <p class="hint count">"{shooting.frames_done} of {@plan.shot.frame_count} frames taken"</p>
        <button class="ghost end" disabled={shooting.marks_done == 0} on.click={shooting.go_back()}>
          "Back"
        </button>
        <button class="ghost" disabled={not shooting.has_begun} on.click={await start_again()}>
          "Start again"
        </button>
      </div>
    </section>
  </div>
}

view Figures(index: Size) {
  row = exposure_at(@plan, index)
  before = @plan.marks[max(index - 1, 0)].spot.place

  <h2>
    "Mark {row.mark} "
    <small>
      "of {@plan.marks.size}" if not row.letter.is_empty() { ", key {row.letter}" }
    </small>
  </h2>
  <dl>
    <div>
      <dt>"Across, mm"</dt>
      <dd class="large">"{row.across}"</dd>
      if index > 0 {
        <dd>{describe_move(row.across - before.x, "right", "left")}</dd>
      }
    </div>
    <div>
      <dt>"Up, mm"</dt>
      <dd class="large">"{row.up}"</dd>
      if index > 0 { <dd>{describe_move(row.up - before.y, "up", "down")}</dd> }
    </div>
  </dl>
  <p class="take" class.held={row.hold > 1}>
    "Take {row.hold.with_noun("frame", "frames")} " <small>"({row.frames()})"</small>
  </p>
  if is_overheld(@plan, index) {
    <p class="alert danger">
      "This mark is held, but the next jump is {jump_after(@plan, index)} mm, and the jump limit is {@plan.shot.jump_limit}."
    </p>
  }
  if index > 0 and explain_flag(@plan, index - 1) is some(reason) {
    <p class="alert danger">"The move to this mark is {reason}."</p>
  }
}

fn describe_move(change: Mm, forward: Str, backward: Str) -> Text {
  if change == 0.0 { return "no change" }
  "{change.abs()} {if change > 0.0 { forward } else { backward }}"
}

// A close view that follows the mark.
view Picture(index: Size) {
  var size = Vector { x: 700.0, y: 600.0 }

  live tip = @plan.marks[index].spot.place.point()
  live around = Vector { x: 55.0, y: 55.0 }
  live projection =
    Projection.fitting(Bounds { low: @tip - @around, high: @tip + @around }, @size, 0.0)

  <Scene
    class="picture"
    plan={@plan}
    mark={index}
    label="The puppet at mark {index + 1}"
    projection={@projection}
    text_size={13.0}
    size={edit @size}
  >
    <MarkedArc
      arcs={@plan.arcs()}
      pins={pins_of(@plan, @projection, 14.0)}
      projection={@projection}
      text_size={14.0}
    />
  </Scene>
}
