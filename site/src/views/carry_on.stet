// The offer to carry on with a changed plan, which first shows what that would give.
import widgets/dialog
import ../rules/carrying { Refusal }
import ../rules/exposures { exposure_at, exposures_of }
import ../rules/flags { explain_flag, flagged, jump_after }
import ../rules/plan { Plan }
import ../shooting
import ./exposure_table { Column, ExposureTable }
import ./rehearsal { Rehearsal }

pub view CarryOn(on.accept) {
  var is_open = false

  <button on.click={@is_open = true}>"Carry on with the new plan"</button>
  if @is_open {
    <Question on.accept={on.accept()} on.close={@is_open = false}/>
  }
}

// It follows what another tab does, and goes with the offer once that's accepted.
view Question(on.accept, on.close) {
  live offer = shooting.offer()

  outcome = @offer else return

  match outcome {
    :ready(plan) => <dialog.Dialog aria-label="Preview" class="preview" on.close={on.close()}>
      <h2 tabindex="-1" autofocus>"Carry on with these marks?"</h2>
      <div class="parts">
        <Rehearsal plan={plan} taken={shooting.marks_done}/>
        <NewMarks plan={plan} taken={shooting.marks_done}/>
      </div>
      <footer>
        <button on.click={on.close()}>"Cancel"</button>
        <button
          class="primary"
          on.click={
            shooting.carry_on()
            on.accept()
          }
        >
          "Accept"
        </button>
      </footer>
    </dialog.Dialog>
    :refused(refusal) => <dialog.Dialog aria-label="Refusal" on.close={on.close()}>
      <h2>"You can't carry on with this plan"</h2>
      <p class="reason">{explain(refusal)}</p>
      <footer><button on.click={on.close()}>"Close"</button></footer>
    </dialog.Dialog>
  }
}

fn explain(refusal: Refusal) -> Text {
  match refusal {
    :no_frame_left(taken, planned) =>
      "No frame is left to take: {taken} frames are taken, and the plan has {planned}."
    :other_keys(frame, some(place)) => "The plan's keys differ on a frame that's taken. Frame {frame} was taken as a key at {place.x} across and {place.y} up."
    :other_keys(frame, none) =>
      "The plan's keys differ on a frame that's taken. Frame {frame} was taken with no key."
    :long_jump(mark, jump, limit) =>
      "Mark {mark} was held, and the jump from it would be {jump} mm, against a limit of {limit}."
  }
}

const columns: List<Column> = [:mark, :first_frame, :hold, :across, :up]

view NewMarks(plan: Plan, taken: Size) {
  next = exposure_at(plan, taken)

  // A flag is on the mark that its move leaves, so the first new move's is on the last taken mark.
  flags = flagged(plan).filter(index => index + 1 >= taken)

  <div class="new-marks">
    <dl>
      <dt>"Next"</dt>
      <dd>"Mark {next.mark}, at {next.across} across and {next.up} up"</dd>
      <dt>"Jump to it"</dt>
      <dd>
        if taken > 0 { "{jump_after(plan, taken - 1)} mm" } else { "None, since no mark is taken" }
      </dd>
      <dt>"Left"</dt>
      <dd>{(plan.marks.size - taken).with_noun("mark", "marks")}</dd>
      <dt>"Flags"</dt>
      <dd>
        if flags.is_empty() { "None" } else { {flags.size.with_noun("move", "moves")} }
      </dd>
    </dl>
    if not flags.is_empty() {
      <ul tabindex="0" aria-label="Flags">
        for index in flags {
          <li>"The move to mark {index + 2} is {explain_flag(plan, index) else ""}."</li>
        }
      </ul>
    }
    <ExposureTable
      rows={exposures_of(plan)[taken..]}
      columns={columns}
      label="New marks"
      class="marks-left"
    />
  </div>
}
