// The shoot that's under way. It's saved, since a shot can take days.
import storage
import ./editor
import ./rules/progress { Offer, Progress }

live progress = storage.slot("shoot", Progress(), area: :unsent)

pub live has_begun = @progress.value.has_begun()
pub live plan = @progress.value.plan(editor.saved_plan)
pub live marks_done: Size = @progress.value.taken_of(@plan)
pub live is_finished = @marks_done == @plan.marks.size
pub live frames_done = @plan.marks[..@marks_done].sum(mark => mark.hold)
pub live change = @progress.value.change(editor.saved_plan)
pub live own_shot = @progress.value.shot
pub live carried_from = @progress.value.carried_from
pub live follows_open_plan = @progress.value.standing(editor.saved_plan).follows_plan

// It's only worked out while it's being previewed.
pub fn offer() -> Offer? { @progress.value.offer(editor.saved_plan) }

// A shoot that was saved without its marks gets them now, and not only at her next photograph.
task keep_marks {
  run while @progress.value.lacks_marks()

  // After a crash, her latest place comes back a moment after the page opens.
  await sleep(1s)
  @progress.change(it => it.keep_marks())
}

// Nobody photographs a pose in a moment, so a second press that soon is a slip.
pub action finish_mark() {
  skip if running

  latest = copy editor.saved_plan.shot
  @progress.change(it => it.finish_mark(latest))
  await sleep(400ms)
}

pub fn go_back() { @progress.change(it => it.go_back()) }

// She accepts just what she saw, so nothing happens if another tab has only now taken a mark.
pub fn carry_on() {
  seen = copy @progress.value
  latest = copy editor.saved_plan
  @progress.change(it => if it == seen { it.carry_on(latest) })
}

pub fn start_again() { @progress.set(Progress()) }
