// How far she has got with taking the photographs. It's saved, since a shot can take days.
import json { Json }
import storage
import ./editor
import ./rules/plan { Plan }
import ./rules/shot { Shot }

// From the first photograph, the shoot keeps its own copy of the shot. A stray drag on the plan
// can't then move the marks of a move that's half taken.
data Progress { shot: Shot? = none, marks_done: Size = 0 }
Progress is Json

live progress = storage.slot("shoot", Progress {}, area: :unsent)

pub live plan = if @progress.value.shot is some(shot) { Plan(shot) } else { editor.saved_plan }
pub live marks_done: Size = min(@progress.value.marks_done, @plan.marks.size)
pub live frames_done = @plan.marks[..@marks_done].sum(mark => mark.hold)
pub live is_out_of_date = @plan.marks != editor.saved_plan.marks

// Nobody photographs a pose in a moment, so a second press that soon is a slip.
pub action finish_mark() {
  skip if running

  if @marks_done == @plan.marks.size { return }
  @progress.set(Progress { shot: @plan.shot, marks_done: @marks_done + 1 })
  await sleep(400ms)
}

pub fn go_back() {
  if @marks_done <= 1 { return start_again() }
  @progress.set(Progress { shot: @plan.shot, marks_done: @marks_done - 1 })
}

pub fn start_again() { @progress.set(Progress {}) }
