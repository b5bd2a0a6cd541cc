// Which frame is on show, and the playing of the shot in a loop.
import ./editor
import ./rules/shot { Frame }

var position = 1
pub var is_playing = false

pub live frame: Frame = @position.clamp(1, editor.shot.frame_count)

// The index of the mark that this frame shows.
pub live mark = editor.plan.mark_at(@frame)

// Stops on a frame.
pub fn show(wanted: Int) {
  (@position, @is_playing) = (wanted.clamp(1, editor.shot.frame_count), false)
}

pub fn toggle() { @is_playing = not @is_playing }

// Stops on the mark that's some marks after this one.
pub fn step(marks: Int) {
  show(editor.plan.marks[(@mark + marks).clamp(0, editor.plan.marks.size - 1)].frame)
}

// Screens refresh at their own rates, so frames are counted from the time that has passed.
task play {
  run while @is_playing

  var last_time = await Window.next_frame(), owed = 0.0
  loop {
    now = await Window.next_frame()

    // A hidden tab isn't refreshed, so a long gap counts as a short one.
    owed += min(now - last_time, 250.0) / 1000.0 * F64(editor.shot.rate)
    last_time = now
    due = owed.floor().to_int_clamped(0, 100)
    owed -= F64(due)
    @position = (@frame - 1 + due) % editor.shot.frame_count + 1
  }
}
