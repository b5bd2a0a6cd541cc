// Which frame is on show, and the playing of the shot in a loop.
import ./editor
import ./rules/metronome { Metronome }
import ./rules/shot { Frame }

var position = 1
pub var is_playing = false

pub live frame: Frame = @position.clamp(1, editor.shot.frame_count)

// The index of the mark that this frame shows.
pub live mark = editor.plan.mark_at(@frame)

// Stops on a frame.
pub fn show(wanted: Int) {
  (@position, @is_playing) = (wanted.clamp(1, editor.shot.frame_count), false)
}

pub fn toggle() { @is_playing = not @is_playing }

// Stops on the mark that's some marks after this one.
pub fn go_by_marks(marks: Int) {
  show(editor.plan.marks[(@mark + marks).clamp(0, editor.plan.marks.size - 1)].frame)
}

task play {
  run while @is_playing

  var metronome = Metronome(await Window.next_frame())
  loop {
    now = await Window.next_frame()
    due = metronome.frames_due(now, editor.shot.rate)
    @position = (@frame - 1 + due) % editor.shot.frame_count + 1
  }
}
