// Which frame of the open shot is on show in Plan, and whether it's playing.
import ./editor
import ./playback { playback }
import ./rules/shot { Frame }

live playing = playback(editor.shot.frame_count, editor.shot.rate)

pub live is_playing = @playing.is_playing
pub live frame: Frame = @playing.frame

// The index of the mark that this frame shows.
pub live mark = editor.plan.mark_at(@frame)

// Stops on a frame.
pub fn show(wanted: Int) { @playing.stop_on(wanted) }

pub fn toggle() { @playing.toggle() }

// Stops on the mark that's some marks after this one.
pub fn go_by_marks(marks: Int) {
  show(editor.plan.marks[(@mark + marks).clamp(0, editor.plan.marks.size - 1)].frame)
}
