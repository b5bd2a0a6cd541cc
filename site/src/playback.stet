// Plays a shot's frames in a loop. Plan and the preview each have a playback of their own.
import ./rules/metronome { Metronome }
import ./rules/shot { Frame, Rate }

pub helper playback(frame_count: Frame, rate: Rate, start: Int = 1) {
  var position = start
  pub var is_playing = false

  // The shot may have been shortened since the position was set.
  pub live frame: Frame = @position.clamp(1, frame_count)

  pub fn stop_on(wanted: Int) {
    (@position, @is_playing) = (wanted.clamp(1, frame_count), false)
  }

  pub fn toggle() { @is_playing = not @is_playing }

  task play {
    run while @is_playing

    var metronome = Metronome(await Window.next_frame())
    loop {
      now = await Window.next_frame()
      due = metronome.frames_due(now, rate)
      @position = (@frame - 1 + due) % frame_count + 1
    }
  }
}
