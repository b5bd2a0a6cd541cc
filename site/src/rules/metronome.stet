// Screens refresh at their own rates, so frames are counted from the time that has passed.
import ./shot { Rate }

// Its times are in milliseconds.
pub type Metronome { last_time: F64, owed: F64 = 0.0 }

pub fn Metronome.new(now: F64) -> Metronome { Metronome { last_time: now } }

// How many frames to go on by, since the last time.
pub fn Metronome.frames_due(edit self, now: F64, rate: Rate) -> Int {
  // A hidden tab isn't refreshed, so a long gap counts as a short one.
  @owed += min(now - @last_time, 250.0) / 1000.0 * F64(rate)
  @last_time = now
  due = @owed.floor().to_int_clamped(0, 100)
  @owed -= F64(due)
  due
}
