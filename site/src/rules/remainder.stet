// What's left of a stretch's arc after one of its frames.
import ./curve { Curve, Tape }
import ./measure { Place }
import ./shot { Frame, Key, Shot, arc_between }
import ./vector { Vector }

// It has a `t` of its own, which is 0 on `frame` and 1 at the next key. On the whole stretch's arc,
// `frame` is at `start`.
pub type Remainder {
  from: Key,
  to: Key,
  pub readonly frame: Frame,
  arc: Curve,
  tape: Tape,
  start: F64,
  counts_frames: Bool,
}

pub fn Remainder.new(shot: Shot, frame: Frame) -> Remainder {
  require frame < shot.last_key().frame

  index = shot.key_before(frame)
  (from, to) = (shot.keys[index], shot.keys[index + 1])
  arc = arc_between(from, to)
  tape = Tape(arc)
  passed = tape.length() * progress_on(frame, from, to)

  // If there's no distance left, or none in the plan's figures, `t` goes by the frames instead.
  counts_frames = measure.to_tenths(tape.length() - passed) == 0.0
    or measure.to_tenths(tape.length()) == measure.to_tenths(passed)
  Remainder { from, to, frame, arc, tape, start: tape.t_at(passed), counts_frames }
}

fn progress_on(frame: Frame, from: Key, to: Key) -> F64 {
  from.ease.progress(F64(frame - from.frame) / F64(to.frame - from.frame))
}

fn Remainder.distance_left(self, arc_t: F64) -> F64 { @tape.length() - @tape.distance_at(arc_t) }

pub fn Remainder.t_on(self, frame: Frame) -> F64 {
  if frame == @to.frame or @counts_frames { return F64(frame - @frame) / F64(@to.frame - @frame) }
  (@tape.t_at(@tape.length() * progress_on(frame, @from, @to)) - @start) / (1.0 - @start)
}

// The shift that would put its start on a place.
pub fn Remainder.shift_to(self, place: Place) -> Vector { place.point() - @arc.at(@start) }

// The point at `t`, if the start is shifted. The shift dies away with the distance that's left.
pub fn Remainder.at(self, t: F64, shift: Vector) -> Vector {
  arc_t = @start + (1.0 - @start) * t
  share = if @counts_frames { 1.0 - t } else { @distance_left(arc_t) / @distance_left(@start) }
  measure.on_set(@arc.at(arc_t) + shift * share)
}

// A curve that's fitted to those points, from one frame to another.
pub fn Remainder.between(self, first: Frame, last: Frame, shift: Vector) -> Curve {
  (t, third) = (@t_on(first), (@t_on(last) - @t_on(first)) / 3.0)
  Curve.through(
    @at(t, shift),
    @at(t + third, shift),
    @at(t + 2.0 * third, shift),
    @at(t + 3.0 * third, shift),
  )
}
