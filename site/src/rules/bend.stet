// Bends a shot's arc so that it starts where the puppet stands, and is itself again at the next
// key.
import ./curve { Curve, Tape }
import ./measure { Place }
import ./shot { Frame, Key, Shot, arc_between }
import ./track { Spot, track_of }
import ./vector { Vector }

// What's left of a stretch after the frame `join`. It has a `t` of its own, which is 0 at the join
// and 1 at the next key. On the whole stretch's arc, the join is at `start`.
pub type Bend { from: Key, to: Key, join: Frame, arc: Curve, tape: Tape, start: F64, gap: Vector }

pub fn Bend.new(shot: Shot, join: Frame, stand: Place) -> Bend {
  require join < shot.last_key().frame

  index = shot.key_before(join)
  (from, to) = (shot.keys[index], shot.keys[index + 1])
  arc = arc_between(from, to)
  tape = Tape(arc)
  start = tape.t_at(tape.length() * progress_on(join, from, to))
  Bend { from, to, join, arc, tape, start, gap: stand.point() - arc.at(start) }
}

fn progress_on(frame: Frame, from: Key, to: Key) -> F64 {
  from.ease.progress(F64(frame - from.frame) / F64(to.frame - from.frame))
}

fn Bend.distance_left(self, arc_t: F64) -> F64 { @tape.length() - @tape.distance_at(arc_t) }

// With no distance to share the gap over, it's shared over the frames.
fn Bend.counts_frames(self) -> Bool { measure.rounded(@distance_left(@start)) == 0.0 }

fn Bend.t_on(self, frame: Frame) -> F64 {
  if frame == @to.frame or @counts_frames() { return F64(frame - @join) / F64(@to.frame - @join) }
  (@tape.t_at(@tape.length() * progress_on(frame, @from, @to)) - @start) / (1.0 - @start)
}

fn Bend.at(self, t: F64) -> Vector {
  arc_t = @start + (1.0 - @start) * t
  share = if @counts_frames() { 1.0 - t } else { @distance_left(arc_t) / @distance_left(@start) }
  measure.on_set(@arc.at(arc_t) + @gap * share)
}

// The part of the bent arc between two of its frames.
pub fn Bend.between(self, first: Frame, last: Frame) -> Curve {
  (t, third) = (@t_on(first), (@t_on(last) - @t_on(first)) / 3.0)
  Curve.through(@at(t), @at(t + third), @at(t + 2.0 * third), @at(t + 3.0 * third))
}

// Whether the puppet, which is at `stand` on a frame, is to stay there until the next key or the
// end.
pub fn is_waiting(shot: Shot, frame: Frame, stand: Place) -> Bool {
  next = shot.key_after(frame) else return true
  shot.keys[shot.key_before(frame)].place == stand and next.place == stand
}

// The shot's track, for a puppet that's at `stand` on the frame `join`. Only later frames change.
pub fn bent_track(shot: Shot, join: Frame, stand: Spot) -> List<Spot> {
  require join < shot.frame_count

  planned = track_of(shot)
  end = shot.key_after(join)?.frame else shot.frame_count
  var track = copy planned
  if is_waiting(shot, join, stand.place) {
    for at in join..end {
      track[at] = Spot { ..planned[at], place: stand.place, along: stand.along }
    }
  } else if stand.place == planned[join - 1].place {
    for at in join..end { track[at].along += stand.along - planned[join - 1].along }
  } else {
    bend = Bend(shot, join, stand.place)
    tape = Tape.along(t => bend.at(t))
    for at in join..end {
      t = bend.t_on(at + 1)
      track[at].along = stand.along + measure.rounded(tape.distance_at(t))

      // The key keeps its very place, and so does a figure that has no gap.
      if at + 1 == end { continue }
      place = Place.nearest(bend.at(t))
      if stand.place.x != planned[join - 1].place.x { track[at].place.x = place.x }
      if stand.place.y != planned[join - 1].place.y { track[at].place.y = place.y }
    }
  }

  for at in end..track.size {
    track[at].along += track[end - 1].along - planned[end - 1].along
  }

  track
}
