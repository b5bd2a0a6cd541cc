// Carrying on with a changed plan. The marks that she has taken stay, and the rest come from the
// open plan, bent to start where the puppet stands.
import ./bend { Bend, bent_track, is_waiting }
import ./curve { Curve }
import ./flags { is_overheld, jump_after }
import ./measure { Mm, Place }
import ./plan { Mark, Move, Plan, hold_at }
import ./shot { Frame, Limit, Shot }
import ./track { Spot }
import ./twos

pub type Refusal =
  | no_frame_left(taken: Int, planned: Frame)
  // `taken_key` is the place of the key that was taken on that frame, if one was.
  | other_keys(frame: Int, taken_key: Place?)
  | long_jump(mark: Int, jump: Mm, limit: Limit)

// The marks to go on with, when she has taken the first `taken` of the shoot's.
pub fn carried_on(shoot: Plan, taken: Size, latest: Plan) -> Plan fails Refusal {
  require taken <= shoot.marks.size

  if taken == 0 { return latest }
  (last, shot) = (shoot.marks[taken - 1], latest.shot)
  frames = last.last_frame()
  if shot.frame_count <= frames { fail Refusal.no_frame_left(frames, shot.frame_count) }
  for frame in 1..=frames {
    taken_key = key_on(shoot.shot, frame)
    if key_on(shot, frame) != taken_key { fail Refusal.other_keys(frame, taken_key) }
  }

  var plan = joined(shoot, taken, shot, if last.hold > 2 { frames } else { last.frame })
  if last.hold == 2 and is_overheld(plan, taken - 1) { plan = joined(shoot, taken, shot, frames) }
  if is_overheld(plan, taken - 1) {
    fail Refusal.long_jump(taken, jump_after(plan, taken - 1), shot.jump_limit)
  }

  plan
}

fn key_on(shot: Shot, frame: Int) -> Place? {
  shot.keys.first_where(key => key.frame == frame)?.place
}

fn joined(shoot: Plan, taken: Size, shot: Shot, join: Frame) -> Plan {
  marks = with_new_marks(shoot.marks[..taken], shot, join)
  Plan.of(shot, marks, moves: taken_moves(shoot, taken) + new_moves(marks[taken - 1..], shot, join))
}

fn with_new_marks(taken: [Mark], shot: Shot, join: Frame) -> List<Mark> {
  last = taken[taken.size - 1]
  track = bent_track(shot, join, last.spot)
  advice = twos.advise(track, shot.jump_limit, shot.gauge)
  var marks: List<Mark> = taken, at: Size = last.last_frame()
  if is_waiting(shot, join, last.spot.place) {
    end = if shot.key_after(join) is some(key) { key.frame - 1 } else { shot.frame_count }
    spot = Spot { place: last.spot.place, along: last.spot.along }
    if at < end { marks.push(Mark { frame: at + 1, hold: end - at, spot }) }
    at = end
  }

  while at < track.size {
    hold = hold_at(track, at, shot.jump_limit, advice[at].prefers_two)
    marks.push(Mark { frame: at + 1, hold, spot: Spot { ..track[at], is_on_ones: false } })
    at += hold
  }

  marks
}

// The moves between the marks that she has taken, as the shoot drew them.
fn taken_moves(shoot: Plan, taken: Size) -> List<Move> {
  if shoot.moves is some(moves) { return moves[..taken - 1] }
  List.filled_by(taken - 1, i => planned_move(shoot.shot, shoot.marks[i], shoot.marks[i + 1]))
}

// The moves between these marks, of which only the first is taken.
fn new_moves(marks: [Mark], shot: Shot, join: Frame) -> List<Move> {
  stand = marks[0].spot.place
  end = shot.key_after(join)?.frame else shot.frame_count
  bend: Bend? = if is_waiting(shot, join, stand) { none } else { Bend(shot, join, stand) }
  List.filled_by(marks.size - 1, i => {
    (from, to) = (marks[i], marks[i + 1])
    if to.frame > end { return planned_move(shot, from, to) }
    bent = bend else return Move.wait
    move_along(bent.between(max(from.frame, join), to.frame))
  })
}

// Both marks are on the shot's own arc, so there's no gap to bend it.
fn planned_move(shot: Shot, from: Mark, to: Mark) -> Move {
  move_along(Bend(shot, from.frame, from.spot.place).between(from.frame, to.frame))
}

fn move_along(arc: Curve) -> Move {
  :curve(Place.nearest(arc.leaving), Place.nearest(arc.arriving))
}
