// Carrying on with a changed plan. The marks that she has taken stay, and the rest come from the
// open plan, bent to start where the puppet stands.
import ./bend { Bend, bent_track, fine_bent_track, has_stretches_after, stays_if_waiting }
import ./curve { Curve }
import ./flags { is_overheld, jump_after }
import ./join { Join }
import ./measure { Mm, Place, is_rounding_of }
import ./plan {
  Mark, Move, Plan, are_marks_for, are_moves_for, follow_on, hold_at, is_still_if_paused,
  label_keys, may_follow,
}
import ./remainder { Remainder }
import ./shot { Frame, Limit, Shot }
import ./track { Spot, rest_at, shows_keys, shows_stretch, track_of }
import ./twos

part proofs/carrying

pub type Refusal =
  | no_frame_left(taken: Int, planned: Frame)
  // `taken_key` is the place of the key that was taken on that frame, if one was.
  | other_keys(frame: Int, taken_key: Place?)
  | long_jump(mark: Int, jump: Mm, limit: Limit)

// The first `taken` marks are as they were. The plan is for the open shot, so its holds add up to
// that shot's frames, and have its keys. From the last taken mark on, no hold breaks its limit.
pub spec fn goes_on(plan: Plan, shoot: Plan, taken: Size, shot: Shot) -> Bool {
  plan.shot == shot
    and taken < plan.marks.size
    and plan.marks[..taken] == shoot.marks[..taken]
    and (taken == 0 or not is_overheld(plan, taken - 1))
    and every i in taken + 1..plan.marks.size {
      may_follow(plan.marks[i - 1], plan.marks[i].spot, shot.jump_limit)
    }
}

spec fn are_back_on_track(marks: [Mark], taken: Size, shot: Shot, track: [Spot]) -> Bool {
  0 < taken <= marks.size and every mark in marks[taken..] {
    if shot.key_after(marks[taken - 1].frame) is some(key) and key.frame <= mark.frame {
      mark.frame <= track.size and mark.spot.place == track[mark.frame - 1].place
    }
  }
}

// Each new mark is a key, or a wait, or its frame's place on the bent arc, rounded to her step.
spec fn are_on_scale(marks: [Mark], taken: Size, join: Join) -> Bool {
  fine = fine_bent_track(join)
  0 < taken <= marks.size and every mark in marks[taken..] {
    mark.frame <= fine.size
      and (mark.spot.is_key
        or is_wait_until(mark, join)
        or is_rounding_of(mark.spot.place, fine[mark.frame - 1].place, join.shot.mark_step))
  }
}

// A move that's taken is a wait just if it was one. A new one is a wait just if it's in a pause
// where the puppet stands, or no key is left.
spec fn has_right_waits(plan: Plan, shoot: Plan, taken: Size, join: Join) -> Bool {
  every i in 1..plan.marks.size {
    plan.waits_after(i - 1)
      == if i < taken { shoot.waits_after(i - 1) } else { is_wait_until(plan.marks[i], join) }
  }
}

// Both shots have a key in one place on this frame, or neither has a key there.
spec fn agree_on(frame: Int, one: Shot, other: Shot) -> Bool {
  every key in one.keys { key.frame != frame or has_key(other, frame, key.place) }
    and every key in other.keys { key.frame != frame or has_key(one, frame, key.place) }
}

spec fn has_key(shot: Shot, frame: Int, place: Place) -> Bool {
  any key in shot.keys { key.frame == frame and key.place == place }
}

// The marks to go on with, when she has taken the first `taken` of the shoot's, and `shot` is
// the one that's open.
pub fn carried_on(shoot: Plan, taken: Size, shot: Shot) -> Plan fails Refusal {
  require taken <= shoot.marks.size
  claim if succeeds { goes_on(result, shoot, taken, shot) }
  claim if taken == 0 { succeeds and result == Plan(shot) }

  // From the next key on, the places are the open plan's.
  claim if succeeds and taken > 0 { are_back_on_track(result.marks, taken, shot, track_of(shot)) }

  // The new marks are rounded, from a join on one of the last taken mark's frames.
  claim if succeeds and taken > 0 {
    last = shoot.marks[taken - 1]
    any frame in last.frame..=last.last_frame() {
      are_on_scale(result.marks, taken, Join { shot, frame, stand: last.spot })
    }
  }

  claim if succeeds and taken > 0 {
    last = shoot.marks[taken - 1]
    has_right_waits(result, shoot, taken, Join { shot, frame: last.frame, stand: last.spot })
  }

  // It's refused for the first reason that applies, and only a held mark can be refused its jump.
  spec done = shoot.marks[..taken].sum(mark => mark.hold)
  spec has_room = shot.frame_count > done
  spec has_same_keys = every frame in 1..=done { agree_on(frame, shoot.shot, shot) }
  claim if succeeds { has_room and has_same_keys }
  claim if fails refusal {
    match refusal {
      :no_frame_left(count, planned) =>
        not has_room and count == done and planned == shot.frame_count
      :other_keys(frame, taken_key) => has_room
        and 1 <= frame <= done
        and not agree_on(frame, shoot.shot, shot)
        and every earlier in 1..frame { agree_on(earlier, shoot.shot, shot) }
        and every place: Place { (taken_key == place) == has_key(shoot.shot, frame, place) }
      :long_jump(mark, jump, limit) => has_room
        and has_same_keys
        and mark == taken
        and shoot.marks[taken - 1].hold > 1
        and jump > limit
        and limit == shot.jump_limit
    }
  }

  if taken == 0 { return Plan(shot) }
  last = shoot.marks[taken - 1]
  frames = last.last_frame()
  proof holds_add_up(shoot.marks[..taken], frames)
  if shot.frame_count <= frames { fail Refusal.no_frame_left(frames, shot.frame_count) }
  for frame in 1..=frames {
    invariant every earlier in 1..frame { agree_on(earlier, shoot.shot, shot) }

    taken_key = key_on(shoot.shot, frame)
    if key_on(shot, frame) != taken_key { fail Refusal.other_keys(frame, taken_key) }
  }

  proof taken_marks_fit(shoot, taken, shot)

  // The join is the last taken mark's first frame, or its last if it lasted more than two. If it
  // lasted two, its second frame is tried when the jump from the first is too long.
  join = Join { shot, frame: if last.hold > 2 { frames } else { last.frame }, stand: last.spot }
  var plan = joined(shoot, taken, join)
  if last.hold == 2 and is_overheld(plan, taken - 1) {
    plan = joined(shoot, taken, Join { ..join, frame: frames })
  }

  if is_overheld(plan, taken - 1) {
    fail Refusal.long_jump(taken, jump_after(plan, taken - 1), shot.jump_limit)
  }

  plan
}

fn key_on(shot: Shot, frame: Int) -> Place? {
  claim every place: Place { (result == place) == has_key(shot, frame, place) }

  shot.keys.first_where(key => key.frame == frame)?.place
}

fn joined(shoot: Plan, taken: Size, join: Join) -> Plan {
  proved require taken <= shoot.marks.size and can_join(shoot.marks[..taken], join)
  claim result.shot == join.shot and are_continued(result.marks, shoot.marks[..taken], join)
  claim are_back_on_track(result.marks, taken, join.shot, track_of(join.shot))
  claim are_on_scale(result.marks, taken, join)
  claim has_right_waits(result, shoot, taken, join)

  marks = with_new_marks(shoot.marks[..taken], join)
  Plan.of(join.shot, marks, moves: taken_moves(shoot, taken) + new_moves(marks[taken - 1..], join))
}

fn with_new_marks(taken: [Mark], join: Join) -> List<Mark> {
  proved require can_join(taken, join)
  claim are_marks_for(result, join.shot) and are_continued(result, taken, join)
  claim are_back_on_track(result, taken.size, join.shot, track_of(join.shot))
  claim are_on_scale(result, taken.size, join)

  track = bent_track(join)
  marks = with_holds(with_wait(taken, join, track), taken.size, join, track)
  proof holds_add_up(marks, track.size)
  marks
}

// If the puppet is to stay where it stands for longer than she has taken, that's one more mark.
fn with_wait(taken: [Mark], join: Join, track: [Spot]) -> List<Mark> {
  proved require can_join(taken, join) and suits_join(track, join)
  claim are_right_so_far(result, taken.size, join, track) and result[..taken.size] == taken

  var marks: List<Mark> = taken
  (done, end) = (frames_in(taken), join.last_frame_of_wait())
  if join.is_waiting() and done < end {
    spot = Spot { place: join.stand.place, along: join.stand.along }
    marks.push(Mark { frame: done + 1, hold: end - done, spot })
  }

  marks
}

// The frames that are left get their marks by the usual rules on holds, along the bent track.
fn with_holds(take marks: List<Mark>, taken: Size, join: Join, track: [Spot]) -> List<Mark> {
  proved require suits_join(track, join) and are_right_so_far(marks, taken, join, track)
  claim are_right_so_far(result, taken, join, track) and frames_in(result) == track.size
  claim result[..taken] == (old marks)[..taken]

  advice = twos.advise(track, join.shot.jump_limit, join.shot.gauge)
  while frames_in(marks) < track.size {
    invariant are_right_so_far(marks, taken, join, track) and marks[..taken] == (old marks)[..taken]

    at = frames_in(marks)
    hold = hold_at(track, at, join.shot.jump_limit, advice[at].prefers_two)
    proof rest_is_one_mark(join, track, at, at + hold)
    proof pause_is_still(join, track, at, at + hold)
    marks.push(Mark { frame: at + 1, hold, spot: Spot { ..track[at], is_on_ones: false } })
  }

  marks
}

// How many frames these marks cover. That's also the next frame's index in a track.
fn frames_in(marks: [Mark]) -> Size { marks[marks.size - 1].last_frame() }

// The moves between the marks that she has taken, as the shoot drew them.
fn taken_moves(shoot: Plan, taken: Size) -> List<Move> {
  require 0 < taken <= shoot.marks.size
  claim are_moves_for(result, shoot.marks[..taken])
  claim every i, move in result { (move == :wait) == shoot.waits_after(i) }

  if shoot.moves is some(moves) { return moves[..taken - 1] }
  List.filled_by(taken - 1, i => planned_move(shoot.shot, shoot.marks[i], shoot.marks[i + 1]))
}

// The moves between these marks, of which only the first is taken.
fn new_moves(marks: [Mark], join: Join) -> List<Move> {
  claim result.size == marks.size - 1
  claim every i, move in result { (move == :wait) == is_wait_until(marks[i + 1], join) }

  end = join.end()
  bend: Bend? = if join.is_waiting() { none } else { Bend(join) }
  List.filled_by(marks.size - 1, i => {
    (from, to) = (marks[i], marks[i + 1])
    if to.frame > end { return planned_move(join.shot, from, to) }
    bent = bend else return Move.wait
    move_along(bent.between(max(from.frame, join.frame), to.frame), from, to)
  })
}

// A move along the shot's own arc. Rounding may have left `from` a little beside that, so the piece
// is shifted to start there.
fn planned_move(shot: Shot, from: Mark, to: Mark) -> Move {
  claim result != :wait

  arc = Remainder(shot, from.frame)
  move_along(arc.between(from.frame, to.frame, arc.shift_to(from.spot.place)), from, to)
}

// A rounded mark lies beside the end of its arc. Its handle goes with it, or the arc would hook.
fn move_along(arc: Curve, from: Mark, to: Mark) -> Move {
  leaving = arc.leaving + (from.spot.place.point() - Place.nearest(arc.start).point())
  arriving = arc.arriving + (to.spot.place.point() - Place.nearest(arc.end).point())
  :curve(Place.nearest(leaving), Place.nearest(arriving))
}
