// Why the taken marks and the new ones together make a plan for the open shot.
part of carrying

// All that's true of a plan's marks, as far as the frame `last`.
spec fn are_marks_until(marks: [Mark], shot: Shot, last: Int) -> Bool {
  follow_on(marks, last)
    and label_keys(marks, shot.keys)
    and every key in shot.keys {
      key.frame > last
        or any mark in marks { mark.frame == key.frame and mark.spot.place == key.place }
    }
    and every i in 1..marks.size { is_still_if_paused(marks[i - 1].spot, marks[i].spot) }
}

// The taken marks suit the shot, which has more frames, and the join is at the last of them.
spec fn can_join(taken: [Mark], join: Join) -> Bool {
  last = taken.last() else return false
  are_marks_until(taken, join.shot, last.last_frame())
    and join.stand == last.spot
    and last.frame <= join.frame <= last.last_frame() < join.shot.frame_count
    and every key in join.shot.keys { key.frame <= last.frame or key.frame > last.last_frame() }
}

spec fn are_continued(marks: [Mark], taken: [Mark], join: Join) -> Bool {
  0 < taken.size < marks.size
    and marks[..taken.size] == taken
    and have_fair_holds(marks, taken.size, join.shot)
    and wait_if_asked(marks, taken.size, join)
}

// No new mark is held before too long a jump.
spec fn have_fair_holds(marks: [Mark], taken: Size, shot: Shot) -> Bool {
  every i in taken + 1..marks.size { may_follow(marks[i - 1], marks[i].spot, shot.jump_limit) }
}

// Whether the puppet is to wait where it stands until this mark.
spec fn is_wait_until(mark: Mark, join: Join) -> Bool {
  join.is_waiting() and mark.frame <= join.end()
}

spec fn wait_if_asked(marks: [Mark], taken: Size, join: Join) -> Bool {
  0 < taken <= marks.size and every i in taken..marks.size {
    if is_wait_until(marks[i], join) {
      marks[i].spot.place == join.stand.place and marks[i].spot.along == join.stand.along
    }
  }
}

// All that placing the new marks needs to know of the bent track.
spec fn suits_join(track: [Spot], join: Join) -> Bool {
  track.size == join.shot.frame_count
    and shows_keys(track, join.shot.keys)
    and has_stretches_after(track, join)
    and stays_if_waiting(track, join)
}

// What's true each time that a mark is added after the `taken` ones. `track` is the bent one.
spec fn are_right_so_far(marks: [Mark], taken: Size, join: Join, track: [Spot]) -> Bool {
  0 < taken <= marks.size
    and join.frame <= frames_in(marks) <= track.size
    and are_marks_until(marks, join.shot, frames_in(marks))
    and every mark in marks[taken..] { is_on_bent_track(mark, join, track) }
    and have_fair_holds(marks, taken, join.shot)
    and wait_if_asked(marks, taken, join)
    and (frames_in(marks) == track.size or can_add_mark(marks, taken, join, track))
}

// A new mark has its frame's place, and doesn't start partway through a later rest.
spec fn is_on_bent_track(mark: Mark, join: Join, track: [Spot]) -> Bool {
  join.frame < mark.frame <= track.size
    and mark.spot.place == track[mark.frame - 1].place
    and mark.spot.is_key == track[mark.frame - 1].is_key
    and not is_in_later_rest(join, track, mark.frame - 1)
}

// A mark on the next frame would break no rule. Any wait or rest is over, and the last mark may be
// held before it. If that's a taken one, its hold is left for `carried_on` to check.
spec fn can_add_mark(marks: [Mark], taken: Size, join: Join, track: [Spot]) -> Bool {
  (last, at) = (marks[marks.size - 1], frames_in(marks))
  (not join.is_waiting() or at >= join.last_frame_of_wait())
    and not is_in_later_rest(join, track, at)
    and is_still_if_paused(last.spot, track[at])
    and (marks.size == taken or may_follow(last, track[at], join.shot.jump_limit))
}

proof fn holds_add_up(marks: [Mark], last: Int) {
  require follow_on(marks, last)
  claim marks.sum(mark => mark.hold) == last
  decreases marks.size

  if marks.size > 0 {
    holds_add_up(marks[..marks.size - 1], marks[marks.size - 1].frame - 1)
  }
}

proof fn taken_marks_fit(shoot: Plan, taken: Size, shot: Shot) {
  require 0 < taken <= shoot.marks.size

  spec last = shoot.marks[taken - 1]

  require every frame in 1..=last.last_frame() { agree_on(frame, shoot.shot, shot) }

  claim are_marks_until(shoot.marks[..taken], shot, last.last_frame())
  claim every key in shot.keys { key.frame <= last.frame or key.frame > last.last_frame() }

  prove every i in taken..shoot.marks.size { shoot.marks[i].frame > last.last_frame() }
  prove every i in 0..taken { shoot.marks[i].frame <= last.frame }
  prove every mark in shoot.marks[..taken] { agree_on(mark.frame, shoot.shot, shot) }
  prove label_keys(shoot.marks[..taken], shot.keys)
  prove every key in shot.keys {
    key.frame > last.last_frame() or has_key(shoot.shot, key.frame, key.place)
  }
}

// A pause that starts after the join goes no way along the bent arc.
proof fn pause_is_still(join: Join, track: [Spot], at: Size, next: Size) {
  require shows_keys(track, join.shot.keys) and has_stretches_after(track, join)
  require join.frame <= at < next <= track.size
  require every between in at + 1..next { not track[between].is_key }

  claim next == track.size or is_still_if_paused(track[at], track[next])
}

// Whether the frame at index `at` is past the next key, and partway through a pause or the last
// rest.
spec fn is_in_later_rest(join: Join, track: [Spot], at: Int) -> Bool {
  join.end() <= at < min(track.size, join.shot.frame_count)
    and not track[at].is_key
    and join.shot.rests_after(at + 1)
}

// No new mark starts there, where it wouldn't be rounded.
proof fn rest_is_one_mark(join: Join, track: [Spot], at: Size, next: Size) {
  require shows_keys(track, join.shot.keys) and has_stretches_after(track, join)
  require join.frame <= at < next <= track.size and track.size == join.shot.frame_count
  require every between in at + 1..next { not track[between].is_key }
  require if rest_at(track, at) is some(frames) { next == at + frames }
  require not is_in_later_rest(join, track, at)

  claim not is_in_later_rest(join, track, next)

  shot = join.shot
  index = shot.key_before(at + 1)
  if next < track.size and not track[next].is_key {
    if index + 1 < shot.keys.size {
      prove track[shot.keys[index + 1].frame - 1].is_key
      prove next + 1 < shot.keys[index + 1].frame
      prove every between in at + 1..shot.keys[index + 1].frame - 1 { not track[between].is_key }
    } else {
      prove every between in at + 1..track.size { not track[between].is_key }
    }

    prove shot.key_before(next + 1) == index
  }
}
