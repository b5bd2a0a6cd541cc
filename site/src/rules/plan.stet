// A plan is the marks to set for a shot, and how many frames to take at each. Everything that the
// page draws, lists or prints comes from one, so the brief's rules are claims on its type. Those on
// which poses may be held are claims on `Plan.new`, since a shoot keeps its holds whatever changes.
import json { Json }
import ./curve { Curve }
import ./measure { Mm, Place, is_rounding_of }
import ./score { Score, with_move }
import ./shot { Frame, Key, Limit, Shot, max_frames }
import ./track { Spot, fine_track_of, is_within, rest_at, shows_keys, shows_stretch, track_of }
import ./twos { Advice, is_cheapest, score_of }

part proofs/plan
part proofs/best_holds

// She sets the puppet at `spot`, and takes `hold` frames, of which the first is `frame`.
pub data Mark { frame: Frame, hold: Hold, spot: Spot }
pub Mark is Json

pub fn Mark.last_frame(self) -> Int { @frame + @hold - 1 }

pub type Hold = Int where 1 <= it <= max_frames

// How the puppet gets from a mark to the next: along a curve with these two handles, or not at all,
// since she means it to stay.
pub type Move = curve(leaving: Place, arriving: Place) | wait
pub Move is Json

// A shoot that has been carried on has `moves`, since its marks aren't all on its shot's arc.
pub type Plan {
  pub readonly shot: Shot,
  pub readonly marks: List<Mark>,
  pub readonly moves: List<Move>? = none,
}
  claim are_marks_for(@marks, @shot)
  claim if @moves is some(moves) { are_moves_for(moves, @marks) }

// There's a move between each mark and the next, and a wait goes nowhere.
pub fn are_moves_for(moves: [Move], marks: [Mark]) -> Bool {
  moves.size + 1 == marks.size and every i, move in moves {
    (from, to) = (marks[i].spot, marks[i + 1].spot)
    move != :wait or (from.place == to.place and from.along == to.along)
  }
}

// What's true of any plan's marks, even if another release placed them.
pub fn are_marks_for(marks: [Mark], shot: Shot) -> Bool {
  marks.sum(mark => mark.hold) == shot.frame_count
    and follow_on(marks, shot.frame_count)
    and have_keys(marks, shot.keys)
    and label_keys(marks, shot.keys)
    and every i in 1..marks.size { is_still_if_paused(marks[i - 1].spot, marks[i].spot) }
}

// Every key pose is a mark, in its own place, that starts on its own frame.
fn have_keys(marks: [Mark], keys: [Key]) -> Bool {
  keys.all(key => {
    marks.any(mark => mark.frame == key.frame and mark.spot.place == key.place)
  })
}

// Just those marks are labeled as keys, and no mark on a key's frame is anywhere else.
pub fn label_keys(marks: [Mark], keys: [Key]) -> Bool {
  marks.all(mark => {
    mark.spot.is_key == keys.any(key => key.frame == mark.frame)
      and keys.all(key => key.frame != mark.frame or key.place == mark.spot.place)
  })
}

// The marks cover frames 1 to `last`, with no frame skipped or taken twice.
pub fn follow_on(marks: [Mark], last: Int) -> Bool {
  every i, mark in marks {
    mark.frame == if i == 0 { 1 } else { marks[i - 1].frame + marks[i - 1].hold }
  } and last == if marks.last() is some(mark) { mark.frame + mark.hold - 1 } else { 0 }
}

// No pose is held before a jump that's over her limit. Each mark lasts as long as its stretch
// allows, and the last key's lasts to the end.
spec fn has_fair_holds(plan: Plan) -> Bool {
  every i in 1..plan.marks.size {
    may_follow(plan.marks[i - 1], plan.marks[i].spot, plan.shot.jump_limit)
  } and every mark in plan.marks { suits_keys(mark, plan.shot) }
}

// A pose lasts more than one frame only if the next jump is within the limit, both along the arc
// and in a straight line. It lasts more than two only in a pause. This is spelled out apart from
// the code that it checks.
pub spec fn may_follow(mark: Mark, next: Spot, limit: Mm) -> Bool {
  along = next.along.units - mark.spot.along.units
  across = next.place.x.units - mark.spot.place.x.units
  up = next.place.y.units - mark.spot.place.y.units
  is_short = along <= limit.units and across * across + up * up <= limit.units * limit.units
  (mark.hold == 1 or is_short) and (mark.hold <= 2 or next.place == mark.spot.place)
}

spec fn suits_keys(mark: Mark, shot: Shot) -> Bool {
  last = shot.keys[shot.keys.size - 1]
  (mark.frame < last.frame
      or (mark.frame == last.frame and mark.frame + mark.hold - 1 == shot.frame_count))
    and every i in 1..shot.keys.size { suits_stretch(mark, shot.keys[i - 1], shot.keys[i]) }
}

// A pause is a single mark. In a move that's kept on ones, every frame has a mark of its own.
spec fn suits_stretch(mark: Mark, from: Key, to: Key) -> Bool {
  if mark.frame < from.frame or mark.frame >= to.frame { return true }
  if from.place == to.place {
    return mark.frame == from.frame and mark.frame + mark.hold == to.frame
  }

  mark.hold <= if from.is_on_ones { 1 } else { 2 }
}

// A pause goes no way along the arc.
pub fn is_still_if_paused(from: Spot, to: Spot) -> Bool {
  not (from.is_key and to.is_key and from.place == to.place) or from.along == to.along
}

// Each mark is where the puppet would be on its first frame.
spec fn are_on_track(marks: [Mark], track: [Spot]) -> Bool {
  every mark in marks {
    1 <= mark.frame <= track.size
      and mark.spot == Spot { ..track[mark.frame - 1], is_on_ones: false }
  }
}

// The score of the moves from the mark at `index` on.
spec fn score_from(marks: [Mark], index: Size, gauge: Mm) -> Score {
  if index + 1 >= marks.size { return (0, 0, 0) }
  with_move(score_from(marks, index + 1, gauge), marks[index].spot, marks[index + 1].spot, gauge)
}

pub fn Plan.new(shot: Shot) -> Plan {
  claim result.shot == shot and result.moves is none
  claim are_on_track(result.marks, track_of(shot))
  claim has_fair_holds(result)

  // Every mark but a key is on her gauge's scale, as near as can be to its frame's place on the
  // arc.
  claim every mark in result.marks {
    fine = fine_track_of(shot)[mark.frame - 1]
    mark.spot.along == fine.along
      and (mark.spot.is_key or is_rounding_of(mark.spot.place, fine.place, shot.mark_step))
  }

  // No other plan for this shot has fewer moves that are too small, or as few with fewer marks, or
  // as few of both with more even moves.
  claim every other: Plan {
    if identical(other.shot, shot)
        and has_fair_holds(other)
        and are_on_track(other.marks, track_of(shot)) {
      score_from(result.marks, 0, shot.gauge) <= score_from(other.marks, 0, shot.gauge)
    }
  }

  track = track_of(shot)
  advice = twos.advise(track, shot.jump_limit, shot.gauge)
  var marks = List<Mark>(), at: Size = 0
  while at < track.size {
    // The marks so far cover just the first `at` frames, and have every key that's among those.
    invariant at <= track.size and marks.sum(mark => mark.hold) == at and follow_on(marks, at)
    invariant every key in shot.keys {
      key.frame > at
        or any mark in marks { mark.frame == key.frame and mark.spot.place == key.place }
    }

    invariant if marks.last() is some(last) and at < track.size {
      may_follow(last, track[at], shot.jump_limit) and is_still_if_paused(last.spot, track[at])
    }

    invariant every mark in marks { takes_advice(mark, track, advice) }
    invariant at == track.size or not is_mid_rest(shot, at + 1)

    hold = hold_at(track, at, shot.jump_limit, advice[at].prefers_two)
    proof hold_suits_keys(shot, track, at, hold)

    // A mark has only what she can see of its spot, so two marks that look alike are equal.
    marks.push(Mark { frame: at + 1, hold, spot: Spot { ..track[at], is_on_ones: false } })
    at += hold
  }

  prove have_keys(marks, shot.keys)
  prove label_keys(marks, shot.keys)
  prove every i in 1..marks.size { is_still_if_paused(marks[i - 1].spot, marks[i].spot) }
  plan = Plan { shot, marks }
  proof advice_is_met(plan, track, advice, 0)
  prove every other: Plan {
    if identical(other.shot, shot) and has_fair_holds(other) and are_on_track(other.marks, track) {
      score_of(advice[0].cost) <= score_from(other.marks, 0, shot.gauge)
    }
  } by {
    advice_is_least(other, track, advice, 0)
  }

  plan
}

pub fn hold_at(track: [Spot], at: Size, limit: Limit, prefers_two: Bool) -> Size {
  require at < track.size
  claim 1 <= result <= track.size - at
  claim is_allowed(track, at, result, limit)
  claim every skipped in at + 1..at + result { not track[skipped].is_key }
  claim if track.get(at + result) is some(next) {
    (result == 1 or is_within(track[at], next, limit))
      and (result <= 2 or next.place == track[at].place)
  }

  if rest_at(track, at) is some(frames) { return frames }
  if prefers_two and twos.may_hold(track, at, limit) { 2 } else { 1 }
}

// The plan that has these very marks, as a shoot has saved them.
pub fn Plan.of(shot: Shot, marks: List<Mark>, moves: List<Move>? = none) -> Plan {
  proved require are_marks_for(marks, shot)
  proved require if moves is some(all) { are_moves_for(all, marks) }
  claim result.shot == shot and result.marks == marks and result.moves == moves

  Plan { shot, marks, moves }
}

// The same marks, to be judged by other limits.
pub fn Plan.with_limits(self, jump_limit: Limit, gauge: Limit) -> Plan {
  claim result.marks == @marks and result.moves == @moves
  claim result.shot.jump_limit == jump_limit and result.shot.gauge == gauge

  var shot = copy @shot
  (shot.jump_limit, shot.gauge) = (jump_limit, gauge)
  Plan { ..self, shot }
}

// The index of the mark that a frame shows.
pub fn Plan.mark_at(self, frame: Frame) -> Size {
  claim if frame <= @shot.frame_count {
    @marks[result].frame <= frame < @marks[result].frame + @marks[result].hold
  }

  @marks.find_last_where(mark => mark.frame <= frame) else panic("the first mark is on frame 1")
}

// How far it is along the arc from a mark to the next, if there is one.
pub fn Plan.next_move(self, index: Size) -> Mm? {
  next = try @marks.get(index + 1)
  next.spot.along - @marks[index].spot.along
}

pub fn Plan.waits_after(self, index: Size) -> Bool { @moves?.get(index) == :wait }

// The arc that's drawn through the marks, in pieces.
pub fn Plan.arcs(self) -> List<Curve> {
  moves = @moves else return @shot.arcs()
  List.filled_by(moves.size, index => {
    (start, end) = (@marks[index].spot.place.point(), @marks[index + 1].spot.place.point())
    match moves[index] {
      :curve(leaving, arriving) => Curve {
        start,
        leaving: leaving.point(),
        arriving: arriving.point(),
        end,
      }
      :wait => Curve { start, leaving: start, arriving: end, end }
    }
  })
}

pub fn Plan.length(self) -> Mm { @marks[@marks.size - 1].spot.along }
