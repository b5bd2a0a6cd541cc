// Generated shoots are carried on again and again, and judged by the rules in README.md.
import ./bend { bent_track }
import ./carrying { Refusal, carried_on }
import ./curve { Curve, Tape }
import ./flags { flag_at }
import ./helpers { Stretch, Tenths, add_stretch }
import ./join { Join }
import ./measure { MarkStep, Mm, Place, to_float }
import ./plan { Mark, Plan }
import ./shot { Key, Shot }
import ./track { Spot, track_of }

const origin = Place { x: 100.0, y: 100.0 }

type Few = Int where 1 <= it <= 6

// She takes some marks, and then replaces every key after those with these stretches.
data Change { taken: Few, stretches: [Stretch; 2], keeps_keys: Bool, rest: Few, limit: Tenths }

fn changed(kept: [Key], frames_taken: Int, change: Change, step: MarkStep) -> Shot {
  var keys: List<Key> = kept, frame = frames_taken
  for stretch in change.stretches[..if change.keeps_keys and kept.size > 1 { 0 } else { 2 }] {
    frame += stretch.frames
    add_stretch(edit keys, stretch, frame, origin)
  }

  var shot = Shot.of(frame + change.rest, keys) else panic("the keys are in order")
  (shot.jump_limit, shot.mark_step) = (Mm.units(change.limit), step)
  shot
}

// The step of each of the four shots.
type Steps = [MarkStep; 4]

const in_tenths: Steps = [0.1, 0.1, 0.1, 0.1]
const mixed: Steps = [0.1, 1.0, 0.5, 0.1]
const in_whole_mm: Steps = [1.0, 1.0, 1.0, 1.0]

// Checks each time that she's allowed to carry on.
fn each_time(changes: [Change], steps: Steps, check: fn(Plan, Size, Plan)) {
  first = Key { frame: 1, place: origin }
  var shoot = Plan(changed([first], 1, changes[0], steps[0]))
  for i, change in changes[1..] {
    taken = min(change.taken, shoot.marks.size)
    frames = shoot.marks[..taken].sum(mark => mark.hold)
    kept = shoot.shot.keys.filter(key => key.frame <= frames)
    latest = changed(kept, frames, change, steps[i + 1])
    plan = carried_on(shoot, taken, latest) catch refusal {
      expect refusal is :long_jump(_, _, _) and shoot.marks[taken - 1].hold > 1
      continue
    }

    check(shoot, taken, plan)
    shoot = plan
  }
}

fn is_short(from: Spot, to: Spot, limit: Mm) -> Bool {
  to.along - from.along <= limit and from.place.squared_gap(to.place) <= limit.units * limit.units
}

// The place on every frame. bend.tests checks the bend itself.
fn track_after(last: Mark, shot: Shot) -> List<Spot> {
  end = last.frame + last.hold - 1
  frame = if last.hold > 2 { end } else { last.frame }
  track = bent_track(Join { shot, frame, stand: last.spot })
  if last.hold != 2 or is_short(last.spot, track[end], shot.jump_limit) { return track }
  bent_track(Join { shot, frame: end, stand: last.spot })
}

// Each way is the frames on which its marks start, from this one on.
fn ways_from(shot: Shot, track: [Spot], frame: Int, stand: Place) -> List<List<Int>> {
  next = shot.keys.first_where(key => key.frame > frame) else return [[frame]]
  key = shot.keys.last_where(key => key.frame <= frame) else panic("a key is on frame 1")
  stays = key.place == next.place and (frame == key.frame or stand == key.place)
  var rests = ways_from(shot, track, if stays { next.frame } else { frame + 1 }, stand)
  if not stays and not key.is_on_ones and frame + 2 <= next.frame {
    if is_short(track[frame - 1], track[frame + 1], shot.jump_limit) {
      rests.append(ways_from(shot, track, frame + 2, stand))
    }
  }

  rests.map(rest => [frame] + rest)
}

// Every way has the same pauses and waits, so it's no matter that those count as small here.
fn score(track: [Spot], way: [Int], gauge: Mm) -> (Int, Int, Int) {
  moves = List.filled_by(way.size - 1, i => (track[way[i] - 1], track[way[i + 1] - 1]))
  (
    moves.count(((from, to)) => {
      to.along - from.along < gauge or from.place.squared_gap(to.place) < gauge.units * gauge.units
    }),
    way.size,
    moves.sum(((from, to)) => (to.along - from.along).units.pow(2)),
  )
}

test "the new marks are on the bent track, and no other way to hold them is better" (
  changes: [Change; 4],
) {
  each_time(changes, each(in_tenths, mixed, in_whole_mm), (shoot, taken, plan) => {
    last = shoot.marks[taken - 1]
    track = track_after(last, plan.shot)
    new = plan.marks[taken..]
    expect plan.marks[..taken] == shoot.marks[..taken]
    expect new.all(mark => mark.spot == Spot { ..track[mark.frame - 1], is_on_ones: false })
    ways = ways_from(plan.shot, track, last.frame + last.hold, last.spot.place)
    chosen = new.map(mark => Int(mark.frame))
    expect ways.has(chosen)
    expect ways.map(way => score(track, way, 0.5)).min() == score(track, chosen, 0.5)
  })
}

test "a move that's taken is drawn as it was, and is too small only if it was" (
  changes: [Change; 4],
) {
  each_time(changes, each(in_tenths, mixed, in_whole_mm), (shoot, taken, plan) => {
    if shoot.moves is not none { expect plan.arcs()[..taken - 1] == shoot.arcs()[..taken - 1] }
    for index in 0..taken - 1 {
      expect (flag_at(plan, index) == :too_small) == (flag_at(shoot, index) == :too_small)
    }
  })
}

// Between two marks, a bent piece is only fitted, so it rounds off a corner. bend.tests checks
// those.
test "the drawn arc goes from mark to mark, and is the planned arc where that isn't bent" (
  changes: [Change; 4],
) {
  each_time(changes, in_tenths, (shoot, taken, plan) => {
    arcs = plan.arcs()
    expect arcs.size == plan.marks.size - 1
    for index, arc in arcs {
      (from, to) = (plan.marks[index], plan.marks[index + 1])
      expect arc.start == from.spot.place.point() and arc.end == to.spot.place.point()
      if index + 1 < taken and shoot.moves is none { expect is_on_arc(arc, shoot.shot, from, to) }
      if index >= taken and plan.marks[taken..=index].any(mark => mark.spot.is_key) {
        expect is_on_arc(arc, plan.shot, from, to)
      }
    }
  })
}

// A piece is pulled aside by the rounding of both its marks, each of which is under 0.75 mm.
test "with rounded marks, the drawn arc goes through each, and stays near the planned one" (
  changes: [Change; 4],
) {
  each_time(changes, each(mixed, in_whole_mm), (_, taken, plan) => {
    for index, arc in plan.arcs() {
      (from, to) = (plan.marks[index], plan.marks[index + 1])
      expect arc.start == from.spot.place.point() and arc.end == to.spot.place.point()
      if index >= taken and plan.marks[taken..=index].any(mark => mark.spot.is_key) {
        (whole, middle) = (plan.shot.arc_after(plan.shot.key_before(from.frame)), arc.at(0.5))
        expect (whole.at(whole.nearest(middle)) - middle).length() < 0.9
      }
    }
  })
}

// The marks, the handles and the distances are each rounded.
fn is_on_arc(piece: Curve, shot: Shot, from: Mark, to: Mark) -> Bool {
  (whole, middle) = (shot.arc_after(shot.key_before(from.frame)), piece.at(0.5))
  (whole.at(whole.nearest(middle)) - middle).length() < 0.15
    and (Tape(piece).length() - to_float(to.spot.along - from.spot.along)).abs() < 0.35
}
