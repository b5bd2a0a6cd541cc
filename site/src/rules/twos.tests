// The page's holds are compared with every way to shoot a short shot. The ways and their scores are
// worked out here from README.md, with none of the rules' own helpers.
import ./ease
import ./helpers { Stretch, Tenths, add_stretch, level_shot }
import ./measure { Place }
import ./plan { Plan }
import ./shot { Key, Offset, Shot }
import ./track { track_of }

// The distance along the arc in tenths of a millimetre, and the square of the straight one.
fn distances(from: Spot, to: Spot) -> (Int, Int) {
  (across, up) = ((to.place.x - from.place.x).units, (to.place.y - from.place.y).units)
  ((to.along - from.along).units, across * across + up * up)
}

// Each way is the frames on which its marks start, from this one on.
fn ways_from(shot: Shot, track: [Spot], frame: Int) -> List<List<Int>> {
  next = shot.keys.first_where(key => key.frame > frame) else return [[frame]]
  key = shot.keys.last_where(key => key.frame <= frame) else panic("a key is on frame 1")
  var rests = ways_from(shot, track, if key.place == next.place { next.frame } else { frame + 1 })
  if key.place != next.place and not key.is_on_ones and frame + 2 <= next.frame {
    (along, squared) = distances(track[frame - 1], track[frame + 1])
    limit = shot.jump_limit.units
    if along <= limit and squared <= limit * limit {
      rests.append(ways_from(shot, track, frame + 2))
    }
  }

  rests.map(rest => [frame] + rest)
}

// The moves that are too small, the marks, and how far apart the sizes of the moves are.
fn score(shot: Shot, track: [Spot], way: [Int]) -> (Int, Int, Int) {
  moves = List
    .filled_by(way.size - 1, i => (track[way[i] - 1], track[way[i + 1] - 1]))
    .filter(((from, to)) => not (from.is_key and to.is_key and from.place == to.place))
    .map(((from, to)) => distances(from, to))
  gauge = shot.gauge.units
  (
    moves.count(((along, squared)) => along < gauge or squared < gauge * gauge),
    way.size,
    moves.sum(one => moves.sum(other => (one.0 - other.0) * (one.0 - other.0))),
  )
}

fn short_shot(stretches: [Stretch]) -> Shot {
  origin = Place { x: 0.0, y: 0.0 }
  var keys: List<Key> = [Key { frame: 1, place: origin }], frame = 1
  for stretch in stretches {
    frame += stretch.frames
    add_stretch(edit keys, stretch, frame, origin)
  }

  Shot.of(frame + 2, keys) else panic("the keys are in order")
}

test "over several curved stretches, no way beats the page's on all three counts" (
  stretches: [Stretch; 3],
  limit: Tenths,
  gauge: Tenths,
) {
  var shot = short_shot(stretches)
  (shot.jump_limit, shot.gauge) = (Mm.units(limit), Mm.units(gauge).div(3, :up))
  shot.mark_step = each(0.1, 0.5, 1.0)
  track = track_of(shot)
  ways = ways_from(shot, track, 1)
  chosen = Plan(shot).marks.map(mark => mark.frame)
  expect ways.has(chosen)
  expect ways.map(way => score(shot, track, way)).min() == score(shot, track, chosen)
}

fn move_lengths(shot: Shot) -> Text {
  marks = Plan(shot).marks
  List.filled_by(marks.size - 1, i => "{marks[i + 1].spot.along - marks[i].spot.along}").join(" ")
}

// The first ease has gone 44% of the way after two frames of the three, and the second mirrors it.
test "of two ways with as many marks, the more even is taken, whichever end is the faster" {
  var shot = level_shot(4, [(1, 0.0), (4, 6.0)])
  shot.reshape_key(0, Key { ..shot.keys[0], ease: ease.shaped(33, 0, 67, 33) })
  expect move_lengths(shot) == "2.7 3.3"
  shot.reshape_key(0, Key { ..shot.keys[0], ease: ease.shaped(33, 67, 67, 100) })
  expect move_lengths(shot) == "3.3 2.7"
}

test "a pose isn't held if the arc turns back, so that the gauge couldn't see the next move" {
  var shot = level_shot(3, [(1, 10.0), (3, 10.3)])
  shot.reshape_key(0, Key { ..shot.keys[0], leaving: Offset { y: 4.5 } })
  expect move_lengths(shot) == "2.0 2.0"
  shot.gauge = 0.3
  expect move_lengths(shot) == "4.0"
}
