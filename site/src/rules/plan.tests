import ./ease { Preset }
import ./helpers { Sketch, level_shot, rounded_to }
import ./shot { Key }

fn holds(shot: Shot) -> List<Int> { Plan(shot).marks.map(mark => mark.hold) }

// Eight moves of 3 mm.
fn steady(limit: Limit) -> Shot {
  var shot = level_shot(9, [(1, 0.0), (9, 24.0)])
  shot.jump_limit = limit
  shot
}

test "a jump of exactly the limit may follow a hold, and a tenth more may not" {
  expect holds(steady(6.0)) == [2, 2, 2, 2, 1]
  expect holds(steady(5.9)) == [1, 1, 1, 1, 1, 1, 1, 1, 1]
}

test "a hold never runs over a key" {
  expect holds(level_shot(7, [(1, 0.0), (4, 3.0), (7, 6.0)])) == [2, 1, 2, 1, 1]
}

test "an odd frame goes where the move is fastest" {
  var shot = level_shot(8, [(1, 0.0), (8, 12.0)])
  shot.reshape_key(0, Key { ..shot.keys[0], ease: Preset.slow_both.ease })
  expect holds(shot)[0] == 2 and holds(shot)[3] == 2 and holds(shot).size == 5
}

test "a stretch can be kept on ones" {
  var shot = level_shot(9, [(1, 0.0), (5, 4.0), (9, 8.0)])
  shot.reshape_key(0, Key { ..shot.keys[0], is_on_ones: true })
  expect holds(shot) == [1, 1, 1, 1, 2, 2, 1]
}

test "a pause is one hold even on ones, and so are the frames after a last key that's on ones" {
  var shot = level_shot(12, [(1, 0.0), (5, 0.0), (9, 4.0)])
  for index in 0..3 {
    shot.reshape_key(index, Key { ..shot.keys[index], is_on_ones: true })
  }

  expect holds(shot) == [4, 1, 1, 1, 1, 4]
}

test "a pause is one hold, and so are the frames after the last key" {
  expect holds(level_shot(20, [(1, 0.0), (8, 0.0), (12, 4.0)])) == [7, 2, 2, 9]
}

test "a frame shows the mark whose hold it's in" {
  plan = Plan(steady(6.0))
  expect [plan.mark_at(1), plan.mark_at(2), plan.mark_at(3), plan.mark_at(9)] == [0, 0, 1, 4]
  expect plan.next_move(0) == 6.0 and plan.next_move(4) is none and plan.length() == 24.0
}

// Even on a level line, rounding can make a move along the arc differ from the move across.
fn lengths(from: Spot, to: Spot) -> [Mm; 2] { [to.along - from.along, to.place.x - from.place.x] }

// The moves that are too small, and all the moves, with marks at these spots.
fn score(spots: [Spot], gauge: Mm) -> (Int, Int) {
  moves = List.filled_by(spots.size - 1, i => lengths(spots[i], spots[i + 1]))
  (moves.count(move => move.any(length => length < gauge)), moves.size)
}

// Every way through the frames in ones and twos that keeps to the limit.
fn ways(spots: [Spot], limit: Mm) -> List<List<Spot>> {
  if spots.size == 1 { return [[spots[0]]] }
  var rests = ways(spots[1..], limit)
  if spots.size > 2 and lengths(spots[0], spots[2]).all(length => length <= limit) {
    rests.append(ways(spots[2..], limit))
  }

  rests.map(rest => [spots[0]] + rest)
}

// It goes 0.25 mm a frame, so every other frame is a tie to round.
test "a pose isn't held if rounding puts the next mark past the limit in a straight line" {
  var shot = level_shot(9, [(1, 0.0), (9, 2.0)])
  shot.reshape_key(0, Key { ..shot.keys[0], ease: ease.shaped(0, 0, 100, 100) })
  (shot.jump_limit, shot.gauge) = (0.4, 0.1)
  track = track_of(shot)
  expect lengths(track[3], track[5]) == [0.4, 0.6]
  expect holds(shot).all(hold => hold == 1)
}

type Few = Int where 2 <= it <= 12
type Tenths = Int where 1 <= it <= 60

test "no other way has fewer tiny moves, or as few with fewer marks" (
  frames: Few,
  ease: ease.Ease,
  length: Tenths,
  limit: Tenths,
  gauge: Tenths,
) {
  var shot = level_shot(frames, [(1, 0.0), (frames, Mm.units(length * 4))])
  shot.reshape_key(0, Key { ..shot.keys[0], ease })
  (shot.jump_limit, shot.gauge) = (Mm.units(limit), Mm.units(gauge))
  all_ways = ways(track_of(shot), shot.jump_limit)
  chosen = Plan(shot).marks.map(mark => mark.spot)
  expect all_ways.has(chosen)
  expect all_ways.map(way => score(way, shot.gauge)).min() == score(chosen, shot.gauge)
}

test "each mark is where the track is on its first frame" (sketch: Sketch) {
  shot = rounded_to(sketch.shot(shrink: each(1, 40)), each(0.1, 1.0))
  track = track_of(shot)
  marks = Plan(shot).marks
  expect marks.all(mark => mark.spot == Spot { ..track[mark.frame - 1], is_on_ones: false })
  expect marks.last()?.frame == shot.last_key().frame
}

test "a plan with moves of its own is drawn by those, from mark to mark" {
  planned = Plan(level_shot(5, [(1, 0.0), (5, 8.0)]))
  expect planned.arcs() == [planned.shot.arc_after(0)]
  handle = Place { x: 2.0, y: 110.0 }
  bent = Plan.of(planned.shot, planned.marks, moves: List.filled(2, Move.curve(handle, handle)))
  expect bent.arcs().map(arc => (arc.start.x, arc.leaving.y, arc.end.x))
    == [(0.0, 110.0, 4.0), (4.0, 110.0, 8.0)]
}
