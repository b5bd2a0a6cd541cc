import ./helpers { Sketch, level_shot, nearest_on_scale, rounded_to }
import ./measure { Across, Up, to_float }
import ./shot { Key, Offset, Shot }
import ./ease

fn standing(x: Across, y: Up) -> Spot { Spot { place: Place { x, y }, along: 50.0 } }

fn track_from(shot: Shot, frame: Frame, stand: Spot) -> List<Spot> {
  bent_track(Join { shot, frame, stand })
}

fn figures(spots: [Spot]) -> List<Text> {
  spots.map(spot => "{spot.place.x} {spot.place.y} {spot.along}")
}

test "the gap closes as the distance to the next key is covered, and distances go on" {
  shot = level_shot(7, [(1, 100.0), (5, 112.0), (6, 120.0)])
  expect figures(track_from(shot, 2, standing(103.0, 112.0))[2..]) == [
    "106.0 108.0 55.0", "109.0 104.0 60.0", "112.0 100.0 65.0", "120.0 100.0 73.0",
    "120.0 100.0 73.0",
  ]
}

test "in a pause somewhere else, the gap closes frame by frame, whatever the ease" {
  var shot = level_shot(5, [(1, 100.0), (5, 100.0)])
  shot.reshape_key(0, Key { ..shot.keys[0], ease: ease.Preset.slow_both.ease })
  expect figures(track_from(shot, 2, standing(106.0, 100.0))[2..])
    == ["104.0 100.0 52.0", "102.0 100.0 54.0", "100.0 100.0 56.0"]
}

test "a large gap closes evenly over a distance of only a tenth or two" {
  shot = level_shot(11, [(1, 100.0), (11, 100.2)])
  expect track_from(shot, 6, standing(100.1, 150.0))[6..].map(spot => "{spot.place.y}")
    == ["140.0", "130.0", "120.0", "110.0", "100.0"]
}

// Over 0.05 mm is left, but both ends of it round to the same figure.
test "frames are counted if the plan's figures show no distance to the key" {
  var shot = level_shot(9, [(1, 0.2), (4, 0.3), (9, 0.2)])
  end = Place { x: 0.2, y: 0.1 }
  shot.reshape_key(0, Key { frame: 1, place: end })
  shot.reshape_key(1, Key {
    frame: 4,
    place: Place { x: 0.3, y: 0.0 },
    leaving: Offset { y: 0.2 },
    ease: ease.shaped(30, 6, 0, 27),
  })

  shot.reshape_key(2, Key { frame: 9, place: end, arriving: Offset { x: 0.1 } })
  planned = track_of(shot)
  expect planned[6].along == planned[8].along
  expect track_from(shot, 7, standing(0.0, 100.1))[7].place.y == 50.1
}

test "with no key left, the puppet stays where it is" {
  shot = level_shot(6, [(1, 100.0), (3, 104.0)])
  expect figures(track_from(shot, 4, standing(120.0, 90.0))[4..])
    == ["120.0 90.0 50.0", "120.0 90.0 50.0"]
}

// The plan goes down to the floor and along it, and the puppet is on the floor already.
test "a bent arc stops at the edge of the set, and is measured along that" {
  var shot = level_shot(5, [(1, 0.0), (5, 200.0)])
  shot.reshape_key(1, Key {
    frame: 5,
    place: Place { x: 200.0, y: 0.0 },
    arriving: Offset { x: -200.0 },
  })

  bent = track_from(shot, 1, standing(0.0, 0.0))[1..]
  expect bent.all(spot => spot.place.y == 0.0 and spot.along == 50.0 + spot.place.x)
}

// This works out README.md's rule from the track's figures in tenths, so a share is only as exact
// as those.
test "each frame has the plan's place, plus its share of the gap" (
  sketch: Sketch,
  frame: helpers.Gap,
  place: Place,
) {
  shot = sketch.shot(shrink: each(1, 10))
  join = min(frame, shot.last_key().frame - 1)
  key = shot.keys[shot.key_before(join) + 1].frame
  (planned, bent) = (track_of(shot), track_from(shot, join, Spot { place, along: 0.0 }))
  gap = place.point() - planned[join - 1].place.point()
  whole = to_float(planned[key - 1].along - planned[join - 1].along)
  for at in join..key {
    (share, doubt) = if whole == 0.0 {
      (F64(key - 1 - at) / F64(key - join), 0.0)
    } else {
      (to_float(planned[key - 1].along - planned[at].along) / whole, 0.2 / whole)
    }

    wanted = Place.nearest(planned[at].place.point() + gap * share)
    expect (bent[at].place.point() - wanted.point()).length() <= 0.15 + gap.length() * doubt
  }

  for at in key..bent.size {
    expect bent[at].place == planned[at].place
    expect bent[at].along - bent[key - 1].along == planned[at].along - planned[key - 1].along
  }
}

// The puppet stands a little way from the plan, so it's often on the rounded place or on the arc.
type Nudge = Int where -3 <= it <= 3

test "the bent track is the one in tenths, rounded, with no gap from the rounded place" (
  sketch: Sketch,
  frame: helpers.Gap,
  nudge: (Nudge, Nudge),
) {
  fine = sketch.shot(shrink: 10)
  shot = rounded_to(fine, each(0.5, 1.0))
  join = min(frame, shot.frame_count - 1)
  (on_arc, on_scale) = (track_of(fine)[join - 1].place, track_of(shot)[join - 1].place)
  aside = Place.nearest(on_scale.point() + Vector { x: F64(nudge.0), y: F64(nudge.1) } / 10.0)
  stand = Spot { place: each(on_arc, on_scale, aside), along: 50.0 }
  in_tenths = track_from(fine, join, Spot {
    ..stand,
    place: if stand.place == on_scale { on_arc } else { stand.place },
  })

  key = shot.keys.first_where(other => other.frame > join)?.frame else shot.frame_count
  for at, spot in track_from(shot, join, stand)[join..] {
    own = in_tenths[join + at]
    place = if join + at >= key {
      track_of(shot)[join + at].place
    } else if own.is_key or Join { shot, frame: join, stand }.is_waiting() {
      own.place
    } else {
      nearest_on_scale(own.place, shot.mark_step)
    }

    expect spot == Spot { ..own, place }
  }
}

fn arch(frames: Frame) -> Shot {
  var shot = level_shot(frames, [(1, 100.0), (frames, 300.0)])
  shot.reshape_key(0, Key { ..shot.keys[0], leaving: Offset { y: 300.0 } })
  shot
}

// Both have their join a third of the way. The finer one's straight moves add up to its arc.
test "distances are along the bent arc, however few frames are on it" {
  stand = standing(60.0, 180.0)
  points =
    [stand.place.point()] + track_from(arch(91), 31, stand)[31..].map(spot => spot.place.point())
  walked = List.filled_by(60, i => (points[i + 1] - points[i]).length()).sum()
  expect (to_float(track_from(arch(4), 2, stand)[3].along) - 50.0 - walked).abs() < 0.15
}

test "the part between two frames follows the bent arc" {
  stand = standing(60.0, 180.0)
  part = Bend(Join { shot: arch(4), frame: 2, stand }).between(2, 3)
  for spot in track_from(arch(91), 31, stand)[31..61] {
    point = spot.place.point()
    expect (part.at(part.nearest(point)) - point).length() < 0.5
  }
}
