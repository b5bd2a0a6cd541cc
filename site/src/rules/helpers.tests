// Shots for the tests, both written out and generated.
import ./ease { Ease }
import ./measure { Across, MarkStep, Mm, Place, Up }
import ./shot { Frame, Key, Limit, Offset, Shot }

// A shot along a level line, from each key's frame and x.
pub fn level_shot(frame_count: Frame, stops: [(Frame, Across)]) -> Shot {
  keys = stops.map(((frame, x)) => Key { frame, place: Place { x, y: 100.0 } })
  Shot.of(frame_count, keys) else panic("the keys are out of order")
}

// A shot that can be worked out by hand. From A to B it goes 2 mm a frame, which the limit of 6 mm
// lets it hold. From B to C it goes 10 mm a frame, on ones. C then stays for three frames.
pub fn simple_shot() -> Shot { level_shot(15, [(1, 100.0), (9, 116.0), (13, 156.0)]) }

// The same shot, with one key in another place.
pub fn with_key_at(shot: Shot, index: Size, x: Across, y: Up = 100.0) -> Shot {
  var moved = copy shot
  moved.reshape_key(index, Key { ..shot.keys[index], place: Place { x, y } })
  moved
}

pub fn rounded_to(take shot: Shot, step: MarkStep) -> Shot {
  shot.mark_step = step
  shot
}

// Its marks are a third of a millimetre off the whole ones.
pub fn in_thirds() -> Shot { level_shot(13, [(1, 100.0), (13, 120.0)]) }

// It pauses for 10 frames, then for 11, and so on, and each length adds a term to the sum of holds.
pub fn with_pauses(count: Int, frame_count: Frame, move_frames: Int = 4) -> Shot {
  var stops: List<(Frame, Across)> = [(1, 100.0)]
  for pause in 10..10 + count {
    (frame, x) = copy stops[stops.size - 1]
    stops.push((frame + pause, x))
    stops.push((frame + pause + move_frames, x + 10.0))
  }

  var shot = level_shot(frame_count, stops)
  shot.gauge = 6.0
  shot
}

// Rounding by search: of the multiples on either side of each figure, the nearest, or the higher.
pub fn nearest_on_scale(place: Place, step: MarkStep) -> Place {
  [x, y] = [place.x.units, place.y.units].map(figure => {
    List
        .filled_by(21, i => figure + 10 - i)
        .filter(other => other % step.units == 0)
        .min_by(other => (other - figure).abs())
      else panic("a multiple is within a millimetre")
  }) else panic("a place has two figures")

  Place { x: Mm.units(x), y: Mm.units(y) }
}

pub fn key_frames(shot: Shot) -> List<Int> { shot.keys.map(key => Int(key.frame)) }

// The makings of any shot. Generated keys are seldom in order, so each has a number of frames.
pub type Gap = Int where 1 <= it <= 9
pub data Sketch { first: Key, stretches: List<(Gap, Key)>, rest: Gap, limit: Limit, gauge: Limit }

// Most generated places are far apart, so with `shrink` above 1, moves come nearer to the limits.
pub fn Sketch.shot(self, shrink: Int = 1) -> Shot {
  var keys: List<Key> = [Key { ..@first, frame: 1 }], frame = 1
  for (gap, key) in @stretches[..min(@stretches.size, 6)] + [(Gap(5), @first)] {
    frame += gap
    keys.push(Key { ..key, frame })
  }

  for edit key in keys {
    key.place = Place.nearest(key.place.point() / F64(shrink))
    key.leaving = Offset {
      x: key.leaving.x.div(shrink, :down),
      y: key.leaving.y.div(shrink, :down),
    }

    key.arriving = Offset {
      x: key.arriving.x.div(shrink, :down),
      y: key.arriving.y.div(shrink, :down),
    }
  }

  var shot = Shot.of(frame + @rest - 1, keys) else panic("the keys are in order")
  (shot.jump_limit, shot.gauge) = (@limit, @gauge)
  shot
}

// The makings of a stretch that's short enough to try every way of holding it. Its moves are a few
// millimetres long, so that both of her limits come into play.
pub data Stretch { frames: Frames, to: (Tenths, Tenths), bulge: Tenths, ease: Ease, manner: Manner }

pub type Frames = Int where 1 <= it <= 7
pub type Tenths = Int where 1 <= it <= 90

// Two of the cases are alike, so that half of the generated stretches are free to be held.
pub type Manner = free | also_free | on_ones | pause

// Adds a key on `frame`, and shapes the way to it. `stretch.to` is measured from `origin`.
pub fn add_stretch(edit keys: List<Key>, stretch: Stretch, frame: Frame, origin: Place) {
  edit from = keys[keys.size - 1]
  from.leaving = Offset { y: Mm.units(stretch.bulge) }
  (from.ease, from.is_on_ones) = (stretch.ease, stretch.manner == :on_ones)
  end = Place { x: origin.x + Mm.units(stretch.to.0), y: origin.y + Mm.units(stretch.to.1) }
  next = Key { frame, place: if stretch.manner == :pause { from.place } else { end } }
  keys.push(next)
}
