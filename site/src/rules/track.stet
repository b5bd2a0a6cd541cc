// Where the puppet would be on every frame, if it were moved between all of them.
import json { Json }
import ./curve { Curve, Tape }
import ./ease { Ease }
import ./measure { MarkStep, Mm, Place, is_rounding_of }
import ./shot { Frame, Key, Shot, arc_between }

pub type Along = Mm where it >= 0.0

pub data Spot {
  place: Place,
  // How far this is along the arc, from the first key.
  along: Along,
  is_key: Bool = false,
  is_on_ones: Bool = false,
}

pub Spot is Json { skip is_on_ones }

// Each key's frame has that key's place, and no other frame is marked as a key.
pub spec fn shows_keys(spots: [Spot], keys: [Key]) -> Bool {
  every key in keys {
    key.frame <= spots.size
      and spots[key.frame - 1].is_key
      and spots[key.frame - 1].place == key.place
  }
    and every at, spot in spots {
      if spot.is_key {
        any key in keys { key.frame == at + 1 }
      }
    }
}

// A stretch's frames are on ones just if she asked for that, and a pause goes no way along the arc.
pub spec fn shows_stretch(spots: [Spot], from: Key, to: Key) -> Bool {
  to.frame <= spots.size
    and (from.place != to.place or spots[from.frame - 1].along == spots[to.frame - 1].along)
    and every at in from.frame - 1..to.frame - 1 { spots[at].is_on_ones == from.is_on_ones }
}

// A key keeps its place, and the distance along the arc stays in tenths.
pub fn Spot.rounded_to(self, step: MarkStep) -> Spot {
  if @is_key { self } else { Spot { ..self, place: @place.rounded_to(step) } }
}

// The spots that she'd set, so these are what holds and flags go by. Frame 1's is at index 0.
pub fn track_of(shot: Shot) -> List<Spot> {
  claim result.size == shot.frame_count
  claim shows_keys(result, shot.keys)
  claim every i in 1..shot.keys.size { shows_stretch(result, shot.keys[i - 1], shot.keys[i]) }
  claim if shot.mark_step == 0.1 { result == fine_track_of(shot) }

  // Only the places between keys change, and not where the puppet rests.
  claim every at, spot in result {
    fine = fine_track_of(shot)[at]
    spot.along == fine.along
      and if spot.is_key or shot.rests_after(at + 1) {
        spot == fine
      } else {
        is_rounding_of(spot.place, fine.place, shot.mark_step)
      }
  }

  fine = fine_track_of(shot)
  List.filled_by(fine.size, at => rounded_spot(shot, at + 1, fine[at]))
}

// A frame's spot is rounded to her step only if the puppet is on the move.
pub fn rounded_spot(shot: Shot, frame: Frame, fine: Spot) -> Spot {
  if shot.rests_after(frame) { fine } else { fine.rounded_to(shot.mark_step) }
}

// A frame's place goes by nothing but the keys on either side of it.
pub spec fn place_on(shot: Shot, frame: Frame) -> Place {
  from = shot.keys[shot.key_before(frame)]
  to = shot.key_after(frame) else return from.place
  if frame == from.frame { from.place } else { places_between(from, to)[frame - from.frame - 1] }
}

// The spots on the arc itself, to a tenth of a millimetre.
pub fn fine_track_of(shot: Shot) -> List<Spot> {
  claim result.size == shot.frame_count
  claim shows_keys(result, shot.keys)
  claim every i in 1..shot.keys.size { shows_stretch(result, shot.keys[i - 1], shot.keys[i]) }
  claim every at, spot in result { spot.place == place_on(shot, at + 1) }

  var spots = List<Spot>(), along: Mm = 0.0
  for index, key in shot.keys {
    invariant spots.size
      == if index < shot.keys.size { shot.keys[index].frame - 1 } else { shot.frame_count }
    invariant if 0 < index < shot.keys.size {
      (from, to) = (shot.keys[index - 1], shot.keys[index])
      (from.place != to.place or spots[from.frame - 1].along == along)
        and every at in from.frame - 1..spots.size { spots[at].is_on_ones == from.is_on_ones }
    }

    spots.push(Spot { place: key.place, along, is_key: true, is_on_ones: key.is_on_ones })
    if shot.keys.get(index + 1) is some(next) {
      tape = Tape(arc_between(key, next))
      spots.append(in_betweens(key, next, tape, along))
      if next.place != key.place { along += measure.to_tenths(tape.length()) }
    } else {
      spots.grow_by(shot.frame_count - key.frame, Spot { place: key.place, along })
    }
  }

  spots
}

fn in_betweens(from: Key, to: Key, tape: Tape, start: Mm) -> List<Spot> {
  require from.frame < to.frame
  claim result.size == to.frame - from.frame - 1
  claim every spot in result { not spot.is_key and spot.is_on_ones == from.is_on_ones }

  stops_along(arc_between(from, to), tape, from.ease, to.frame - from.frame).map(stop => {
    Spot { place: stop.place, along: start + stop.distance, is_on_ones: from.is_on_ones }
  })
}

// The puppet's place on each frame between two keys, in tenths.
pub fn places_between(from: Key, to: Key) -> List<Place> {
  require from.frame < to.frame

  arc = arc_between(from, to)
  stops_along(arc, Tape(arc), from.ease, to.frame - from.frame).map(stop => stop.place)
}

data Stop { place: Place, distance: Mm }

// The ease says how far along the arc each frame is, and the tape finds that place.
fn stops_along(arc: Curve, tape: Tape, ease: Ease, frames: Frame) -> List<Stop> {
  claim never panics
  claim result.size == frames - 1

  List.filled_by(frames - 1, i => {
    distance = tape.length() * ease.progress(F64(i + 1) / F64(frames))
    Stop {
      place: Place.nearest(arc.at(tape.t_at(distance))),
      distance: measure.to_tenths(distance),
    }
  })
}

// How long the puppet rests at a key: until the next key if that's in the same place, or until the
// end if there isn't one. It's none if the puppet moves on, or if this frame has no key.
pub fn rest_at(track: [Spot], at: Size) -> Size? {
  require at < track.size

  if not track[at].is_key { return none }
  for next in at + 1..track.size {
    if not track[next].is_key { continue }
    is_still = track[next].place == track[at].place and track[next].along == track[at].along
    return if is_still { next - at } else { none }
  }

  track.size - at
}

// Two keys in one place. She means the puppet to stay, so there's no move to set.
pub fn is_pause(from: Spot, to: Spot) -> Bool {
  from.is_key and to.is_key and from.place == to.place
}

// A jump is measured along the arc. Rounding can leave two marks a hair further apart than that,
// so the straight line between them has to pass too.
pub fn is_within(from: Spot, to: Spot, limit: Mm) -> Bool {
  to.along - from.along <= limit and from.place.squared_gap(to.place) <= limit.units * limit.units
}

// A gauge only sees the straight line, which is far shorter than the arc where that doubles back.
pub fn is_below(from: Spot, to: Spot, gauge: Mm) -> Bool {
  to.along - from.along < gauge or from.place.squared_gap(to.place) < gauge.units * gauge.units
}
