// Bends a shot's arc so that it starts where the puppet stands, and is itself again at the next
// key.
import ./curve { Curve, Tape }
import ./join { Join }
import ./measure { Mm, Place, is_rounding_of }
import ./remainder { Remainder }
import ./shot { Frame }
import ./track { Spot, fine_track_of, rounded_spot, shows_keys, shows_stretch, track_of }
import ./vector { Vector }

// The arc from the join to the next key. `gap` is how far the puppet stands from its start.
pub type Bend { remainder: Remainder, stand: Spot, gap: Vector }

pub fn Bend.new(join: Join) -> Bend {
  require join.frame < join.shot.last_key().frame

  remainder = Remainder(join.shot, join.frame)
  gap = remainder.shift_to(join.stand.place)
  Bend { remainder, stand: join.stand, gap }
}

// The part of the bent arc between two of its frames.
pub fn Bend.between(self, first: Frame, last: Frame) -> Curve {
  @remainder.between(first, last, @gap)
}

pub spec fn has_stretches_after(track: [Spot], join: Join) -> Bool {
  keys = join.shot.keys
  every i in 1..keys.size {
    keys[i - 1].frame <= join.frame or shows_stretch(track, keys[i - 1], keys[i])
  }
}

// From the next key on, the places are those of `own`, and so are the distances between them.
spec fn rejoins(track: [Spot], own: [Spot], join: Join) -> Bool {
  key = join.shot.key_after(join.frame) else return true
  track.size == own.size and every at in key.frame - 1..track.size {
    track[at].place == own[at].place
      and track[at].along.units - track[key.frame - 1].along.units
        == own[at].along.units - own[key.frame - 1].along.units
  }
}

// Until the next key or the end, a puppet that's waiting stays where it is.
pub spec fn stays_if_waiting(track: [Spot], join: Join) -> Bool {
  join.end() <= track.size
    and if join.is_waiting() {
      every at in join.frame..join.end() {
        track[at].place == join.stand.place and track[at].along == join.stand.along
      }
    }
}

// The shot's track, bent to start where the puppet stands. Only the frames after the join change,
// and the first of those is at index `join.frame`.
pub fn bent_track(join: Join) -> List<Spot> {
  spec own = track_of(join.shot)
  claim result.size == join.shot.frame_count and shows_keys(result, join.shot.keys)
  claim every at, spot in result { spot.is_on_ones == own[at].is_on_ones }
  claim has_stretches_after(result, join)
  claim rejoins(result, own, join) and stays_if_waiting(result, join)

  // A puppet that's on the shot's rounded place, in a move, goes on by the shot's own places.
  claim if join.stand.place == own[join.frame - 1].place and not join.shot.rests_after(join.frame) {
    every at in join.frame..result.size { result[at].place == own[at].place }
  }

  // Wherever it's on the move between keys, it's on her gauge's scale.
  claim every at in join.frame..result.size {
    fine = fine_bent_track(join)[at]
    is_resting = if at < join.end() { join.is_waiting() } else { join.shot.rests_after(at + 1) }
    result[at].along == fine.along
      and (result[at].is_key
        or is_resting
        or is_rounding_of(result[at].place, fine.place, join.shot.mark_step))
  }

  (planned, fine) = (track_of(join.shot), fine_bent_track(join))
  (end, waits) = (join.end(), join.is_waiting())
  List.filled_by(fine.size, at => {
    if at < join.frame or at >= end { return Spot { ..fine[at], place: planned[at].place } }
    if waits { fine[at] } else { fine[at].rounded_to(join.shot.mark_step) }
  })
}

// The same in tenths of a millimetre, before it's rounded to her step.
pub fn fine_bent_track(join: Join) -> List<Spot> {
  spec own = fine_track_of(join.shot)
  claim result.size == join.shot.frame_count and shows_keys(result, join.shot.keys)
  claim every at, spot in result { spot.is_on_ones == own[at].is_on_ones }
  claim has_stretches_after(result, join)
  claim rejoins(result, own, join)
  claim stays_if_waiting(result, join)

  // Otherwise, a figure with no gap is the shot's own.
  claim every at in join.frame..join.end() {
    (place, at_join) = (own[at].place, own[join.frame - 1])
    if not join.is_waiting() {
      (join.stand.place.x != at_join.place.x or result[at].place.x == place.x)
        and (join.stand.place.y != at_join.place.y or result[at].place.y == place.y)
        and (join.stand.place != rounded_spot(join.shot, join.frame, at_join).place
          or result[at].place == place)
    }
  }

  planned = fine_track_of(join.shot)
  (start, end, stand) = (join.frame, join.end(), join.stand)
  prove every at in start..end - 1 { not planned[at].is_key }

  // A puppet that's on the plan's rounded place has no gap, just as if it were on the arc.
  at_join = planned[start - 1]
  has_gap =
    stand.place != at_join.place and stand.place != rounded_spot(join.shot, start, at_join).place
  between = if join.is_waiting() {
    planned[start..end].map(spot => Spot { ..spot, place: stand.place, along: stand.along })
  } else if has_gap {
    Bend(join).spots(planned[start..end], at_join.place)
  } else {
    moved_along(planned[start..end], stand.along - at_join.along)
  }

  longer = between[between.size - 1].along - planned[end - 1].along
  planned[..start] + between + moved_along(planned[end..], longer)
}

fn moved_along(spots: [Spot], by: Mm) -> List<Spot> {
  spots.map(spot => Spot { ..spot, along: spot.along + by })
}

// `planned` has the frames after the join, as far as the key. That keeps its very place, and so
// does a figure that has no gap.
fn Bend.spots(self, planned: [Spot], at_join: Place) -> List<Spot> {
  claim result.size == planned.size
  claim every i, spot in result {
    own = planned[i]
    spot.is_key == own.is_key
      and spot.is_on_ones == own.is_on_ones
      and (not own.is_key or spot.place == own.place)
      and (@stand.place.x != at_join.x or spot.place.x == own.place.x)
      and (@stand.place.y != at_join.y or spot.place.y == own.place.y)
  }

  tape = Tape.along(t => @remainder.at(t, @gap))
  var spots = List<Spot>()
  for i, own in planned {
    t = @remainder.t_on(@remainder.frame + 1 + i)
    bent = if own.is_key { own.place } else { Place.nearest(@remainder.at(t, @gap)) }
    place = Place {
      x: if @stand.place.x == at_join.x { own.place.x } else { bent.x },
      y: if @stand.place.y == at_join.y { own.place.y } else { bent.y },
    }

    spots.push(Spot { ..own, place, along: @stand.along + measure.to_tenths(tape.distance_at(t)) })
  }

  spots
}
