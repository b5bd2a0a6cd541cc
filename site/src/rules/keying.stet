// Adding and deleting keys. Neither changes any stretch but those that the key is in.
import ./curve { Tape }
import ./ease { Ease }
import ./measure { Place }
import ./shot { Frame, Key, Shot }
import ./track { fine_track_of }
import ./vector { Vector }

pub fn can_add_key(shot: Shot, frame: Frame) -> Bool {
  frame <= shot.frame_count and not shot.keys.any(key => key.frame == frame)
}

spec fn is_same_pose(one: Key, other: Key) -> Bool {
  one.frame == other.frame and one.place == other.place and one.is_on_ones == other.is_on_ones
}

// Between two keys, the new one goes where the puppet already is on that frame. After the last, it
// goes a little further on, where it can be seen and dragged.
pub fn add_key(edit shot: Shot, frame: Frame) {
  claim shot.frame_count == old shot.frame_count
  claim shot.jump_limit == old shot.jump_limit and shot.gauge == old shot.gauge
  claim shot.mark_step == old shot.mark_step
  claim every key in old shot.keys {
    any kept in shot.keys { is_same_pose(kept, key) }
  }

  // It adds just one key, on that frame, unless the frame has one or is past the end.
  claim if frame <= shot.frame_count and every key in old shot.keys { key.frame != frame } {
    shot.keys.size == old shot.keys.size + 1 and any key in shot.keys { key.frame == frame }
  } else {
    identical(shot, old shot)
  }

  // A stretch that's on ones stays so on both sides of it.
  claim every i in 1..old shot.keys.size {
    (from, to) = ((old shot.keys)[i - 1], (old shot.keys)[i])
    if from.frame < frame < to.frame { shot.keys[i].is_on_ones == from.is_on_ones }
  }

  // It's in the same place as a neighbour just if it's added in the middle of a pause.
  claim every i in 1..shot.keys.size {
    if shot.keys.size > old shot.keys.size and shot.keys[i].frame == frame {
      (before, place) = (shot.keys[i - 1].place, shot.keys[i].place)
      after = shot.keys.get(i + 1)?.place
      if after == before { place == before } else { place != before and after != place }
    }
  }

  if not can_add_key(shot, frame) { return }
  index = shot.key_before(frame)
  if index == shot.keys.size - 1 {
    _ = shot.insert_key(key_beyond(shot, frame))
    return
  }

  (from, middle, to) = split(shot, index, frame)
  shot.reshape_key(index, from)
  shot.reshape_key(index + 1, to)
  _ = shot.insert_key(middle)
}

fn key_beyond(shot: Shot, frame: Frame) -> Key {
  arc = shot.arc_after(shot.keys.size - 2)
  heading = arc.end - arc.at(0.95)
  onward = if heading.length() < 1e-6 { Vector { x: 25.0 } } else { heading.with_length(25.0) }
  var place = Place.nearest(arc.end + onward)

  // At the edge of the set there's no further to go, so it goes toward the middle.
  if place == shot.last_key().place {
    place.x = if place.x < 400.0 { place.x + 25.0 } else { place.x - 25.0 }
  }

  Key { frame, place }
}

// The keys at each end of a stretch and one between them, which together keep its arc and its ease.
fn split(shot: Shot, index: Size, frame: Frame) -> (Key, Key, Key) {
  (from, to) = (shot.keys[index], shot.keys[index + 1])
  time = F64(frame - from.frame) / F64(to.frame - from.frame)
  (early, late) = from.ease.split(time)
  arc = shot.arc_after(index)
  tape = Tape(arc)
  t = tape.t_at(tape.length() * from.ease.progress(time))
  (first, second) = arc.split(t)
  place = place_between(from.place, to.place, arc.at(t))
  middle = Key { frame, place, is_on_ones: from.is_on_ones }
  (
    Key { ..from, leaving: from.offset_to(first.leaving), ease: early },
    Key {
      ..middle,
      arriving: middle.offset_to(first.arriving),
      leaving: middle.offset_to(second.leaving),
      ease: late,
    },
    Key { ..to, arriving: to.offset_to(second.arriving) },
  )
}

// A key on its neighbour would make a pause, which drops any loop between them and clears the flags
// there. So one that would land on it goes a tenth of a millimetre aside.
fn place_between(from: Place, to: Place, point: Vector) -> Place {
  if from == to { return from }
  nearest = Place.nearest(point)
  if nearest != from and nearest != to { return nearest }
  [Vector { x: 0.1 }, Vector { x: -0.1 }, Vector { y: 0.1 }, Vector { y: -0.1 }]
      .map(aside => Place.nearest(nearest.point() + aside))
      .filter(place => place != from and place != to)
      .min_by(place => (place.point() - point).length())
    else panic("even a corner of the set has two places beside it")
}

// The joined stretch starts as the first one did, and ends as the second did.
pub fn delete_key(edit shot: Shot, index: Size) {
  claim shot.frame_count == old shot.frame_count
  claim shot.jump_limit == old shot.jump_limit and shot.gauge == old shot.gauge
  claim shot.mark_step == old shot.mark_step
  claim every i, key in old shot.keys {
    i == index or any kept in shot.keys { is_same_pose(kept, key) }
  }

  // It deletes just that key, unless it's the first, or there are only two.
  claim if 0 < index < old shot.keys.size and old shot.keys.size > 2 {
    shot.keys.size == old shot.keys.size - 1
  } else {
    identical(shot, old shot)
  }

  // The other stretches keep their arcs and their eases.
  claim every i, key in old shot.keys {
    i == index or any kept in shot.keys {
      kept == if i + 1 == index { Key { ..key, ease: kept.ease } } else { key }
    }
  }

  if not shot.can_remove_key(index) { return }
  if index < shot.keys.size - 1 {
    ease = Ease { ..shot.keys[index - 1].ease.as_shown(), arriving: shot.keys[index].ease.arriving }
    shot.reshape_key(index - 1, Key { ..shot.keys[index - 1], ease })
  }

  shot.remove_key(index)
}

// The frame between a key and the next on which the puppet is nearest to a point, if there's any.
pub fn frame_near(shot: Shot, index: Size, point: Vector) -> Frame? {
  track = fine_track_of(shot)
  (from, to) = (shot.keys[index].frame, shot.keys[index + 1].frame)
  between = List.filled_by(to - from - 1, i => from + 1 + i)
  Frame.of(try between.min_by(frame => (track[frame - 1].place.point() - point).length()))
}
