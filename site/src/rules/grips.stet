// The things that she can take hold of, and what pulling each one does to the shot.
import ./ease { Handle }
import ./measure { Place }
import ./shot { Key, Offset, Shot }
import ./track { fine_track_of, place_on, places_between }
import ./vector { Vector }

pub type Side = leaving | arriving

// `index` is always a key's. The arc and the ease are those of the stretch after that key.
pub type Grip =
  | key(index: Size)
  | handle(index: Size, side: Side)
  | arc(index: Size, t: F64)
  | frame(index: Size)
  | ease(index: Size, side: Side)

pub fn Grip.index(self) -> Size {
  match self {
    :key(index) | :frame(index) | :handle(index, _) | :arc(index, _) | :ease(index, _) => index
  }
}

// A place has moved by no more than three times the drag, plus 0.2 mm. The figures are in tenths.
spec fn stays_near(was: Place, now: Place, drag: Vector) -> Bool {
  now == was or F64(was.squared_gap(now)).sqrt() <= 30.0 * drag.length() + 2.0
}

// `by` is in millimetres for a key, a handle or the arc, in frames across for a frame, and in
// shares of the graph for an ease. A key that comes within `snap` of a neighbour lands on it, to
// make a pause.
pub fn pull(edit shot: Shot, grip: Grip, by: Vector, snap: F64 = 0.0) {
  // Nothing but a key's own slider on the timeline takes it off its frame.
  claim shot.frame_count == old shot.frame_count and shot.keys.size == old shot.keys.size
  claim every i in 0..shot.keys.size {
    grip == :frame(i) or shot.keys[i].frame == (old shot.keys)[i].frame
  }

  // Nor does anything but the key itself move it to another place.
  claim every i in 0..shot.keys.size {
    grip == :key(i) or shot.keys[i].place == (old shot.keys)[i].place
  }

  // No pull changes her limits, her step, or which stretches are on ones.
  claim shot.jump_limit == old shot.jump_limit and shot.gauge == old shot.gauge
  claim shot.mark_step == old shot.mark_step
  claim every i in 0..shot.keys.size { shot.keys[i].is_on_ones == (old shot.keys)[i].is_on_ones }

  // A stretch's spacing changes only if she pulls one of its own handles, and sees that move.
  claim every i in 0..shot.keys.size {
    (was, now) = ((old shot.keys)[i].ease, shot.keys[i].ease)
    now == was
      or (grip == :ease(i, :leaving) and now.leaving != was.leaving)
      or (grip == :ease(i, :arriving) and now.arriving != was.arriving)
  }

  // A drag on the arc throws no frame of another stretch.
  claim if grip is :arc(index, _)
      and fine_track_of(old shot) returns was
      and fine_track_of(shot) returns now {
    every at in 0..shot.frame_count {
      shot.keys[index].frame < at + 1 < shot.keys[index + 1].frame
        or stays_near(was[at].place, now[at].place, by)
    }
  }

  match grip {
    :key(index) => move_key(edit shot, index, by, snap)
    :handle(index, side) => move_handle(edit shot, index, side, by)
    :arc(index, t) => drag_arc(edit shot, index, t, by)
    :frame(index) => {
      shot.retime_key(index, shot.keys[index].frame + by.x.round().to_int_clamped(-1000, 1000))
    }
    :ease(index, side) => shot.reshape_key(index, with_ease_pulled(shot.keys[index], side, by))
  }
}

fn move_key(edit shot: Shot, index: Size, by: Vector, snap: F64) {
  target = shot.keys[index].place.point() + by
  neighbours = [index - 1, index + 1].filter_map(i => shot.keys.get(i)?.place)
  place = neighbours.first_where(other => (other.point() - target).length() < snap)
    else Place.nearest(target)
  shot.reshape_key(index, Key { ..shot.keys[index], place })
}

pub fn handle_of(key: Key, side: Side) -> Vector {
  key.handle_at(if side == :leaving { key.leaving } else { key.arriving })
}

fn move_handle(edit shot: Shot, index: Size, side: Side, by: Vector) {
  key = copy shot.keys[index]
  shot.reshape_key(index, with_handle(key, side, handle_of(key, side) + by))
}

// Unless the key is a corner, its other handle swings round to stay in line.
pub fn with_handle(key: Key, side: Side, point: Vector) -> Key {
  center = key.place.point()
  other = handle_of(key, if side == :leaving { :arriving } else { :leaving })
  swung = if key.is_corner or point == center {
    other
  } else {
    center + (center - point).with_length((other - center).length())
  }

  match side {
    :leaving => Key { ..key, leaving: key.offset_to(point), arriving: key.offset_to(swung) }
    :arriving => Key { ..key, leaving: key.offset_to(swung), arriving: key.offset_to(point) }
  }
}

// Moves both handles as little as it takes for the point at `t` to follow the pointer. Right beside
// a key that would fling them far off, so there the arc lags instead.
fn drag_arc(edit shot: Shot, index: Size, t: F64, by: Vector) {
  claim every frame in 1..=shot.frame_count {
    shot.keys[index].frame < frame < shot.keys[index + 1].frame
      or stays_near(place_on(old shot, frame), place_on(shot, frame), by)
  }

  held = t.clamp(0.12, 0.88)
  first = 3.0 * held * (1.0 - held) * (1.0 - held)
  second = 3.0 * held * held * (1.0 - held)
  total = first * first + second * second
  (from, to) = (shot.keys[index], shot.keys[index + 1])
  var start = with_handle(from, :leaving, handle_of(from, :leaving) + by * (first / total))
  var end = with_handle(to, :arriving, handle_of(to, :arriving) + by * (second / total))

  // A short handle turns a long way for a small drag. If its partner can't follow without throwing
  // the stretch beyond the key, that stays as it is, and the key becomes a corner.
  if shot.keys.get(index - 1) is some(earlier)
      and is_thrown(places_between(earlier, from), places_between(earlier, start), by) {
    (start.arriving, start.is_corner) = (from.arriving, true)
  }

  if shot.keys.get(index + 2) is some(later)
      and is_thrown(places_between(to, later), places_between(end, later), by) {
    (end.leaving, end.is_corner) = (to.leaving, true)
  }

  // Each neighbouring stretch has passed that check, or has the very arc that it had.
  prove if shot.keys.get(index - 1) is some(earlier) {
    every at, now in places_between(earlier, start) {
      stays_near(places_between(earlier, from)[at], now, by)
    }
  }

  prove if shot.keys.get(index + 2) is some(later) {
    every at, now in places_between(end, later) {
      stays_near(places_between(to, later)[at], now, by)
    }
  }

  shot.reshape_key(index, start)
  shot.reshape_key(index + 1, end)

  prove every i in 0..shot.keys.size {
    identical(
      shot.keys[i],
      if i == index { start } else if i == index + 1 { end } else { (old shot.keys)[i] },
    )
  }
}

// Whether any of a stretch's frames has moved further than a drag on another stretch may move it.
fn is_thrown(was: [Place], now: [Place], drag: Vector) -> Bool {
  require was.size == now.size

  most_tenths = 30.0 * drag.length() + 2.0
  not every at, place in now { F64(was[at].squared_gap(place)).sqrt() <= most_tenths }
}

fn with_ease_pulled(take key: Key, side: Side, by: Vector) -> Key {
  var pulled = key.ease.as_shown()
  edit handle = if side == :leaving { pulled.leaving } else { pulled.arriving }
  handle = Handle.nearest(handle.point() + by)
  if pulled != key.ease.as_shown() { key.ease = pulled }
  key
}
