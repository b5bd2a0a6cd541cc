// A shot is everything that the animator decides: its length, its key poses and her limits.
import json { Json }
import ./curve { Curve }
import ./ease { Ease, Preset }
import ./measure { MarkStep, Mm, Place }
import ./vector { Vector }

pub const max_frames = 600

// Frames are counted from 1, as on an exposure sheet.
pub type Frame = Int where 1 <= it <= max_frames, "A shot has 1 to 600 frames."
pub type Rate = Int where 1 <= it <= 60, "The rate is 1 to 60 frames a second."
pub type Limit = Mm where 0.1 <= it <= 100.0, "Enter 0.1 to 100 mm."

pub table Part | label: Str {
  hand         | "Hand"
  head         | "Head"
}

type Reach = Mm where -800.0 <= it <= 800.0

// Where a handle of the arc is, measured from its key, so that it goes wherever the key does.
pub data Offset { x: Reach = 0.0, y: Reach = 0.0 }
pub Offset is Json

pub data Key {
  frame: Frame,
  place: Place,
  arriving: Offset = Offset {},
  leaving: Offset = Offset {},
  // The arc may change direction sharply at a corner. Elsewhere the two handles turn together.
  is_corner: Bool = false,
  // These two are about the stretch from this key to the next.
  ease: Ease = Preset.even.ease,
  is_on_ones: Bool = false,
}

pub Key is Json

// Other modules can't write `keys` or `frame_count`, so only the methods here can move a key to
// another frame, and only `retime_key` does.
pub type Shot {
  pub title: Text = "",
  pub part: Part = :hand,
  pub rate: Rate = 24,
  // The longest jump that may follow a pose that's held for two frames.
  pub jump_limit: Limit = 6.0,
  // The smallest move that the pointer gauge can show.
  pub gauge: Limit = 0.5,
  pub mark_step: MarkStep = 0.1,
  pub readonly frame_count: Frame,
  pub readonly keys: List<Key>,
}
  claim are_in_order(@keys, @frame_count)

pub Shot is Json

// The first key opens the shot, each has a later frame than the one before, and none is cut off.
pub fn are_in_order(keys: [Key], frame_count: Frame) -> Bool {
  keys.size >= 2 and keys[0].frame == 1 and every later in 0..keys.size {
    keys[later].frame <= frame_count
      and every earlier in 0..later { keys[earlier].frame < keys[later].frame }
  }
}

pub fn Shot.of(frame_count: Frame, take keys: List<Key>) -> Shot? {
  if not are_in_order(keys, frame_count) { return none }
  Shot { frame_count, keys }
}

// Her step, jump limit and gauge, which are the settings that a shot's marks are made for.
pub data Rig { mark_step: MarkStep, jump_limit: Limit, gauge: Limit }
pub Rig is Json

pub fn Shot.rig(self) -> Rig {
  Rig { mark_step: @mark_step, jump_limit: @jump_limit, gauge: @gauge }
}

pub fn Shot.set_rig(edit self, rig: Rig) {
  (@mark_step, @jump_limit, @gauge) = (rig.mark_step, rig.jump_limit, rig.gauge)
}

// Keys have letters, so that they aren't mistaken for marks or frames. After Z comes A2.
pub fn key_name(index: Size) -> Text {
  letter = Char(u8(65 + index % 26))
  if index < 26 { "{letter}" } else { "{letter}{index / 26 + 1}" }
}

pub fn Shot.last_key(self) -> Key { @keys[@keys.size - 1] }

// The index of the last key at or before a frame.
pub fn Shot.key_before(self, frame: Frame) -> Size {
  @keys.find_last_where(key => key.frame <= frame) else panic("the first key is on frame 1")
}

// The first key after a frame, if there is one.
pub fn Shot.key_after(self, frame: Frame) -> read Key? { @keys.get(@key_before(frame) + 1) }

// Whether the puppet is to stay at a key after this frame, in a pause or at the end.
pub fn Shot.rests_after(self, frame: Frame) -> Bool {
  next = @key_after(frame) else return true
  next.place == @keys[@key_before(frame)].place
}

// Refuses to cut off a key. Frames that are added go at the end, where the last pose is held.
pub fn Shot.set_frame_count(edit self, count: Frame) -> Bool {
  claim result == every key in old @keys { key.frame <= count }
  claim identical(self, Shot {
    ..old self,
    frame_count: if result { count } else { old @frame_count },
  })

  if count < @last_key().frame { return false }
  @frame_count = count
  true
}

// The first and the last frame that a key could be moved to.
pub fn Shot.room_for(self, index: Size) -> (Int, Int) {
  require index < @keys.size

  if index == 0 { return (1, 1) }
  last = if index + 1 < @keys.size { @keys[index + 1].frame - 1 } else { @frame_count }
  (@keys[index - 1].frame + 1, last)
}

// Moves a key as near to a frame as its neighbours allow.
pub fn Shot.retime_key(edit self, index: Size, frame: Int) {
  require index < @keys.size
  claim @frame_count == old @frame_count and @keys.size == old @keys.size
  claim every i in 0..@keys.size { i == index or @keys[i] == (old @keys)[i] }
  claim @keys[index] == Key { ..(old @keys)[index], frame: @keys[index].frame }

  // It goes to that very frame, if that leaves the keys in order.
  claim if 0 < index
      and (old @keys)[index - 1].frame < frame <= @frame_count
      and every later in (old @keys)[index + 1..] { frame < later.frame } {
    @keys[index].frame == frame
  }

  (first, last) = @room_for(index)
  @keys[index].frame = frame.clamp(first, last)
}

// Changes anything about a key but its frame.
pub fn Shot.reshape_key(edit self, index: Size, key: Key) {
  require index < @keys.size
  claim @frame_count == old @frame_count and @keys.size == old @keys.size
  claim every i in 0..@keys.size { @keys[i].frame == (old @keys)[i].frame }
  claim every i in 0..@keys.size {
    @keys[i] == if i == index { Key { ..key, frame: @keys[i].frame } } else { (old @keys)[i] }
  }

  @keys[index] = Key { ..key, frame: @keys[index].frame }
}

// Refuses a frame that's past the end, or that has a key already.
pub fn Shot.insert_key(edit self, key: Key) -> Bool {
  claim result
    == (key.frame <= @frame_count and every other in old @keys { other.frame != key.frame })
  claim @frame_count == old @frame_count
  claim if result {
    at = (old self).key_before(key.frame) + 1
    @keys == (old @keys)[..at] + [key] + (old @keys)[at..]
  } else {
    identical(self, old self)
  }

  before = @key_before(key.frame)
  if key.frame > @frame_count or @keys[before].frame == key.frame { return false }
  @keys.insert(before + 1, key)
  true
}

// The first key opens the shot, and a move needs two.
pub fn Shot.can_remove_key(self, index: Size) -> Bool { 0 < index < @keys.size and @keys.size > 2 }

pub fn Shot.remove_key(edit self, index: Size) {
  require @can_remove_key(index)
  claim @frame_count == old @frame_count
  claim @keys == (old @keys)[..index] + (old @keys)[index + 1..]

  _ = @keys.remove(index)
}

// A handle stops at the edge of the set, which keeps the whole arc on it.
pub fn Key.handle_at(self, offset: Offset) -> Vector {
  Place.nearest(
    @place.point() + Vector { x: measure.to_float(offset.x), y: measure.to_float(offset.y) }
  ).point()
}

// The offset that puts one of this key's handles at a point.
pub fn Key.offset_to(self, point: Vector) -> Offset {
  place = Place.nearest(point)
  Offset { x: place.x - @place.x, y: place.y - @place.y }
}

// The arc between two keys. Two keys in one place make a pause, whatever their handles say.
pub fn arc_between(from: Key, to: Key) -> Curve {
  (start, end) = (from.place.point(), to.place.point())
  if from.place == to.place { return Curve { start, leaving: start, arriving: end, end } }
  Curve { start, leaving: from.handle_at(from.leaving), arriving: to.handle_at(to.arriving), end }
}

// The arc from a key to the next.
pub fn Shot.arc_after(self, index: Size) -> Curve { arc_between(@keys[index], @keys[index + 1]) }

pub fn Shot.arcs(self) -> List<Curve> { List.filled_by(@keys.size - 1, index => @arc_after(index)) }
