// Shots to start from.
import ./ease { Preset }
import ./measure { Place }
import ./shot { Frame, Key, Offset, Part, Rate, Rig, Shot }

pub fn flourish() -> Shot {
  example("A flourish of the hand", :hand, 72, [
    Key {
      frame: 1,
      place: Place { x: 140.0, y: 110.0 },
      leaving: Offset { x: 8.0, y: 52.0 },
      ease: Preset.slow_out.ease,
    },
    Key {
      frame: 30,
      place: Place { x: 262.0, y: 204.0 },
      arriving: Offset { x: -58.0, y: 0.0 },
      leaving: Offset { x: 48.0, y: 0.0 },
      ease: ease.shaped(33, 40, 67, 76),
    },
    Key {
      frame: 48,
      place: Place { x: 348.0, y: 142.0 },
      arriving: Offset { x: 2.0, y: 36.0 },
      leaving: Offset { x: -2.0, y: -36.0 },
      ease: ease.shaped(30, 42, 55, 100),
    },
    Key { frame: 72, place: Place { x: 294.0, y: 136.0 }, arriving: Offset { x: 4.0, y: -30.0 } },
  ])
}

// He lifts his chin, bows, stays down for a moment, and rises.
pub fn bow() -> Shot {
  low = Place { x: 292.0, y: 132.0 }
  example("Kašpárek takes a bow", :head, 72, [
    Key {
      frame: 1,
      place: Place { x: 220.0, y: 196.0 },
      leaving: Offset { x: -6.0, y: 2.0 },
      ease: Preset.slow_both.ease,
    },
    Key {
      frame: 13,
      place: Place { x: 200.0, y: 212.0 },
      arriving: Offset { x: 4.0, y: -7.0 },
      leaving: Offset { x: 50.0, y: 12.0 },
      is_corner: true,
      ease: Preset.slow_both.ease,
    },
    Key { frame: 35, place: low, arriving: Offset { x: 2.0, y: 44.0 }, is_corner: true },
    Key {
      frame: 46,
      place: low,
      leaving: Offset { x: -14.0, y: 24.0 },
      is_corner: true,
      ease: Preset.slow_both.ease,
    },
    Key { frame: 66, place: Place { x: 234.0, y: 186.0 }, arriving: Offset { x: 24.0, y: -6.0 } },
  ])
}

// The hand winds up, strikes and bounces.
pub fn knock() -> Shot {
  example("A knock on the table", :hand, 48, [
    Key {
      frame: 1,
      place: Place { x: 190.0, y: 120.0 },
      leaving: Offset { x: 18.0, y: 30.0 },
      ease: Preset.slow_both.ease,
    },
    Key {
      frame: 23,
      place: Place { x: 280.0, y: 190.0 },
      arriving: Offset { x: -40.0, y: -12.0 },
      leaving: Offset { x: -70.0, y: 16.0 },
      is_corner: true,
      ease: ease.shaped(50, 6, 80, 45),
    },
    Key {
      frame: 33,
      place: Place { x: 150.0, y: 100.0 },
      arriving: Offset { x: 4.0, y: 50.0 },
      leaving: Offset { x: -4.0, y: 14.0 },
      is_corner: true,
      ease: Preset.slow_in.ease,
    },
    Key { frame: 43, place: Place { x: 126.0, y: 108.0 }, arriving: Offset { x: 4.0, y: 12.0 } },
  ])
}

// A plain move to begin with. It keeps the part, the rate and the rig of the shot that she had.
pub fn straight_move(like: Shot) -> Shot {
  var shot = example("", like.part, 25, [
    Key { frame: 1, place: Place { x: 180.0, y: 150.0 }, leaving: Offset { x: 30.0 } },
    Key { frame: 25, place: Place { x: 270.0, y: 150.0 }, arriving: Offset { x: -30.0 } },
  ])

  shot.rate = like.rate
  shot.set_rig(like.rig())
  shot
}

pub fn all() -> List<Shot> { [flourish(), bow(), knock()] }

fn example(title: Str, part: Part, frame_count: Frame, take keys: List<Key>) -> Shot {
  var shot = Shot.of(frame_count, keys) else panic("an example's keys are out of order")
  (shot.title, shot.part, shot.jump_limit, shot.gauge) = (title, part, 12.0, 1.0)
  shot
}

test "a straight move keeps her part, rate and rig" (part: Part, rate: Rate, rig: Rig) {
  var hers = flourish()
  (hers.part, hers.rate) = (part, rate)
  hers.set_rig(rig)
  straight = straight_move(hers)
  expect straight.part == part and straight.rate == rate and straight.rig() == rig
}
