// Shots to start from.
import ./ease { Preset }
import ./measure { Place }
import ./shot { Frame, Key, Offset, Part, Shot }

pub fn flourish() -> Shot {
  example("A flourish of the hand", :hand, 72, [
    Key {
      frame: 1,
      place: Place { x: 140.0, y: 110.0 },
      leaving: Offset { x: 8.0, y: 52.0 },
      ease: Preset.slow_out.ease,
    },
    Key {
      frame: 30,
      place: Place { x: 262.0, y: 204.0 },
      arriving: Offset { x: -58.0, y: 0.0 },
      leaving: Offset { x: 48.0, y: 0.0 },
      ease: ease.shaped(33, 40, 67, 76),
    },
    Key {
      frame: 48,
      place: Place { x: 348.0, y: 142.0 },
      arriving: Offset { x: 2.0, y: 36.0 },
      leaving: Offset { x: -2.0, y: -36.0 },
      ease: ease.shaped(30, 42, 55, 100),
    },
    Key { frame: 72, place: Place { x: 294.0, y: 136.0 }, arriving: Offset { x: 4.0, y: -30.0 } },
  ])
}

fn example(title: Str, part: Part, frame_count: Frame, take keys: List<Key>) -> Shot {
  var shot = Shot.of(frame_count, keys) else panic("an example's keys are out of order")
  (shot.title, shot.part, shot.jump_limit, shot.gauge) = (title, part, 12.0, 1.0)
  shot
}
