import ./helpers { level_shot }
import ./measure { Across, Place }

fn standing(shot: Shot, frame: Frame, x: Across) -> Join {
  Join { shot, frame, stand: Spot { place: Place { x, y: 100.0 }, along: 0.0 } }
}

fn pausing() -> Shot { level_shot(12, [(1, 100.0), (6, 100.0), (8, 108.0)]) }

test "a puppet waits in a pause only if it stands there, and stops short of the next key" {
  join = standing(pausing(), 3, 100.0)
  expect join.is_waiting() and join.end() == 6 and join.last_frame_of_wait() == 5
  expect not standing(pausing(), 3, 101.0).is_waiting()
  expect not standing(pausing(), 6, 100.0).is_waiting()
}

test "with no key left, a puppet waits wherever it stands, to the shot's last frame" {
  join = standing(pausing(), 8, 101.0)
  expect join.is_waiting() and join.end() == 12 and join.last_frame_of_wait() == 12
}
