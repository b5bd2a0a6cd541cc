import ./measure { Across, Place }
import ./shot { Frame, Key, Shot }

// A shot along a level line, from each key's frame and x.
pub fn level_shot(frame_count: Frame, stops: [(Frame, Across)]) -> Shot {
  keys = stops.map(((frame, x)) => Key { frame, place: Place { x, y: 100.0 } })
  Shot.of(frame_count, keys) else panic("the keys are out of order")
}

pub fn key_frames(shot: Shot) -> List<Int> { shot.keys.map(key => Int(key.frame)) }
