// When she carries on, the join is where the marks that she has taken meet the open shot.
import ./shot { Frame, Shot }
import ./track { Spot }

// On `frame`, which she has taken, the puppet is at `stand`. The later frames are to follow `shot`.
pub data Join { shot: Shot, frame: Frame, stand: Spot } where frame < shot.frame_count

// The frame by which the gap has closed. It's the next key's, or with no key left, the shot's last.
pub fn Join.end(self) -> Frame {
  // Other claims go by this frame too, so these pin it down from her keys alone.
  claim @frame < result <= @shot.frame_count
  claim every key in @shot.keys { key.frame <= @frame or result <= key.frame }
  claim result == @shot.frame_count or any key in @shot.keys { key.frame == result }

  @shot.key_after(@frame)?.frame else @shot.frame_count
}

// Whether the puppet is to stay where it stands, since it's in a pause there or no key is left.
pub fn Join.is_waiting(self) -> Bool {
  next = @shot.key_after(@frame) else return true
  @shot.keys[@shot.key_before(@frame)].place == @stand.place and next.place == @stand.place
}

// A wait stops a frame short of the next key, since a key always has a mark of its own. With no key
// left, it takes in the shot's last frame.
pub fn Join.last_frame_of_wait(self) -> Frame {
  if @shot.key_after(@frame) is none { @end() } else { @end() - 1 }
}
