// The code goes by the track, and a plan's claims go by her keys. These lemmas join the two.
part of plan

spec fn is_track_of(track: [Spot], shot: Shot) -> Bool {
  track.size == shot.frame_count
    and shows_keys(track, shot.keys)
    and every i in 1..shot.keys.size { shows_stretch(track, shot.keys[i - 1], shot.keys[i]) }
}

// The holds that the track allows a pose at index `at`.
spec fn is_allowed(track: [Spot], at: Size, hold: Int, limit: Mm) -> Bool {
  if rest_at(track, at) is some(frames) { return hold == frames }
  hold == 1 or (hold == 2 and twos.is_holdable(track, at, limit))
}

// No mark starts partway through a pause, or after the last key.
spec fn is_mid_rest(shot: Shot, frame: Int) -> Bool {
  frame > shot.keys[shot.keys.size - 1].frame or any i in 1..shot.keys.size {
    (from, to) = (shot.keys[i - 1], shot.keys[i])
    from.place == to.place and from.frame < frame < to.frame
  }
}

proof fn rest_in_stretch(shot: Shot, track: [Spot], index: Size, at: Size) {
  require is_track_of(track, shot) and index + 1 < shot.keys.size

  spec from = shot.keys[index]
  spec to = shot.keys[index + 1]

  require from.frame <= at + 1 < to.frame

  claim every between in from.frame..to.frame - 1 { not track[between].is_key }
  claim if from.frame == at + 1 and from.place == to.place {
    rest_at(track, at) == to.frame - from.frame
  } else {
    rest_at(track, at) is none
  }

  prove every between in from.frame..to.frame - 1 { not track[between].is_key }
  prove track[to.frame - 1].is_key and track[from.frame - 1].is_key
  prove shows_stretch(track, from, to)
}

proof fn rest_at_end(shot: Shot, track: [Spot], at: Size) {
  require is_track_of(track, shot) and at + 1 == shot.keys[shot.keys.size - 1].frame
  claim rest_at(track, at) == track.size - at
}

proof fn hold_suits_keys(shot: Shot, track: [Spot], at: Size, hold: Size) {
  require is_track_of(track, shot) and at < track.size and not is_mid_rest(shot, at + 1)
  require is_allowed(track, at, hold, shot.jump_limit)
  claim suits_keys(Mark { frame: at + 1, hold, spot: track[at] }, shot)
  claim at + hold == track.size or not is_mid_rest(shot, at + hold + 1)
  claim at + hold == track.size or is_still_if_paused(track[at], track[at + hold])

  index = shot.key_before(at + 1)
  if index + 1 < shot.keys.size {
    rest_in_stretch(shot, track, index, at)
    prove shows_stretch(track, shot.keys[index], shot.keys[index + 1])
    prove track[shot.keys[index + 1].frame - 1].is_key
    prove at + 1 + hold <= shot.keys[index + 1].frame
  } else {
    rest_at_end(shot, track, at)
  }
}
