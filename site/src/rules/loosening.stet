// Mends moves that are too small, by giving up as little of a stretch's ease as it can.
import ./ease { Ease, Handle, Preset }
import ./flags { flag_at }
import ./plan { Plan }
import ./shot { Key, Shot }

const tries = 25

// The ease nearest to the stretch's own, on the way to an even one, that leaves no move in it too
// small. It's none if even spacing doesn't do that.
pub fn loosened(shot: Shot, index: Size) -> Ease? {
  key = shot.keys[index]
  var trial = copy shot
  for attempt in 1..=tries {
    ease = toward_even(key.ease, F64(attempt) / F64(tries))
    trial.reshape_key(index, Key { ..key, ease })
    if can_be_set(Plan(trial), index) { return ease }
  }

  none
}

fn toward_even(ease: Ease, share: F64) -> Ease {
  even = Preset.even.ease
  Ease {
    leaving: Handle.nearest(ease.leaving.point().toward(even.leaving.point(), share)),
    arriving: Handle.nearest(ease.arriving.point().toward(even.arriving.point(), share)),
    exact: none,
  }
}

fn can_be_set(plan: Plan, index: Size) -> Bool {
  first = plan.mark_at(plan.shot.keys[index].frame)
  last = plan.mark_at(plan.shot.keys[index + 1].frame)
  every mark in first..last { flag_at(plan, mark) != :too_small }
}
