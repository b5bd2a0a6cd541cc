// A stand-in puppet's joints, so that a preview reads as a gesture. None of this is measured or
// printed.
import ./projection { Bounds }
import ./vector { Vector }

// The shoulder or the waist stays at `root`, and `reach` is enough for any point of the arc.
pub data Armature { root: Vector, reach: F64 }

pub fn Armature.under(arc: [Vector]) -> Armature {
  bounds = Bounds.around(arc)
  root = Vector { x: bounds.middle().x - bounds.size().x * 0.12, y: bounds.low.y - 70.0 }
  furthest = arc.map(point => (point - root).length()).max() else panic("an arc has points")
  Armature { root, reach: furthest * 1.08 }
}

// The upper arm's share of the reach. The forearm and the hand have the rest.
const upper_arm = 0.42

// Where the elbow is when the fingertip is at `tip`. It bends out to the right.
pub fn Armature.elbow(self, tip: Vector) -> Vector {
  (upper, lower) = (@reach * upper_arm, @reach * (1.0 - upper_arm))
  distance = (tip - @root).length()
  cosine = (upper * upper + distance * distance - lower * lower) / (2.0 * upper * distance)
  @root + (tip - @root).with_length(upper).turned(-cosine.clamp(-1.0, 1.0).acos().to_degrees())
}

test "the arm's bones keep their lengths" {
  arc = [Vector { x: 100.0, y: 100.0 }, Vector { x: 250.0, y: 180.0 }]
  armature = Armature.under(arc)
  for tip in arc {
    elbow = armature.elbow(tip)
    expect ((elbow - armature.root).length() - armature.reach * 0.42).abs() < 1e-6
    expect ((tip - elbow).length() - armature.reach * 0.58).abs() < 1e-6
  }
}
