// What it means for one way of placing the holds to be better than another. It's only for claims,
// and is spelled out apart from the code that they check.
import ./measure { Mm }
import ./track { Spot }

// The moves that are too small, the changes of mark, and the sum of the squared moves, which is
// least when those are even. A lower score is better, and the first count that differs decides.
pub type Score = (Int, Int, Int)

pub spec fn with_move(score: Score, from: Spot, to: Spot, gauge: Mm) -> Score {
  along = to.along.units - from.along.units
  across = to.place.x.units - from.place.x.units
  up = to.place.y.units - from.place.y.units
  is_pause = from.is_key and to.is_key and from.place == to.place
  is_small = along < gauge.units or across * across + up * up < gauge.units * gauge.units
  (score.0 + if is_small and not is_pause { 1 } else { 0 }, score.1 + 1, score.2 + along * along)
}
