// How the moves between two key poses are bunched or spread.
import json { Json }
import ./curve { Curve }
import ./vector { Vector }

pub type Percent = Int where 0 <= it <= 100

// A handle on a graph of distance against time. While both handles stay on the graph, the puppet
// never goes backward or overshoots.
pub data Handle { time: Percent, distance: Percent }
pub Handle is Json

// Along one of the graph's axes, how far the first handle is from the start, and the last from the
// end. For half of an ease, that can be as much as four thirds of the graph.
type Leg = F64 where 0.0 <= it <= 2.0
pub data Legs { first: Leg, last: Leg }
pub Legs is Json

pub data Exact { time: Legs, distance: Legs }
pub Exact is Json

// A key that's added cuts an ease in two. The handles of a half can fall between whole percents or
// off the graph, so it goes by `exact`, and the two that she sees are only the nearest to those.
pub data Ease { leaving: Handle, arriving: Handle, exact: Exact? = none }
pub Ease is Json

pub table Preset | label: Str  | ease: Ease {
  even           | "Even"      | shaped(33, 33, 67, 67)
  slow_out       | "Slow out"  | shaped(40, 8, 70, 60)
  slow_in        | "Slow in"   | shaped(30, 40, 60, 92)
  slow_both      | "Slow both" | shaped(42, 8, 58, 92)
}

pub fn shaped(
  time_out: Percent,
  distance_out: Percent,
  time_in: Percent,
  distance_in: Percent,
) -> Ease {
  Ease {
    leaving: Handle { time: time_out, distance: distance_out },
    arriving: Handle { time: time_in, distance: distance_in },
  }
}

// On the graph, x is the share of the time and y is the share of the distance, each from 0 to 1.
pub fn Handle.point(self) -> Vector { Vector { x: F64(@time), y: F64(@distance) } / 100.0 }

pub fn Handle.nearest(point: Vector) -> Handle {
  Handle {
    time: (point.x * 100.0).round().to_int_clamped(0, 100),
    distance: (point.y * 100.0).round().to_int_clamped(0, 100),
  }
}

pub fn Ease.graph(self) -> Curve {
  var leaving = @leaving.point(), arriving = @arriving.point()
  if @exact is some(exact) {
    (leaving.x, arriving.x) = exact.time.handles()
    (leaving.y, arriving.y) = exact.distance.handles()
  }

  Curve { start: Vector {}, leaving, arriving, end: Vector { x: 1.0, y: 1.0 } }
}

// Where the two handles are on this axis. If they crossed by more than the root of the legs'
// product, the graph would turn back, so the legs are shortened to fit, whatever a file says.
fn Legs.handles(self) -> (F64, F64) {
  size = max(1.0, @first + @last - (@first * @last).sqrt())
  (@first / size, 1.0 - @last / size)
}

// The ease that the handles which she sees would give.
pub fn Ease.as_shown(self) -> Ease { Ease { ..self, exact: none } }

// The share of the distance that's covered in a share of the time.
pub fn Ease.progress(self, time: F64) -> F64 {
  graph = @graph()
  graph.at(t_at_time(graph, time, halvings: 32)).y
}

// The ease before a share of the time, and after it. Where a graph is upright, a hair of time is a
// long way, so the cut is found as exactly as a float allows.
pub fn Ease.split(self, time: F64) -> (Ease, Ease) {
  (early, late) = @graph().split(t_at_time(@graph(), time, halvings: 52))
  (filling_graph(early), filling_graph(late))
}

// Enlarges a part of an ease's graph to be a whole one.
fn filling_graph(part: Curve) -> Ease {
  (size, first, last) = (part.end - part.start, part.leaving - part.start, part.end - part.arriving)
  time = Legs { first: share_of(first.x, size.x), last: share_of(last.x, size.x) }
  distance = Legs { first: share_of(first.y, size.y), last: share_of(last.y, size.y) }
  Ease {
    leaving: Handle.nearest(Vector { x: time.first, y: distance.first }),
    arriving: Handle.nearest(Vector { x: 1.0 - time.last, y: 1.0 - distance.last }),
    exact: Exact { time, distance },
  }
}

// Rounding can leave a leg of no length just below zero.
fn share_of(leg: F64, size: F64) -> Leg { max(leg / size, 0.0) }

// Time only grows along the graph, so halving the range finds it.
fn t_at_time(graph: Curve, time: F64, halvings: Int) -> F64 {
  var low = 0.0, high = 1.0
  for _ in 0..halvings {
    middle = (low + high) / 2.0
    if graph.at(middle).x < time { low = middle } else { high = middle }
  }

  (low + high) / 2.0
}
