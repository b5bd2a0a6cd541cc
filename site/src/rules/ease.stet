// How the steps between two key poses are bunched or spread.
import json { Json }
import ./curve { Curve }
import ./vector { Vector }

pub type Percent = Int where 0 <= it <= 100

// A handle on a graph of distance against time. While both handles stay on the graph, the puppet
// never goes backward or overshoots.
pub data Handle { time: Percent, distance: Percent }
pub Handle is Json

type Share = F64 where 0.0 <= it <= 1.0

// A piece of a graph, between two of its curve's `t`.
pub data Piece { from: Share, to: Share }
pub Piece is Json

// A key that's added cuts an ease in two. No handles on the graph may draw the same as a half does,
// so each half keeps those of the whole, and says which piece it is.
pub data Ease { leaving: Handle, arriving: Handle, piece: Piece? = none }
pub Ease is Json

pub table Preset | label: Str  | ease: Ease {
  even           | "Even"      | shaped(33, 33, 67, 67)
  slow_out       | "Slow out"  | shaped(40, 8, 70, 60)
  slow_in        | "Slow in"   | shaped(30, 40, 60, 92)
  slow_both      | "Slow both" | shaped(42, 8, 58, 92)
}

pub fn shaped(
  time_out: Percent,
  distance_out: Percent,
  time_in: Percent,
  distance_in: Percent,
) -> Ease {
  Ease {
    leaving: Handle { time: time_out, distance: distance_out },
    arriving: Handle { time: time_in, distance: distance_in },
  }
}

// On the graph, x is the share of the time and y is the share of the distance, each from 0 to 1.
pub fn Handle.point(self) -> Vector { Vector { x: F64(@time), y: F64(@distance) } / 100.0 }

pub fn Handle.nearest(point: Vector) -> Handle {
  Handle {
    time: (point.x * 100.0).round().to_int_clamped(0, 100),
    distance: (point.y * 100.0).round().to_int_clamped(0, 100),
  }
}

pub fn Ease.graph(self) -> Curve {
  whole = Curve {
    start: Vector {},
    leaving: @leaving.point(),
    arriving: @arriving.point(),
    end: Vector { x: 1.0, y: 1.0 },
  }

  if @piece is some(piece) { filling_graph(whole, piece) } else { whole }
}

// Enlarges a piece of a graph to be a whole one.
fn filling_graph(whole: Curve, piece: Piece) -> Curve {
  (first, middle, last) = whole.legs_between(piece.from, piece.to)
  size = first + middle + last
  Curve {
    ..whole,
    leaving: Vector { x: share_of(first.x, size.x), y: share_of(first.y, size.y) },
    arriving: whole.end - Vector { x: share_of(last.x, size.x), y: share_of(last.y, size.y) },
  }
}

// A piece that's too short to measure is straight.
fn share_of(leg: F64, size: F64) -> F64 {
  if size > 0.0 { leg / size } else { 1.0 / 3.0 }
}

// The nearest ease that's no piece of another. These are the handles that she sees and pulls.
pub fn Ease.rounded(self) -> Ease {
  graph = @graph()
  Ease { leaving: Handle.nearest(graph.leaving), arriving: Handle.nearest(graph.arriving) }
}

// The share of the distance that's covered in a share of the time.
pub fn Ease.progress(self, time: F64) -> F64 {
  graph = @graph()
  graph.at(t_at_time(graph, time, halvings: 32)).y
}

// The ease before a share of the time, and after it. Where a graph is upright, a hair of time is a
// long way, so the cut is found as exactly as a float allows.
pub fn Ease.split(self, time: F64) -> (Ease, Ease) {
  piece = @piece else Piece { from: 0.0, to: 1.0 }
  cut = piece.from + (piece.to - piece.from) * t_at_time(@graph(), time, halvings: 52)
  (
    Ease { ..self, piece: Piece { ..piece, to: cut } },
    Ease { ..self, piece: Piece { ..piece, from: cut } },
  )
}

// Time only grows along the graph, so halving the range finds it.
fn t_at_time(graph: Curve, time: F64, halvings: Int) -> F64 {
  var low = 0.0, high = 1.0
  for _ in 0..halvings {
    middle = (low + high) / 2.0
    if graph.at(middle).x < time { low = middle } else { high = middle }
  }

  (low + high) / 2.0
}
