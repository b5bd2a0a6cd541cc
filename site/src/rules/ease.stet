// How the steps between two key poses are bunched or spread.
import json { Json }
import ./curve { Curve }
import ./vector { Vector }

pub type Percent = Int where 0 <= it <= 100

// A handle on a graph of distance against time. While both handles stay on the graph, the puppet
// never goes backward or overshoots.
pub data Handle { time: Percent, distance: Percent }
pub Handle is Json

pub data Ease { leaving: Handle, arriving: Handle }
pub Ease is Json

pub table Preset | label: Str  | ease: Ease {
  even           | "Even"      | shaped(33, 33, 67, 67)
  slow_out       | "Slow out"  | shaped(40, 8, 70, 60)
  slow_in        | "Slow in"   | shaped(30, 40, 60, 92)
  slow_both      | "Slow both" | shaped(42, 8, 58, 92)
}

pub fn shaped(
  time_out: Percent,
  distance_out: Percent,
  time_in: Percent,
  distance_in: Percent,
) -> Ease {
  Ease {
    leaving: Handle { time: time_out, distance: distance_out },
    arriving: Handle { time: time_in, distance: distance_in },
  }
}

// On the graph, x is the share of the time and y is the share of the distance, each from 0 to 1.
pub fn Handle.point(self) -> Vector { Vector { x: F64(@time), y: F64(@distance) } / 100.0 }

pub fn Handle.nearest(point: Vector) -> Handle {
  Handle {
    time: (point.x * 100.0).round().to_int_clamped(0, 100),
    distance: (point.y * 100.0).round().to_int_clamped(0, 100),
  }
}

pub fn Ease.graph(self) -> Curve {
  Curve {
    start: Vector {},
    leaving: @leaving.point(),
    arriving: @arriving.point(),
    end: Vector { x: 1.0, y: 1.0 },
  }
}

// The share of the distance that's covered in a share of the time.
pub fn Ease.progress(self, time: F64) -> F64 {
  graph = @graph()
  graph.at(t_at_time(graph, time)).y
}

// The graph before a share of the time, and after it.
pub fn Ease.split(self, time: F64) -> (Curve, Curve) { @graph().split(t_at_time(@graph(), time)) }

// Time only grows along the graph, so halving the range finds it.
fn t_at_time(graph: Curve, time: F64) -> F64 {
  var low = 0.0, high = 1.0
  for _ in 0..32 {
    middle = (low + high) / 2.0
    if graph.at(middle).x < time { low = middle } else { high = middle }
  }

  (low + high) / 2.0
}
