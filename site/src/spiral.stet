// The geometry of the wheel. A cycle is one turn, clockwise from the top, and the music spirals in.
import math { tau }
import ./score { Score }

const outer_radius = 78.0
const inner_radius = 48.0

// The wheel's center is at 0, 0.
pub data Point { x: F64, y: F64 }

pub fn on_circle(score: Score, at: Int, radius: F64) -> Point {
  angle = tau * F64(at) / F64(score.cycle_length())
  Point { x: radius * angle.sin(), y: -radius * angle.cos() }
}

pub fn on_spiral(score: Score, at: Int) -> Point {
  on_circle(score, at, outer_radius - (outer_radius - inner_radius) * F64(at) / F64(score.end))
}

// Thick, but never so thick that one turn touches the next.
pub fn thickness(score: Score) -> F64 {
  min(9.0, 0.75 * (outer_radius - inner_radius) * F64(score.cycle_length()) / F64(score.end))
}

// The points of an SVG polyline along the spiral.
pub fn arc(score: Score, from: Int, to: Int) -> Text {
  steps = max(1, (to - from) * 90 / score.cycle_length())
  List
    .filled_by(steps + 1, step => on_spiral(score, from + (to - from) * step / steps))
    .map(point => "{point.x.to_fixed(1)},{point.y.to_fixed(1)}")
    .join(" ")
}
