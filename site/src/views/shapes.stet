// Geometry for drawings that are centered on 0, 0.
import ../rules/angles { in_degrees }

pub data Point { x: F64, y: F64 }

pub fn Point.text(self) -> Text { "{@x.to_fixed(1)} {@y.to_fixed(1)}" }

pub fn polar(bearing: Int, radius: F64) -> Point {
  radians = in_degrees(bearing).to_radians()
  Point { x: radius * radians.sin(), y: -radius * radians.cos() }
}

// The transform for a part that's drawn pointing up.
pub fn rotation(bearing: Int) -> Text { "rotate({in_degrees(bearing).to_fixed(1)})" }

// An arc that runs clockwise from `from`.
pub fn arc(from: Int, size: Int, radius: F64) -> Text {
  long_way = if size > angles.half_turn { 1 } else { 0 }
  (start, end) = (polar(from, radius), polar(from + size, radius))
  "M {start.text()} A {radius} {radius} 0 {long_way} 1 {end.text()}"
}

// The slice of pie inside that arc.
pub fn wedge(from: Int, size: Int, radius: F64) -> Text { "{arc(from, size, radius)} L 0 0 Z" }
