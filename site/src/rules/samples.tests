// Hubs for the tests of the rules.
import ./angles { Angle }
import ./hub { Brace, Hub }

pub const true_braces = [
  Brace { root: 0, requested: 600, opening: 600 },
  Brace { root: 1800, requested: 1200, opening: 1200 },
]

pub fn hub_of(blades: [Angle], heading: Angle = 0, braces: [Brace] = true_braces) -> Hub {
  Hub(heading, blades[1..], braces)
}

// Plain values that a test can generate, and that always make a hub.
pub data Sketch { heading: Angle, size: u8, blades: [Angle; 8], braces: [Brace; 2] }

pub fn Sketch.hub(self) -> Hub { Hub(@heading, @blades[..4 + 2 * (@size % 3)], @braces) }
