// Small formulas that several shaders share.
import shading { Vec2, floor, fract, noise, vec2, vec3 }

// A point that's somewhere in one square of a lattice. `offset` leads from it to the pixel, in
// squares, and `luck` is from 0 to 1.
pub data Speck { offset: Vec2, luck: F32 }

// The speck of the square that `at` is in. It's at least `margin` from the square's edges.
pub fn speck_near(at: Vec2, margin: F32) -> Speck {
  square = at.map(floor)
  var mixed = (vec3(square.x, square.y, square.x) * vec3(0.1031, 0.103, 0.0973)).map(fract)
  mixed = mixed + mixed.dot(vec3(mixed.y, mixed.x, mixed.z) + 33.33)
  rolls = (
    vec3(mixed.x + mixed.y, mixed.x + mixed.z, mixed.y + mixed.z) * vec3(mixed.z, mixed.y, mixed.x)
  ).map(fract)
  Speck { offset: at - square - (rolls.xy() * (1 - 2 * margin) + margin), luck: rolls.z }
}

// Turning a pattern hides the lattice that it's built on.
pub fn askew(at: Vec2) -> Vec2 { at.rotate(vec2(0.8, 0.6)) }

// Noise from 0 to 1, with finer noise on top.
pub fn mottle(at: Vec2) -> F32 { noise(askew(at)) * 0.6 + noise(askew(askew(at)) * 2.3) * 0.4 }
