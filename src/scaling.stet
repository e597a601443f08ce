// Changes a model's size along each axis.

import ./model { Corner, Position, Triangle }

type Factor = F64 where it.is_finite() and it != 0.0

pub data Scale { x: Factor, y: Factor, z: Factor }

pub const unscaled = Scale { x: 1.0, y: 1.0, z: 1.0 }

pub Scale is Shown {
  fn text(self) -> Text {
    if @x == @y == @z { "{@x}" } else { "{@x},{@y},{@z}" }
  }
}

pub Scale is FromText {
  misfit = "has to be one number, or three with commas between them, each finite and not 0"

  fn read(text: Str) -> Scale? {
    match text.split(',').map(word => Factor.of(try word.to_float())) {
      [some(all)] => Scale { x: all, y: all, z: all }
      [some(x), some(y), some(z)] => Scale { x, y, z }
      else => none
    }
  }
}

// A coordinate is the bits of a 32-bit float, and so is the result, which may be an infinity.
fn product(coordinate: u32, factor: Factor) -> u32 {
  F32(F64(F32.from_bits(coordinate)) * factor).bits()
}

pub fn Scale.keeps_finite(self, p: Position) -> Bool {
  [product(p.x, @x), product(p.y, @y), product(p.z, @z)].all(
    bits => F32.from_bits(bits).is_finite()
  )
}

fn Scale.move(self, c: Corner) -> Corner {
  Corner { ..c, x: product(c.x, @x), y: product(c.y, @y), z: product(c.z, @z) }
}

// Each negative factor is a reflection, and two of those make a half turn.
fn Scale.mirrors(self) -> Bool { [@x, @y, @z].count(factor => factor < 0.0) % 2 == 1 }

// Returns none if rounding would make a visible triangle invisible.
pub fn Scale.apply(self, triangle: Triangle) -> Triangle? {
  (a, b, c) = (@move(triangle.a), @move(triangle.b), @move(triangle.c))

  // In a mirror the corners run clockwise, so they're reversed to keep the same side in front.
  scaled = if @mirrors() {
    Triangle { ..triangle, a, b: c, c: b }
  } else {
    Triangle { ..triangle, a, b, c }
  }

  if triangle.is_visible() and not scaled.is_visible() { none } else { scaled }
}
