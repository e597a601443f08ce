// Changes a model's size along each axis.

import ./model { Corner, Position, Triangle }

type Factor = F64 where it.is_finite() and it != 0.0

pub data Scale { x: Factor, y: Factor, z: Factor }

pub const unscaled = Scale { x: 1.0, y: 1.0, z: 1.0 }

pub Scale is Shown {
  fn text(self) -> Text {
    if @x == @y == @z { "{@x}" } else { "{@x},{@y},{@z}" }
  }
}

pub Scale is FromText {
  misfit = "has to be one number, or three with commas between them, each finite and not 0"

  fn read(text: Str) -> Scale? {
    match text.split(',').map(word => Factor.of(try word.to_float())) {
      [some(all)] => Scale { x: all, y: all, z: all }
      [some(x), some(y), some(z)] => Scale { x, y, z }
      else => none
    }
  }
}

// A coordinate is the bits of a 32-bit float, and so is the result, which may be an infinity.
fn product(coordinate: u32, factor: Factor) -> u32 {
  F32(F64(F32.from_bits(coordinate)) * factor).bits()
}

pub fn Scale.keeps_finite(self, p: Position) -> Bool {
  [product(p.x, @x), product(p.y, @y), product(p.z, @z)].all(
    bits => F32.from_bits(bits).is_finite()
  )
}

fn Scale.move(self, c: Corner) -> Corner {
  Corner { ..c, x: product(c.x, @x), y: product(c.y, @y), z: product(c.z, @z) }
}

// Each negative factor is a reflection, and two of those make a half turn.
fn Scale.mirrors(self) -> Bool { [@x, @y, @z].count(factor => factor < 0.0) % 2 == 1 }

spec fn is_mirror(scale: Scale) -> Bool { ((scale.x < 0.0) != (scale.y < 0.0)) != (scale.z < 0.0) }

spec fn scaled_position(c: Corner, scale: Scale) -> Position {
  Position { x: product(c.x, scale.x), y: product(c.y, scale.y), z: product(c.z, scale.z) }
}

spec fn is_moved(given: Corner, moved: Corner, scale: Scale) -> Bool {
  moved.position() == scaled_position(given, scale) and moved.u == given.u and moved.v == given.v
}

spec fn would_meet(first: Corner, second: Corner, scale: Scale) -> Bool {
  scaled_position(first, scale) == scaled_position(second, scale)
    and first.u == second.u
    and first.v == second.v
}

// Returns none if rounding would make a visible triangle invisible.
pub fn Scale.apply(self, triangle: Triangle) -> Triangle? {
  // Scaling changes no texture coordinate or material, and only a mirror reverses the corners.
  claim if result is some(t) {
    t.material == triangle.material
      and is_moved(triangle.a, t.a, self)
      and if is_mirror(self) {
        is_moved(triangle.b, t.c, self) and is_moved(triangle.c, t.b, self)
      } else {
        is_moved(triangle.b, t.b, self) and is_moved(triangle.c, t.c, self)
      }
  }

  // No triangle vanishes or appears, and none is refused unless it would have vanished.
  claim if result is some(t) { t.is_visible() == triangle.is_visible() }
  claim (result is none)
    == (triangle.is_visible()
      and (would_meet(triangle.a, triangle.b, self)
        or would_meet(triangle.b, triangle.c, self)
        or would_meet(triangle.c, triangle.a, self)))

  (a, b, c) = (@move(triangle.a), @move(triangle.b), @move(triangle.c))

  // In a mirror the corners run clockwise, so they're reversed to keep the same side in front.
  scaled = if @mirrors() {
    Triangle { ..triangle, a, b: c, c: b }
  } else {
    Triangle { ..triangle, a, b, c }
  }

  if triangle.is_visible() and not scaled.is_visible() { none } else { scaled }
}
