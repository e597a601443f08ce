// Turns triangles into a Wavefront OBJ file.

import ./materials { MaterialList }
import ./model { Corner, Material, Position, TexturePair, Triangle }

const minus_zero: u32 = 0x8000_0000

pub data NotFinite {}

pub NotFinite is Shown {
  fn text(self) -> LogLine {
    "a triangle has a NaN or an infinity, which an OBJ file can't hold"
  }
}

// Writes a face for each visible triangle, with each material's faces together.
pub fn write(model: [Triangle], list: MaterialList) -> List<u8> {
  claim fails == model.any(triangle => triangle.is_visible() and has_nan_or_infinity(triangle))

  var visible = model.filter(triangle => triangle.is_visible())
  if not visible.all(is_finite) { fail NotFinite {} }
  visible.sort_by_int(triangle => Int(triangle.material))

  var positions = Set<Position>(), pairs = Set<TexturePair>(), faces = List<u8>()
  var material: Material? = none
  for triangle in visible {
    if material != triangle.material {
      material = triangle.material
      faces.extend(concat(["usemtl ", list.name_of(triangle.material), "\n"]))
    }

    faces.extend("f")
    for corner in [triangle.a, triangle.b, triangle.c] {
      position = index_in(edit positions, corner.position())
      pair = index_in(edit pairs, TexturePair { u: corner.u, v: corner.v })
      faces.extend(" {position}/{pair}")
    }

    faces.extend("\n")
  }

  var file = List<u8>()
  for Position { x, y, z } in positions { file.extend("v {number(x)} {number(y)} {number(z)}\n") }
  for TexturePair { u, v } in pairs { file.extend("vt {number(u)} {number(v)}\n") }
  file.append(faces)
  file
}

// Those are the floats whose eight bits of exponent are all set.
spec fn has_nan_or_infinity(triangle: Triangle) -> Bool {
  any c in [triangle.a, triangle.b, triangle.c] {
    any bits in [c.x, c.y, c.z, c.u, c.v] { (bits & 0x7f80_0000) == 0x7f80_0000 }
  }
}

fn is_finite(triangle: Triangle) -> Bool {
  claim result == not has_nan_or_infinity(triangle)

  [triangle.a, triangle.b, triangle.c].all(
    c => [c.x, c.y, c.z, c.u, c.v].all(bits => F32.from_bits(bits).is_finite())
  )
}

// Adds the item if it's new. An OBJ's indexes count from 1.
fn index_in<T: Key + Plain>(edit items: Set<T>, item: T) -> Int {
  if items.position(item) is some(at) { return at + 1 }
  items.add(item)
  items.size
}

// The shortest decimal that reads back as the same bits. Left to itself, -0 would print as 0.
fn number(bits: u32) -> Text {
  if bits == minus_zero { "-0" } else { "{F32.from_bits(bits)}" }
}
