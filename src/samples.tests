// Small pieces of models, for the tests of every module.

import ./mesh { Face }
import ./model { Corner, Material, Position, Triangle }
import ./scaling { Scale }

// Each number gives a different corner, whose five fields differ too.
pub fn corner(number: Int) -> Corner {
  x = u32(number) * 8
  Corner { x, y: x + 1, z: x + 2, u: x + 3, v: 0x8000_0000 + x }
}

pub fn triangle(a: Int, b: Int, c: Int, material: Material = 0) -> Triangle {
  Triangle { a: corner(a), b: corner(b), c: corner(c), material }
}

pub fn face(a: Size, b: Size, c: Size, material: Material = 0) -> Face {
  Face { corners: [a, b, c], material }
}

pub fn position(x: F64, y: F64, z: F64) -> Position {
  Position { x: F32(x).bits(), y: F32(y).bits(), z: F32(z).bits() }
}

pub fn corner_at(x: F64, y: F64, z: F64, u: F64 = 0.0, v: F64 = 0.0) -> Corner {
  p = position(x, y, z)
  Corner { x: p.x, y: p.y, z: p.z, u: F32(u).bits(), v: F32(v).bits() }
}

pub fn scale(text: Str) -> Scale { Scale.read(text) else panic("that isn't a scale") }

// Spells out a file of one chunk, by FORMAT.md. `words` has each strip's material, length and
// corner numbers.
pub fn file_by_hand(corner_count: Int, strip_count: u32, words: [u16]) -> List<u8> {
  file_of_chunks([
    chunk_by_hand(List.filled_by(corner_count, number => corner(number)), strip_count, words),
  ])
}

pub fn file_of_chunks(chunks: [List<u8>]) -> List<u8> {
  var file = copy "STRP".bytes
  file.put_le32(u32(chunks.size))
  for chunk in chunks { file.extend(chunk) }
  file
}

pub fn chunk_by_hand(corners: [Corner], strip_count: u32, words: [u16]) -> List<u8> {
  var chunk = List<u8>()
  for count in [u32(corners.size), strip_count] { chunk.put_le32(count) }
  for Corner { x, y, z, u, v } in corners {
    for field in [x, y, z, u, v] { chunk.put_le32(field) }
  }

  for word in words { chunk.put_le16(word) }
  chunk
}

// Counts each visible triangle once from each of its corners. This is written from the spec, and
// shares nothing with the comparison module.
pub fn tally(triangles: [Triangle]) -> Map<(Corner, Corner, Corner, Material), Int> {
  var counts = Map<(Corner, Corner, Corner, Material), Int>()
  for Triangle { a, b, c, material } in triangles {
    if Set.of([a, b, c]).size < 3 { continue }
    for key in [(a, b, c, material), (b, c, a, material), (c, a, b, material)] {
      counts.increment(key)
    }
  }

  counts
}

// Floats that arithmetic would confuse with each other, or would change.
pub table OddFloat | bits: u32 {
  zero             | 0
  minus_zero       | 0x8000_0000
  nan              | 0x7fc0_0000
  negative_nan     | 0xffc0_0000
  nan_with_payload | 0x7fc0_0001
  signaling_nan    | 0x7f80_0001
  infinity         | 0x7f80_0000
  subnormal        | 1
  one              | 0x3f80_0000
  just_over_one    | 0x3f80_0001
}

pub type Field = x | y | z | u | v

pub fn filled_corner(value: OddFloat) -> Corner {
  Corner { x: value.bits, y: value.bits, z: value.bits, u: value.bits, v: value.bits }
}

pub fn changed(original: Corner, field: Field, value: OddFloat) -> Corner {
  match field {
    :x => Corner { ..original, x: value.bits }
    :y => Corner { ..original, y: value.bits }
    :z => Corner { ..original, z: value.bits }
    :u => Corner { ..original, u: value.bits }
    :v => Corner { ..original, v: value.bits }
  }
}

// Generated corners and materials to choose from. Each corner is the one before it with at most one
// number changed, so many are on a seam in u or in v, and some are equal.
pub data Palette { first: OddFloat, changes: List<(Field, OddFloat)>, materials: List<Material> }
  where changes.size >= 3 and materials.size >= 1

// Chooses one of any number of things, by wrapping around.
pub type Pick = Int where 0 <= it < 60

pub fn Palette.corner(self, pick: Size) -> Corner {
  var chosen = filled_corner(@first)
  for (field, value) in @changes[..=pick % @changes.size] { chosen = changed(chosen, field, value) }
  chosen
}

pub fn Palette.material(self, pick: Size) -> Material { @materials[pick % @materials.size] }

// Triangles that were chosen freely from many corners would seldom touch. So a patch goes on from
// its first triangle by building on its edges. Each step picks an edge and a third corner.
pub data Patch { first: (Pick, Pick, Pick), material: Pick, steps: List<(Pick, Pick)> }

// A generated model, whose triangles often touch, repeat, face each other or collapse.
pub data Sketch { palette: Palette, patches: List<Patch> }

pub fn Sketch.triangles(self) -> List<Triangle> {
  @patches.flat_map(patch => patch.triangles(@palette))
}

fn Patch.triangles(self, palette: Palette) -> List<Triangle> {
  var faces: List<(Pick, Pick, Pick)> = [@first]
  for (edge, third) in @steps {
    (a, b, c) = faces[faces.size - 1 - edge / 3 % faces.size]
    faces.push([(b, a, third), (third, c, b), (c, third, a)][edge % 3])
  }

  material = palette.material(@material)
  faces.map(((a, b, c)) => {
    Triangle { a: palette.corner(a), b: palette.corner(b), c: palette.corner(c), material }
  })
}

// The limits on a chunk's corners that make a difference to a Sketch.
pub type SmallLimit = Int where 3 <= it <= 16
