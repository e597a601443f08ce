// Small pieces of models, for the tests of every module.

import ./model { Corner, Material, Triangle }

// Each number gives a different corner, whose five fields differ too.
pub fn corner(number: Int) -> Corner {
  x = u32(number) * 8
  Corner { x, y: x + 1, z: x + 2, u: x + 3, v: 0x8000_0000 + x }
}

pub fn triangle(a: Int, b: Int, c: Int, material: Material = 0) -> Triangle {
  Triangle { a: corner(a), b: corner(b), c: corner(c), material }
}

// Spells out a file of one chunk, by FORMAT.md. `words` has each strip's material, length and
// corner numbers.
pub fn file_by_hand(corner_count: Int, strip_count: u32, words: [u16]) -> List<u8> {
  var file = copy "STRP".bytes
  for count in [1, u32(corner_count), strip_count] { file.put_le32(count) }
  for number in 0..corner_count {
    Corner { x, y, z, u, v } = corner(number)
    for field in [x, y, z, u, v] { file.put_le32(field) }
  }

  for word in words { file.put_le16(word) }
  file
}

type Place = Int where 0 <= it < 6
type Paint = u16 where it < 2

// A generated model. It has so few corners that its triangles often touch, repeat, face each other
// or collapse. Its corners come in pairs that have one position and different texture coordinates.
pub data Sketch { faces: List<(Place, Place, Place, Paint)> }

pub fn Sketch.triangles(self) -> List<Triangle> {
  @faces.map(((a, b, c, material)) => {
    Triangle { a: seam_corner(a), b: seam_corner(b), c: seam_corner(c), material }
  })
}

fn seam_corner(place: Place) -> Corner { Corner { ..corner(place / 2), u: u32(place % 2) } }

// The limits on a chunk's corners that make a difference to a Sketch.
pub type SmallLimit = Int where 3 <= it <= 6
