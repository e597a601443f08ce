// What a model is made of. A model is a list of triangles, in no particular order.

// A position and its texture coordinates. Each is the bits of a 32-bit float, so that corners are
// compared exactly and nothing is ever rounded.
pub data Corner { x: u32, y: u32, z: u32, u: u32, v: u32 }

pub data Position { x: u32, y: u32, z: u32 }
pub data TexturePair { u: u32, v: u32 }

pub fn Corner.position(self) -> Position { Position { x: @x, y: @y, z: @z } }

pub type Material = u16

// A chunk's corner numbers have 16 bits. Tests pass a lower limit, to fill chunks sooner.
pub const max_corners = 65_536
pub type CornerLimit = Int where 3 <= it <= max_corners

// Seen from its front, a triangle's corners run counterclockwise.
pub data Triangle { a: Corner, b: Corner, c: Corner, material: Material }

pub Corner is Ordered
pub Triangle is Ordered

// The different corners of some triangles, in the order that they first appear.
pub spec fn corners_of(triangles: [Triangle]) -> [Corner] {
  last = triangles.last() else return []
  with_corners(corners_of(triangles[..triangles.size - 1]), last)
}

pub spec fn with_corners(corners: [Corner], triangle: Triangle) -> [Corner] {
  with_corner(with_corner(with_corner(corners, triangle.a), triangle.b), triangle.c)
}

pub spec fn with_corner(corners: [Corner], corner: Corner) -> [Corner] {
  opaque

  claim result.size == corners.size + Int(not corners.has(corner))
  claim every other: Corner { result.has(other) == (corners.has(other) or other == corner) }

  if corners.has(corner) { corners } else { corners + [corner] }
}

pub fn Triangle.is_visible(self) -> Bool {
  claim result == (@a != @b and @b != @c and @c != @a)

  not (@a == @b or @b == @c or @c == @a)
}
