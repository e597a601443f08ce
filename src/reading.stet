// FORMAT.md as a reader that proofs can follow. It shares nothing with the encoder, and the tests
// compare it with the old C reader.

import ./model { Corner, Material, Triangle }

pub data Unreadable {}

pub spec fn read_file(file: [u8]) -> [Triangle] fails Unreadable {
  if file.size < 8 or file[..4] != "STRP".bytes { fail Unreadable {} }
  read_chunks(file[8..], u32_at(file, 4))
}

pub spec fn read_chunks(bytes: [u8], count: Int) -> [Triangle] fails Unreadable {
  decreases count

  if count <= 0 {
    return if bytes.is_empty() { [] } else { fail Unreadable {} }
  }

  chunk = read_chunk(bytes)
  chunk.triangles + read_chunks(chunk.rest, count - 1)
}

// The triangles of one part of a file, and the bytes after that part.
pub spec data Part { triangles: List<Triangle>, rest: List<u8> }

pub spec fn read_chunk(bytes: [u8]) -> Part fails Unreadable {
  opaque
  if bytes.size < 8 { fail Unreadable {} }
  corner_count = Int(u32_at(bytes, 0))
  end = 8 + 20 * corner_count
  if corner_count > 65_536 or bytes.size < end { fail Unreadable {} }
  read_strips(bytes[end..], u32_at(bytes, 4), read_corners(bytes[8..end]))
}

pub spec fn read_corners(bytes: [u8]) -> [Corner] {
  if bytes.size < 20 { return [] }
  read_corners(bytes[..bytes.size - 20]) + [read_corner(bytes[bytes.size - 20..])]
}

pub spec fn read_corner(bytes: [u8]) -> Corner {
  opaque

  require bytes.size == 20

  Corner {
    x: u32_at(bytes, 0),
    y: u32_at(bytes, 4),
    z: u32_at(bytes, 8),
    u: u32_at(bytes, 12),
    v: u32_at(bytes, 16),
  }
}

pub spec fn read_strips(bytes: [u8], count: Int, corners: [Corner]) -> Part fails Unreadable {
  decreases count

  if count <= 0 { return Part { triangles: [], rest: bytes } }
  first = read_strip(bytes, corners)
  others = read_strips(first.rest, count - 1, corners)
  Part { triangles: first.triangles + others.triangles, rest: others.rest }
}

pub spec fn read_strip(bytes: [u8], corners: [Corner]) -> Part fails Unreadable {
  opaque
  if bytes.size < 4 { fail Unreadable {} }
  length = Int(u16_at(bytes, 2))
  end = 4 + 2 * length
  if length < 3 or bytes.size < end { fail Unreadable {} }
  numbers = read_numbers(bytes[4..end])
  if numbers.any(number => number >= corners.size) { fail Unreadable {} }
  Part { triangles: drawn_triangles(corners, numbers, u16_at(bytes, 0)), rest: bytes[end..] }
}

pub spec fn read_numbers(bytes: [u8]) -> [u16] {
  if bytes.size < 2 { return [] }
  read_numbers(bytes[..bytes.size - 2]) + [u16_at(bytes, bytes.size - 2)]
}

pub spec fn drawn_triangles(corners: [Corner], numbers: [u16], material: Material) -> [Triangle] {
  opaque
  drawn(numbers).map(t => triangle_at(corners, t.0, t.1, t.2, material))
}

// The triangles that FORMAT.md says a strip has, as their corner numbers.
pub spec fn drawn(numbers: [u16]) -> [(u16, u16, u16)] {
  size = numbers.size
  if size < 3 { return [] }
  (older, newer, last) = (numbers[size - 3], numbers[size - 2], numbers[size - 1])
  before = drawn(numbers[..size - 1])
  if older == newer or newer == last or last == older { return before }
  before + [if size % 2 == 1 { (older, newer, last) } else { (newer, older, last) }]
}

// The reader refuses a number that has no corner, so it never comes to use `blank`.
pub spec fn triangle_at(corners: [Corner], a: Int, b: Int, c: Int, material: Material) -> Triangle {
  blank = Corner { x: 0, y: 0, z: 0, u: 0, v: 0 }
  Triangle {
    a: corners.get(a) else blank,
    b: corners.get(b) else blank,
    c: corners.get(c) else blank,
    material,
  }
}

pub spec fn u16_at(bytes: [u8], at: Int) -> u16 {
  require 0 <= at <= bytes.size - 2

  u16(Int(bytes[at]) + 256 * Int(bytes[at + 1]))
}

pub spec fn u32_at(bytes: [u8], at: Int) -> u32 {
  require 0 <= at <= bytes.size - 4

  u32(Int(u16_at(bytes, at)) + 65_536 * Int(u16_at(bytes, at + 2)))
}
