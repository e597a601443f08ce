// Why an encoded file reads back. Each piece has a form, which is its bytes, and a lemma that the
// reader makes that piece of them, whatever comes next.

part of format

spec fn u16_form(n: Int) -> [u8] { [u8.wrap(n), u8.wrap(n >> 8)] }

spec fn u32_form(n: Int) -> [u8] {
  [u8.wrap(n), u8.wrap(n >> 8), u8.wrap(n >> 16), u8.wrap(n >> 24)]
}

spec fn corner_form(corner: Corner) -> [u8] {
  opaque

  claim result.size == 20

  u32_form(corner.x)
    + u32_form(corner.y)
    + u32_form(corner.z)
    + u32_form(corner.u)
    + u32_form(corner.v)
}

spec fn strip_form(strip: Strip) -> [u8] {
  opaque
  u16_form(strip.material) + u16_form(strip.numbers.size) + strip.numbers.flat_map(n => u16_form(n))
}

spec fn chunk_form(chunk: Chunk) -> [u8] {
  opaque
  u32_form(chunk.corners.size)
    + u32_form(chunk.strips.size)
    + chunk.corners.flat_map(corner_form)
    + chunk.strips.flat_map(strip_form)
}

proof fn u32_reads_back(bytes: [u8], at: Int, n: Int) {
  require 0 <= n < 1 << 32, 0 <= at <= bytes.size - 4, bytes[at..at + 4] == u32_form(n)
  claim reading.u32_at(bytes, at) == n
}

proof fn corner_reads_back(corner: Corner) {
  claim reading.read_corner(corner_form(corner)) == corner
}

proof fn corners_read_back(corners: [Corner]) {
  claim corners.flat_map(corner_form).size == 20 * corners.size
  claim reading.read_corners(corners.flat_map(corner_form)) == corners

  if corners.last() is some(last) {
    earlier = corners[..corners.size - 1]
    corners_read_back(earlier)
    corner_reads_back(last)
  }
}

proof fn numbers_read_back(numbers: [u16]) {
  claim numbers.flat_map(n => u16_form(n)).size == 2 * numbers.size
  claim reading.read_numbers(numbers.flat_map(n => u16_form(n))) == numbers

  if numbers.last() is some(last) {
    earlier = numbers[..numbers.size - 1]
    numbers_read_back(earlier)
  }
}

proof fn strip_reads_back(corners: [Corner], strip: Strip, rest: [u8]) {
  require strip.numbers.all(number => number < corners.size)
  claim reading.read_strip(strip_form(strip) + rest, corners)
    == reading.Part { triangles: drawn_triangles(corners, strip.numbers, strip.material), rest }

  numbers_read_back(strip.numbers)
}

proof fn strips_read_back(corners: [Corner], strips: [Strip], rest: [u8]) {
  require every strip in strips { strip.numbers.all(number => number < corners.size) }
  claim reading.read_strips(strips.flat_map(strip_form) + rest, strips.size, corners)
    == reading.Part { triangles: strips_triangles(corners, strips), rest }

  if strips.first() is some(first) {
    later = strips[1..].flat_map(strip_form) + rest
    prove strips.flat_map(strip_form) + rest == strip_form(first) + later
    strip_reads_back(corners, first, later)
    strips_read_back(corners, strips[1..], rest)
  }
}

proof fn chunk_reads_back(chunk: Chunk, rest: [u8]) {
  require has_its_corners(chunk), chunk.strips.size < 1 << 32
  claim reading.read_chunk(chunk_form(chunk) + rest)
    == reading.Part { triangles: chunk_triangles(chunk), rest }

  bytes = chunk_form(chunk) + rest
  corners_read_back(chunk.corners)
  u32_reads_back(bytes, 0, chunk.corners.size)
  u32_reads_back(bytes, 4, chunk.strips.size)
  strips_read_back(chunk.corners, chunk.strips, rest)
}

proof fn chunks_read_back(chunks: [Chunk]) {
  require every chunk in chunks { has_its_corners(chunk) and chunk.strips.size < 1 << 32 }
  claim reading.read_chunks(chunks.flat_map(chunk_form), chunks.size)
    == chunks.flat_map(chunk_triangles)

  if chunks.first() is some(first) {
    later = chunks[1..].flat_map(chunk_form)
    prove chunks.flat_map(chunk_form) == chunk_form(first) + later
    prove chunks.flat_map(chunk_triangles)
      == chunk_triangles(first) + chunks[1..].flat_map(chunk_triangles)
    chunk_reads_back(first, later)
    chunks_read_back(chunks[1..])
  }
}

proof fn file_reads_back(chunks: [Chunk], file: [u8]) {
  require chunks.size < 1 << 32
  require every chunk in chunks { has_its_corners(chunk) and chunk.strips.size < 1 << 32 }
  require file == "STRP".bytes + u32_form(chunks.size) + chunks.flat_map(chunk_form)
  claim read_file(file) == chunks.flat_map(chunk_triangles)

  chunks_read_back(chunks)
}
