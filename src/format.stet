// Turns chunks into the bytes that FORMAT.md describes.

part proofs/format

import ./model { Corner, Material, Triangle, max_corners }
import ./reading { drawn_triangles, read_file }

pub const magic = "STRP"  // Every file begins with this.

pub const max_strip_length = 65_535

pub const header_bytes = 8  // A file and a chunk each have a header of this size.
pub const corner_bytes = 20

pub data Strip { material: Material, numbers: List<u16> }
  where 3 <= numbers.size <= max_strip_length

pub data Chunk { corners: List<Corner>, strips: List<Strip> } where corners.size <= max_corners

pub spec fn has_its_corners(chunk: Chunk) -> Bool {
  every strip in chunk.strips { strip.numbers.all(number => number < chunk.corners.size) }
}

pub spec fn strips_triangles(corners: [Corner], strips: [Strip]) -> [Triangle] {
  strips.flat_map(strip => drawn_triangles(corners, strip.numbers, strip.material))
}

pub spec fn chunk_triangles(chunk: Chunk) -> [Triangle] {
  strips_triangles(chunk.corners, chunk.strips)
}

pub spec fn strip_size(strip: Strip) -> Int { 4 + 2 * strip.numbers.size }

pub spec fn chunk_size(chunk: Chunk) -> Int {
  8 + 20 * chunk.corners.size + chunk.strips.sum(strip_size)
}

pub fn encode(chunks: [Chunk]) -> List<u8> {
  claim if chunks.all(has_its_corners) { read_file(result) == chunks.flat_map(chunk_triangles) }
  claim result.size == 8 + chunks.sum(chunk_size)

  var file = copy magic.bytes
  file.put_le32(stored_count(chunks.size))
  for chunk in chunks { put_chunk(edit file, chunk) }

  proof if chunks.all(has_its_corners) { file_reads_back(chunks, file) }
  file
}

fn put_chunk(edit file: List<u8>, chunk: Chunk) {
  claim file == old file + chunk_form(chunk) and chunk.strips.size < 1 << 32
  claim file.size == old file.size + chunk_size(chunk)

  file.put_le32(u32(chunk.corners.size))
  file.put_le32(stored_count(chunk.strips.size))
  spec before_corners = file
  for at, corner in chunk.corners {
    invariant file == before_corners + chunk.corners[..at].flat_map(corner_form)
    invariant file.size == before_corners.size + 20 * at

    put_corner(edit file, corner)
  }

  spec before_strips = file
  for at, strip in chunk.strips {
    invariant file == before_strips + chunk.strips[..at].flat_map(strip_form)
    invariant file.size == before_strips.size + chunk.strips[..at].sum(strip_size)

    put_strip(edit file, strip)
  }
}

fn put_corner(edit file: List<u8>, corner: Corner) {
  claim file == old file + corner_form(corner)

  Corner { x, y, z, u, v } = corner
  for field in [x, y, z, u, v] { file.put_le32(field) }
}

fn put_strip(edit file: List<u8>, strip: Strip) {
  claim file == old file + strip_form(strip)
  claim file.size == old file.size + strip_size(strip)

  file.put_le16(strip.material)
  file.put_le16(u16(strip.numbers.size))
  spec before_numbers = file
  for at, number in strip.numbers {
    invariant file == before_numbers + strip.numbers[..at].flat_map(n => u16_form(n))

    file.put_le16(number)
  }
}

fn stored_count(count: Size) -> u32 { u32.of(count) else too_many_to_store(count) }

// This is the only panic that the writer may reach.
fn too_many_to_store(count: Size) -> never {
  proved require count >= 1 << 32

  panic("the format can't count {count} chunks or strips")
}
