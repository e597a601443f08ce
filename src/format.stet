// Turns chunks into the bytes that FORMAT.md describes.

import ./model { Corner, Material, max_corners }

pub const max_strip_length = 65_535

pub const header_bytes = 8  // A file and a chunk each have a header of this size.
pub const corner_bytes = 20

pub data Strip { material: Material, numbers: List<u16> }
  where 3 <= numbers.size <= max_strip_length

pub data Chunk { corners: List<Corner>, strips: List<Strip> } where corners.size <= max_corners

pub spec fn strip_size(strip: Strip) -> Int { 4 + 2 * strip.numbers.size }

pub fn encode(chunks: [Chunk]) -> List<u8> {
  var file = copy "STRP".bytes
  file.put_le32(u32(chunks.size))
  for chunk in chunks {
    file.put_le32(u32(chunk.corners.size))
    file.put_le32(u32(chunk.strips.size))
    for Corner { x, y, z, u, v } in chunk.corners {
      for field in [x, y, z, u, v] { file.put_le32(field) }
    }

    for strip in chunk.strips {
      file.put_le16(strip.material)
      file.put_le16(u16(strip.numbers.size))
      for number in strip.numbers { file.put_le16(number) }
    }
  }

  file
}
