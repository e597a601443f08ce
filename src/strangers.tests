// Generated files that keep to FORMAT.md, but that neither writer would make. They have corners
// that are stored twice or never used, chunks with nothing in them, and stitched strips.

import ./model { Corner, Triangle }
import ./samples { Palette, Pick }

// A part of a strip. Unless it's the first, it's stitched on by repeating the corners on both sides
// of the join, and with `turns_over` one of them is repeated again.
pub data Run { picks: List<Pick>, turns_over: Bool } where picks.size >= 3

pub data StrangeStrip { material: Pick, runs: List<Run> } where runs.size >= 1
pub data StrangeChunk { corners: List<Pick>, strips: List<StrangeStrip> }
pub data StrangeFile { palette: Palette, chunks: List<StrangeChunk> }

fn StrangeChunk.usable_strips(self) -> [StrangeStrip] {
  if @corners.is_empty() { [] } else { @strips }
}

fn StrangeStrip.numbers(self, corner_count: Size) -> List<u16> {
  var numbers = List<u16>()
  for run in @runs {
    part = run.picks.map(pick => u16(pick % corner_count))
    if numbers.last() is some(last) {
      numbers.extend([last, part[0]])
      if run.turns_over { numbers.push(part[0]) }
    }

    numbers.extend(part)
  }

  numbers
}

pub fn StrangeFile.bytes(self) -> List<u8> {
  var file = copy "STRP".bytes
  file.put_le32(u32(@chunks.size))
  for chunk in @chunks {
    file.put_le32(u32(chunk.corners.size))
    file.put_le32(u32(chunk.usable_strips().size))
    for pick in chunk.corners {
      Corner { x, y, z, u, v } = @palette.corner(pick)
      for field in [x, y, z, u, v] { file.put_le32(field) }
    }

    for strip in chunk.usable_strips() {
      numbers = strip.numbers(chunk.corners.size)
      file.put_le16(@palette.material(strip.material))
      file.put_le16(u16(numbers.size))
      for number in numbers { file.put_le16(number) }
    }
  }

  file
}

// What FORMAT.md says that a reader recovers, in order.
pub fn StrangeFile.triangles(self) -> List<Triangle> {
  var triangles = List<Triangle>()
  for chunk in @chunks {
    corners = chunk.corners.map(pick => @palette.corner(pick))
    for strip in chunk.usable_strips() {
      numbers = strip.numbers(corners.size)
      material = @palette.material(strip.material)
      for at in 0..numbers.size - 2 {
        (a, b, c) = (numbers[at + at % 2], numbers[at + 1 - at % 2], numbers[at + 2])
        if Set.of([a, b, c]).size < 3 { continue }
        triangles.push(Triangle { a: corners[a], b: corners[b], c: corners[c], material })
      }
    }
  }

  triangles
}
