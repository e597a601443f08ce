// Generated files that keep to FORMAT.md, but that neither writer would make. They have corners
// that are stored twice or never used, chunks with nothing in them, and stitched strips.

import ./model { Triangle }
import ./samples { Palette, Pick, chunk_by_hand, file_of_chunks }

// A part of a strip. Unless it's the first, it's stitched on by repeating the corners on both sides
// of the join, and with `turns_over` one of them is repeated again.
pub data Run { picks: List<Pick>, turns_over: Bool } where picks.size >= 3

pub data StrangeStrip { material: Pick, runs: List<Run> } where runs.size >= 1
pub data StrangeChunk { corners: List<Pick>, strips: List<StrangeStrip> }
pub data StrangeFile { palette: Palette, chunks: List<StrangeChunk> }

fn StrangeChunk.usable_strips(self) -> [StrangeStrip] {
  if @corners.is_empty() { [] } else { @strips }
}

fn StrangeStrip.numbers(self, corner_count: Size) -> List<u16> {
  var numbers = List<u16>()
  for run in @runs {
    part = run.picks.map(pick => u16(pick % corner_count))
    if numbers.last() is some(last) {
      numbers.extend([last, part[0]])
      if run.turns_over { numbers.push(part[0]) }
    }

    numbers.extend(part)
  }

  numbers
}

fn StrangeChunk.bytes(self, palette: Palette) -> List<u8> {
  words = @usable_strips().flat_map(strip => {
    numbers = strip.numbers(@corners.size)
    [palette.material(strip.material), u16(numbers.size)] + numbers
  })

  chunk_by_hand(@corners.map(pick => palette.corner(pick)), u32(@usable_strips().size), words)
}

pub fn StrangeFile.bytes(self) -> List<u8> {
  file_of_chunks(@chunks.map(chunk => chunk.bytes(@palette)))
}

// What FORMAT.md says that a reader recovers, in order.
pub fn StrangeFile.triangles(self) -> List<Triangle> {
  var triangles = List<Triangle>()
  for chunk in @chunks {
    corners = chunk.corners.map(pick => @palette.corner(pick))
    for strip in chunk.usable_strips() {
      numbers = strip.numbers(corners.size)
      material = @palette.material(strip.material)
      for at in 0..numbers.size - 2 {
        (a, b, c) = (numbers[at + at % 2], numbers[at + 1 - at % 2], numbers[at + 2])
        if Set.of([a, b, c]).size < 3 { continue }
        triangles.push(Triangle { a: corners[a], b: corners[b], c: corners[c], material })
      }
    }
  }

  triangles
}
