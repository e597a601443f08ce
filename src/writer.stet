// The new writer.

import ./chunking
import ./format { Chunk }
import ./growing
import ./mesh
import ./model { CornerLimit, Triangle }

fn make_chunk(triangles: [Triangle]) -> Chunk {
  proved require triangles.all(triangle => triangle.is_visible())

  welded = mesh.weld(triangles)
  Chunk { corners: welded.corners, strips: growing.grow_strips(welded.faces) }
}

pub fn write(triangles: [Triangle], limit: CornerLimit) -> List<u8> {
  var chunks = List<Chunk>()
  for group in chunking.split(mesh.weld(triangles), limit) {
    visible = group.map(index => triangles[index]).filter(triangle => triangle.is_visible())
    if not visible.is_empty() { chunks.push(make_chunk(visible)) }
  }

  format.encode(chunks)
}
