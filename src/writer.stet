// The new writer.

import ./chunking
import ./format { Chunk, Strip }
import ./mesh
import ./model { CornerLimit, Triangle }

fn make_chunk(triangles: [Triangle]) -> Chunk {
  welded = mesh.weld(triangles)
  strips = welded.faces.map(face => {
    Strip { material: face.material, numbers: face.corners.map(number => u16(number)) }
  })

  Chunk { corners: welded.corners, strips }
}

pub fn write(triangles: [Triangle], limit: CornerLimit) -> List<u8> {
  groups = chunking.split(mesh.weld(triangles), limit)
  format.encode(groups.map(group => make_chunk(group.map(index => triangles[index]))))
}
