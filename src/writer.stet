// The new writer.

part proofs/writer

import ./chunking
import ./comparison { has_same_triangles, looks_the_same }
import ./format { Chunk, Strip, chunk_size, chunk_triangles, has_its_corners }
import ./growing
import ./legacy
import ./mesh { Face, Mesh }
import ./model { Corner, CornerLimit, Triangle, corners_of }
import ./reading { read_file }
import ./strip

fn make_chunk(triangles: [Triangle]) -> Chunk {
  proved require triangles.all(triangle => triangle.is_visible())
  proved require corners_of(triangles).size <= 65_536
  claim has_its_corners(result)
  claim every wanted: Triangle {
    copies(chunk_triangles(result), wanted) == copies(triangles, wanted)
  }

  claim chunk_size(result) <= 8 + 20 * corners_of(triangles).size + 10 * triangles.size

  welded = mesh.weld(triangles)
  strips = growing.grow_strips(welded.faces)
  proof strips_draw_mesh(welded, strips)
  Chunk { corners: welded.corners, strips }
}

pub fn write(triangles: [Triangle], limit: CornerLimit) -> List<u8> {
  // The file can be read. Each visible triangle comes back as often as the model has it, with its
  // facing, material and corners, and no other triangle appears.
  claim has_same_triangles(read_file(result), triangles)
  claim every triangle in read_file(result) { triangle.is_visible() }

  claim result.size <= legacy.old_size(triangles, limit)

  // Every model gets a file, unless its chunks or a chunk's strips overflow the format's 32 bits.
  claim terminates
  claim never panics except [format.too_many_to_store]

  var chunks = List<Chunk>()
  groups = chunking.split(mesh.weld(triangles), limit)
  for at, group in groups {
    spec done = groups[..at].flat_map(earlier => earlier)

    invariant chunks.all(has_its_corners)
    invariant shows_just(chunks.flat_map(chunk_triangles), chunking.triangles_in(triangles, done))
    invariant chunks.sum(chunk_size)
      <= chunking.overhead_of(triangles, groups[..at]) + 10 * done.size

    proof one_more_group(triangles, groups, at)
    members = group.map(index => triangles[index])
    visible = members.filter(triangle => triangle.is_visible())
    proof visible_part(triangles, group, members, visible)
    if not visible.is_empty() { chunks.push(make_chunk(visible)) }
  }

  proof all_shown(chunks.flat_map(chunk_triangles), triangles, groups.flat_map(group => group))
  format.encode(chunks)
}
