// Shares a mesh's faces out among chunks, none of which has too many corners.

import ./mesh { Face, Mesh }
import ./model { CornerLimit }

// The faces of one chunk, by their places in the mesh.
pub type Group = List<Size>

// Fills one group after another.
type Packer {
  limit: CornerLimit,
  groups: List<Group> = [],
  latest_group: List<Size>,  // For each corner, the last group to use it, counting from 1, or 0.
  room: Int = 0,             // How many more corners the last group can take.
}

fn Packer.new(mesh: Mesh, limit: CornerLimit) -> Packer {
  Packer { limit, latest_group: List.filled(mesh.corners.size, 0) }
}

fn Packer.has(self, corner: Size) -> Bool { @latest_group[corner] == @groups.size }

fn Packer.has_room_for(self, face: Face) -> Bool {
  if @groups.is_empty() { return false }
  [a, b, c] = face.corners
  Int(not @has(a)) + Int(not @has(b) and b != a) + Int(not @has(c) and c != a and c != b) <= @room
}

// Adds a face to the last group, or starts a new group if it doesn't fit there.
fn Packer.add(edit self, index: Size, face: Face) {
  if not @has_room_for(face) {
    @groups.push([])
    @room = @limit
  }

  @groups[@groups.size - 1].push(index)
  for corner in face.corners {
    if @has(corner) { continue }
    @latest_group[corner] = @groups.size
    @room -= 1
  }
}

// Makes the same chunks as the old writer.
fn pack_in_order(mesh: Mesh, limit: CornerLimit) -> Packer {
  var packer = Packer.new(mesh, limit)
  for index, face in mesh.faces { packer.add(index, face) }
  packer
}

pub fn split(mesh: Mesh, limit: CornerLimit) -> List<Group> { pack_in_order(mesh, limit).groups }
