// Shares a mesh's faces out among chunks, none of which has too many corners.

import ./format { corner_bytes, header_bytes }
import ./mesh { Face, Mesh }
import ./model { CornerLimit }

// The faces of one chunk, by their places in the mesh.
pub type Group = List<Size>

// Fills one group after another.
type Packer {
  limit: CornerLimit,
  groups: List<Group> = [],
  latest_group: List<Size>,  // For each corner, the last group to use it, counting from 1, or 0.
  room: Int = 0,             // How many more corners the last group can take.
  overhead: Int = 0,         // The bytes that the groups' headers and corners will take.
}

fn Packer.new(mesh: Mesh, limit: CornerLimit) -> Packer {
  Packer { limit, latest_group: List.filled(mesh.corners.size, 0) }
}

fn Packer.has(self, corner: Size) -> Bool { @latest_group[corner] == @groups.size }

fn Packer.has_room_for(self, face: Face) -> Bool {
  if @groups.is_empty() { return false }
  [a, b, c] = face.corners
  Int(not @has(a)) + Int(not @has(b) and b != a) + Int(not @has(c) and c != a and c != b) <= @room
}

// Adds a face to the last group, or starts a new group if it doesn't fit there.
fn Packer.add(edit self, index: Size, face: Face) {
  if not @has_room_for(face) {
    @groups.push([])
    @room = @limit
    @overhead += header_bytes
  }

  @groups[@groups.size - 1].push(index)
  for corner in face.corners {
    if @has(corner) { continue }
    @latest_group[corner] = @groups.size
    @room -= 1
    @overhead += corner_bytes
  }
}

// Makes the same chunks as the old writer.
fn pack_in_order(mesh: Mesh, limit: CornerLimit) -> Packer {
  var packer = Packer.new(mesh, limit)
  for index, face in mesh.faces { packer.add(index, face) }
  packer
}

// The faces at each corner, as linked lists. The entry for corner k of face f is 3 * f + k.
type FacesByCorner { first: List<Size?>, next: List<Size?> }

fn FacesByCorner.new(mesh: Mesh) -> FacesByCorner {
  var lists = FacesByCorner {
    first: List.filled(mesh.corners.size, none),
    next: List.filled(3 * mesh.faces.size, none),
  }

  for index, face in reverse mesh.faces {
    for k, corner in face.corners {
      lists.next[3 * index + k] = lists.first[corner]
      lists.first[corner] = 3 * index + k
    }
  }

  lists
}

// Removes one of a corner's faces from its list, so that a corner with very many is only read once.
fn FacesByCorner.pop(edit self, corner: Size) -> Size? {
  entry = try @first[corner]
  @first[corner] = @next[entry]
  entry / 3
}

// Spreads each group outward from one face, so that it's a compact patch with few corners on its
// border, whatever order the faces were listed in.
fn pack_in_patches(mesh: Mesh, limit: CornerLimit) -> Packer {
  var packer = Packer.new(mesh, limit), waiting = FacesByCorner.new(mesh)
  var is_packed = List.filled(mesh.faces.size, false), frontier = Deque<Size>()
  for seed in 0..mesh.faces.size {
    var next: Size? = seed
    while next is some(index) {
      if not is_packed[index] {
        face = mesh.faces[index]

        // A new group spreads from its own first face, and not from the last one's whole border.
        if not packer.has_room_for(face) { frontier.clear() }
        packer.add(index, face)
        is_packed[index] = true
        for corner in face.corners { frontier.push_back(corner) }
      }

      next = next_face(edit frontier, edit waiting)
    }
  }

  packer
}

fn next_face(edit frontier: Deque<Size>, edit waiting: FacesByCorner) -> Size? {
  loop {
    if waiting.pop(try frontier.first()) is some(face) { return face }
    _ = frontier.pop_front()
  }
}

// Patches nearly always store fewer corners, but a model's own order may suit it better. Taking the
// cheaper of the two is what keeps a file from being larger than the old writer's: its headers and
// corners take no more than that one's do, and no strip takes more than its triangles would apart.
pub fn split(mesh: Mesh, limit: CornerLimit) -> List<Group> {
  in_order = pack_in_order(mesh, limit)
  in_patches = pack_in_patches(mesh, limit)
  if in_patches.overhead < in_order.overhead { in_patches.groups } else { in_order.groups }
}
