// Shares a mesh's faces out among chunks, none of which has too many corners.

import ./format { corner_bytes, header_bytes }
import ./mesh { Face, Mesh }
import ./model { CornerLimit }

// The faces of one chunk, by their places in the mesh.
pub type Group = List<Size>

// Fills one group after another.
type Packer {
  limit: CornerLimit,
  groups: List<Group> = [],
  latest_group: List<Size>,  // For each corner, the last group to use it, counting from 1, or 0.
  room: Int = 0,             // How many more corners the last group can take.
  overhead: Int = 0,         // The bytes that the groups' headers and corners will take.
}

fn Packer.new(mesh: Mesh, limit: CornerLimit) -> Packer {
  Packer { limit, latest_group: List.filled(mesh.corners.size, 0) }
}

fn Packer.has(self, corner: Size) -> Bool { @latest_group[corner] == @groups.size }

fn Packer.has_room_for(self, face: Face) -> Bool {
  if @groups.is_empty() { return false }
  [a, b, c] = face.corners
  Int(not @has(a)) + Int(not @has(b) and b != a) + Int(not @has(c) and c != a and c != b) <= @room
}

// Adds a face to the last group, or starts a new group if it doesn't fit there.
fn Packer.add(edit self, index: Size, face: Face) {
  if not @has_room_for(face) {
    @groups.push([])
    @room = @limit
    @overhead += header_bytes
  }

  @groups[@groups.size - 1].push(index)
  for corner in face.corners {
    if @has(corner) { continue }
    @latest_group[corner] = @groups.size
    @room -= 1
    @overhead += corner_bytes
  }
}

// Makes the same chunks as the old writer.
fn pack_in_order(mesh: Mesh, limit: CornerLimit) -> Packer {
  var packer = Packer.new(mesh, limit)
  for index, face in mesh.faces { packer.add(index, face) }
  packer
}

// The faces at each corner, as linked lists. The entry for corner k of face f is 3 * f + k.
type FacesByCorner { first: List<Size?>, next: List<Size?> }

fn FacesByCorner.new(mesh: Mesh) -> FacesByCorner {
  var lists = FacesByCorner {
    first: List.filled(mesh.corners.size, none),
    next: List.filled(3 * mesh.faces.size, none),
  }

  for index, face in reverse mesh.faces {
    for k, corner in face.corners {
      lists.next[3 * index + k] = lists.first[corner]
      lists.first[corner] = 3 * index + k
    }
  }

  lists
}

// Removes one of a corner's faces from its list, so that a corner with very many is only read once.
fn FacesByCorner.pop(edit self, corner: Size) -> Size? {
  entry = try @first[corner]
  @first[corner] = @next[entry]
  entry / 3
}

// An ordinary corner gives all its faces in one turn, which keeps a patch's border smooth. The hub
// of a large fan has to wait for more turns, or it would fill the group with faces that don't
// touch.
const faces_per_turn = 16

// The corners that a group is spreading from.
type Frontier { corners: Deque<Size> = Deque(), given_this_turn: Size = 0 }

fn Frontier.next_face(edit self, edit waiting: FacesByCorner) -> Size? {
  loop {
    corner = try @corners.first()
    if @given_this_turn == faces_per_turn {
      @corners.push_back(corner)
    } else if waiting.pop(corner) is some(face) {
      @given_this_turn += 1
      return face
    }

    _ = @corners.pop_front()
    @given_this_turn = 0
  }
}

// Spreads each group outward from one face, so that it's a compact patch with few corners on its
// border, whatever order the faces were listed in.
fn pack_in_patches(mesh: Mesh, limit: CornerLimit) -> Packer {
  var packer = Packer.new(mesh, limit), waiting = FacesByCorner.new(mesh)
  var is_packed = List.filled(mesh.faces.size, false), frontier = Frontier {}
  for seed in 0..mesh.faces.size {
    var next: Size? = seed
    while next is some(index) {
      if not is_packed[index] {
        face = mesh.faces[index]

        // A new group spreads from its own first face, and not from the last one's whole border.
        is_new_group = not packer.has_room_for(face)
        if is_new_group { frontier = Frontier {} }
        for corner in face.corners {
          if is_new_group or not packer.has(corner) { frontier.corners.push_back(corner) }
        }

        packer.add(index, face)
        is_packed[index] = true
      }

      next = frontier.next_face(edit waiting)
    }
  }

  packer
}

// Patches nearly always store fewer corners, but a model's own order may suit it better. Taking the
// cheaper of the two is what keeps a file from being larger than the old writer's: its headers and
// corners take no more than that one's do, and no strip takes more than its triangles would apart.
pub fn split(mesh: Mesh, limit: CornerLimit) -> List<Group> {
  var best = pack_in_order(mesh, limit)
  in_patches = pack_in_patches(mesh, limit)
  if in_patches.overhead < best.overhead { best = in_patches }
  best.groups
}
