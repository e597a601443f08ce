// Shares a mesh's faces out among chunks, none of which has too many corners.

part proofs/chunking

import ./format { corner_bytes, header_bytes }
import ./legacy { old_chunks }
import ./mesh { Face, Mesh }
import ./model { Corner, CornerLimit, Triangle, corners_of, with_corner, with_corners }

// The faces of one chunk, by their places in the mesh.
pub type Group = List<Size>

pub spec fn triangles_in(model: [Triangle], group: [Size]) -> [Triangle] {
  group.filter_map(index => model.get(index))
}

pub spec fn corners_in(model: [Triangle], group: [Size]) -> [Corner] {
  opaque
  corners_of(triangles_in(model, group))
}

// The bytes that the groups' headers and corners take, by FORMAT.md.
pub spec fn overhead_of(model: [Triangle], groups: [Group]) -> Int {
  groups.sum(group => 8 + 20 * corners_in(model, group).size)
}

// Fills one group after another.
type Packer {
  mesh: ProofOnly<Mesh>,
  limit: CornerLimit,
  groups: List<Group> = [],
  latest_group: List<Size>,  // For each corner, the last group to use it, counting from 1, or 0.
  room: Int = 0,             // How many more corners the last group can take.
  overhead: Int = 0,         // The bytes that the groups' headers and corners will take.
}
  claim @latest_group.size == @mesh.corners.size
  claim every number in @latest_group { number <= @groups.size }
  claim every group in @groups { corners_in(@mesh.triangles, group).size <= @limit }
  claim @overhead == overhead_of(@mesh.triangles, @groups)
  claim if @groups.last() is some(group) {
    @room == @limit - corners_in(@mesh.triangles, group).size
      and marks(@latest_group, @groups.size, @mesh.corners, corners_in(@mesh.triangles, group))
  }

// Whether the corners that are marked with this group's number are just those that it uses.
spec fn marks(latest_group: [Size], number: Int, corners: [Corner], used: [Corner]) -> Bool {
  latest_group.size == corners.size
    and every i, corner in corners { (latest_group[i] == number) == used.has(corner) }
}

fn Packer.new(mesh: Mesh, limit: CornerLimit) -> Packer {
  Packer { mesh: proof_only(mesh), limit, latest_group: List.filled(mesh.corners.size, 0) }
}

fn Packer.has(self, corner: Size) -> Bool { @latest_group[corner] == @groups.size }

spec fn Packer.fits(self, triangle: Triangle) -> Bool {
  @groups.last() is some(group)
    and with_corners(corners_in(@mesh.triangles, group), triangle).size <= @limit
}

fn Packer.has_room_for(self, face: Face) -> Bool {
  proved require @mesh.faces.has(face)
  claim every index, other in @mesh.faces {
    if other == face { result == @fits(@mesh.triangles[index]) }
  }

  if @groups.is_empty() { return false }
  [a, b, c] = face.corners
  Int(not @has(a)) + Int(not @has(b) and b != a) + Int(not @has(c) and c != a and c != b) <= @room
}

// Adds a face to the last group, or starts a new group if it doesn't fit there.
fn Packer.add(edit self, index: Size, face: Face) {
  proved require @mesh.faces.get(index) == face
  proved require @overhead <= 68 * @mesh.faces.size
  claim never panics
  claim @overhead <= old @overhead + 68  // A face needs at most a header and three corners.
  claim @packed() == (old self).packed() + [index]
  claim @mesh == old @mesh and @limit == old @limit
  claim if (old self).matches_old_writer(index) { @matches_old_writer(index + 1) }

  if not @has_room_for(face) { @start_group() }
  @add_to_last_group(index, face)
}

spec fn Packer.packed(self) -> [Size] { @groups.flat_map(group => group) }

// Whether it stands where the old writer would after the model's first `count` triangles.
spec fn Packer.matches_old_writer(self, count: Int) -> Bool {
  require 0 <= count <= @mesh.triangles.size

  chunks = old_chunks(@mesh.triangles[..count], @limit)
  @overhead == chunks.overhead
    and if @groups.last() is some(group) {
      count > 0 and corners_in(@mesh.triangles, group) == chunks.last_corners
    } else {
      count == 0
    }
}

fn Packer.start_group(edit self) {
  proved require @overhead < 1 << 62
  claim @groups == old @groups + [[]] and @overhead == old @overhead + 8
  claim @mesh == old @mesh and @limit == old @limit and @room == @limit

  @groups.push([])
  @room = @limit
  @overhead += header_bytes
}

fn Packer.add_to_last_group(edit self, index: Size, face: Face) {
  proved require @mesh.faces.get(index) == face
  proved require @fits(@mesh.triangles[index]) and @overhead < 1 << 62
  spec last = old @groups.size - 1
  spec had = corners_in(old @mesh.triangles, (old @groups)[last])
  claim @groups.size == old @groups.size
  claim corners_in(@mesh.triangles, @groups[last]) == with_corners(had, @mesh.triangles[index])
  claim @overhead
    == old @overhead + 20 * (corners_in(@mesh.triangles, @groups[last]).size - had.size)
  claim @packed() == (old self).packed() + [index]
  claim @mesh == old @mesh and @limit == old @limit

  proof one_more_face(@mesh.triangles, @groups[last], index)
  spec var used = had
  @groups[@groups.size - 1].push(index)
  for corner in face.corners {
    spec used = with_corner(used, @mesh.corners[corner])
    if @latest_group[corner] == @groups.size { continue }
    @latest_group[corner] = @groups.size
    @room -= 1
    @overhead += corner_bytes
  }
}

// Makes the same chunks as the old writer.
fn pack_in_order(mesh: Mesh, limit: CornerLimit) -> Packer {
  claim result.mesh == mesh and result.limit == limit
  claim result.packed() == range_list(0, mesh.faces.size)
  claim result.matches_old_writer(mesh.faces.size)

  var packer = Packer.new(mesh, limit)
  for index, face in mesh.faces { packer.add(index, face) }
  packer
}

// The faces at each corner, as linked lists. The entry for corner k of face f is 3 * f + k.
type FacesByCorner { first: List<Size?>, next: List<Size?> }
  claim every link in @first {
    if link is some(entry) { entry < @next.size }
  }
  claim every from, link in @next {
    if link is some(entry) { from < entry < @next.size }
  }

fn FacesByCorner.new(mesh: Mesh) -> FacesByCorner {
  claim result.first.size == mesh.corners.size and result.next.size == 3 * mesh.faces.size

  var lists = FacesByCorner {
    first: List.filled(mesh.corners.size, none),
    next: List.filled(3 * mesh.faces.size, none),
  }

  for index, face in reverse mesh.faces {
    for k, corner in reverse face.corners {
      invariant every link in lists.first {
        if link is some(entry) { 3 * index + k <= entry }
      }

      lists.next[3 * index + k] = lists.first[corner]
      lists.first[corner] = 3 * index + k
    }
  }

  lists
}

// Removes one of a corner's faces from its list, so that a corner with very many is only read once.
fn FacesByCorner.pop(edit self, corner: Size) -> Size? {
  proved require corner < @first.size
  claim if result is some(face) { 3 * face < @next.size }
  claim @distance_left() + Int(result is not none) <= (old self).distance_left()

  entry = try @first[corner]
  @first[corner] = @next[entry]
  entry / 3
}

// An ordinary corner gives all its faces in one turn, which keeps a patch's border smooth. The hub
// of a large fan has to wait for more turns, or it would fill the group with faces that don't
// touch.
const faces_per_turn = 16

// The corners that a group is spreading from.
type Frontier { corners: Deque<Size> = Deque(), given_this_turn: Size = 0 }
  claim @given_this_turn <= faces_per_turn

spec fn Frontier.is_within(self, corner_count: Int) -> Bool {
  every corner in @corners { corner < corner_count }
}

fn Frontier.next_face(edit self, edit waiting: FacesByCorner) -> Size? {
  proved require @is_within(waiting.first.size)
  claim @is_within(waiting.first.size)
  claim if result is some(face) { 3 * face < waiting.next.size }
  claim waiting.distance_left() + Int(result is not none) <= (old waiting).distance_left()

  loop {
    invariant @is_within(waiting.first.size)

    corner = try @corners.first()
    if @given_this_turn == faces_per_turn {
      @corners.push_back(corner)
    } else if waiting.pop(corner) is some(face) {
      @given_this_turn += 1
      return face
    }

    _ = @corners.pop_front()
    @given_this_turn = 0
  }
}

// Spreads each group outward from one face, so that it's a compact patch with few corners on its
// border, whatever order the faces were listed in.
fn pack_in_patches(mesh: Mesh, limit: CornerLimit) -> Packer {
  claim result.mesh == mesh and result.limit == limit
  claim is_permutation(result.packed(), range_list(0, mesh.faces.size))

  var packer = Packer.new(mesh, limit), waiting = FacesByCorner.new(mesh)
  var is_packed = List.filled(mesh.faces.size, false), frontier = Frontier {}
  for seed in 0..mesh.faces.size {
    invariant is_packed.size == mesh.faces.size and lists_once(packer.packed(), is_packed)
    invariant every i in 0..seed { is_packed[i] }
    invariant frontier.is_within(mesh.corners.size)
    invariant packer.overhead <= 68 * is_packed.count_of(true)

    var next: Size? = seed
    while next is some(index) {
      decreases waiting.distance_left() + Int(next is not none)
      invariant is_packed.size == mesh.faces.size and lists_once(packer.packed(), is_packed)
      invariant packer.overhead <= 68 * is_packed.count_of(true)
      invariant next == seed or is_packed[seed]

      if not is_packed[index] {
        face = mesh.faces[index]

        // A new group spreads from its own first face, and not from the last one's whole border.
        is_new_group = not packer.has_room_for(face)
        if is_new_group { frontier = Frontier {} }
        for corner in face.corners {
          if is_new_group or not packer.has(corner) { frontier.corners.push_back(corner) }
        }

        packer.add(index, face)
        is_packed[index] = true
      }

      next = frontier.next_face(edit waiting)
    }
  }

  proof lists_all_once(packer.packed(), is_packed)
  packer
}

// Patches nearly always store fewer corners, but a model's own order may suit it better. Taking the
// cheaper of the two is what keeps a file from being larger than the old writer's: its headers and
// corners take no more than that one's do, and no strip takes more than its triangles would apart.
pub fn split(mesh: Mesh, limit: CornerLimit) -> List<Group> {
  // Each face lands in exactly one group, and no group has too many corners.
  claim is_permutation(result.flat_map(group => group), range_list(0, mesh.faces.size))
  claim every group in result { corners_in(mesh.triangles, group).size <= limit }
  claim overhead_of(mesh.triangles, result) <= old_chunks(mesh.triangles, limit).overhead
  claim never panics
  claim terminates

  var best = pack_in_order(mesh, limit)
  in_patches = pack_in_patches(mesh, limit)
  if in_patches.overhead < best.overhead { best = in_patches }
  best.groups
}
