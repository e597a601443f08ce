// Covers a chunk's faces with strips. Starting a strip costs 8 bytes and turning one costs 2, so a
// strip turns to keep going, or to pick up a face that might be left on its own.

part proofs/growing

import ./format { Strip, strip_size }
import ./mesh { Face }
import ./neighbors { Neighbors, are_neighbors }
import ./strip { can_follow, ends_with, faces_of, has_small_numbers, is_visible, standard }

// The faces that aren't in a strip yet.
type FreeFaces {
  neighbors: List<Neighbors>,
  is_free: List<Bool>,
  // Faces by their number of free neighbors. A face is listed again whenever that number falls,
  // and its older entries are skipped.
  by_neighbor_count: [List<Size>; 4] = [[], [], [], []],
}
  claim @neighbors.size == @is_free.size
  claim every across in @neighbors, index in 0..3 {
    if across[index] is some(other) { other < @is_free.size }
  }
  claim every count in 0..4 { @by_neighbor_count[count].all(face => face < @is_free.size) }

spec fn FreeFaces.is_listed(self, face: Int) -> Bool {
  any count in 0..4 { @by_neighbor_count[count].has(face) }
}

// No face is forgotten, as long as each free one is listed or is the one that's being placed.
spec fn FreeFaces.lists_all_but(self, placing: Size?) -> Bool {
  every face, is_free in @is_free { not is_free or face == placing or @is_listed(face) }
}

fn FreeFaces.new(faces: [Face]) -> FreeFaces {
  claim result.is_free.size == faces.size and result.is_free.all(is_free => is_free)
  claim result.lists_all_but(none) and are_neighbors(faces, result.neighbors)

  var free = FreeFaces { neighbors: neighbors.find(faces), is_free: List.filled(faces.size, true) }
  for face in reverse 0..faces.size { free.list(face) }

  free
}

// The free face across the edge that's opposite this face's corner at `index`.
fn FreeFaces.across(self, face: Size, index: Size) -> Size? {
  proved require face < @is_free.size and index < 3

  other = try @neighbors[face][index]
  if @is_free[other] { other } else { none }
}

fn FreeFaces.neighbor_count(self, face: Size) -> Size {
  proved require face < @is_free.size
  claim result <= 3

  @neighbors[face].count(neighbor => neighbor is some(other) and @is_free[other])
}

fn FreeFaces.list(edit self, face: Size) {
  proved require face < @is_free.size
  claim every other: Size {
    @is_listed(other) == (other == face or (old self).is_listed(other))
  }

  count = @neighbor_count(face)
  @by_neighbor_count[count].push(face)
}

fn FreeFaces.remove(edit self, face: Size) {
  proved require face < @is_free.size
  claim @is_free == (old @is_free).with_item_at(face, false)
  claim if (old self).lists_all_but(face) { @lists_all_but(none) }

  @is_free[face] = false
  for index in 0..3 {
    if @across(face, index) is some(other) { @list(other) }
  }
}

// Strips start at the face with the fewest free neighbors, which is the likeliest to be stranded.
fn FreeFaces.next_start(edit self) -> Size? {
  proved require @lists_all_but(none)
  claim if result is some(face) { @is_free.get(face) == true } else { not @is_free.has(true) }
  claim @lists_all_but(result)

  for count in 0..4 {
    invariant @lists_all_but(none)
    invariant every fewer in 0..count { @by_neighbor_count[fewer].is_empty() }

    while @by_neighbor_count[count].pop() is some(face) {
      if @is_free[face] { return face }
    }
  }

  none
}

// Which corner to begin a strip with, so that it heads for the loneliest neighbor.
fn FreeFaces.first_corner(self, face: Size) -> Size {
  proved require face < @is_free.size
  claim result < 3

  counts = [0, 1, 2].map(index => @across(face, index).map(other => @neighbor_count(other)) else 4)
  counts.find_min_by(count => count) else panic("a face has three corners")
}

// Picks the lonelier of two ways on. A tie goes straight, which is cheaper.
fn FreeFaces.choose(self, straight: Size?, turn: Size?) -> Size? {
  proved require if straight is some(face) { face < @is_free.size }
  proved require if turn is some(face) { face < @is_free.size }

  ahead = straight else return turn
  aside = turn else return ahead
  if @neighbor_count(aside) < @neighbor_count(ahead) { aside } else { ahead }
}

pub spec fn keeps_to_corners(grown: Strip, faces: [Face]) -> Bool {
  every number in grown.numbers { faces.any(face => face.has_corner(number)) }
}

fn grow_strip(edit free: FreeFaces, faces: [Face], first: Size) -> Strip {
  proved require faces.all(is_visible) and faces.all(has_small_numbers)
  proved require are_neighbors(faces, free.neighbors)
  proved require free.is_free.get(first) == true and free.lists_all_but(first)
  claim never panics
  claim terminates
  claim free.neighbors == old free.neighbors and free.lists_all_but(none)
  claim free.is_free.count_of(true) < (old free.is_free).count_of(true)

  // The strip draws just the faces that it took.
  claim every wanted: Face {
    faces_of(result).count_of(wanted) + copies_left(faces, free.is_free, wanted)
      == copies_left(faces, old free.is_free, wanted)
  }

  claim strip_size(result) <= 10 * faces_of(result).size
  claim keeps_to_corners(result, faces)

  var grown = strip.start(faces[first], free.first_corner(first)), face = first
  loop {
    decreases free.is_free.count_of(true)
    invariant free.is_free.size == faces.size and free.is_free.get(face) == true
    invariant free.is_free.count_of(true) <= (old free.is_free).count_of(true)
    invariant ends_with(grown, faces[face])

    // The latest face is on the strip, but is still marked as free.
    invariant every wanted: Face {
      faces_of(grown).count_of(wanted) + copies_left(faces, free.is_free, wanted)
        == copies_left(faces, old free.is_free, wanted) + Int(standard(faces[face]) == wanted)
    }

    proof one_fewer_left(faces, free.is_free, face)
    free.remove(face)
    if not strip.has_room(grown) { return grown }

    // The strip's last three corners are this face's. It goes straight on by leaving the oldest
    // behind, and turns by leaving the middle one.
    ends = grown.numbers.last_items(3)
    straight = free.across(face, index_of(faces[face], ends[0]))
    turn = free.across(face, index_of(faces[face], ends[1]))

    // Both neighbors fit, so the panic below is never reached.
    prove if straight is some(other) { can_follow(grown, faces[other]) }
    prove if turn is some(other) { can_follow(grown, faces[other]) }
    face = free.choose(straight, turn) else return grown
    if not strip.attach(edit grown, faces[face]) { panic("a neighbor always fits on the strip") }
  }
}

fn index_of(face: Face, corner: u16) -> Size {
  proved require face.has_corner(corner)
  claim result < 3 and face.corners[result] == corner

  face.corners.find(corner) else panic("a strip ends with the corners of its last face")
}

pub fn grow_strips(faces: [Face]) -> List<Strip> {
  proved require faces.all(is_visible) and faces.all(has_small_numbers)
  claim never panics
  claim terminates

  // Each face is drawn by exactly one strip, with its facing and material, and nothing else is.
  claim is_permutation(result.flat_map(faces_of), faces.map(standard))
  claim every grown in result { keeps_to_corners(grown, faces) }

  // The old writer takes 10 bytes for each face.
  claim result.sum(strip_size) <= 10 * faces.size

  var free = FreeFaces.new(faces), strips = List<Strip>()
  proof all_or_none_left(faces, free.is_free)
  while free.next_start() is some(first) {
    decreases free.is_free.count_of(true)
    invariant strips.sum(strip_size) <= 10 * strips.flat_map(faces_of).size
    invariant every wanted: Face {
      strips.flat_map(faces_of).count_of(wanted) + copies_left(faces, free.is_free, wanted)
        == faces.map(standard).count_of(wanted)
    }

    strips.push(grow_strip(edit free, faces, first))
  }

  proof all_or_none_left(faces, free.is_free)
  strips
}
