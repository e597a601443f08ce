// Covers a chunk's faces with strips. Starting a strip costs 8 bytes and turning one costs 2, so a
// strip turns to keep going, or to pick up a face that might be left on its own.

import ./format { Strip }
import ./mesh { Face }
import ./neighbors { Neighbors }
import ./strip

// The faces that aren't in a strip yet.
type FreeFaces {
  neighbors: List<Neighbors>,
  is_free: List<Bool>,
  // Faces by their number of free neighbors. A face is listed again whenever that number falls,
  // and its older entries are skipped.
  by_neighbor_count: [List<Size>; 4] = [[], [], [], []],
}

fn FreeFaces.new(faces: [Face]) -> FreeFaces {
  var free = FreeFaces { neighbors: neighbors.find(faces), is_free: List.filled(faces.size, true) }
  for face in reverse 0..faces.size { free.list(face) }
  free
}

// The free face across the edge that's opposite this face's corner at `index`.
fn FreeFaces.across(self, face: Size, index: Size) -> Size? {
  other = try @neighbors[face][index]
  if @is_free[other] { other } else { none }
}

fn FreeFaces.neighbor_count(self, face: Size) -> Size {
  @neighbors[face].count(neighbor => neighbor is some(other) and @is_free[other])
}

fn FreeFaces.list(edit self, face: Size) {
  count = @neighbor_count(face)
  @by_neighbor_count[count].push(face)
}

fn FreeFaces.remove(edit self, face: Size) {
  @is_free[face] = false
  for index in 0..3 {
    if @across(face, index) is some(other) { @list(other) }
  }
}

// Strips start at the face with the fewest free neighbors, which is the likeliest to be stranded.
fn FreeFaces.next_start(edit self) -> Size? {
  for count in 0..4 {
    while @by_neighbor_count[count].pop() is some(face) {
      if @is_free[face] { return face }
    }
  }

  none
}

// Which corner to begin a strip with, so that it heads for the loneliest neighbor.
fn FreeFaces.first_corner(self, face: Size) -> Size {
  counts = [0, 1, 2].map(index => @across(face, index).map(other => @neighbor_count(other)) else 4)
  counts.find_min_by(count => count) else panic("a face has three corners")
}

// Picks the lonelier of two ways on. A tie goes straight, which is cheaper.
fn FreeFaces.choose(self, straight: Size?, turn: Size?) -> Size? {
  ahead = straight else return turn
  aside = turn else return ahead
  if @neighbor_count(aside) < @neighbor_count(ahead) { aside } else { ahead }
}

fn grow_strip(edit free: FreeFaces, faces: [Face], first: Size) -> Strip {
  var grown = strip.start(faces[first], free.first_corner(first)), face = first
  loop {
    free.remove(face)
    if not strip.has_room(grown) { return grown }

    // The strip's last three corners are this face's. It goes straight on by leaving the oldest
    // behind, and turns by leaving the middle one.
    ends = grown.numbers.last_items(3)
    straight = free.across(face, index_of(faces[face], ends[0]))
    turn = free.across(face, index_of(faces[face], ends[1]))
    face = free.choose(straight, turn) else return grown
    if not strip.attach(edit grown, faces[face]) { panic("a neighbor always fits on the strip") }
  }
}

fn index_of(face: Face, corner: u16) -> Size {
  face.corners.find(corner) else panic("a strip ends with the corners of its last face")
}

// Each face has to have three different corners, whose numbers fit in 16 bits.
pub fn grow_strips(faces: [Face]) -> List<Strip> {
  var free = FreeFaces.new(faces), strips = List<Strip>()
  while free.next_start() is some(first) { strips.push(grow_strip(edit free, faces, first)) }
  strips
}
