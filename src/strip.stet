// Builds one strip, a face at a time.

import ./format { Strip, max_strip_length }
import ./mesh { Face }
import ./reading { drawn }

// Whether the triangle has the face's corners, in the same order around it.
spec fn shows(triangle: (u16, u16, u16), face: Face) -> Bool {
  (a, b, c) = (face.corners[0], face.corners[1], face.corners[2])
  (triangle.0 == a and triangle.1 == b and triangle.2 == c)
    or (triangle.0 == b and triangle.1 == c and triangle.2 == a)
    or (triangle.0 == c and triangle.1 == a and triangle.2 == b)
}

// Whether `after` is `before` and then the face.
spec fn adds(before: [(u16, u16, u16)], after: [(u16, u16, u16)], face: Face) -> Bool {
  after.size == before.size + 1
    and after[..before.size] == before
    and shows(after[before.size], face)
}

pub spec fn is_visible(face: Face) -> Bool {
  face.corners[0] != face.corners[1]
    and face.corners[1] != face.corners[2]
    and face.corners[2] != face.corners[0]
}

// A face, started at its least corner, so that it's the same wherever a strip starts it.
pub spec fn standard(face: Face) -> Face {
  (a, b, c) = (face.corners[0], face.corners[1], face.corners[2])
  Face {
    ..face,
    corners: if a < b and a < c { [a, b, c] } else if b < c { [b, c, a] } else { [c, a, b] },
  }
}

pub spec fn face_of(triangle: (u16, u16, u16), material: u16) -> Face {
  standard(Face { corners: [triangle.0, triangle.1, triangle.2], material })
}

pub spec fn faces_of(strip: Strip) -> [Face] {
  opaque
  drawn(strip.numbers).map(triangle => face_of(triangle, strip.material))
}

pub spec fn has_small_numbers(face: Face) -> Bool {
  face.corners[0] < 65_536 and face.corners[1] < 65_536 and face.corners[2] < 65_536
}

// Whether the strip has the face's material, and its last three corners draw the face.
pub spec fn ends_with(strip: Strip, face: Face) -> Bool {
  size = strip.numbers.size
  (older, newer, last) = (strip.numbers[size - 3], strip.numbers[size - 2], strip.numbers[size - 1])
  strip.material == face.material
    and shows(if size % 2 == 1 { (older, newer, last) } else { (newer, older, last) }, face)
}

// Whether the face has the strip's material, and runs backward along one of its two open edges.
pub spec fn can_follow(strip: Strip, face: Face) -> Bool {
  size = strip.numbers.size
  (older, newer, last) = (strip.numbers[size - 3], strip.numbers[size - 2], strip.numbers[size - 1])
  strip.material == face.material
    and if size % 2 == 1 {
      face.has_edge(last, newer) or face.has_edge(older, last)
    } else {
      face.has_edge(newer, last) or face.has_edge(last, older)
    }
}

// Makes a strip of one face, which begins with its corner at index `first`.
pub fn start(face: Face, first: Size) -> Strip {
  require first < 3
  proved require has_small_numbers(face)
  claim never panics
  claim ends_with(result, face)
  claim result.numbers.size == 3
  claim if is_visible(face) { adds([], drawn(result.numbers), face) }
  claim every number in result.numbers { face.has_corner(number) }
  claim if is_visible(face) { faces_of(result) == [standard(face)] }

  (a, b, c) = (face.corners[first], face.corners[(first + 1) % 3], face.corners[(first + 2) % 3])
  Strip { material: face.material, numbers: [u16(a), u16(b), u16(c)] }
}

// Whether the strip can take any neighbor of its last face, even one that needs a turn.
pub fn has_room(strip: Strip) -> Bool { strip.numbers.size + 2 <= max_strip_length }

// Adds a face that lies across one of the two open edges of the strip's last triangle. Returns
// false if it doesn't, or if the strip would show it from behind or with another material.
pub fn attach(edit strip: Strip, face: Face) -> Bool {
  require has_room(strip)
  proved require has_small_numbers(face)
  claim never panics
  claim result == can_follow(old strip, face)
  claim if result { ends_with(strip, face) }
  claim every number in strip.numbers { (old strip.numbers).has(number) or face.has_corner(number) }
  claim if not result { strip == old strip }
  claim if result and is_visible(face) {
    adds(drawn(old strip.numbers), drawn(strip.numbers), face)
  }

  claim if result and is_visible(face) { faces_of(strip) == faces_of(old strip) + [standard(face)] }

  // This is 4 bytes at most, where the old writer takes 10.
  claim strip.numbers.size <= old strip.numbers.size + 2

  if face.material != strip.material { return false }
  size = strip.numbers.size
  (older, newer, last) = (strip.numbers[size - 3], strip.numbers[size - 2], strip.numbers[size - 1])
  if completion(face, newer, last, size) is some(corner) {
    strip.numbers.push(corner)
  } else if completion(face, older, last, size + 1) is some(corner) {
    // Repeating `older` before `last` adds an invisible triangle, and opens the other edge.
    strip.numbers[size - 1] = older
    strip.numbers.push(last)
    strip.numbers.push(corner)
  } else {
    return false
  }

  true
}

// The corner that draws the face if it's put at index `at` of a strip, after `older` and `newer`.
fn completion(face: Face, older: u16, newer: u16, at: Size) -> u16? {
  (from, to) = if at % 2 == 0 { (older, newer) } else { (newer, older) }
  [a, b, c] = face.corners
  if from == a and to == b { return u16(c) }
  if from == b and to == c { return u16(a) }
  if from == c and to == a { return u16(b) }
  none
}
