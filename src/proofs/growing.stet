// Counts the free faces, to show that each ends up in exactly one strip.

part of growing

// How many copies of a face are still to be placed.
spec fn copies_left(faces: [Face], is_free: [Bool], wanted: Face) -> Int {
  require is_free.size == faces.size

  if faces.is_empty() { return 0 }
  last = faces.size - 1
  copies_left(faces[..last], is_free[..last], wanted)
    + Int(is_free[last] and standard(faces[last]) == wanted)
}

proof fn all_or_none_left(faces: [Face], is_free: [Bool]) {
  require is_free.size == faces.size
  claim if is_free.all(flag => flag) {
    every wanted: Face {
      copies_left(faces, is_free, wanted) == faces.map(standard).count_of(wanted)
    }
  }

  claim if not is_free.has(true) {
    every wanted: Face { copies_left(faces, is_free, wanted) == 0 }
  }
}

proof fn one_fewer_left(faces: [Face], is_free: [Bool], placed: Size) {
  require is_free.size == faces.size, is_free.get(placed) == true
  claim every wanted: Face {
    copies_left(faces, is_free.with_item_at(placed, false), wanted)
      == copies_left(faces, is_free, wanted) - Int(standard(faces[placed]) == wanted)
  }
}
