// The terms and lemmas that chunking's proofs use along the way.

part of chunking

proof fn one_more_face(model: [Triangle], group: [Size], index: Size) {
  require index < model.size
  claim corners_in(model, group + [index]) == with_corners(corners_in(model, group), model[index])
}

// This falls at each pop, since links only lead forward.
spec fn FacesByCorner.distance_left(self) -> Int {
  claim result >= 0

  end = @next.size
  @first.sum(link => if link is some(entry) { end - entry } else { 0 })
}

// Whether the list has each flagged index once, and no others.
spec fn lists_once(indexes: [Int], flags: [Bool]) -> Bool {
  every i: Int { indexes.count_of(i) == Int(flags.get(i) == true) }
}

proof fn lists_all_once(indexes: [Size], flags: [Bool]) {
  require lists_once(indexes, flags), flags.all(flag => flag), flags.size <= 1 << 48
  claim is_permutation(indexes, range_list(0, flags.size))

  prove every i: Int {
    range_list(0, flags.size).count_of(i) == Int(0 <= i < flags.size)
  } by {
    range_has_once(flags.size, i)
  }
}

proof fn range_has_once(size: Int, i: Int) {
  require size >= 0
  claim range_list(0, size).count_of(i) == Int(0 <= i < size)
}
