import ./samples { face }

fn neighbor_counts(faces: [Face]) -> List<Int> {
  find(faces).map(across => across.count(other => other is not none))
}

test "faces that share an edge are neighbors across it" {
  expect find([face(0, 1, 2), face(2, 1, 3)]) == [[1, none, none], [none, none, 0]]
}

test "a flipped face, another material or one shared corner doesn't make a neighbor" {
  other = each(face(1, 2, 3), face(2, 1, 3, material: 1), face(2, 3, 4), face(0, 1, 2))
  expect neighbor_counts([face(0, 1, 2), other]) == [0, 0]
}

test "many faces at one edge are paired off" {
  pages = [face(0, 1, 2), face(0, 1, 3), face(0, 1, 4), face(1, 0, 5), face(1, 0, 6)]
  expect neighbor_counts(pages) == [0, 1, 1, 1, 1]
}
