import ./samples { face }

test "a strip may start at any corner" {
  expect start(face(4, 5, 6, material: 9), 2) == Strip { material: 9, numbers: [6, 4, 5] }
}

test "going straight on costs one corner, and turning costs two" {
  var straight = start(face(0, 1, 2), 0)
  expect attach(edit straight, each(face(2, 1, 3), face(1, 3, 2), face(3, 2, 1)))
  var turned = copy straight

  expect attach(edit straight, face(2, 3, 4))
  expect straight.numbers == [0, 1, 2, 3, 4]
  expect attach(edit turned, face(3, 1, 4))
  expect turned.numbers == [0, 1, 2, 1, 3, 4]
}

test "a face is refused if it's flipped, of another material, or not at an open edge" {
  var strip = start(face(0, 1, 2), 0)
  expect not attach(
    edit strip,
    each(face(1, 2, 3), face(2, 0, 3), face(2, 1, 3, material: 1), face(1, 0, 3), face(3, 4, 5)),
  )
}
