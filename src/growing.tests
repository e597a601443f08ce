import ./format { max_strip_length }
import ./samples { face }

fn lengths(faces: [Face]) -> List<Int> { grow_strips(faces).map(grown => grown.numbers.size) }

fn ribbon(count: Size) -> List<Face> {
  List.filled_by(count, i => if i % 2 == 0 { face(i, i + 1, i + 2) } else { face(i + 1, i, i + 2) })
}

test "a ribbon becomes one strip, even if its middle is listed first" {
  var faces = ribbon(9)
  faces.swap(0, 4)
  expect lengths(faces).size == 1
  expect lengths(faces)[0] <= 12
}

test "a fan becomes one strip that keeps turning" {
  expect lengths(List.filled_by(8, i => face(0, i + 1, i + 2))).size == 1
}

test "faces that don't touch each get a strip" {
  expect lengths([face(0, 1, 2), face(3, 4, 5)]) == [3, 3]
  expect lengths([]).is_empty()
}

test "a strip ends before its length runs out" {
  sizes = lengths(List.filled_by(40_000, i => face(0, i + 1, i + 2)))
  expect sizes.size == 2 and max_strip_length - 1 <= sizes[0] <= max_strip_length
}
