import ./samples { file_by_hand, triangle }

fn quad() -> List<Triangle> { [triangle(0, 1, 2), triangle(2, 1, 3)] }

test "a file with the model's triangles is approved, up to the old writer's size" {
  expect approve(quad(), file_by_hand(4, 1, [0, 4, 0, 1, 2, 3])) == 116
  expect approve(quad(), file_by_hand(4, 2, [0, 3, 0, 1, 2, 0, 3, 2, 1, 3])) == 116
}

test "a file that's flipped, repainted or short of a triangle is rejected" {
  words = each<List<u16>>([0, 5, 0, 0, 1, 2, 3], [1, 4, 0, 1, 2, 3], [0, 3, 0, 1, 2])
  expect approve(quad(), file_by_hand(4, 1, words)) fails :different
}

test "a file that's too large or damaged is rejected" {
  expect approve(quad(), file_by_hand(4, 2, [0, 4, 0, 1, 2, 2, 0, 3, 2, 1, 3])) fails :larger
  expect approve(quad(), file_by_hand(4, 1, [0, 4, 0, 1, 2, 4])) fails :unreadable
}
