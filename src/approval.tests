import ./samples { file_by_hand, triangle }

fn quad() -> List<Triangle> { [triangle(0, 1, 2), triangle(2, 1, 3)] }

test "a file with the model's triangles is approved, up to the old writer's size" {
  expect approve(quad(), file_by_hand(4, 1, [0, 4, 0, 1, 2, 3])) == 116
  expect approve(quad(), file_by_hand(4, 2, [0, 3, 0, 1, 2, 0, 3, 2, 1, 3])) == 116
}

test "a file that's flipped, repainted or short of a triangle is rejected" {
  words = each<List<u16>>([0, 5, 0, 0, 1, 2, 3], [1, 4, 0, 1, 2, 3], [0, 3, 0, 1, 2])
  expect approve(quad(), file_by_hand(4, 1, words)) fails :different
}

test "a file that's too large or damaged is rejected" {
  expect approve(quad(), file_by_hand(4, 2, [0, 4, 0, 1, 2, 2, 0, 3, 2, 1, 3])) fails :larger
  expect approve(quad(), file_by_hand(4, 1, [0, 4, 0, 1, 2, 4])) fails :unreadable
}

test "an export is approved only if importing it gives back the model" {
  list = materials.read("3 skin")
  corners = "v 0 0 0\nv 1 0 0\nv -0 1 0\nv 0 1 0\nvt 1\n"
  model = importing.read("{corners}usemtl 3\nf 1 2 3", list)
  expect approve_export(model, "{corners}usemtl skin\nf 2 3 1", list) succeeds

  faces =
    each("", "f 1 3 2", "f 1 2 4", "f 1 2 3/1", "f 1 2 3\nf 1 2 3", "usemtl 0\nf 1 2 3", "f 1 2 5")
  expect approve_export(model, "{corners}usemtl skin\n{faces}", list) fails :not_imported_back
}
