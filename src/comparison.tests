import ./samples { Field, OddFloat, Sketch, changed, filled_corner, triangle }

test "the order of triangles, and which corner comes first, don't matter" {
  expect is_same_model(
    [triangle(0, 1, 2), triangle(2, 1, 3)],
    [triangle(1, 3, 2), each(triangle(0, 1, 2), triangle(1, 2, 0), triangle(2, 0, 1))],
  )
}

test "invisible triangles don't count" {
  expect is_same_model([triangle(0, 0, 1), triangle(0, 1, 1), triangle(1, 0, 1)], [])
}

test "a triangle that's flipped, repainted, lost or doubled is noticed" {
  t = triangle(0, 1, 2)
  expect not is_same_model([t], [triangle(0, 2, 1)])
  expect not is_same_model([t], [triangle(0, 1, 2, material: 1)])
  expect not is_same_model([t], [])
  expect not is_same_model([t], [t, t])
  expect not is_same_model([t, t, triangle(1, 2, 3)], [t, triangle(1, 2, 3), triangle(1, 2, 3)])
}

test "a change to just a texture coordinate is noticed" {
  var moved = triangle(0, 1, 2)
  if each(true, false) { moved.b.u += 1 } else { moved.c.v += 1 }
  expect not is_same_model([triangle(0, 1, 2)], [moved])
}

test "a NaN is the same as itself and no other, and 0 isn't -0" {
  field = each(Field.all)
  for first in OddFloat.all {
    for second in OddFloat.all {
      t = Triangle { ..triangle(1, 2, 3), a: filled_corner(first) }
      other = changed(t.a, field, second)
      expect is_same_model([t], [Triangle { ..t, a: other }]) == (first == second)

      // The same rule says whether a triangle has a corner twice, and so is invisible.
      expect is_same_model([Triangle { ..t, b: other }], []) == (first == second)
    }
  }
}

test "a model is the same as itself, backward and with each triangle turned" (sketch: Sketch) {
  model = sketch.triangles()
  expect is_same_model(model, model.reversed().map(t => Triangle { ..t, a: t.b, b: t.c, c: t.a }))
}
