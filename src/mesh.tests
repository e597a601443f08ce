import ./samples { Sketch, corner, triangle }

test "neighbors share their corners" {
  mesh = weld([triangle(7, 8, 9), triangle(9, 8, 3, material: 2)])
  expect mesh.corners == [corner(7), corner(8), corner(9), corner(3)]
  expect mesh.faces
    == [Face { corners: [0, 1, 2], material: 0 }, Face { corners: [2, 1, 3], material: 2 }]
}

test "corners on a seam stay apart, even if they differ only as 0 and -0 do" {
  zero = Corner { x: 1, y: 2, z: 3, u: 0, v: 0 }
  minus_zero = F32(-0.0).bits()
  seam = Triangle {
    a: zero,
    b: Corner { ..zero, u: minus_zero },
    c: Corner { ..zero, v: 1 },
    material: 0,
  }

  expect weld([seam]).corners.size == 3
}

test "each corner is stored once" (sketch: Sketch) {
  triangles = sketch.triangles()
  expect weld(triangles).corners.size == Set.of(triangles.flat_map(t => [t.a, t.b, t.c])).size
}
