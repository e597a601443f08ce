import ./importing
import ./samples { Field, OddFloat, Sketch, changed, corner, corner_at, tally, triangle }

fn show() -> MaterialList { materials.read("3 skin\n12 worn brass\n0 #0") }

test "positions and texture pairs are shared, and materials come in rising order" {
  a = corner_at(0.0, 0.0, 0.0, u: 0.0, v: 0.1)
  b = corner_at(1.0, 0.0, 0.0, u: 0.5, v: 0.1)
  b_across_seam = corner_at(1.0, 0.0, 0.0, u: 0.75, v: 0.1)
  c = corner_at(0.0, 1.5, 0.0, u: 0.0, v: 0.1)
  d = corner_at(-0.0, 1.5, 0.0, u: 0.5, v: 0.1)
  model = [
    Triangle { a, b, c, material: 100 },
    Triangle { a: b_across_seam, b: d, c, material: 12 },
    Triangle { a: corner_at(9.0, 9.0, 0.0, 9.0, 0.1), b, c: b, material: 3 },
    Triangle { a, b, c, material: 100 },
    Triangle { a: b, b: b_across_seam, c, material: 20 },
  ]

  expect write(model, show()).utf8_lossy() == """
    v 1 0 0
    v -0 1.5 0
    v 0 1.5 0
    v 0 0 0
    vt 0.75 0.1
    vt 0.5 0.1
    vt 0 0.1
    usemtl worn brass
    f 1/1 2/2 3/3
    usemtl 20
    f 1/2 1/1 3/3
    usemtl 100
    f 4/3 1/2 3/3
    f 4/3 1/2 3/3

    """
}

test "a NaN or an infinity is refused, unless its triangle is invisible" {
  value = each<OddFloat>(:nan, :negative_nan, :nan_with_payload, :signaling_nan, :infinity)
  (odd, plain) = (changed(corner(0), each(Field.all), value), triangle(1, 2, 3))
  for bad in [
    Triangle { ..plain, a: odd },
    Triangle { ..plain, b: odd },
    Triangle { ..plain, c: odd },
  ] {
    expect write([plain, bad], show()) fails NotFinite {}
  }

  expect write([Triangle { ..plain, a: odd, b: odd }], show()) == []
}

fn comes_back(model: [Triangle]) -> Bool {
  tally(importing.read(write(model, show()), show())) == tally(model)
}

// Clears a bit of the exponent, where they're all set.
fn finite(bits: u32) -> u32 {
  if (bits & 0x7f80_0000) == 0x7f80_0000 { bits ^ 0x0080_0000 } else { bits }
}

fn finite_corner(c: Corner) -> Corner {
  Corner { x: finite(c.x), y: finite(c.y), z: finite(c.z), u: finite(c.u), v: finite(c.v) }
}

fn finite_triangle(t: Triangle) -> Triangle {
  Triangle { ..t, a: finite_corner(t.a), b: finite_corner(t.b), c: finite_corner(t.c) }
}

test "any finite model comes back exactly" (sketch: Sketch, others: List<Triangle>) {
  expect comes_back((sketch.triangles() + others).map(finite_triangle))
}

test "floats of every size come back exactly, with their neighbors" {
  // 0x15ae_43fd is known to change if its shortest decimal is read by way of a 64-bit float.
  for middle in List.filled_by(512, top => u32(top) << 23) + [0x15ae_43fd] {
    odd = Corner { x: middle -% 1, y: middle, z: middle + 1, u: middle + 0x40_0000, v: middle }
    expect comes_back([Triangle { ..triangle(1, 2, 3), a: finite_corner(odd) }])
  }
}
