import ./samples { corner_at, position, scale }

test "one factor is for every axis, and three are for x, y and z" {
  expect Scale.read("1") == unscaled
  expect Scale.read("2.54") == Scale { x: 2.54, y: 2.54, z: 2.54 }
  expect Scale.read("-2,+.5E1,1e-3") == Scale { x: -2.0, y: 5.0, z: 0.001 }
  expect Scale.read("1.,1e300,5e-324") == Scale { x: 1.0, y: 1e300, z: 5e-324 }
}

test "a factor has to be a finite number that doesn't read as zero" {
  bad = each("0", "-0", "1e-400", "1e309", "inf", "nan", "", " 1", "1 ", "0x10", "1_0", "1e", "1/2")
  expect Scale.read(each<Text>(bad, "{bad},1,1", "1,{bad},1", "1,1,{bad}")) is none
}

test "any other count of factors is refused" {
  expect Scale.read(each("1,2", "1,2,3,4", "1,", "1,2,3,", ",1,2,3", "1 2 3")) is none
}

test "a scale reads back from its text" (any_scale: Scale) {
  expect Scale.read("{any_scale}") == any_scale
}

test product {
  0x4334_0000, 0.01 => 0x3fe6_6666  // 180 becomes 1.8.
  0x40a0_0000, 0.01 => 0x3d4c_cccd  // 5 becomes 0.05, which a product in 32 bits would miss.
  0, -2.0           => 0x8000_0000
  0x8000_0000, -2.0 => 0
  0x8000_0001, 0.25 => 0x8000_0000
  3, 0.5            => 2  // A tie goes to the even one.
  5, 0.5            => 2
  0, 1e300          => 0
}

test "a factor of 1 changes no coordinate" (bits: u32) {
  if F32.from_bits(bits).is_finite() { expect product(bits, 1.0) == bits }
}

test "a product is too large only if it rounds to infinity" {
  // This is halfway between the largest 32-bit float and 2^128.
  halfway = F64(0x1ff_ffff).ldexp(103)
  one = each(1.0, -1.0)
  p = each(position(one, 0.0, 0.0), position(0.0, one, 0.0), position(0.0, 0.0, one))
  expect scale("{halfway.nextafter(0.0)}").keeps_finite(p)
  expect not scale("{halfway}").keeps_finite(p)
}

test "each coordinate is judged with its own factor" {
  expect scale("1e30,1,1e-30").keeps_finite(position(1.0, 1e30, 1e38))
  expect not scale("1,1e300,1").keeps_finite(position(0.0, 1e30, 0.0))
}

fn triangle_of(a: Corner, b: Corner, c: Corner) -> Triangle { Triangle { a, b, c, material: 7 } }

test "a triangle keeps its texture coordinates and its material" {
  given = triangle_of(
    corner_at(1.0, 2.0, 3.0, 0.1, 0.2),
    corner_at(4.0, 5.0, 6.0, 0.3, 0.4),
    corner_at(7.0, 8.0, 0.0, 0.5, 0.6),
  )

  expect scale("2,3,0.5").apply(given) == triangle_of(
    corner_at(2.0, 6.0, 1.5, 0.1, 0.2),
    corner_at(8.0, 15.0, 3.0, 0.3, 0.4),
    corner_at(14.0, 24.0, 0.0, 0.5, 0.6),
  )

  expect scale("1,1,-1").apply(given) == triangle_of(
    corner_at(1.0, 2.0, -3.0, 0.1, 0.2),
    corner_at(7.0, 8.0, -0.0, 0.5, 0.6),
    corner_at(4.0, 5.0, -6.0, 0.3, 0.4),
  )
}

// It does if the determinant of its corners is positive.
fn faces_away_from_origin(t: Triangle) -> Bool {
  rows = [t.a, t.b, t.c].map(c => [c.x, c.y, c.z].map(bits => F64(F32.from_bits(bits))))
  (a, b, c) = (rows[0], rows[1], rows[2])
  [(0, 1, 2), (1, 2, 0), (2, 0, 1)].sum(((i, j, k)) => a[i] * (b[j] * c[k] - b[k] * c[j])) > 0.0
}

test "no scale turns a model inside out, however small its factors are" {
  given = triangle_of(corner_at(1.0, 0.0, 0.0), corner_at(0.0, 1.0, 0.0), corner_at(0.0, 0.0, 1.0))
  chosen = Scale { x: each(2.0, -2.0), y: each(0.01, -0.01), z: each(1e-30, -1e-30) }
  expect faces_away_from_origin(given)
  expect faces_away_from_origin(chosen.apply(given) else panic("it collapsed"))

  // The product of these factors is too small to have a sign that a comparison could see.
  expect scale("-1e-200,1e-200,1").mirrors()
}

test "a triangle is refused if it would vanish, but not if it only loses its area" {
  tiny = scale("1e-50,1,1")
  (origin, right, up) =
    (corner_at(0.0, 0.0, 0.0), corner_at(1.0, 0.0, 0.0), corner_at(0.0, 1.0, 0.0))
  expect tiny.apply(
    each(
      triangle_of(origin, right, up),
      triangle_of(up, origin, right),
      triangle_of(right, up, origin),
    )
  ) is none
  expect tiny.apply(triangle_of(origin, corner_at(1.0, 0.0, 0.0, u: 0.5), up))
    == triangle_of(origin, corner_at(0.0, 0.0, 0.0, u: 0.5), up)
  expect tiny.apply(triangle_of(origin, right, right)) == triangle_of(origin, origin, origin)
}
