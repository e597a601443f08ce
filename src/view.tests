import ./samples { position }

type Small = Int where -3 <= it <= 3
type Vector = [Int; 3]

fn minus(a: Vector, b: Vector) -> Vector { [a[0] - b[0], a[1] - b[1], a[2] - b[2]] }

// The triangle's normal, with a length of twice its area.
fn normal_of(a: Vector, b: Vector, c: Vector) -> Vector {
  (p, q) = (minus(b, a), minus(c, a))
  [p[1] * q[2] - p[2] * q[1], p[2] * q[0] - p[0] * q[2], p[0] * q[1] - p[1] * q[0]]
}

test "a triangle turns left if its normal agrees with the sum of the fan's" (
  drawn: List<(Small, Small, Small)>,
) {
  corners: List<Vector> = drawn.first_items(7).map(((x, y, z)) => [x, y, z])
  var sum = [0, 0, 0]
  for at in 2..corners.size {
    for axis, part in normal_of(corners[0], corners[at - 1], corners[at]) { sum[axis] += part }
  }

  found = of(corners.map(p => position(F64(p[0]), F64(p[1]), F64(p[2]))))
  expect (found is none) == (sum == [0, 0, 0])
  some(seen) = found else return
  for a in 0..corners.size {
    for b in 0..corners.size {
      for c in 0..corners.size {
        n = normal_of(corners[a], corners[b], corners[c])
        agreement = n[0] * sum[0] + n[1] * sum[1] + n[2] * sum[2]
        expect seen.turn(a, b, c) == [Turn.right, :straight, :left][agreement.sign() + 1]
      }
    }
  }
}

test "the smallest dent shows in the largest face" {
  (dent, turn) = each<(F64, Turn)>((1e-45, :right), (0.0, :straight), (-1e-45, :left))
  seen = try of([
    position(-3e38, -3e38, 1.0),
    position(0.0, dent, 1.0),
    position(3e38, 3e38, 1.0),
    position(-3e38, 3e38, 1.0),
  ])

  expect seen.turn(0, 1, 2) == turn
}

test "corners are at the same place if one is behind the other" {
  seen = try of([
    position(0.0, 0.0, 0.0),
    position(-0.0, 0.0, 5.0),
    position(0.0, 0.0, 0.0),
    position(1.0, 0.0, 0.0),
    position(0.0, 1.0, 0.0),
  ])

  expect seen.is_same_place(0, 1) and not seen.is_before(0, 1) and not seen.is_before(1, 0)
  expect not seen.is_same_place(0, 4) and seen.is_before(0, 4) and seen.is_before(4, 3)
}
