// These tests judge the new writer's files by the real C reader and writer.

import random
import ./legacy { Legacy }
import ./model { max_corners }
import ./samples { Field, OddFloat, Sketch, SmallLimit, changed, filled_corner, tally, triangle }
import ./shapes { Shape }

fn expect_rules_hold(triangles: [Triangle], limit: CornerLimit) {
  file = write(triangles, limit)
  expect tally(Legacy.read(file)) == tally(triangles)
  expect file.size <= Legacy.write(triangles, limit).size
}

fn generated(shape: Shape, detail: shapes.Detail, seed: Int, shuffle: Bool) -> List<Triangle> {
  var rng = random.new(seed)
  var triangles = shapes.generate(shape, detail, edit rng)
  if shuffle { rng.shuffle(edit triangles) }
  triangles
}

test "the rules hold for any tangle of triangles" (sketch: Sketch, limit: SmallLimit) {
  expect_rules_hold(sketch.triangles(), limit)
  expect_rules_hold(sketch.triangles(), max_corners)
}

test "the rules hold for every three triangles on four corners" {
  set_time_limit(120s)
  choices = List.filled_by(64, n => triangle(n % 4, n / 4 % 4, n / 16))
  first = each(
    triangle(0, 1, 2),
    triangle(0, 0, 1),
    triangle(0, 1, 0),
    triangle(0, 1, 1),
    triangle(0, 0, 0),
  )
  limit = each<CornerLimit>(3, 4)
  for second in choices {
    for third in choices { expect_rules_hold([first, second, third], limit) }
  }
}

test "corners are joined just when their bits are equal, and a NaN or -0 comes back as it was" {
  field = each(Field.all)
  for first in OddFloat.all {
    for second in OddFloat.all {
      left = Triangle { ..triangle(1, 2, 3), b: filled_corner(first) }
      right = Triangle { ..triangle(3, 2, 4), b: changed(left.b, field, second) }
      expect_rules_hold([left, right], max_corners)

      file = write([left, right], max_corners)
      expect file.le32(8) == if first == second { 4 } else { 5 }   // corners
      expect file.le32(12) == if first == second { 1 } else { 2 }  // strips
    }
  }
}

test "neighbors keep their materials, whichever bit those differ in" {
  material = u16(1 << each(0..16))
  expect_rules_hold([triangle(0, 1, 2), triangle(2, 1, 3, material)], max_corners)
}

type ShapeLimit = Int where 3 <= it <= 90

test "the rules hold for every shape" (shape: Shape, seed: Int, shuffle: Bool, limit: ShapeLimit) {
  expect_rules_hold(generated(shape, 8, seed, shuffle), limit)
}

test "a model with nothing to see is just a header" {
  expect write([], max_corners) == "STRP\0\0\0\0".bytes
  expect write([triangle(1, 1, 2)], max_corners) == "STRP\0\0\0\0".bytes
}

// A row has 22 corners. It needs one more if its first triangle would otherwise face backward.
test "a sheet takes one strip for each row" {
  file = write(generated(:sheet, 10, 1, shuffle: each(false, true)), max_corners)
  expect file.size <= 8 + 8 + 121 * 20 + 10 * (4 + 23 * 2)
}
