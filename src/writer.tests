// These tests judge the new writer's files by the real C reader and writer.

import random
import ./legacy { Legacy }
import ./model { Corner, Material, max_corners }
import ./samples { Sketch, SmallLimit, triangle }
import ./shapes { Shape }

// Counts each visible triangle once from each of its corners. This is written from the spec, and
// shares nothing with the comparison module.
fn tally(triangles: [Triangle]) -> Map<(Corner, Corner, Corner, Material), Int> {
  var counts = Map<(Corner, Corner, Corner, Material), Int>()
  for Triangle { a, b, c, material } in triangles {
    if Set.of([a, b, c]).size < 3 { continue }
    for key in [(a, b, c, material), (b, c, a, material), (c, a, b, material)] {
      counts.increment(key)
    }
  }

  counts
}

fn expect_rules_hold(triangles: [Triangle], limit: CornerLimit) {
  file = write(triangles, limit)
  expect tally(Legacy.read(file)) == tally(triangles)
  expect file.size <= Legacy.write(triangles, limit).size
}

fn generated(shape: Shape, detail: shapes.Detail, seed: Int, shuffle: Bool) -> List<Triangle> {
  var rng = random.new(seed)
  var triangles = shapes.generate(shape, detail, edit rng)
  if shuffle { rng.shuffle(edit triangles) }
  triangles
}

test "the rules hold for any tangle of triangles" (sketch: Sketch, limit: SmallLimit) {
  expect_rules_hold(sketch.triangles(), limit)
}

type ShapeLimit = Int where 3 <= it <= 90

test "the rules hold for every shape" (shape: Shape, seed: Int, shuffle: Bool, limit: ShapeLimit) {
  expect_rules_hold(generated(shape, 8, seed, shuffle), limit)
}

test "a model with nothing to see is just a header" {
  expect write([], max_corners) == "STRP\0\0\0\0".bytes
  expect write([triangle(1, 1, 2)], max_corners) == "STRP\0\0\0\0".bytes
}

// A row has 22 corners. It needs one more if its first triangle would otherwise face backward.
test "a sheet takes one strip for each row" {
  file = write(generated(:sheet, 10, 1, shuffle: each(false, true)), max_corners)
  expect file.size <= 8 + 8 + 121 * 20 + 10 * (4 + 23 * 2)
}
