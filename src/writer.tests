import ./legacy { Legacy }
import ./samples { Sketch, SmallLimit }

test "the new writer makes the same file as the old one" (sketch: Sketch, limit: SmallLimit) {
  triangles = sketch.triangles()
  expect write(triangles, limit) == Legacy.write(triangles, limit)
}
