import random
import ./legacy { Legacy }
import ./mesh { weld }
import ./samples { Sketch, SmallLimit, triangle }
import ./shapes

fn corner_count(mesh: Mesh, group: Group) -> Size {
  Set.of(group.flat_map(index => mesh.faces[index].corners)).size
}

test "each way packs every face once, within the limit, and knows its cost" (
  sketch: Sketch,
  limit: SmallLimit,
) {
  mesh = weld(sketch.triangles())
  for packer in [pack_in_order(mesh, limit), pack_in_patches(mesh, limit)] {
    expect packer.groups.flat_map(group => group).sorted()
      == List.filled_by(mesh.faces.size, i => i)
    expect packer.groups.all(group => 1 <= corner_count(mesh, group) <= limit)
    expect packer.overhead == packer.groups.sum(group => 8 + 20 * corner_count(mesh, group))
  }
}

test "a shuffled sheet or fan is gathered into patches" {
  var rng = random.new(1)
  var triangles = shapes.generate(each(shapes.Shape.sheet, :fan), 40, edit rng)
  rng.shuffle(edit triangles)
  mesh = weld(triangles)
  expect split(mesh, 256).sum(group => corner_count(mesh, group)) < mesh.corners.size * 13 / 10
}

test "the model's own order is kept when patches would cost more" {
  // Spreading from corner 0 reaches the third face before the second, which parts both pairs.
  mesh = weld([triangle(0, 1, 2), triangle(2, 1, 3), triangle(0, 4, 5), triangle(5, 4, 6)])
  expect pack_in_patches(mesh, 4).overhead > pack_in_order(mesh, 4).overhead
  expect split(mesh, 4) == [[0, 1], [2, 3]]
}

// legacy.old_size is too slow to run on a model this large, but pack_in_order is proved to match
// it.
test "the old writer's size is as the proofs suppose at the real limit too" {
  var triangles = List.filled_by(65_534, i => triangle(i, i + 1, i + 2))
  triangles.push(each(triangle(5, 3, 1), triangle(0, 1, 65_536), triangle(65_536, 0, 65_536)))
  expect Legacy.write(triangles, 65_536).size
    == 8 + pack_in_order(weld(triangles), 65_536).overhead + 10 * triangles.size
}
