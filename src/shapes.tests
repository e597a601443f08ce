fn sample(shape: Shape, seed: Int = 1) -> List<Triangle> {
  var rng = random.new(seed)
  generate(shape, 8, edit rng)
}

fn value(field: u32) -> F32 { F32.from_bits(field) }

test "a seed repeats its model, and another changes it" {
  shape = each(Shape.terrain, :scraps)
  expect sample(shape) == sample(shape)
  expect sample(shape) != sample(shape, seed: 2)
}

test "a whole shape has twice the square of its detail in visible triangles" {
  expect sample(each(Shape.sheet, :terrain, :globe, :ring, :fan)).count(t => t.is_visible()) == 128
}

test "the flat shapes face up" {
  for Triangle { a, b, c, .. } in sample(each(Shape.sheet, :terrain, :fan)) {
    expect (value(b.x) - value(a.x)) * (value(c.y) - value(a.y))
      > (value(b.y) - value(a.y)) * (value(c.x) - value(a.x))
  }
}

test "the round shapes have seams, where corners share a position" {
  (shape, position_count) = each((Shape.globe, 8 * 7 + 2), (Shape.ring, 8 * 8))
  corners = Set.of(sample(shape).flat_map(t => [t.a, t.b, t.c]))
  expect corners.size == 9 * 9
  expect Set.of(corners.map(c => (c.x, c.y, c.z))).size == position_count
}

test "scraps has invisible and doubled triangles" {
  triangles = sample(:scraps)
  expect triangles.any(t => not t.is_visible())
  expect Set.of(triangles).size < triangles.size
}
