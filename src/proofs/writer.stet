// These lemmas join up what's proved of welding, chunking, growing and encoding.

part of writer

spec fn copies(triangles: [Triangle], wanted: Triangle) -> Int {
  triangles.count(triangle => looks_the_same(triangle, wanted))
}

// Whether `shown` has the model's visible triangles, and nothing else.
spec fn shows_just(shown: [Triangle], triangles: [Triangle]) -> Bool {
  every wanted: Triangle {
    copies(shown, wanted) == if wanted.is_visible() { copies(triangles, wanted) } else { 0 }
  }
}

spec fn looks_like(corners: [Corner], face: Face, wanted: Triangle) -> Bool {
  opaque
  looks_the_same(
    reading.triangle_at(corners, face.corners[0], face.corners[1], face.corners[2], face.material),
    wanted,
  )
}

// Two lists have the same count if they agree item by item.
proof fn counts_agree<A: Exact, B: Exact>(a: [A], f: fn(A) -> Bool, b: [B], g: fn(B) -> Bool) {
  require a.size == b.size, every i in 0..a.size { f(a[i]) == g(b[i]) }
  claim a.count(f) == b.count(g)
}

proof fn strip_draws_faces(corners: [Corner], grown: Strip, wanted: Triangle) {
  spec shown = reading.drawn_triangles(corners, grown.numbers, grown.material)
  claim copies(shown, wanted)
    == strip.faces_of(grown).count(face => looks_like(corners, face, wanted))

  counts_agree(
    shown,
    triangle => looks_the_same(triangle, wanted),
    strip.faces_of(grown),
    face => looks_like(corners, face, wanted),
  )
}

proof fn strips_draw_faces(corners: [Corner], strips: [Strip], wanted: Triangle) {
  claim copies(format.strips_triangles(corners, strips), wanted)
    == strips.flat_map(strip.faces_of).count(face => looks_like(corners, face, wanted))

  if strips.last() is some(last) {
    strips_draw_faces(corners, strips[..strips.size - 1], wanted)
    strip_draws_faces(corners, last, wanted)
  }
}

proof fn faces_draw_triangles(welded: Mesh, wanted: Triangle) {
  spec faces = welded.faces.map(strip.standard)
  claim copies(welded.triangles, wanted)
    == faces.count(face => looks_like(welded.corners, face, wanted))
}

proof fn strips_draw_mesh(welded: Mesh, strips: [Strip]) {
  require is_permutation(strips.flat_map(strip.faces_of), welded.faces.map(strip.standard))
  claim every wanted: Triangle {
    copies(format.strips_triangles(welded.corners, strips), wanted)
      == copies(welded.triangles, wanted)
  } by {
    strips_draw_faces(welded.corners, strips, wanted)
    faces_draw_triangles(welded, wanted)
  }
}

proof fn one_more_group(triangles: [Triangle], groups: [chunking.Group], at: Int) {
  require 0 <= at < groups.size
  require is_permutation(groups.flat_map(group => group), range_list(0, triangles.size))
  claim every index in groups[at] { index < triangles.size }
  claim chunking.triangles_in(triangles, groups[..at + 1].flat_map(group => group))
    == chunking.triangles_in(triangles, groups[..at].flat_map(group => group))
      + chunking.triangles_in(triangles, groups[at])
}

proof fn corners_are_listed_once(triangles: [Triangle]) {
  claim corners_of(triangles).all_distinct(corner => corner)
  claim every corner: Corner {
    corners_of(triangles).has(corner)
      == triangles.any(t => corner == t.a or corner == t.b or corner == t.c)
  }
}

// Dropping a group's invisible triangles loses nothing, and can't give it more corners.
proof fn visible_part(
  triangles: [Triangle],
  group: [Size],
  members: [Triangle],
  visible: [Triangle],
) {
  require every index in group { index < triangles.size }
  require members.size == group.size, every i, index in group { members[i] == triangles[index] }
  require visible == members.filter(triangle => triangle.is_visible())
  claim shows_just(visible, chunking.triangles_in(triangles, group))
  claim corners_of(visible).size <= chunking.corners_in(triangles, group).size

  prove chunking.triangles_in(triangles, group) == group.map(index => triangles[index])
  prove members == group.map(index => triangles[index])

  corners_are_listed_once(visible)
  corners_are_listed_once(members)
  pigeonhole(corners_of(visible), corner => corner, corners_of(members))
}

proof fn all_shown(shown: [Triangle], triangles: [Triangle], order: [Size]) {
  require is_permutation(order, range_list(0, triangles.size))
  require shows_just(shown, chunking.triangles_in(triangles, order))
  claim order.size == triangles.size
  claim has_same_triangles(shown, triangles)
  claim every triangle in shown { triangle.is_visible() }

  if triangles.first() is some(first) {
    prove chunking.triangles_in(triangles, order)
      == order.map(index => triangles.get(index) else first)
    permutation_map(order, range_list(0, triangles.size), index => triangles.get(index) else first)
  }
}
