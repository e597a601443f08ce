// Decides whether two models have the same visible triangles.

import ./model { Triangle }

// Two triangles look the same if they have one material, and the same corners in the same order
// around them. It doesn't matter which corner comes first.
pub spec fn looks_the_same(s: Triangle, t: Triangle) -> Bool {
  s.material == t.material
    and ((s.a == t.a and s.b == t.b and s.c == t.c)
      or (s.a == t.b and s.b == t.c and s.c == t.a)
      or (s.a == t.c and s.b == t.a and s.c == t.b))
}

pub spec fn has_same_triangles(first: [Triangle], second: [Triangle]) -> Bool {
  every wanted: Triangle {
    if wanted.is_visible() {
      first.count(t => looks_the_same(t, wanted)) == second.count(t => looks_the_same(t, wanted))
    }
  }
}

// Starts a triangle at its least corner, so that visible triangles that look the same are equal.
fn standard_form(t: Triangle) -> Triangle {
  claim looks_the_same(result, t)

  if t.a < t.b and t.a < t.c { return t }
  if t.b < t.c {
    Triangle { ..t, a: t.b, b: t.c, c: t.a }
  } else {
    Triangle { ..t, a: t.c, b: t.a, c: t.b }
  }
}

fn standard_list(triangles: [Triangle]) -> List<Triangle> {
  claim has_same_triangles(result, triangles)

  var standard = List<Triangle>()
  for at, triangle in triangles {
    invariant has_same_triangles(standard, triangles[..at])

    if triangle.is_visible() { standard.push(standard_form(triangle)) }
  }

  standard.sort()
  standard
}

pub fn is_same_model(first: [Triangle], second: [Triangle]) -> Bool {
  claim if result { has_same_triangles(first, second) }

  standard_list(first) == standard_list(second)
}
