// Decides whether two models have the same visible triangles.

import ./model { Triangle }

// Two triangles look the same if they have one material, and the same corners in the same order
// around them. It doesn't matter which corner comes first.
pub spec fn looks_the_same(s: Triangle, t: Triangle) -> Bool {
  s.material == t.material
    and ((s.a == t.a and s.b == t.b and s.c == t.c)
      or (s.a == t.b and s.b == t.c and s.c == t.a)
      or (s.a == t.c and s.b == t.a and s.c == t.b))
}

pub spec fn has_same_triangles(first: [Triangle], second: [Triangle]) -> Bool {
  every wanted: Triangle {
    if wanted.is_visible() {
      first.count(t => looks_the_same(t, wanted)) == second.count(t => looks_the_same(t, wanted))
    }
  }
}

spec fn is_standard(t: Triangle) -> Bool { t.a < t.b and t.a < t.c and t.b != t.c }

// Starts a triangle at its least corner, so that visible triangles that look the same are equal.
fn standard_form(t: Triangle) -> Triangle {
  claim looks_the_same(result, t)
  claim if t.is_visible() { is_standard(result) }

  if t.a < t.b and t.a < t.c { return t }
  if t.b < t.c {
    Triangle { ..t, a: t.b, b: t.c, c: t.a }
  } else {
    Triangle { ..t, a: t.c, b: t.a, c: t.b }
  }
}

fn standard_list(triangles: [Triangle]) -> List<Triangle> {
  claim has_same_triangles(result, triangles)
  claim every t in result { is_standard(t) }
  claim result.sorted((s, t) => s < t)

  var standard = List<Triangle>()
  for triangle in triangles {
    if triangle.is_visible() { standard.push(standard_form(triangle)) }
  }

  standard.sort()
  standard
}

pub fn is_same_model(first: [Triangle], second: [Triangle]) -> Bool {
  claim result == has_same_triangles(first, second)

  (first_list, second_list) = (standard_list(first), standard_list(second))
  proof if has_same_triangles(first, second) { one_standard_list(first_list, second_list) }
  first_list == second_list
}

proof fn one_standard_list(first: [Triangle], second: [Triangle]) {
  require has_same_triangles(first, second)
  require first.all(t => is_standard(t)), first.sorted((s, t) => s < t)
  require second.all(t => is_standard(t)), second.sorted((s, t) => s < t)
  claim first == second

  // The lists have the same items, and those can only be sorted in one way.
  prove every t in first + second { first.count_of(t) == second.count_of(t) } by {
    only_copies_look_the_same(first, t)
    only_copies_look_the_same(second, t)
  }
}

proof fn only_copies_look_the_same(list: [Triangle], wanted: Triangle) {
  require is_standard(wanted), list.all(t => is_standard(t))
  claim list.count(t => looks_the_same(t, wanted)) == list.count_of(wanted)
}
