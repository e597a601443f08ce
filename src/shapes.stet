// Generates models, each of which gives a writer a different kind of trouble.

import math { pi, tau }
import random
import ./model { Corner, Material, Triangle }

pub type Shape = sheet | terrain | globe | ring | fan | scraps

// The number of squares along a side. A model has about twice its square in triangles, so memory
// runs out long before the upper limit, which only keeps that number from overflowing.
pub type Detail = Int where 3 <= it <= 1_000_000

pub fn generate(shape: Shape, detail: Detail, edit rng: random.Rng) -> List<Triangle> {
  match shape {
    :sheet => sheet(detail)
    :terrain => terrain(detail, edit rng)
    :globe => globe(detail)
    :ring => ring(detail)
    :fan => fan(detail)
    :scraps => scraps(detail, edit rng)
  }
}

fn corner(x: F64, y: F64, z: F64, u: F64, v: F64) -> Corner {
  Corner { x: bits(x), y: bits(y), z: bits(z), u: bits(u), v: bits(v) }
}

fn bits(number: F64) -> u32 { F32(number).bits() }

// Covers a surface with squares of two triangles. `place` and `paint` take a point whose
// coordinates run from 0 to 1, and `rises` chooses each square's diagonal.
fn grid(
  detail: Detail,
  place: fn(F64, F64) -> Corner,
  paint: fn(F64, F64) -> Material,
  rises: fn() -> Bool,
) -> List<Triangle> {
  var triangles = List<Triangle>()
  triangles.reserve(2 * detail * detail)
  side = F64(detail)
  for row in 0..detail {
    (bottom, top) = (F64(row) / side, F64(row + 1) / side)
    for column in 0..detail {
      (left, right) = (F64(column) / side, F64(column + 1) / side)
      (a, b, c, d) =
        (place(left, bottom), place(right, bottom), place(right, top), place(left, top))
      material = paint(left, bottom)
      halves = if rises() { [(a, b, c), (a, c, d)] } else { [(a, b, d), (b, c, d)] }
      for (p, q, r) in halves { triangles.push(Triangle { a: p, b: q, c: r, material }) }
    }
  }

  triangles
}

// A flat, regular grid of one material, which is the best case for strips.
fn sheet(detail: Detail) -> List<Triangle> {
  grid(detail, (u, v) => corner(u, v, 0.0, u, v), (_, _) => 0, () => true)
}

// Hills with random diagonals, and three materials that follow their height.
fn terrain(detail: Detail, edit rng: random.Rng) -> List<Triangle> {
  phase = tau * rng.float()
  grid(
    detail,
    (u, v) => corner(u, v, height(u, v, phase), u, v),
    (u, v) => {
      level = height(u, v, phase)
      if level < -0.03 { 0 } else if level < 0.06 { 1 } else { 2 }
    },
    () => rng.chance(0.5),
  )
}

fn height(u: F64, v: F64, phase: F64) -> F64 {
  0.1 * (7.0 * u + phase).sin() * (5.0 * v).cos() + 0.02 * (23.0 * u + 31.0 * v).sin()
}

// The cosine and sine of a part of a turn. A whole turn gives exactly the same as none, so that
// both sides of a seam are at one position.
fn around(turns: F64) -> (F64, F64) {
  angle = tau * turns.floor_mod(1.0)
  (angle.cos(), angle.sin())
}

// A sphere with ice caps. It has a seam down its back, and many corners at each pole.
fn globe(detail: Detail) -> List<Triangle> {
  grid(
    detail,
    (u, v) => {
      z = -(pi * v).cos()
      if v == 0.0 or v == 1.0 { return corner(0.0, 0.0, z, u, v) }
      (x, y) = around(u)
      radius = (pi * v).sin()
      corner(radius * x, radius * y, z, u, v)
    },
    (_, v) => if 0.15 <= v < 0.85 { 0 } else { 1 },
    () => true,
  )
}

// A torus with two seams, in checks of two materials.
fn ring(detail: Detail) -> List<Triangle> {
  grid(
    detail,
    (u, v) => {
      (x, y) = around(u)
      (outward, up) = around(v)
      radius = 1.0 + 0.4 * outward
      corner(radius * x, radius * y, 0.4 * up, u, v)
    },
    (u, v) => if ((8.0 * u).floor() + (4.0 * v).floor()).floor_mod(2.0) == 0.0 { 0 } else { 1 },
    () => true,
  )
}

// A disk whose triangles all meet at its center, which every chunk then needs.
fn fan(detail: Detail) -> List<Triangle> {
  count = 2 * detail * detail
  List.filled_by(count, i => Triangle {
    a: corner(0.0, 0.0, 0.0, 0.5, 0.5),
    b: rim(F64(i) / F64(count)),
    c: rim(F64(i + 1) / F64(count)),
    material: 0,
  })
}

fn rim(turns: F64) -> Corner {
  (x, y) = around(turns)
  corner(x, y, 0.0, (x + 1.0) / 2.0, (y + 1.0) / 2.0)
}

// A damaged terrain, with holes, and triangles that are flipped, doubled, two-sided or collapsed.
fn scraps(detail: Detail, edit rng: random.Rng) -> List<Triangle> {
  var triangles = List<Triangle>()
  for triangle in terrain(detail, edit rng) {
    flipped = Triangle { ..triangle, b: triangle.c, c: triangle.b }
    match rng.below(12) {
      0 => {}
      1 => triangles.push(flipped)
      2 => triangles.extend([triangle, triangle])
      3 => triangles.extend([triangle, flipped])
      4 => triangles.push(Triangle { ..triangle, c: triangle.a })
      else => triangles.push(triangle)
    }
  }

  triangles
}
