// Looks at a face along its average normal. The arithmetic is exact, since rounding could turn a
// sliver over, or lose a small face that's far from the origin.

import big { Integer }
import ./model { Position }

// Every finite 32-bit float is a whole number of steps of 2^-149.
const step_bits = 149

type Point { x: Integer, y: Integer }

// Where each of a face's corners appears, seen from the front. The picture may be stretched or
// sheared, which doesn't change what crosses or which way anything turns.
pub type View { points: List<Point> }

pub type Turn = left | straight | right

// The positions have to be finite. Returns none if the face has no area, and so no normal.
pub fn of(positions: [Position]) -> View? {
  claim if result is some(seen) { seen.corner_count() == positions.size }

  corners = positions.map(p => [in_steps(p.x), in_steps(p.y), in_steps(p.z)])
  normal = [area(corners, 1, 2), area(corners, 2, 0), area(corners, 0, 1)]

  // Slide each corner along the normal, until it's on the plane of two axes.
  depth = try normal.find_last_where(part => not part.is_zero())
  (next, last) = ((depth + 1) % 3, (depth + 2) % 3)
  (across, up) = if normal[depth].negative { (last, next) } else { (next, last) }
  View {
    points: corners.map(p => {
      Point {
        x: p[across].mul(normal[depth]).sub(p[depth].mul(normal[across])),
        y: p[up].mul(normal[depth]).sub(p[depth].mul(normal[up])),
      }
    }),
  }
}

fn in_steps(bits: u32) -> Integer {
  Integer.from_float(F64(F32.from_bits(bits)).ldexp(step_bits))
    else panic("a position isn't finite")
}

// Twice the signed area of the face's shadow on the plane of two axes.
fn area(corners: [[Integer; 3]], across: Size, up: Size) -> Integer {
  var sum = Integer.from_int(0)
  for at, p in corners {
    q = corners[(at + 1) % corners.size]
    sum = sum.add(p[across].sub(q[across]).mul(p[up].add(q[up])))
  }

  sum
}

pub fn View.corner_count(self) -> Size { @points.size }

// A triangle that turns left faces the front, and one that turns right is turned over.
pub fn View.turn(self, first: Size, second: Size, third: Size) -> Turn {
  (a, b, c) = (@points[first], @points[second], @points[third])
  match b.x.sub(a.x).mul(c.y.sub(a.y)).compare(b.y.sub(a.y).mul(c.x.sub(a.x))) {
    1 => :left
    0 => :straight
    else => :right
  }
}

// Orders corners from left to right, and then from the bottom up.
pub fn View.is_before(self, first: Size, second: Size) -> Bool {
  (a, b) = (@points[first], @points[second])
  across = a.x.compare(b.x)
  across < 0 or (across == 0 and a.y.compare(b.y) < 0)
}

pub fn View.is_same_place(self, first: Size, second: Size) -> Bool {
  @points[first] == @points[second]
}
