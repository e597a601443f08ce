// Cuts an artist's face into triangles.

import ./model { Corner }
import ./sweep { Join, Piece }
import ./view { View }

// Fans the face from its first corner, unless that would turn a triangle over and there's a way
// that doesn't. The positions have to be finite.
pub fn cut(corners: [Corner]) -> List<Piece> {
  require corners.size >= 3
  claim result.size == corners.size - 2

  fan = List.filled_by(corners.size - 2, at => [0, Size(at + 1), Size(at + 2)])
  if corners.size == 3 { return fan }
  seen = view.of(corners.map(corner => corner.position())) else return fan
  if not fan.any(piece => seen.turn(piece[0], piece[1], piece[2]) is :right) { return fan }
  if sweep.cut(seen) is some(pieces) { return pieces }

  // A join may be what's in the way.
  joins = seamless_joins(corners, seen)
  if joins.is_empty() { fan } else { sweep.cut(seen, ignored: joins) else fan }
}

// The joins that a triangle can lie across, since both sides have the same corners.
fn seamless_joins(corners: [Corner], seen: View) -> List<Join> {
  var walked = Map<(Corner, Corner), Size>(), joins = List<Join>()
  for at, from in corners {
    next = (at + 1) % corners.size
    if seen.is_same_place(at, next) { continue }
    if walked.swap_remove((corners[next], from)) is some(earlier) {
      joins.push(Join { out: earlier, back: at })
    } else {
      walked[(from, corners[next])] = at
    }
  }

  joins
}
