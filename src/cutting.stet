// Cuts an artist's face into triangles. The face may have holes, each of which it reaches by a
// join, which is an edge that it walks once each way.

import ./model { Corner }
import ./sweep { Join, Piece }
import ./view { View }

// Fans the face from its first corner, unless that would turn a triangle over, as it does if the
// face has a hole. Such a face is swept instead, which leaves its holes open. One that's too
// tangled for that stays a fan. The positions have to be finite.
pub fn cut(corners: [Corner]) -> List<Piece> {
  require corners.size >= 3
  claim result.size == corners.size - 2

  fan = List.filled_by(corners.size - 2, at => [0, Size(at + 1), Size(at + 2)])
  if corners.size == 3 { return fan }
  seen = view.of(corners.map(corner => corner.position())) else return fan
  is_turned_over = fan.any(piece => seen.turn(piece[0], piece[1], piece[2]) is :right)
  if is_turned_over { cut_by_sweeping(corners, seen) else fan } else { fan }
}

// Cutting along the joins keeps any seams there, but may not work if a join crosses an edge. Only
// then do triangles lie across joins, and never across one that's a seam.
fn cut_by_sweeping(corners: [Corner], seen: View) -> List<Piece>? {
  if sweep.cut_along_joins(seen) is some(pieces) { return pieces }
  joins = seamless_joins(corners, seen)
  if joins.is_empty() { none } else { sweep.cut_across_joins(seen, joins) }
}

// The joins that a triangle can lie across, since both sides have the same corners.
fn seamless_joins(corners: [Corner], seen: View) -> List<Join> {
  var walked = Map<(Corner, Corner), Size>(), joins = List<Join>()
  for at, from in corners {
    next = (at + 1) % corners.size
    if seen.is_same_place(at, next) { continue }
    if walked.swap_remove((corners[next], from)) is some(earlier) {
      joins.push(Join { out: earlier, back: at })
    } else {
      walked[(from, corners[next])] = at
    }
  }

  joins
}
