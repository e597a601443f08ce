// Cuts an artist's face into triangles.

import ./model { Position }
import ./sweep { Piece }
import ./view

// Fans the face from its first corner, unless that would turn a triangle over and there's a way
// that doesn't. The positions have to be finite.
pub fn cut(positions: [Position]) -> List<Piece> {
  require positions.size >= 3
  claim result.size == positions.size - 2

  fan = List.filled_by(positions.size - 2, at => [0, Size(at + 1), Size(at + 2)])
  if positions.size == 3 { return fan }
  seen = view.of(positions) else return fan
  if not fan.any(piece => seen.turn(piece[0], piece[1], piece[2]) is :right) { return fan }
  sweep.cut(seen) else fan
}
