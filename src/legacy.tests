// These tests call the real C code, in its sandbox.

import ./model { max_corners }
import ./samples {
  Field, OddFloat, Sketch, SmallLimit, changed, file_by_hand, filled_corner, triangle,
}
import ./strangers { StrangeFile }

test "a strip's triangles all face the same way" {
  expect Legacy.read(file_by_hand(5, 1, [700, 5, 0, 1, 2, 3, 4]))
    == [triangle(0, 1, 2, 700), triangle(2, 1, 3, 700), triangle(2, 3, 4, 700)]
}

test "a triangle with a repeated corner is skipped, and turns the strip" {
  expect Legacy.read(file_by_hand(5, 1, [0, 6, 0, 1, 2, 1, 3, 4]))
    == [triangle(0, 1, 2), triangle(2, 1, 3), triangle(3, 1, 4)]
  expect Legacy.read(file_by_hand(2, 1, [0, 4, 0, 0, 1, 1])).is_empty()
}

test "each strip starts afresh, with its own material" {
  expect Legacy.read(file_by_hand(4, 2, [1, 3, 0, 1, 2, 2, 3, 1, 2, 3]))
    == [triangle(0, 1, 2, 1), triangle(1, 2, 3, 2)]
}

test "the last corner number can be used" {
  expect Legacy.read(file_by_hand(65_536, 1, [0, 3, 65_535, 256, 0])) == [triangle(65_535, 256, 0)]
}

test "the old reader follows FORMAT.md on files that neither writer made" (file: StrangeFile) {
  expect Legacy.read(file.bytes()) == file.triangles()
}

test "damage is reported with its place" {
  expect Legacy.read("solid cube") fails Damaged { offset: 0, problem: :not_a_model }
  expect Legacy.read(file_by_hand(65_537, 0, [])) fails Damaged {
    offset: 8,
    problem: :too_many_corners,
  }

  expect Legacy.read(file_by_hand(3, 1, [0, 2, 0, 1])) fails Damaged {
    offset: 78,
    problem: :short_strip,
  }

  expect Legacy.read(file_by_hand(3, 1, [0, 3, 0, 3, 2])) fails Damaged {
    offset: 82,
    problem: :unknown_corner,
  }

  expect Legacy.read(file_by_hand(3, 0xffff_ffff, [])) fails Damaged {
    offset: 76,
    problem: :truncated,
  }

  expect Legacy.read(file_by_hand(3, 0, [0])) fails Damaged { offset: 76, problem: :extra_bytes }
}

test "a file that's cut short anywhere is refused" {
  file = file_by_hand(4, 2, [1, 3, 0, 1, 2, 2, 4, 0, 1, 2, 3])
  for size in 0..file.size { expect Legacy.read(file[..size]) fails Damaged { .. } }
}

test "a changed byte doesn't crash the reader" {
  file = file_by_hand(4, 2, [1, 3, 0, 1, 2, 2, 4, 0, 1, 2, 3])
  for at in 0..file.size {
    var damaged = copy file
    for byte in [u8(0), 1, 2, 3, 4, 5, 127, 128, 255] {
      damaged[at] = byte
      triangles = Legacy.read(damaged) catch _ { continue }
      expect triangles.size <= 3
    }
  }
}

test "the old writer stores a shared corner once, and each triangle separately" {
  expect Legacy.write([triangle(0, 1, 2, 7), triangle(2, 1, 3, 7)], max_corners)
    == file_by_hand(4, 2, [7, 3, 0, 1, 2, 7, 3, 2, 1, 3])
  expect Legacy.write([], max_corners) == "STRP\0\0\0\0".bytes
}

test "the old writer starts a chunk only when the corner numbers run out" {
  var model = List.filled_by(max_corners - 2, i => triangle(i, i + 1, i + 2))
  model.push(triangle(5, 3, 1))
  expect Legacy.write(model, max_corners).le32(4) == 1

  model.push(triangle(0, 1, max_corners))
  file = Legacy.write(model, max_corners)
  expect file.le32(4) == 2
  expect Legacy.read(file) == model
}

test "the old reader recovers what the old writer wrote" (sketch: Sketch, limit: SmallLimit) {
  model = sketch.triangles()
  expect Legacy.read(Legacy.write(model, limit)) == model.filter(t => t.is_visible())
}

test "the old writer and reader go by a corner's bits, even for a NaN or -0" {
  field = each(Field.all)
  for first in OddFloat.all {
    for second in OddFloat.all {
      a = filled_corner(first)
      t = Triangle { ..triangle(1, 2, 3), a, b: changed(a, field, second) }

      // The limit keeps the writer's hash table small, so that corners meet there and are compared.
      expect Legacy.read(Legacy.write([t], 3)) == [t].filter(_ => first != second)
    }
  }
}

test "the old writer's file has the size that the proofs suppose" (
  sketch: Sketch,
  limit: SmallLimit,
) {
  model = sketch.triangles()
  file = Legacy.write(model, limit)
  claim file.size == old_size(model, limit)
}
