import ./legacy { Legacy }
import ./samples { chunk_by_hand, corner, file_of_chunks }
import ./strangers { StrangeFile }

fn old_reading(file: [u8]) -> List<Triangle>? {
  Legacy.read(file) catch _ { return none }
}

spec fn agrees(file: [u8], old_answer: List<Triangle>?) -> Bool {
  triangles = read_file(file) catch _ { return old_answer is none }
  old_answer is some(recovered) and recovered == triangles
}

test "it recovers what the old reader does" (stranger: StrangeFile) {
  file = stranger.bytes()
  recovered = Legacy.read(file)
  claim read_file(file) == recovered
}

test "it refuses just the files that the old reader does" {
  corners = List.filled_by(4, number => corner(number))
  file = file_of_chunks([
    chunk_by_hand(corners, 2, [1, 3, 0, 1, 2, 2, 4, 0, 1, 2, 3]),
    chunk_by_hand([], 0, []),
    chunk_by_hand(corners[1..], 1, [0, 3, 2, 1, 0]),
  ])

  var variants = List.filled_by(file.size, size => copy file[..size])
  variants.push(file + [0])
  variants.push(file_of_chunks([chunk_by_hand(corners, 1, [0, 2, 0, 1])]))
  variants.push(file_of_chunks([chunk_by_hand(List.filled(65_537, corner(0)), 0, [])]))
  for at in 0..file.size {
    var damaged = copy file
    for byte in [u8(0), 1, 2, 3, 4, 255] {
      damaged[at] = byte
      variants.push(damaged)
    }
  }

  for variant in variants {
    old_answer = old_reading(variant)
    claim agrees(variant, old_answer)
  }
}
