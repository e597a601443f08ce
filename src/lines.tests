fn describe(file: Str) -> List<Text> {
  read(file).map(line => {
    words = line.other_words().map(word => word.utf8_lossy())
    "{line.number} {line.first_word.utf8_lossy()}: {words.join("|")}"
  })
}

test "words are separated by spaces or tabs, and lines end in LF or CRLF" {
  expect describe("a b\tc\r\n \td  \t e \nf") == ["1 a: b|c", "2 d: e", "3 f: "]
}

test "blank lines and comments are skipped, but they're counted" {
  expect describe("") == []
  expect describe("\n \t\r\n# a\n  #b\nc # d\n") == ["5 c: #|d"]
}

test "a byte order mark is skipped only at the start" {
  expect describe("\u{feff}a\n\u{feff}b") == ["1 a: ", "2 \u{feff}b: "]
}

test "a line is marked exactly when it has a CR with no LF right after it" {
  file = List.filled_by(5, _ => each<Text>("\r", "\n", "#", " ", "a")).join("")
  var number = 1, expected = List<Int>()
  for at, byte in file.bytes {
    if byte == '\n' { number += 1 }
    if byte == '\r' and file.get(at + 1) != '\n' { expected.push_unique(number) }
  }

  expect read(file).filter(line => line.has_stray_cr).map(line => Int(line.number)) == expected
}
