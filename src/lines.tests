fn describe(file: Str) -> List<Text> {
  read(file).map(line => {
    words = line.other_words().map(word => word.utf8_lossy())
    "{line.number} {line.first_word.utf8_lossy()}: {words.join("|")}"
  })
}

test "words are separated by spaces or tabs, and lines end in LF or CRLF" {
  expect describe("a b\tc\r\n \td  \t e \nf") == ["1 a: b|c", "2 d: e", "3 f: "]
}

test "blank lines and comments are skipped, but they're counted" {
  expect describe("") == []
  expect describe("\n \t\r\n# a\n  #b\nc # d\n") == ["5 c: #|d"]
}

test "a byte order mark is skipped only at the start" {
  expect describe("\u{feff}a\n\u{feff}b") == ["1 a: ", "2 \u{feff}b: "]
}
