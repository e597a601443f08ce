// Splits the text files that people give us into lines and words. They're read as bytes, since a
// modeling tool may write its comments and names in any encoding.

const blanks = ascii_set(" \t")

// `number` counts from 1, and `rest` is what follows the first word. A stray CR is one with no LF
// right after it.
pub data Line { number: Size, first_word: [u8], rest: [u8], has_stray_cr: Bool }

// Returns the lines that aren't blank or comments. A comment with a stray CR is kept, so that it
// can be refused, since its author may have meant a new line to start there.
pub fn read(file: [u8]) -> List<Line> {
  var found = List<Line>()
  contents = file.strip_prefix("\u{feff}") else file
  for index, line in contents.lines() {
    text = line.trim_chars(blanks)
    has_stray_cr = text.has('\r')
    if text.is_empty() or (text.starts_with("#") and not has_stray_cr) { continue }
    end = text.find_in_or_end(blanks)
    found.push(Line { number: index + 1, first_word: text[..end], rest: text[end..], has_stray_cr })
  }

  found
}

pub fn Line.other_words(self) -> List<[u8]> {
  var words = @rest.split_in(blanks)
  words.retain(word => not word.is_empty())
  words
}

pub fn is_digits(text: [u8]) -> Bool { not text.is_empty() and text.all(byte => byte.is_digit()) }
