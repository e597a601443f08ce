const show = "# the show's shaders\r\n3 skin\r\n\r\n 012\t worn  brass \t\r\n65535 #1\r\n0 2 tone"

test "a name is the rest of its line, trimmed" {
  (number, name) =
    each<(Material, Text)>((3, "skin"), (12, "worn  brass"), (65_535, "#1"), (0, "2 tone"))
  expect read(show).number_of(name) == number
  expect read(show).name_of(number) == name.bytes
}

test "a name of digits alone is that number, whatever the list says" {
  expect read(show).number_of("3") == 3
  expect read(show).number_of("000000000000000000000000065535") == 65_535
  expect read(show).name_of(4) == "4".bytes
}

test "no other name is given a number" {
  name = each("", "Skin", "worn brass", "worn", "65536", "99999999999999999999", "+3", "-0", "3.0")
  expect read(show).number_of(name) is none
}

fn refusal(file: Str) -> BadLine? {
  _ = read(file) catch bad { return bad }
  none
}

test "a bad list is refused at its first bad line" {
  (line, problem) = each<(Text, Problem)>(
    ("# old\r4 fur", :stray_cr),
    ("4 fur\r5 felt", :stray_cr),
    ("4 fur\r\r", :stray_cr),
    ("fur 4", :bad_number),
    ("4fur", :bad_number),
    ("-4 fur", :bad_number),
    ("65536 fur", :bad_number),
    ("4", :no_name),
    ("4 \t", :no_name),
    ("4 5", :numeric_name),
    ("4 99999999999999999999 ", :numeric_name),
    ("03 fur", :repeated_number),
    ("3 skin", :repeated_number),
    ("4  skin ", :repeated_name),
  )
  expect refusal("3 skin\n# next\n{line}\nworse") == BadLine { number: 3, problem }
}

test "any material's name leads back to it" (number: Material) {
  list = read(show)
  expect list.number_of(list.name_of(number)) == number
}
