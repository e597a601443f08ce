import ./samples { scale }

const three = "v 1 0 0\nv 2 0 0\nv 3 0 0\n"

fn show() -> MaterialList { materials.read("3 skin\n12 worn brass") }

fn refusal(file: [u8]) -> Refusal? {
  list = show()
  _ = read(file, list) catch refused { return refused }
  none
}

// Each triangle's x, u and v at its three corners.
fn describe(file: Str) -> List<Text> {
  read(file, show()).map(t => {
    [t.a, t.b, t.c]
      .map(c => "{F32.from_bits(c.x)}/{F32.from_bits(c.u)}/{F32.from_bits(c.v)}")
      .join(" ")
  })
}

test "a file without faces gives an empty model" {
  expect describe(each("", three, "{three}vn x\no a b\ng\ns off\nmtllib a.mtl\nl 1 9\np 1")) == []
}

test "a corner has four forms, and a missing texture coordinate is 0" {
  expect describe("{three}vt 4 5 6\nvt 7\nf 1 2/1 3//9\nf 1/2/-9 2/1/0 3")
    == ["1/0/0 2/4/5 3/0/0", "1/7/0 2/4/5 3/0/0"]
}

test "an index counts backward from the latest line before its face" {
  expect describe("{three}vt 7\nf -3/-1 -2 -1\nv 4 0 0 1 0.5 0.5\nvt 8\nf -3/-1 -2/-2 -1")
    == ["1/7/0 2/0/0 3/0/0", "2/8/0 3/7/0 4/0/0"]
}

test "a face is fanned from its first corner" {
  expect describe("v 1 0 0\nv 2 0 0\nv 3 1 0\nv 4 3 0\nv 0 3 0\nf 1 2 3 4 5")
    == ["1/0/0 2/0/0 3/0/0", "1/0/0 3/0/0 4/0/0", "1/0/0 4/0/0 0/0/0"]
}

test "an arrowhead is cut from its notch, and its corners keep their texture coordinates" {
  expect describe("v 0 0 5\nv 2 1 5\nv 4 0 5\nv 2 3 5\nvt 7\nvt 8\nf 1 2/1 3 4/2")
    == ["2/8/0 0/0/0 2/7/0", "2/8/0 2/7/0 4/0/0"]
}

test "a seam is never lost, even along a join that crosses its window" {
  wall = "v 0 0 0\nv 4 0 0\nv 4 4 0\nv 0 4 0\nv 1 1 0\nv 1 3 0\nv 3 3 0\nv 3 1 0\nvt 7\n"
  face = each("f 1 2 3 4 1/1 7 8 5 6 7", "f 1 2 3 4 1 7 8 5 6 7/1", "f 1 2 3 4 1/1 5 6 7 8 5")
  corners = read("{wall}{face}", show()).flat_map(t => [t.a, t.b, t.c])
  expect Set.of(corners).size == 9
}

fn number_bits(text: Str) -> u32 { read("v 0 {text} 0\nf 1 1 1", show())[0].a.y }

test number_bits {
  "-1.5e-3"                 => 0xbac4_9ba6
  "+.5E1"                   => 0x40a0_0000
  "1."                      => 0x3f80_0000
  "-0"                      => 0x8000_0000
  "-1e-9999999999999999999" => 0x8000_0000
  "0e9999999999999999999"   => 0
  "1e-45"                   => 1
  "16777217"                => 0x4b80_0000  // A tie goes to the even one.
  "16777217.00000000000001" => 0x4b80_0001  // Going by way of a 64-bit float would make this a tie.
  "3.4028235677973366e38"   => 0x7f7f_ffff
}

test "a face has the latest material, or 0 before any" {
  file = "{three}f 1 2 3\nusemtl \tworn brass \r\nf 1 2 3\ng\nf 1 2 3\nusemtl 65535\nf 1 2 3"
  expect read(file, show()).map(t => t.material) == [0, 12, 12, 65_535]
}

test "comments and names needn't be UTF-8" {
  list = materials.read(concat(["5 caf", [0xe9], "\n6 caf", [0xe8]]))
  file = concat(["# ", [0xff], "\n", three, "usemtl caf", [0xe8], "\nf 1 2 3"])
  expect read(file, list)[0].material == 6
}

const bad_lines: List<(Problem, List<Text>)> = [
  (:stray_cr, ["# a\rf 1 2 3", "g a\rf 1 2 3", "v 0 0 0\r\r", "\r ", "usemtl fur\rf 1 2 3"]),
  (:unknown_keyword, ["surf 0 1 0 1 1 2 3", "vp 0 0", "F 1 2 3", "f1 2 3", "fo 1 2 3"]),
  (:bad_number, ["v 0 0 nan", "v inf 0 0", "vt -inf", "vt 0 3.4028235677973367e38", "vt 1e999"]),
  (:bad_number, ["vt 1,5", "vt 0x10", "vt 1_0", "vt 1e", "vt .", "v 0 0 0 nan", "v 0 0 0 # tip"]),
  (:short_position, ["v", "v 1 2"]),
  (:short_pair, ["vt"]),
  (:short_face, ["f", "f 1 2"]),
  (:bad_corner, ["f 1 2 3/", "f 1 2 3//", "f 1 2 3/1/", "f 1 2 /1", "f 1 2 3/1/1/1", "f 1 2 3//x"]),
  (:bad_corner, ["f 1 2 3.0", "f 1 2 -", "f 1 2 3 \\", "f 1 2 3/x/1"]),
  (:unknown_position, ["f 1 2 0", "f 1 2 -0", "f 1 2 4", "f 1 2 -4", "f 1 2 99999999999999999999"]),
  (:unknown_position, ["f 1 2 -9223372036854775808", "f 1 2 9223372036854775807"]),
  (:unknown_pair, ["f 1 2 3/0", "f 1 2 3/2", "f 1 2 3/-2/1"]),
  (:no_name, ["usemtl", "usemtl \t"]),
  (:large_material, ["usemtl 65536", "usemtl 99999999999999999999"]),
]

test "a bad file is refused at its first bad line" {
  for (problem, examples) in bad_lines {
    for line in examples {
      expect refusal("{three}vt 0\n\n# next\n{line}\nv 4 0 0\nvt 1\nworse")
        == Refusal { line_number: 7, problem, unlisted: [] }
    }
  }
}

fn message(file: Str) -> Text { "{refusal(file) else panic("the file was accepted")}" }

test "a refusal names each unlisted material once, wherever it is" {
  expect message("usemtl skin\nusemtl red velvet\nworse\nusemtl -1\nusemtl red velvet")
    == `line 2: that material has no number. A --materials list has to name "red velvet", "-1"`
  expect message("f 1\nusemtl 70000\nusemtl fur")
    == "line 1: a corner doesn't name an earlier `v`. A --materials list has to name \"fur\""
}

test "a stray CR is refused at the end of a file, but an earlier bad line comes first" {
  expect message("{three}f 1 2 3\r") == "line 4: a CR has to have an LF right after it"
  expect message("vt\n# a\rb") == "line 1: `vt` needs a number"
}

test "a coordinate is rounded to 32 bits before it's scaled" {
  expect read("v 16777217 0 0\nf 1 1 1", show(), scale("3"))[0].a.x == F32(50_331_648.0).bits()
}

test "a face is cut from the positions that the file gives" {
  // Scaling flattens this arrowhead, and a face with no area would be fanned.
  arrowhead = "v 0 0 5\nv 2 1 5\nv 4 0 5\nv 2 3 5\nvt 7\nvt 8\nf 1 2/1 3 4/2"
  by_hand = "v 0 0 5\nv 2 0 5\nv 4 0 5\nv 2 0 5\nvt 7\nvt 8\nf 4/2 1 2/1\nf 4/2 2/1 3"
  expect read(arrowhead, show(), scale("1,1e-50,1")) == read(by_hand, show())
}

test "a position that scales to infinity is a bad line, even if no face uses it" {
  line = each("v 1e37 0 0", "v 0 -1e37 0", "v 0 0 1e37")
  expect read("{three}f 1 2 3\n{line}\nworse", show(), scale("100")) fails Refusal {
    line_number: 5,
    problem: :scaled_too_far,
    ..,
  }
}

test "only a position's three numbers are scaled, and they have to fit before that too" {
  expect read("v 0 0 0 1e37\nvt 1e37 1e37", show(), scale("100")) == []
  expect read("v 1e39 0 0", show(), scale("0.01")) fails Refusal { problem: :bad_number, .. }
}

test "a face is a bad line if scaling would lose one of its triangles" {
  // The last two positions are one float apart, and a hundredth of each is the same float.
  file = "v 0 0 0\nv 0 1 0\nv 14.000001 1 0\nv 14.000002 1 0\nf 1 2 3\nf 1 2 4\nf 1 3 3\n"
  expect read(file, show(), scale("0.01")).count(t => t.is_visible()) == 2
  expect read("{file}f 1 2 3 4\nworse", show(), scale("0.01")) fails Refusal {
    line_number: 8,
    problem: :collapsed,
    ..,
  }
}
