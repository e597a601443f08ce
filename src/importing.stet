// Turns a Wavefront OBJ file into triangles.

import ./cutting
import ./lines { Line, is_digits }
import ./materials { MaterialList, Name }
import ./model { Corner, Material, Position, TexturePair, Triangle }
import ./scaling { Scale, unscaled }

pub table Problem  | message: LogLine {
  stray_cr         | "a CR has to have an LF right after it"
  unknown_keyword  | "that keyword isn't supported"
  bad_number       | "expected a number that a 32-bit float can hold"
  short_position   | "`v` needs three numbers"
  scaled_too_far   | "--scale makes a coordinate too large for a 32-bit float"
  short_pair       | "`vt` needs a number"
  short_face       | "a face needs three corners"
  bad_corner       | "a corner has to be v, v/vt, v//vn or v/vt/vn"
  unknown_position | "a corner doesn't name an earlier `v`"
  unknown_pair     | "a corner doesn't name an earlier `vt`"
  collapsed        | "--scale makes two corners of a triangle the same, so it would vanish"
  no_name          | "`usemtl` needs a name"
  large_material   | "a material's number can't be over 65,535"
  unlisted         | "that material has no number"
}

// The first bad line, and all of the file's names that the list lacks.
pub data Refusal { line_number: Size, problem: Problem, unlisted: List<Name> }

pub Refusal is Shown {
  fn text(self) -> Text {
    first = "line {@line_number}: {@problem.message}"
    if @unlisted.is_empty() { return first }
    names = @unlisted.map(name => "\"{escaped(name)}\"").join(", ")
    "{first}. A --materials list has to name {names}"
  }
}

// Shows a byte that isn't part of valid UTF-8 as in \xe9, and doubles the name's own backslashes.
fn escaped(name: [u8]) -> Text {
  var text = "", at = 0
  while at < name.size {
    if name.decode_char(at) is some((char, size)) {
      if char == '\\' { text.add("\\\\") } else { text.push_char(char) }
      at += size
    } else {
      text.add("\\x{name[at].hex(2)}")
      at += 1
    }
  }

  text
}

// What the lines so far have said. Positions are kept unscaled, since faces are cut from those.
type Reader {
  scale: Scale,
  positions: List<Position> = [],
  pairs: List<TexturePair> = [],
  material: Material = 0,
  triangles: List<Triangle> = [],
}

// Returns the triangles in the order of the file's faces.
pub fn read(file: [u8], list: MaterialList, scale: Scale = unscaled) -> List<Triangle> {
  all_lines = lines.read(file)
  var reader = Reader { scale }
  for line in all_lines {
    reader.read_line(line, list) catch problem {
      fail Refusal { line_number: line.number, problem, unlisted: unlisted_names(all_lines, list) }
    }
  }

  take reader.triangles
}

fn Reader.read_line(edit self, line: Line, list: MaterialList) {
  if line.has_stray_cr { fail Problem.stray_cr }
  match line.first_word {
    "v" => {
      [x, y, z, ..] = read_numbers(line) else fail Problem.short_position
      position = Position { x, y, z }
      if not @scale.keeps_finite(position) { fail Problem.scaled_too_far }
      @positions.push(position)
    }
    "vt" => {
      numbers = read_numbers(line)
      u = numbers.first() else fail Problem.short_pair
      @pairs.push(TexturePair { u, v: numbers.get(1) else 0 })
    }
    "f" => @read_face(line)
    "usemtl" => @material = read_material(line, list)
    "vn" | "o" | "g" | "s" | "mtllib" | "l" | "p" => {}
    else => fail Problem.unknown_keyword
  }
}

fn read_numbers(line: Line) -> List<u32> {
  line.other_words().map(word => (word.to_f32() else fail Problem.bad_number).bits())
}

fn Reader.read_face(edit self, line: Line) {
  corners = line.other_words().map(word => @read_corner(word))
  if corners.size < 3 { fail Problem.short_face }
  for piece in cutting.cut(corners) {
    (a, b, c) = (corners[piece[0]], corners[piece[1]], corners[piece[2]])
    scaled = @scale.apply(Triangle { a, b, c, material: @material }) else fail Problem.collapsed
    @triangles.push(scaled)
  }
}

fn Reader.read_corner(self, word: [u8]) -> Corner {
  (position_index, pair_index) = split_corner(word) else fail Problem.bad_corner
  Position { x, y, z } = look_up(@positions, position_index) else fail Problem.unknown_position
  some(index) = pair_index else return Corner { x, y, z, u: 0, v: 0 }
  TexturePair { u, v } = look_up(@pairs, index) else fail Problem.unknown_pair
  Corner { x, y, z, u, v }
}

// Returns the indexes of a corner's position and texture pair, if it has one of the four forms.
fn split_corner(word: [u8]) -> ([u8], [u8]?)? {
  (position, after_position) = word.cut('/')
  if not is_index(position) { return none }
  some(rest) = after_position else return (position, none)
  (pair, after_pair) = rest.cut('/')
  if after_pair is some(normal) {
    if not is_index(normal) { return none }
    if pair.is_empty() { return (position, none) }
  }

  if is_index(pair) { (position, pair) } else { none }
}

fn is_index(text: [u8]) -> Bool {
  is_digits(text.strip_prefix("-") else text.strip_prefix("+") else text)
}

// Indexes count from 1, or backward from the latest as -1.
fn look_up<T: Plain>(earlier: [T], text: [u8]) -> T? {
  index = try text.to_int()
  earlier.get(if index < 0 { earlier.size + index } else { index - 1 })
}

fn read_material(line: Line, list: MaterialList) -> Material {
  name = line.rest.trim()
  if list.number_of(name) is some(number) { return number }
  if name.is_empty() { fail Problem.no_name }
  fail if is_digits(name) { Problem.large_material } else { Problem.unlisted }
}

fn unlisted_names(all_lines: [Line], list: MaterialList) -> List<Name> {
  var names = Set<Name>()
  for line in all_lines {
    if line.first_word != "usemtl".bytes or line.has_stray_cr { continue }
    _ = read_material(line, list) catch problem {
      if problem is :unlisted { names.add(line.rest.trim()) }
    }
  }

  names.into_list()
}
