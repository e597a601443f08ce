// The list that gives the farm's material numbers their names.

import ./lines { is_digits }
import ./model { Material }

pub type Name = List<u8>

pub type MaterialList { numbers: Map<Name, Material> = Map(), names: Map<Material, Name> = Map() }
  // No two materials share a name, and no name could be taken for a number.
  claim every name, number in @numbers { @names.get(number) == name }
  claim every number, name in @names { @numbers.get(name) == number and not is_digits(name) }

pub table Problem | message: LogLine {
  stray_cr        | "a CR has to have an LF right after it"
  bad_number      | "expected a number from 0 to 65,535, and then a name"
  no_name         | "the number has no name"
  numeric_name    | "a name can't be digits alone"
  repeated_number | "an earlier line has that number"
  repeated_name   | "an earlier line has that name"
}

pub data BadLine { number: Size, problem: Problem }

pub BadLine is Shown {
  fn text(self) -> LogLine { "line {@number}: {@problem.message}" }
}

pub fn MaterialList.new() -> MaterialList { MaterialList {} }

pub spec fn MaterialList.is_empty(self) -> Bool { @numbers.is_empty() and @names.is_empty() }

pub fn read(file: [u8]) -> MaterialList {
  var list = MaterialList()
  for line in lines.read(file) {
    if line.has_stray_cr { fail BadLine { number: line.number, problem: :stray_cr } }
    list.add(line.first_word, line.rest.trim()) catch problem {
      fail BadLine { number: line.number, problem }
    }
  }

  list
}

fn MaterialList.add(edit self, digits: [u8], name: [u8]) {
  number = parse_number(digits) else fail Problem.bad_number
  if name.is_empty() { fail Problem.no_name }
  if is_digits(name) { fail Problem.numeric_name }
  if @names.has(number) { fail Problem.repeated_number }
  if @numbers.has(name) { fail Problem.repeated_name }
  @names[number] = name
  @numbers[name] = number
}

fn parse_number(digits: [u8]) -> Material? { u16.of(try digits.parse_digits(10)) }

// A name of digits alone is that number, and any other has to be in the list.
pub fn MaterialList.number_of(self, name: [u8]) -> Material? {
  // A number is never guessed.
  claim every number: Material {
    (result == number) == (name.parse_digits(10) == Int(number) or @names.get(number) == name)
  }

  if is_digits(name) { parse_number(name) } else { @numbers.get(name) }
}

pub fn MaterialList.name_of(self, number: Material) -> Name {
  @names.get(number) else copy "{number}".bytes
}
